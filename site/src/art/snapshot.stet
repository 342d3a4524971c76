// The front of a postcard: the visitor, wherever its visa sent it.
import ../rules/needs { Need }
import ../rules/speech { Visitor }
import ../scripts/letters { destination }
import ./alien { Alien, Mood }
import ./landmarks { Landmark }

table sky(visa: Need) -> Literal {
  :party   => "#e8833a"
  :supper  => "#d6543f"
  :doctor  => "#3fa392"
  :repairs => "#4f8fb3"
  :romance => "#d4588a"
  :family  => "#c08a3e"
  :work    => "#5f7fc9"
  :refuge  => "#54498f"
}

pub view Snapshot(visitor: Visitor, visa: Need, mood: Mood) {
  <svg
    viewBox="0 0 360 220"
    role="img"
    aria-label="The visitor at {destination(visa)}, looking {mood.name}"
  >
    <rect width="360" height="220" fill={sky(visa)}/>
    for ray in 0..12 {
      <path
        d="M0 0 L400 -52 V52Z"
        transform="translate(274 140) rotate({30 * ray})"
        fill="white"
        opacity="0.12"
      />
    }
    <rect y="196" width="360" height="24" fill="#1c1a24" opacity="0.3"/>
    <g
      transform="translate(100 204)"
      stroke="#1c1a24"
      stroke-width="2.5"
      stroke-linejoin="round"
      stroke-linecap="round"
    >
      <Landmark visa={visa}/>
    </g>
    <g transform="translate(280 136) scale(0.62)">
      <Alien world={visitor.world} costume={visitor.costume} mood={mood}/>
    </g>
    <text x="14" y="24" font-size="14">"Greetings from"</text>
    <text x="14" y="48" font-size="21">"{destination(visa)}"</text>
  </svg>
}
