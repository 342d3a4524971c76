// The view through the desk's window: the spaceport, the queue and the visitor.
import ../rules/homes { Homes }
import ../rules/shows { Show }
import ./alien { Alien, Mood }
import ./quarantine { QuarantineSuit }

pub view Booth(homes: Homes, costume: Show, mood: Mood, waiting: Int) {
  origin = match homes {
    :legible(home) => "from {home.label}"
    :smudged(_, _) => "in a quarantine suit"
  }

  <svg
    viewBox="0 0 400 320"
    role="img"
    aria-label="A visitor {origin}, dressed as {costume.costume}"
  >
    <Spaceport/>
    for place in 0..waiting {
      <g class="waiting" transform="translate({42 + 316 * place} 226)">
        <path
          d="M-30 80 Q-32 24 -10 20 A25 25 0 0 1 -12 -23 L-20 -44 L-5 -26 H5 L20 -44 L12 -23 A25 25 0 0 1 10 20 Q32 24 30 80Z"
          fill="#1d4a50"
        />
        <path d="M-8 -4 h0.1 M8 -4 h0.1" stroke="#f8f0dc" stroke-width="7" stroke-linecap="round"/>
      </g>
    }
    <g class="arrival">
      <g transform="translate(200 156)">
        match homes {
          :legible(home) => <Alien world={home} costume={costume} mood={mood}/>
          :smudged(_, _) => <QuarantineSuit costume={costume} mood={mood}/>
        }
      </g>
    </g>
    <g stroke="#1c1a24" stroke-width="3" stroke-linejoin="round">
      <rect x="-4" y="302" width="408" height="24" fill="#b56a3a"/>
      <path d="M314 302 a17 16 0 0 1 34 0Z M331 286 v-6 m-5 0 h10" fill="#f2b632"/>
    </g>
  </svg>
}

view Spaceport() {
  <rect width="400" height="320" fill="#e9c98d"/>
  <rect x="14" y="14" width="372" height="186" rx="44" fill="#34437c"/>
  for star in 1..=26 {
    <circle
      cx={34 + star * 97 % 332}
      cy={28 + star * star * 37 % 151}
      r={1 + star % 2}
      fill="#fdf3cf"
      opacity="0.8"
    />
  }
  <circle cx="62" cy="66" r="17" fill="#f19a6b"/>
  <ellipse
    cx="62"
    cy="66"
    rx="30"
    ry="6"
    fill="none"
    stroke="#fdf3cf"
    stroke-width="2.5"
    transform="rotate(-20 62 66)"
  />
  <g class="saucer">
    <path d="M327 64 a13 13 0 0 1 26 0Z" fill="#9fd8cb"/>
    <ellipse cx="340" cy="67" rx="28" ry="7" fill="#cfd6dc"/>
  </g>
  <rect
    x="14"
    y="14"
    width="372"
    height="186"
    rx="44"
    fill="none"
    stroke="#f8f0dc"
    stroke-width="6"
  />
  <rect y="240" width="400" height="80" fill="#4f9a90"/>
}
