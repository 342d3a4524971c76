// A visitor in a sealed suit, with its costume over it. It shares its coordinates with the alien.
import ../rules/shows { Show }
import ./alien { Mood }
import ./costumes { Hat, Outfit }

const rubber = "#eef2e4"

// The visor is opaque, and shows only a trace of the voice.
table voice_trace(mood: Mood) -> Str {
  :talking => "M-36 -10 h12 l7 -14 l10 28 l9 -22 l8 16 l6 -8 h20"
  :blank   => "M-36 -10 H36"
  :happy   => "M-30 -18 Q0 14 30 -18"
  :glum    => "M-30 0 Q0 -30 30 0"
}

pub view QuarantineSuit(costume: Show, mood: Mood) {
  <g class="suit" data-costume={costume.name} data-mood={mood.name}>
    <g fill={rubber}>
      <path d="M-100 152 Q-104 62 -30 52 H30 Q104 62 100 152Z"/>
      <rect x="-30" y="36" width="60" height="44"/>
    </g>
    <Outfit costume={costume}/>
    <rect x="-82" y="-22" width="164" height="38" rx="10" fill="#f2b632"/>
    <rect x="-68" y="-68" width="136" height="128" rx="48" fill={rubber}/>
    <rect x="-52" y="-38" width="104" height="56" rx="24" fill="#16343a"/>
    <path d={voice_trace(mood)} fill="none" stroke="#8ff0c0"/>
    <circle cy="40" r="16" fill="#f2b632"/>
    <path d="M-7 33 v14 M0 30 v20 M7 33 v14" stroke-width="2.5"/>
    <Hat costume={costume}/>
  </g>
}
