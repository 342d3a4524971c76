// One prop for each destination. It stands on the origin, and is about 160 wide and 130 high.
import ../rules/needs { Need }

const cream = "#fffdf4"
const red = "#d8432f"
const gold = "#ffd23f"
const steel = "#cfd6dc"
const heart = "M0 0 C-70 -44 -44 -100 0 -68 C44 -100 70 -44 0 0Z"

pub view Landmark(visa: Need) {
  match visa {
    :party => <Cake/>
    :supper => <Burger/>
    :doctor => <Hospital/>
    :repairs => <SaucerOnRamp/>
    :romance => <Hearts/>
    :family => <FamilyTree/>
    :work => <Briefcase/>
    :refuge => <Convent/>
  }
}

view Cake() {
  <path d="M-66 -86 Q-74 -40 -62 0 M66 -96 Q74 -50 62 0" fill="none" stroke-width="1.5"/>
  <ellipse cx="-66" cy="-104" rx="17" ry="21" fill="#6cc9e8"/>
  <ellipse cx="66" cy="-114" rx="17" ry="21" fill="#8fd16a"/>
  <path d="M-50 0 V-38 H50 V0Z M-34 -38 V-70 H34 V-38Z" fill="#f59ac0"/>
  <path d="M-50 -38 q12 26 25 0 q12 26 25 0 q12 26 25 0 q12 26 25 0Z" fill={cream}/>
  <path d="M-21 -70 v-20 h6 v20Z M-3 -70 v-20 h6 v20Z M15 -70 v-20 h6 v20Z" fill={cream}/>
  for x in [-18, 0, 18] { <ellipse cx={x} cy="-100" rx="4" ry="7" fill={gold}/> }
}

view Burger() {
  <path d="M60 -90 L68 -126 H82" fill="none" stroke={cream} stroke-width="5"/>
  <path d="M36 -84 a22 20 0 0 1 44 0Z" fill={cream}/>
  <path d="M34 -84 H82 L74 0 H42Z" fill="#f59ac0"/>
  <rect x="-80" y="-18" width="104" height="18" rx="8" fill="#e9b064"/>
  <rect x="-84" y="-36" width="112" height="18" rx="9" fill="#6d3f24"/>
  <path d="M-84 -44 H28 V-36 H4 L-18 -22 L-40 -36 H-84Z" fill={gold}/>
  <path d="M-80 -44 C-80 -100 24 -100 24 -44Z" fill="#e9b064"/>
  <path d="M-50 -62 l4 -2 M-30 -72 h4 M-8 -62 l4 2" stroke={cream}/>
}

view Hospital() {
  <path d="M-78 0 V-76 H78 V0Z" fill={steel}/>
  <path d="M-34 0 V-122 H34 V0Z" fill={cream}/>
  <path d="M-7 -106 h14 v14 h14 v14 h-14 v14 h-14 v-14 h-14 v-14 h14Z" fill={red}/>
  <path d="M-16 0 V-38 H16 V0Z M0 0 V-38" fill="#6cc9e8"/>
  for x in [-65, 47] {
    <path d="M{x} -62 h18 v16 h-18Z M{x} -34 h18 v16 h-18Z" fill={gold}/>
  }
}

view SaucerOnRamp() {
  <path d="M-8 0 V-52 H8 V0Z M-44 0 v-8 h88 v8Z M-50 -52 v-8 h100 v8Z" fill={red}/>
  <path d="M-32 -92 a32 34 0 0 1 64 0Z" fill="#9fd8cb"/>
  <ellipse cy="-79" rx="78" ry="19" fill={steel}/>
  for x in [-48, -16, 16, 48] { <circle cx={x} cy="-79" r="5" fill={gold}/> }
  <circle cx="68" cy="-16" r="16" fill="#39404d"/>
  <circle cx="68" cy="-16" r="6" fill={steel}/>
}

view Hearts() {
  <path d={heart} transform="translate(-16 -14) rotate(-12) scale(1.35)" fill={red}/>
  <path d={heart} transform="translate(38 -4) rotate(14) scale(0.9)" fill="#fbc7dc"/>
  <path d={heart} transform="translate(62 -98) rotate(20) scale(0.35)" fill={cream}/>
}

view FamilyTree() {
  <path d="M-18 0 Q-6 -30 -10 -60 H10 Q6 -30 18 0Z" fill="#6d3f24"/>
  <path
    d="M-50 -44 C-92 -46 -88 -104 -48 -104 C-40 -148 40 -148 48 -104 C88 -104 92 -46 50 -44Z"
    fill="#6aa84f"
  />
  <path d="M0 -108 V-70 M-44 -70 H44"/>
  for (x, y) in [(0, -108), (-44, -70), (44, -70)] key x {
    <circle cx={x} cy={y} r="17" fill={cream}/>
    <path d="M{x - 6} {y - 5} v2 m6 -5 v2 m6 1 v2 m-13 8 q7 7 14 0" fill="none"/>
  }
}

view Briefcase() {
  <circle cx="46" cy="-102" r="30" fill={cream}/>
  <path d="M46 -124 V-102 H31" fill="none"/>
  <path d="M-40 -68 v-16 h40 v16" fill="none" stroke-width="7"/>
  <rect x="-78" y="-70" width="116" height="70" rx="8" fill="#a9683a"/>
  <path d="M-78 -42 H38"/>
  <path d="M-28 -50 h16 v18 h-16Z" fill={gold}/>
}

view Convent() {
  <path d="M62 -134 a20 20 0 1 0 18 28 a18 18 0 0 1 -18 -28Z" fill={gold}/>
  <path d="M-70 0 V-56 H-30 V-104 H14 V-56 H54 V0Z" fill="#f0dcb0"/>
  <path
    d="M-38 -104 L-8 -134 L22 -104Z M-78 -56 l14 -18 h34 v18Z M62 -56 l-14 -18 h-34 v18Z"
    fill={red}
  />
  <path
    d="M-19 -74 q2 -20 11 -20 q9 0 11 20Z M-56 -40 h12 v18 h-12Z M28 -40 h12 v18 h-12Z"
    fill={gold}
  />
  <path d="M-24 0 V-28 a16 16 0 0 1 32 0 V0Z" fill="#6d3f24"/>
}
