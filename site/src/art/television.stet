// The title picture: three visitors in front of a test card.
import ./alien { Alien }

const bars: List<Literal> = [
  "#efe6cf", "#f2cd5c", "#6fc7c2", "#7fb069", "#d97aa6", "#dd6650", "#5d7fc4",
]

pub view Television() {
  <svg viewBox="0 0 600 540" role="img" aria-label="Three aliens in costume, on an old television">
    <clipPath id="tube"><rect x="44" y="124" width="420" height="322" rx="56"/></clipPath>
    <g stroke="#1c1a24" stroke-width="5" stroke-linejoin="round" stroke-linecap="round">
      <path d="M300 90 L200 14 M300 90 L420 22" stroke="#cfd6dc"/>
      <path d="M200 14 h0.1 M420 22 h0.1" stroke="#f2b632" stroke-width="18"/>
      <path d="M256 100 a44 30 0 0 1 88 0Z" fill="#cfd6dc"/>
      <path d="M110 470 L84 534 H100 L150 470Z M490 470 L516 534 H500 L450 470Z" fill="#7a4526"/>
      <rect x="14" y="96" width="572" height="380" rx="38" fill="#b56a3a"/>
      <rect x="484" y="124" width="78" height="322" rx="16" fill="#f3e7c9"/>
      <circle cx="523" cy="174" r="24" fill="#d8432f"/>
      <circle cx="523" cy="242" r="24" fill="#f2b632"/>
      <path d="M523 174 l12 -14 M523 242 l-17 -6 M502 310 h42 m-42 22 h42 m-42 22 h42 m-42 22 h42 m-42 22 h42 m-42 22 h42"/>
    </g>
    <g clip-path="url(#tube)">
      for index, color in bars key index {
        <rect x={44 + 60 * index} y="124" width="61" height="322" fill={color}/>
      }
      <g transform="translate(122 346) rotate(-7) scale(0.76)">
        <Alien world={:altair} costume={:quiz} mood={:happy}/>
      </g>
      <g transform="translate(390 346) rotate(7) scale(0.76)">
        <Alien world={:pavonis} costume={:cookery} mood={:happy}/>
      </g>
      <g transform="translate(256 298)">
        <Alien world={:sirius} costume={:western} mood={:talking}/>
      </g>
    </g>
    <rect
      x="44"
      y="124"
      width="420"
      height="322"
      rx="56"
      fill="none"
      stroke="#1c1a24"
      stroke-width="9"
    />
    <path
      d="M68 196 Q68 150 116 146"
      fill="none"
      stroke="white"
      stroke-width="7"
      stroke-linecap="round"
      opacity="0.7"
    />
  </svg>
}
