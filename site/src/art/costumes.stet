// What each show's fans wear. These share their coordinates with the alien that's inside them.
import ../rules/shows { Show }

const shoulders = "M-88 152 Q-90 76 -22 66 Q0 76 22 66 Q90 76 88 152Z"

pub view Outfit(costume: Show) {
  match costume {
    :western => {
      <path d={shoulders} fill="#f0dcb0"/>
      <path d="M-30 68 L-16 152 H-62 L-60 80Z M30 68 L16 152 H62 L60 80Z" fill="#8a5430"/>
      <path d="M-32 62 Q0 76 32 62 Q26 92 0 108 Q-26 92 -32 62Z" fill="#d8432f"/>
      <path
        d="M42 100 l4 9 l10 1 l-8 7 l3 10 l-9 -6 l-9 6 l3 -10 l-8 -7 l10 -1Z"
        fill="#ffd23f"
        stroke-width="2"
      />
    }
    :quiz => {
      <path d={shoulders} fill="#d6336c"/>
      <path d="M-22 66 Q0 76 22 66 L0 148Z" fill="white"/>
      <path
        d="M-22 66 L0 148 L-44 96 L-32 90 L-42 72Z M22 66 L0 148 L44 96 L32 90 L42 72Z"
        fill="#ffd23f"
      />
      <path d="M0 82 L-22 70 V94Z M0 82 L22 70 V94Z" fill="#22a6a0"/>
      <path d="M66 152 L60 96" stroke-width="8"/>
      <circle cx="59" cy="86" r="13" fill="#cfd6dc"/>
    }
    :crime => {
      <path d={shoulders} fill="#c7a56e"/>
      <path d="M-22 66 Q0 76 22 66 L0 130Z" fill="white"/>
      <path d="M-6 74 H6 L3 84 L8 112 L0 126 L-8 112 L-3 84Z" fill="#39404d" stroke-width="2"/>
      <path
        d="M-20 68 L0 134 L-50 94 L-40 84 L-62 48Z M20 68 L0 134 L50 94 L40 84 L62 48Z"
        fill="#dcbf8c"
      />
      <path d="M-24 138 h0.1 M24 138 h0.1" stroke-width="9"/>
    }
    :cookery => {
      <path d={shoulders} fill="#fffdf4"/>
      <path
        d="M-26 62 Q0 74 26 62 L24 76 L6 84 L20 104 L0 90 L-16 106 L-8 84 L-24 76Z"
        fill="#2f6fc4"
      />
      <path d="M-30 110 h0.1 M30 110 h0.1 M-28 134 h0.1 M28 134 h0.1" stroke-width="9"/>
      <path d="M-68 152 L-72 108" stroke-width="7"/>
      <path
        d="M-72 110 C-102 56 -50 52 -72 110 C-84 56 -68 54 -72 110"
        fill="#cfd6dc"
        stroke-width="2.5"
      />
    }
    :space => {
      <path d={shoulders} fill="#3a67c9"/>
      <path d="M-44 72 L-100 72 L-78 102Z M44 72 L100 72 L78 102Z" fill="#d8432f"/>
      <path d="M-38 62 Q0 78 38 62 L42 76 Q0 98 -42 76Z" fill="#cfd6dc"/>
      <path d="M8 96 L-14 122 H-1 L-7 144 L16 115 H3Z" fill="#ffd23f" stroke-width="2.5"/>
    }
    :soap => {
      <path d="M-20 84 L-70 76 L-98 20 L-18 56Z M20 84 L70 76 L98 20 L18 56Z" fill="#b3203b"/>
      <path d={shoulders} fill="#382c4d"/>
      <path d="M-22 66 Q0 76 22 66 L14 152 H-14Z" fill="white"/>
      <path d="M-22 68 L0 102 L22 68" fill="none" stroke="#b3203b"/>
      <circle cy="108" r="10" fill="#ffd23f"/>
    }
  }
}

pub view Hat(costume: Show) {
  match costume {
    :western => {
      <path d="M-44 -62 Q-44 -132 -20 -126 Q0 -112 20 -126 Q44 -132 44 -62Z" fill="#b5763f"/>
      <path d="M-43 -82 Q0 -72 43 -82 L44 -60 H-44Z" fill="#5c3720"/>
      <path
        d="M-92 -88 Q-60 -62 0 -66 Q60 -62 92 -88 Q92 -46 0 -47 Q-92 -46 -92 -88Z"
        fill="#c98a4f"
      />
    }
    :quiz => {
      <path
        d="M-56 -36 Q-72 -84 -34 -98 Q10 -134 62 -108 Q82 -94 60 -74 Q66 -56 56 -36 Q46 -58 20 -56 Q-36 -44 -46 -56Z"
        fill="#a34a22"
      />
      <path d="M-38 -74 Q0 -112 50 -100 M-14 -68 Q16 -90 46 -82" fill="none" stroke="#dd8a4e"/>
    }
    :crime => {
      <g transform="rotate(-7 0 -60)">
        <path d="M-48 -62 L-38 -112 Q0 -98 38 -112 L48 -62Z" fill="#717b8c"/>
        <path d="M-44 -82 H44 L48 -62 H-48Z" fill="#2b303b"/>
        <path d="M-82 -56 Q0 -78 82 -56 Q0 -34 -82 -56Z" fill="#838ea1"/>
      </g>
    }
    :cookery => {
      <path
        d="M-40 -70 V-88 C-80 -94 -64 -140 -28 -126 C-20 -152 20 -152 28 -126 C64 -140 80 -94 40 -88 V-70Z"
        fill="#fffdf4"
      />
      <path
        d="M-44 -74 Q0 -82 44 -74 V-50 Q0 -58 -44 -50Z M-16 -80 V-100 M16 -80 V-100"
        fill="#fffdf4"
      />
    }
    :space => {
      <path d="M-58 -46 C-58 -114 58 -114 58 -46Z" fill="#cfd6dc"/>
      <path d="M-10 -58 L0 -134 L10 -58Z" fill="#d8432f"/>
      <rect x="-62" y="-60" width="124" height="15" rx="7" fill="#ffd23f"/>
    }
    :soap => {
      <path
        d="M-60 -30 C-76 -108 76 -108 60 -30 Q48 -66 22 -58 L0 -42 L-22 -58 Q-48 -66 -60 -30Z"
        fill="#382c4d"
      />
      <path d="M14 -66 Q24 -78 40 -72" fill="none" stroke="#e8e2f2"/>
    }
  }
}
