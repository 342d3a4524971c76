// A visitor, drawn from the chest up. The origin is between its eyes and its mouth, its hat reaches
// up to y = -150, and its costume ends at y = 150.
import ../rules/shows { Show }
import ../rules/worlds { World }
import ./costumes { Hat, Outfit }

pub type Mood = talking | blank | happy | glum

table skin(world: World) -> Literal {
  :sirius      => "#8fd16a"
  :tau_ceti    => "#f59ac0"
  :altair      => "#6cc9e8"
  :pavonis     => "#b79af0"
  :vega        => "#ffc94d"
  :groombridge => "#5fd6b4"
  :pollux      => "#ff9466"
  :arcturus    => "#c3d0e0"
}

table head(world: World) -> Str {
  :sirius      => "M0 -72 C84 -72 76 10 28 48 Q0 68 -28 48 C-76 10 -84 -72 0 -72Z"
  :tau_ceti    => "M0 -68 C44 -68 50 -30 68 6 C86 64 -86 64 -68 6 C-50 -30 -44 -68 0 -68Z"
  :altair      => "M-62 -8 a62 64 0 1 0 124 0 a62 64 0 1 0 -124 0Z"
  :pavonis     => "M-46 -40 C-46 -82 46 -82 46 -40 L50 24 C50 68 -50 68 -50 24Z"
  :vega        => "M0 -68 C50 -68 78 -34 78 -2 C78 72 -78 72 -78 -2 C-78 -34 -50 -68 0 -68Z"
  :groombridge => "M-40 -66 H40 Q60 -66 60 -44 V32 Q60 54 38 54 H-38 Q-60 54 -60 32 V-44 Q-60 -66 -40 -66Z"
  :pollux      => "M0 -70 C64 -70 66 -10 60 34 q-2 30 -22 18 q-10 24 -26 6 q-12 20 -24 0 q-16 18 -26 -6 q-20 12 -22 -18 C-66 -10 -64 -70 0 -70Z"
  :arcturus    => "M-38 -66 H38 L70 -14 L44 42 L0 60 L-44 42 L-70 -14Z"
}

// The ear, fin or feeler on the right of the head. The left one is its mirror image.
table feeler(world: World) -> Str {
  :sirius      => "M54 -26 Q88 -30 94 -72 a10 10 0 1 1 7 1 Q96 -20 54 -16Z"
  :tau_ceti    => "M46 -30 Q84 -66 92 -46 Q88 -30 68 -20 Q108 -34 106 -12 Q96 0 74 0 Q106 6 96 22 Q80 28 60 14Z"
  :altair      => "M56 -16 L84 -18 L100 -38 Q112 -10 100 18 L84 -2 L56 -2Z"
  :pavonis     => "M44 -30 L104 -44 Q86 -24 100 -10 Q80 -4 88 16 Q66 10 46 22Z"
  :vega        => "M66 -26 Q100 -30 98 -70 Q124 -8 72 0Z"
  :groombridge => "M58 -12 H78 V-30 a11 11 0 1 1 8 0 V-4 H58Z"
  :pollux      => "M56 -14 Q100 -20 96 14 Q94 30 110 26 Q100 50 82 32 Q76 4 58 12Z"
  :arcturus    => "M58 -30 L108 -46 L84 -14 L102 8 L58 6Z"
}

data Eye { x: Int, y: Int, radius: Int }

fn eyes(world: World) -> List<Eye> {
  match world {
    :sirius => pair(25, -14, 18)
    :tau_ceti => pair(30, -4, 12)
    :altair => [Eye { x: 0, y: -15, radius: 26 }]
    :pavonis => pair(17, -28, 10) + pair(22, -3, 12)
    :vega => pair(39, -6, 13) + [Eye { x: 0, y: -17, radius: 17 }]
    :groombridge => [Eye { x: -22, y: -14, radius: 21 }, Eye { x: 27, y: -9, radius: 12 }]
    :pollux => pair(15, -16, 15)
    :arcturus => pair(44, -10, 8) + pair(23, -16, 10) + [Eye { x: 0, y: -20, radius: 11 }]
  }
}

fn pair(x: Int, y: Int, radius: Int) -> List<Eye> {
  [Eye { x: -x, y, radius }, Eye { x, y, radius }]
}

pub view Alien(world: World, costume: Show, mood: Mood) {
  <g class="alien" data-world={world.name} data-costume={costume.name} data-mood={mood.name}>
    <rect x="-18" y="36" width="36" height="44" fill={skin(world)}/>
    <Outfit costume={costume}/>
    <g class="head">
      <g fill={skin(world)}>
        <path d={feeler(world)}/>
        <path d={feeler(world)} transform="scale(-1 1)"/>
        <path d={head(world)}/>
      </g>
      <g class="eyes">
        for index, eye in eyes(world) key index {
          <circle cx={eye.x} cy={eye.y} r={eye.radius} fill="#fffdf4"/>
          <circle class="pupil" cx={eye.x} cy={eye.y + 1} r={eye.radius * 2 / 5}/>
        }
      </g>
      <Mouth mood={mood} has_fangs={costume == :soap}/>
      <Hat costume={costume}/>
    </g>
  </g>
}

view Mouth(mood: Mood, has_fangs: Bool) {
  match mood {
    :talking => <path class="talking" d="M-17 22 H17 Q16 40 0 40 Q-16 40 -17 22Z" fill="#6b2233"/>
    :blank => <path d="M-16 23 H16" fill="none"/>
    :happy => {
      <path d="M-25 19 Q0 25 25 19 Q20 44 0 44 Q-20 44 -25 19Z" fill="#6b2233"/>
      <path d="M-10 40 Q0 30 10 40 Q0 44 -10 40Z" fill="#f2778a" stroke="none"/>
    }
    :glum => <path d="M-18 32 Q0 14 18 32" fill="none"/>
  }
  if has_fangs {
    <path d="M-14 23 l4 11 l4 -11 M6 23 l4 11 l4 -11" fill="white" stroke-width="1.5"/>
  }
}
