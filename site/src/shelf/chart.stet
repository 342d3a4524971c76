// A map of where every episode has got to. Earth is at the bottom, and each broadcast has risen one
// light-year for every year since it aired, so a world has seen just the ones at or above it.
import ../art/need_icon { NeedIcon }
import ../game
import ../rules/guide { Episode, count_received }
import ../rules/homes { Homes }
import ../rules/shows { Show }
import ../rules/worlds { World, this_year }

const width = 500
const earth_y = 560
const light_year = 11
const lane_width = 67
const thread_gap = 20

// Space is lighter where more of the passport's homes have seen what's there.
const seen_everywhere = "#2c3a70"
const seen_by_nearer = "#202a54"

fn height_at(light_years: Int) -> Int { earth_y - light_year * light_years }

fn height_of(episode: Episode) -> Int { height_at(this_year - episode.aired) }

fn lane_center(show: Show) -> Int { 38 + lane_width * Int(show) }

pub view Chart(episodes: [Episode], homes: Homes, on.look_up: Text) {
  <figure>
    <figcaption>
      match homes {
        :legible(home) => "Episodes above the gold line have reached {home.label}. "
        :smudged(nearer, farther) => {
          "Episodes above the solid line have reached {nearer.label}, and above the dashed line, {farther.label} too. "
        }
      }
      "Those on one thread share a quotation. Pick a thread to read it."
    </figcaption>
    <svg viewBox="0 0 {width} 580" role="group" aria-label="Broadcasts on their way from Earth">
      <Space homes={homes}/>
      for show in Show.all {
        <text x={lane_center(show)} y="15" class="lane">"{show.genre}"</text>
        threads = episodes.filter(episode => episode.show == show).group_by(episode => episode.line)
        for index, scenes in threads.values() key index {
          <Thread
            scenes={scenes}
            homes={homes}
            x={lane_center(show) + thread_gap * (index - 1)}
            on.pick={on.look_up(scenes[0].line)}
          />
        }
      }
    </svg>
  </figure>
}

// The line runs half a year below the world, so that no episode sits exactly on it.
fn horizon(home: World) -> Int { height_at(home.light_years) + light_year / 2 }

view Space(homes: Homes) {
  match homes {
    :legible(home) => <rect width={width} height={horizon(home)} fill={seen_everywhere}/>
    :smudged(nearer, farther) => {
      <rect width={width} height={horizon(nearer)} fill={seen_by_nearer}/>
      <rect width={width} height={horizon(farther)} fill={seen_everywhere}/>
    }
  }
  for show in Show.all {
    <rect x={lane_center(show) - 31} width="62" height={earth_y} fill="white" opacity="0.05"/>
  }
  match homes {
    :legible(home) => <Horizon home={home}/>
    :smudged(nearer, farther) => {
      <Horizon home={nearer}/>
      <Horizon home={farther} is_farther={true}/>
    }
  }
  for world in World.all {
    <text
      x={width - 6}
      y={height_at(world.light_years)}
      class="world"
      class.home={homes.has(world)}
    >
      "{world.label} {world.light_years}"
    </text>
  }
  <ellipse cx="205" cy={earth_y + 40} rx="330" ry="48" fill="#27749a"/>
  <text x="205" y={earth_y + 12} class="lane">"Earth, {this_year}"</text>
  <text x={width - 6} y={height_at(4)} class="world">"(light-years)"</text>
}

view Horizon(home: World, is_farther: Bool = false) {
  <line
    class="horizon"
    class.farther={is_farther}
    x2={width}
    y1={horizon(home)}
    y2={horizon(home)}
  />
}

fn reception(scenes: [Episode], homes: Homes) -> Text {
  match homes {
    :legible(home) => share_received(scenes, home)
    :smudged(nearer, farther) => "{share_received(scenes, nearer)} on {nearer.label}, {share_received(scenes, farther)} on {farther.label}"
  }
}

fn share_received(scenes: [Episode], home: World) -> Text {
  "{count_received(scenes, home)} of {scenes.size} received"
}

// The scenes that share one line, oldest first.
view Thread(scenes: [Episode], homes: Homes, x: Int, on.pick) {
  first = scenes.first() else return
  last = scenes.last() else return

  <g
    class="thread"
    role="button"
    tabindex="0"
    aria-label="“{first.line}” {reception(scenes, homes)}"
    data-tip="“{first.line}”"
    on.click={on.pick()}
    on.keydown.enter={on.pick()}
    on.keydown.space.prevent={on.pick()}
  >
    <line x1={x} x2={x} y1={height_of(first)} y2={height_of(last)}/>
    for scene in scenes {
      <g
        class="bead"
        class.in-transit={homes.reach(scene.aired) == :nowhere}
        transform="translate({x} {height_of(scene)})"
      >
        if game.notes.get(scene.title) is some(need) {
          <circle r="9.5" class="need-{need.name}"/>
          <g transform="translate(-6.5 -6.5)"><NeedIcon need={need} width="13" height="13"/></g>
        } else {
          <circle r="9.5"/>
          <text y="3.5">"{scene.aired % 100}"</text>
        }
      </g>
    }
  </g>
}
