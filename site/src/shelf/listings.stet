// The episode guide, open at one show or at the results of a search.
import icons { Icon }
import ../rules/guide { Episode }
import ../rules/search { find_episodes }
import ../rules/shows { Show }
import ../rules/worlds { World }
import ./pencil { Pencil }

// A title that ends in its own punctuation takes no colon.
fn lead_in(title: Str) -> Text {
  if title.ends_with("!") { title } else { "{title}:" }
}

pub view Listings(episodes: [Episode], world: World, edit words: Text, edit show: Show) {
  live is_searching = not @words.is_blank()
  live listed = if @is_searching {
    find_episodes(episodes, @words)
  } else {
    episodes.filter(episode => episode.show == @show)
  }

  live received = @listed.count(episode => world.has_received(episode.aired))

  fn turn_to(chosen: Show) {
    @show = chosen
    @words = ""
  }

  <div class="finder">
    <input
      type="search"
      aria-label="Search the guide"
      placeholder="Words from a line, title or show"
      value={edit @words}
    />
    <div class="channels" role="group" aria-label="Shows">
      for channel in Show.all {
        <button
          class="plain show-{channel.name}"
          aria-pressed={not @is_searching and channel == @show}
          on.click={turn_to(channel)}
        >
          "{channel.genre}"
        </button>
      }
    </div>
    <p class="tally" role="status">
      if @listed.is_empty() {
        "No episode has all those words in its line, title or show. Try fewer, or pick a show."
      } else {
        <strong>
          if @is_searching { "Found: " } else { "{lead_in(@show.title)} " }
        </strong>
        "{@listed.size.with_noun("episode", "episodes")}. {world.label} has received {@received}."
      }
    </p>
  </div>

  // The key sends a new list back to its top.
  <ol class="episodes" key="{@show.name} {@words}">
    for episode in @listed { <Listing episode={episode} world={world}/> }
  </ol>
}

view Listing(episode: Episode, world: World) {
  live has_arrived = world.has_received(episode.aired)

  <li class="episode show-{episode.show.name}" class.in-transit={not @has_arrived}>
    <span class="year">"{episode.aired}"</span>
    <div class="billing">
      <h3>{episode.title}</h3>
      <span class="eyebrow">"{episode.show.title}"</span>
    </div>
    if not @has_arrived {
      <p class="delay">
        <Icon name={icons.radio_tower}/>
        "Won’t reach {world.label} until {episode.aired + world.light_years}"
      </p>
    }
    <p class="scene">"{episode.entrance} " <mark>"“{episode.line}”"</mark> " {episode.payoff}"</p>
    <Pencil episode={episode}/>
  </li>
}
