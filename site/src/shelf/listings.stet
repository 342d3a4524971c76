// The episode guide, open at one show or at the results of a search.
import icons { Icon }
import ../rules/guide { Episode, count_received }
import ../rules/homes { Homes }
import ../rules/search { find_episodes }
import ../rules/shows { Show }
import ../rules/worlds { World }
import ./pencil { Pencil }

// A title that ends in its own punctuation takes no colon.
fn lead_in(title: Str) -> Text {
  if title.ends_with("!") { title } else { "{title}:" }
}

fn reception(listed: [Episode], homes: Homes) -> Text {
  match homes {
    :legible(home) => "{home.label} has received {count_received(listed, home)}"
    :smudged(nearer, farther) => "{nearer.label} has received {count_received(listed, nearer)}, and {farther.label} {count_received(listed, farther)}"
  }
}

// With just one home, an episode that has arrived needs no notice.
fn whereabouts(episode: Episode, homes: Homes) -> Text? {
  reached = homes.reach(episode.aired)
  match homes {
    :legible(home) => if reached == :nowhere { delay(episode, home) } else { none }
    :smudged(nearer, farther) => match reached {
      :everywhere => "Has reached both homes"
      :nearer_only => "Has reached only {nearer.label} · {delay(episode, farther)}"
      :nowhere => "Has reached neither home · {delay(episode, nearer)}"
    }
  }
}

fn delay(episode: Episode, world: World) -> Text {
  "Won’t reach {world.label} until {episode.aired + world.light_years}"
}

pub view Listings(episodes: [Episode], homes: Homes, edit words: Text, edit show: Show) {
  live is_searching = not @words.is_blank()
  live listed = if @is_searching {
    find_episodes(episodes, @words)
  } else {
    episodes.filter(episode => episode.show == @show)
  }

  fn turn_to(chosen: Show) {
    @show = chosen
    @words = ""
  }

  <div class="finder">
    <input
      type="search"
      aria-label="Search the guide"
      placeholder="Words from a line, title or show"
      value={edit @words}
    />
    <div class="channels" role="group" aria-label="Shows">
      for channel in Show.all {
        <button
          class="plain show-{channel.name}"
          aria-pressed={not @is_searching and channel == @show}
          on.click={turn_to(channel)}
        >
          "{channel.genre}"
        </button>
      }
    </div>
    <p class="tally" role="status">
      if @listed.is_empty() {
        "No episode has all those words in its line, title or show. Try fewer, or pick a show."
      } else {
        <strong>
          if @is_searching { "Found: " } else { "{lead_in(@show.title)} " }
        </strong>
        "{@listed.size.with_noun("episode", "episodes")}. {reception(@listed, homes)}."
      }
    </p>
  </div>

  // The key sends a new list back to its top.
  <ol class="episodes" key="{@show.name} {@words}">
    for episode in @listed { <Listing episode={episode} homes={homes}/> }
  </ol>
}

view Listing(episode: Episode, homes: Homes) {
  live reached = homes.reach(episode.aired)

  <li
    class="episode show-{episode.show.name}"
    class.in-transit={@reached == :nowhere}
    class.partway={@reached == :nearer_only}
  >
    <span class="year">"{episode.aired}"</span>
    <div class="billing">
      <h3>{episode.title}</h3>
      <span class="eyebrow">"{episode.show.title}"</span>
    </div>
    if whereabouts(episode, homes) is some(notice) {
      <p class="delay">
        match @reached {
          :everywhere => <Icon name={icons.check_check}/>
          :nearer_only => <Icon name={icons.check}/>
          :nowhere => <Icon name={icons.radio_tower}/>
        }
        {notice}
      </p>
    }
    <p class="scene">"{episode.entrance} " <mark>"“{episode.line}”"</mark> " {episode.payoff}"</p>
    <Pencil episode={episode}/>
  </li>
}
