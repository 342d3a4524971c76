// The player's own reading of a scene. The game never corrects these, or goes by them.
import icons { Icon }
import ../art/need_icon { NeedIcon }
import ../game
import ../rules/guide { Episode }
import ../rules/needs { Need }

pub view Pencil(episode: Episode) {
  live noted = game.notes.get(episode.title)

  <div class="pencil" role="radiogroup" aria-label="What {episode.title} is about">
    <span class="prompt"><Icon name={icons.pencil}/>"About"</span>
    for need in Need.all {
      <Choice episode={episode} need={need} is_chosen={@noted == need} class="need-{need.name}">
        <NeedIcon need={need}/>
        if @noted == need { "{need.label}" }
      </Choice>
    }
    <Choice episode={episode} need={none} is_chosen={@noted is none} class="unsure">"?"</Choice>
  </div>
}

view Choice(episode: Episode, need: Need?, is_chosen: Bool, children: view(), ...label) {
  live word = need?.label else "Not sure"

  <label data-tip={@word} ...>
    <input
      type="radio"
      name="note-{episode.show.name}-{episode.aired}"
      aria-label="{episode.title}: {@word}"
      checked={is_chosen}
      on.change={game.note(episode.title, need)}
    />
    children()
  </label>
}
