// A quotation's scenes at a glance, with whatever the player has penciled against each.
import ../art/need_icon { NeedIcon }
import ../game
import ../rules/evidence { Evidence }

pub view Readings(seen: Evidence, line: Str) {
  <ul class="readings" aria-label="Your notes on this line’s scenes">
    for episode in seen.guide.filter(each => each.line == line) {
      if not seen.homes.any(home => home.has_received(episode.aired)) {
        <li class="unseen">"{episode.aired} not seen"</li>
      } else if game.notes.get(episode.title) is some(need) {
        <li class="noted need-{need.name}"><NeedIcon need={need}/>"{need.label}"</li>
      } else {
        <li>"{episode.aired}?"</li>
      }
    }
  </ul>
}
