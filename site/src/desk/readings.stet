// A quotation's scenes at a glance, with whatever the player has penciled against each.
import ../art/need_icon { NeedIcon }
import ../game
import ../rules/evidence { Evidence }
import ../rules/homes { Homes, Reach }

fn seen_by(homes: Homes, reached: Reach) -> Text {
  :smudged(nearer, _) = homes else return ""
  match reached {
    :everywhere => " (both homes)"
    :nearer_only => " (only {nearer.label})"
    :nowhere => " (neither home)"
  }
}

pub view Readings(seen: Evidence, line: Str) {
  <ul class="readings" aria-label="Your notes on this line’s scenes">
    for episode in seen.guide.filter(each => each.line == line) {
      reached = seen.homes.reach(episode.aired)
      audience = seen_by(seen.homes, reached)
      if reached == :nowhere {
        <li class="unseen">"{episode.aired} not seen{audience}"</li>
      } else if game.notes.get(episode.title) is some(need) {
        <li class="noted need-{need.name}"><NeedIcon need={need}/>"{need.label}{audience}"</li>
      } else {
        <li>"{episode.aired}?{audience}"</li>
      }
    }
  </ul>
}
