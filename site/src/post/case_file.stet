// The working behind a case, which the player sees once its postcard has come.
import ../rules/cases { Case }
import ../rules/outcomes { Outcome }
import ../rules/shows { Show }
import ../rules/speech { Prompt }

// Joins words as in "Party, Work or Refuge".
fn either(words: [Text]) -> Text {
  if words.size < 2 { return words.join("") }
  "{words[..words.size - 1].join(", ")} or {words[words.size - 1]}"
}

fn left_open(outcome: Outcome, asked: [Show]) -> Text {
  either(outcome.left_open(asked).map(meaning => {
    match outcome.case.homes {
      :legible(_) => "{meaning.need.label}"
      :smudged(_, _) => "{meaning.need.label} from {meaning.home.label}"
    }
  }))
}

fn source(case: Case, prompt: Prompt) -> Text {
  episode = case.visitor.recall(case.guide, prompt) else return "static"
  billing = "“{episode.title}” ({episode.aired})"
  if episode.subject == case.visitor.need { return billing }
  "{billing}, a borrowed {episode.subject.label} scene"
}

fn last_line(outcome: Outcome) -> Text {
  recommended = outcome.recommended_cues()
  names = either(recommended.map(cue => "{cue.genre}"))
  if not outcome.has_star() { return "The card to tell every meaning apart was {names}." }
  held_up = outcome.ruling.asked[0]
  if recommended.has(held_up) { return "Your {held_up.genre} card told every meaning apart." }
  "Your {held_up.genre} card was enough this time. {names} would have told every meaning apart."
}

pub view CaseFile(outcome: Outcome) {
  case = outcome.case
  asked = outcome.ruling.asked

  <details>
    <summary>
      if outcome.was_guess() { "Case file: you were guessing" } else { "Case file" }
    </summary>
    <ol>
      <li>
        "Its greeting was from {source(case, :greeting)}, and could mean {left_open(outcome, [])}."
      </li>
      for index, cue in asked key index {
        <li>
          "Your {cue.genre} card got {source(case, :cue(cue))}. That left {left_open(outcome, asked[..index + 1])}."
        </li>
      }
      <li>{last_line(outcome)}</li>
    </ol>
  </details>
}
