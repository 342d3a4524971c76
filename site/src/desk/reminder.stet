// A note from the supervisor, which says what to do next or repeats the gist of the day's memo.
import ../rules/career { Career }
import ../rules/homes { Homes }
import ../scripts/letters { destination }

fn advice(career: Career, homes: Homes) -> Text {
  if career.rulings.get(career.number) is some(ruling) {
    return "Next stop: {destination(ruling.visa)}. It looks pleased, but then it can’t read. Expect a postcard tonight."
  }

  if career.questions_left() == 0 {
    choice = if homes is :smudged(_, _) { "a stamp and a home" } else { "a stamp" }
    return "That was your last question. Look up what it said, and pick {choice}."
  }

  match career.day() {
    :monday if career.asked.is_empty() => "Look up its line, and pencil in what each scene is about. It wants one of those things. Then pick a cue card to find out which."
    :monday => "Now look up that answer. If only one need turns up under every line, that’s the visa to stamp."
    :tuesday => "It can’t be quoting a scene that hasn’t reached it. Check a show’s episodes before you spend a question on it."
    :wednesday => "If the right scene hasn’t arrived, an answer is borrowed from the twin need. Twins share a color."
    :thursday =>
      "Static is an answer: that show has brought it nothing about its need, or about the twin."
    :friday =>
      "One question only. Find the show that has a different answer for each of your guesses."
    :saturday => "Two homes, so work out what each need would say from each. The farther one may have to borrow, or give static."
  }
}

pub view Reminder(career: Career, homes: Homes) {
  <p class="reminder" role="status">{advice(career, homes)}</p>
}
