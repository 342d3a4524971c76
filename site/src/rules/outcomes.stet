// How each visitor fared, and how well the player did.
import ./career { Career, Ruling }
import ./cases { Case, fits_literally, turns_up }
import ./guide { is_well_formed }
import ./names { visitor_name }
import ./needs { Fit, Need }
import ./reading { fits_with_twins, meanings_can_be_read }
import ./shows { Show }
import ./week { Day, Week, visitors_per_day }

pub type Outcome {
  pub readonly key name: Text,
  pub readonly day: Day,
  pub readonly case: Case,
  pub readonly ruling: Ruling,
}
  // This is what makes it safe to take an early visitor's lines literally.
  claim @day.allows_borrowing() or @case.borrows_nothing()
  // These make it safe to take any day's greeting literally, and to look its answers up.
  claim @case.greets_plainly() and is_well_formed(@case.guide)

// Lists the visitors whose postcards have come, in the order that they arrived at the desk.
pub fn delivered(week: Week, career: Career) -> List<Outcome> {
  claim result.size == career.postcards_delivered()
  claim every number, outcome in result {
    outcome.case == week.cases[number] and outcome.ruling == career.rulings[number]
  }

  // A case is judged by the day that it came on, even in Friday's review.
  claim every number, outcome in result { Int(outcome.day) == number / visitors_per_day }

  List.filled_by(career.postcards_delivered(), number => Outcome {
    name: visitor_name(career.edition, number),
    day: Day.all[number / visitors_per_day],
    case: week.cases[number],
    ruling: career.rulings[number],
  })
}

pub fn Outcome.fit(self) -> Fit { @case.visitor.need.fit(@ruling.visa) }

// Lists the needs that the case file leaves open after the greeting and these questions.
pub fn Outcome.left_open(self, asked: [Show]) -> List<Need> {
  // On no day is what the visitor really wanted ruled out.
  claim result.has(@case.visitor.need)

  // On Monday and Tuesday, a line leaves open just the needs that turn up under it.
  claim if @day is :monday | :tuesday and every cue in asked { @case.cues.has(cue) } {
    every need: Need { result.has(need) == fits_literally(@case, need, asked) }
  }

  // From Wednesday on, it leaves any need that would have got the same answers.
  claim if @day is not (:monday | :tuesday) { result == @case.meanings(asked) }

  // Those are just the needs that a player reads from the guide, by the handbook.
  claim if @day is not (:monday | :tuesday) {
    every need: Need { result.has(need) == fits_with_twins(@case, need, asked) }
  }

  proof meanings_can_be_read(@case, asked)

  // A save can name a card that wasn't dealt, whose answer may be borrowed on any day.
  may_be_borrowed = @day.allows_borrowing() or asked.any(cue => not @case.cues.has(cue))
  if may_be_borrowed { @case.meanings(asked) } else { @case.literal_meanings(asked) }
}

// The interview left more than one meaning open.
pub fn Outcome.was_guess(self) -> Bool { @left_open(@ruling.asked).size > 1 }

// A gold star is for a right visa that one well-chosen question made certain.
pub fn Outcome.has_star(self) -> Bool {
  @fit() == :exact and @ruling.asked.size == 1 and not @was_guess()
}

// A player who finds just one need under every line, as Monday's and Tuesday's memos say, is right,
// and isn't marked down.
pub proof fn following_the_memos_is_no_guess(outcome: Outcome, found: Need) {
  spec case = outcome.case
  spec asked = outcome.ruling.asked

  require outcome.day is :monday | :tuesday
  require every cue in asked { case.cues.has(cue) }
  require every need: Need {
    (need == found)
      == (turns_up(case, need, :greeting) and every cue in asked {
        case.answer(:cue(cue)) is none or turns_up(case, need, :cue(cue))
      })
  }

  claim found == case.visitor.need
  claim not outcome.was_guess()
  claim outcome.has_star() == (outcome.ruling.visa == found and asked.size == 1)

  prove every need in outcome.left_open(asked) { need == found }
}
