// A week at the desk: one guide, and six days of cases that each teach something new. weekdays.stet
// deals Monday to Friday, and overtime.stet deals Saturday.
import random
import ./borrowing { borrows_nothing }
import ./calendar { day_of, visitors_per_day, weekday_visitors }
import ./cases { Case, greets_plainly_spec, turns_up }
import ./guide { Episode, is_complete, is_well_formed }
import ./overtime { fill_saturday }
import ./promises { are_all_different, bears_out_memo, hides_no_need, is_ambiguous, is_full_hand }
import ./weekdays { fill_weekdays }

pub type Edition = Int where 1 <= it <= 9999, "Choose an edition from 1 to 9999."

// About two guides in five can fill a week. No edition needs more than edition 759, with 19.
const guides_to_try = 100

pub type Week { pub readonly guide: List<Episode>, pub readonly cases: List<Case> }
  claim @cases.size == 18
  claim is_well_formed(@guide) and is_complete(@guide)
  // Visitors quote from the same guide that the player is given.
  claim every case in @cases { case.guide == @guide }
  // The player always has a choice of questions.
  claim every case in @cases { is_full_hand(case.cues) }
  // A greeting is never borrowed, on any day.
  claim every case in @cases { greets_plainly_spec(case.guide, case.visitor) }
  claim every number, case in @cases {
    if number < weekday_visitors { hides_no_need(case) }
  }
  // Nothing is borrowed on Monday or Tuesday.
  claim every number, case in @cases {
    if number < 2 * visitors_per_day { borrows_nothing(case) }
  }
  // Every greeting leaves something to work out, and each memo is true of its day's cases.
  claim every case in @cases { is_ambiguous(case) }
  claim every number, case in @cases { bears_out_memo(case, day_of(number)) }
  claim are_all_different(@cases[weekday_visitors..])

pub fn generate(edition: Edition) -> Week {
  // Looking a greeting up always leads to what the visitor wants.
  claim every case in result.cases { turns_up(case, case.visitor.meaning(), :greeting) }
  claim terminates

  // slow/every_edition.sh shows that no edition reaches this panic.
  deal(edition, guides_to_try) else panic("no guide could fill this edition's week")
}

fn deal(edition: Edition, most_guides: Int) -> Week? {
  var rng = random.new(edition)
  for _ in 0..most_guides {
    // If a guide has no case to suit some day, another is dealt.
    episodes = guide.generate(edit rng)
    if fill_weekdays(episodes, edit rng) is some(found) {
      // Saturday comes last and never asks for another guide, so it has no effect on the other
      // days.
      return Week { guide: episodes, cases: found + try fill_saturday(episodes, edit rng) }
    }
  }

  none
}
