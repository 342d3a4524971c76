import ./needs { Need }
import ./samples { small_guide }
import ./shows { Show }
import ./speech { Visitor }

fn outcome_of(asked: List<Show>, visa: Need) -> Outcome {
  visitor = Visitor { world: :arcturus, costume: :western, need: :doctor }
  case = cases.open(small_guide(), visitor, [:quiz, :crime]) else panic("the case is unfair")
  Outcome { name: "Stay Tuned", case, ruling: Ruling { asked, visa } }
}

test "a star takes the right visa and one question that settles it" {
  expect outcome_of([:crime], :doctor).has_star()
  expect not outcome_of([:crime], :repairs).has_star()
  expect not outcome_of([:quiz, :crime], :doctor).has_star()
}

test "a lucky guess pleases the visitor, but earns no star" {
  outcome = outcome_of(each([], [:quiz]), :doctor)
  expect outcome.fit() == :exact and outcome.was_guess() and not outcome.has_star()
}
