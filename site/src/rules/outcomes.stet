// How each visitor fared, and how well the player did.
import ./career { Career, Ruling }
import ./cases { Case }
import ./names { visitor_name }
import ./needs { Fit }
import ./week { Week }

pub data Outcome { key name: Text, case: Case, ruling: Ruling }

// Lists the visitors whose postcards have come, in the order that they arrived at the desk.
pub fn delivered(week: Week, career: Career) -> List<Outcome> {
  claim result.size == career.postcards_delivered()
  claim every number, outcome in result {
    outcome.case == week.cases[number] and outcome.ruling == career.rulings[number]
  }

  List.filled_by(career.postcards_delivered(), number => Outcome {
    name: visitor_name(career.edition, number),
    case: week.cases[number],
    ruling: career.rulings[number],
  })
}

pub fn Outcome.fit(self) -> Fit { @case.visitor.need.fit(@ruling.visa) }

// The interview left more than one meaning open.
pub fn Outcome.was_guess(self) -> Bool { @case.meanings(@ruling.asked).size > 1 }

// A gold star is for a right visa that one well-chosen question made certain.
pub fn Outcome.has_star(self) -> Bool {
  @fit() == :exact and @ruling.asked.size == 1 and not @was_guess()
}
