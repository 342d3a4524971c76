// How postcards are added up, for the masthead, the evening post and the review.
import ./needs { Fit }
import ./outcomes { Outcome }

// Takes outcomes in the order that they came, and returns the weekdays' and then Saturday's.
// Overtime is counted apart, so that it can't change the week's rating or totals.
pub fn split_overtime(outcomes: [Outcome]) -> ([Outcome], [Outcome]) {
  first = outcomes.find_where(outcome => outcome.day == :saturday) else outcomes.size
  (outcomes[..first], outcomes[first..])
}

pub fn visas_with_fit(outcomes: [Outcome], fit: Fit) -> Int {
  outcomes.count(outcome => outcome.fit() == fit)
}

pub fn right_visas(outcomes: [Outcome]) -> Int { visas_with_fit(outcomes, :exact) }

pub fn right_homes(outcomes: [Outcome]) -> Int {
  outcomes.count(outcome => outcome.has_right_home())
}

pub fn gold_stars(outcomes: [Outcome]) -> Int { outcomes.count(outcome => outcome.has_star()) }
