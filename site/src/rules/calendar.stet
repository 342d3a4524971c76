// The days of a week at the desk, and which of its visitors come on each.

pub table Day | label: Str  | questions: Int {
  monday      | "Monday"    | 3
  tuesday     | "Tuesday"   | 2
  wednesday   | "Wednesday" | 2
  thursday    | "Thursday"  | 2
  friday      | "Friday"    | 1
  saturday    | "Saturday"  | 2
}

// Wednesday's memo is the first to say that an answer may be borrowed from the twin need.
pub fn Day.allows_borrowing(self) -> Bool { Int(self) >= Int(Day.wednesday) }

pub const visitors_per_day = 3

// These come from Monday to Friday. Saturday's come after them, and are overtime.
pub const weekday_visitors = 5 * visitors_per_day
pub const visitors_with_overtime = weekday_visitors + visitors_per_day

// Visitors are numbered from 0, in the order that they come.
pub type CaseNumber = Int where 0 <= it < visitors_with_overtime

pub fn day_of(number: CaseNumber) -> Day {
  claim 3 * Int(result) <= number < 3 * Int(result) + 3

  Day.all[number / visitors_per_day]
}
