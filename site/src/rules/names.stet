// Visitors take their Earth names from whatever they heard between the programs.
import ./calendar { CaseNumber }
import ./week { Edition }

const names: List<Text> = [
  "Sold Separately", "Stay Tuned", "New N. Improved", "Void Where Prohibited", "Please Stand By",
  "Lemon Fresh", "Our Sponsor", "Film At Eleven", "Act Now", "Scattered Showers",
  "Some Assembly", "Leading Brand", "Studio Audience", "Results May Vary", "Viewer Discretion",
  "Money Back", "Fast Acting", "To B. Continued", "Nine Dentists", "Living Color",
  "Limited Time", "Station Break", "Serving Suggestion",
]

// There's a prime number of names, so any stride gets through a week without a repeat.
pub fn visitor_name(edition: Edition, number: CaseNumber) -> Text {
  stride = 1 + edition % (names.size - 1)
  names[(edition + number * stride) % names.size]
}

test "a week's visitors all have different names" (edition: Edition) {
  expect Set.of(List.filled_by(18, number => visitor_name(edition, number))).size == 18
}
