import test_tabs { css }
import ../playing { open_at }
import ../rules/samples { played_to }

with test_tabs

test "each morning's memo has its own heading" {
  (number, clock, heading) = each(
    (3, "Tuesday · morning", "Light is slow"),
    (6, "Wednesday · morning", "The next best thing"),
    (9, "Thursday · morning", "Dead air"),
    (12, "Friday · morning", "Cutbacks"),
  )

  tab = open_at(played_to(35, number, :memo))
  expect tab.texts(css(".clock, .memo h2")) == ["{clock}", "{heading}"]
}
