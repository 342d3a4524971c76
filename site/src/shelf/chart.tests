import test_tabs { css }
import ../playing { open_desk }

with test_tabs

test "the chart puts each episode at its distance, on the right side of the visitor's world" {
  tab = open_desk()
  tab.click("The Biscuit Trail: Supper")
  tab.click("Signal chart")
  expect tab.count(css(".bead")) == 48 and tab.count(css(".thread")) == 18
  expect tab.texts(css(".home")) == ["Sirius 9"]

  // Earth is at 560, and a light-year is 11. These are 9, 5 and 38 light-years out.
  expect tab.attribute(css(".horizon"), "y1") == "466"
  expect tab.texts(css(".bead.in-transit")) == ["91", "94"]
  expect tab.attribute(css(".bead", text: "94"), "transform") == "translate(393 505)"
  expect tab.attribute(css(".bead:has(.need-supper)"), "transform") == "translate(18 142)"
}

test "a thread opens its scenes in the guide" {
  tab = open_desk()
  tab.click("Signal chart")
  tab.press_in("“Come closer. Closer. Closer than that.” 2 of 3 received", each("enter", "space"))
  expect tab.texts(css(".episode .year")) == ["1980", "1982", "1994"]
}
