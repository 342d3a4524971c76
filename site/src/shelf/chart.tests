import test_tabs { css }
import ../playing { open_desk, open_saturday }

with test_tabs

test "the chart puts each episode at its distance, on the right side of the visitor's world" {
  tab = open_desk()
  tab.click("The Biscuit Trail: Supper")
  tab.click("Signal chart")
  expect tab.count(css(".bead")) == 48 and tab.count(css(".thread")) == 18
  expect tab.texts(css(".home")) == ["Sirius 9"]

  // Earth is at 560, and a light-year is 11. These are 9, 5 and 38 light-years out.
  expect tab.attribute(css(".horizon"), "y1") == "466"
  expect tab.texts(css(".bead.in-transit")) == ["91", "94"]
  expect tab.attribute(css(".bead", text: "94"), "transform") == "translate(393 505)"
  expect tab.attribute(css(".bead:has(.need-supper)"), "transform") == "translate(18 142)"
}

test "a thread opens its scenes in the guide" {
  tab = open_desk()
  tab.click("Signal chart")
  tab.press_in("“Come closer. Closer. Closer than that.” 2 of 3 received", each("enter", "space"))
  expect tab.texts(css(".episode .year")) == ["1980", "1982", "1994"]
}

test "Saturday's chart has a line for each home, and counts a thread's scenes for both" {
  tab = open_saturday()
  tab.click("Signal chart")
  expect tab.texts(css(".home")) == ["Vega 25", "Pollux 34"]
  expect tab.attribute(css(".horizon:not(.farther)"), "y1") == "290"
  expect tab.attribute(css(".horizon.farther"), "y1") == "191"
  expect tab.count(css(".bead.in-transit")) == 15
  expect tab.has_text(
    css("figcaption"),
    "solid line have reached Vega, and above the dashed line, Pollux too.",
  )
  tab.press_in(
    "“This town ain’t big enough for the both of us.” 2 of 2 received on Vega, 1 of 2 received on Pollux",
    "enter",
  )
  expect tab.texts(css(".episode .year")) == ["1955", "1969"]
}
