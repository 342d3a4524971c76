import test_tabs { css }
import ../playing { clear_desk, hold_up, mixed_monday, open_desk, open_saturday, stamp, work_day }

with test_tabs

test "a note shows under the quotation, right or wrong, and can be changed or rubbed out" {
  tab = open_desk()
  expect tab.texts(css(".readings li")) == ["1953?", "1961?", "1971?"]
  tab.click("Two of a Kind: Family")
  tab.click("The Biscuit Trail: Work")
  expect tab.texts(css(".readings li")) == ["Family", "Work", "1971?"]
  tab.click("The Biscuit Trail: Supper")
  tab.click("Two of a Kind: Not sure")
  tab.reload()
  expect tab.texts(css(".readings li")) == ["1953?", "Supper", "1971?"]
  expect tab.is_checked("The Biscuit Trail: Supper")
}

test "Monday's notes come back on Tuesday, less the scene that a farther world hasn't seen" {
  tab = open_desk()
  tab.click("Two of a Kind: Family")
  tab.click("Lie Low, Sweet Outlaw: Refuge")
  work_day(tab, rulings: mixed_monday)
  tab.click("On to tomorrow")
  tab.click("Open the desk")
  stamp(tab, "Party")
  tab.click("Next visitor")
  expect tab.texts(css(".readings li")) == ["Family", "1961?", "1971 not seen"]
}

test "a new week has a clean guide, and Start over warns of that" {
  tab = open_desk()
  tab.click("Two of a Kind: Family")
  tab.click("Start over")
  expect tab.has_text(css("dialog"), "pencil notes")
  clear_desk(tab)
  expect open_desk().is_checked("Two of a Kind: Not sure")
}

test "on Saturday, each note under a quotation says which homes have seen its scene" {
  tab = open_saturday()
  tab.click("Tin Star, Part Time: Work")
  hold_up(tab, [:quiz])
  expect tab.texts(css(".readings li")) == [
    "1955? (both homes)", "Work (only Vega)",
    "1956? (both homes)", "1972? (only Vega)", "1976 not seen (neither home)",
  ]
}
