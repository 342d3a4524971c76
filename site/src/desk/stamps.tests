import test_tabs { css, open_tab }
import ../playing { ask_cookery, ask_crime, open_desk, stamp }

with test_tabs

test "the last stamp to be picked goes in the passport, and stays there" {
  tab = open_desk()
  tab.click(css(".rack button", text: "Party"))
  expect tab.is_visible("No visa")
  stamp(tab, "Supper")
  tab.reload()
  expect tab.texts(css(".passport .visa strong")) == ["Supper"]
  expect tab.is_disabled(css(".rack button", text: "Party"))
  expect not tab.is_visible(ask_crime)
}

test "the next visitor starts with a clear desk" {
  tab = open_desk()
  tab.click(ask_cookery)
  tab.type("Search the guide", "prayers")
  stamp(tab, "Supper")
  tab.click("Next visitor")
  expect tab.texts(css(".passport dd"))[1..] == ["Altair, 17 light-years", "1982"]
  expect tab.count(css(".answer")) == 1 and tab.count(css(".waiting")) == 1
  expect tab.value("Search the guide") == ""
  expect tab.is_visible("No visa") and tab.is_visible("Pick a stamp when you know what it wants.")
}

test "a double click on the stamp doesn't also send the visitor away" {
  tab = open_desk()
  tab.click(css(".rack button", text: "Work"))
  tab.double_click("Stamp the Work visa")
  expect tab.texts(css(".passport .visa strong")) == ["Work"]
}

test "two tabs share one desk, so a stamp that's held in one can't land on a later visitor" {
  first = open_desk()
  second = open_tab("/")
  second.click(css(".rack button", text: "Party"))
  first.click(ask_cookery)
  second.click(ask_crime)
  expect first.count(css(".answer")) == 3
  stamp(first, "Supper")
  first.click("Next visitor")
  expect second.texts(css(".clock")) == ["Monday · visitor 2 of 3"]
  expect second.is_visible("Pick a stamp when you know what it wants.")
}
