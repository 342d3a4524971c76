import test_tabs { css, open_tab }
import ../playing { ask_cookery, ask_crime, open_desk, open_saturday, stamp }

with test_tabs

test "the last stamp to be picked goes in the passport, and stays there" {
  tab = open_desk()
  tab.click(css(".rack button", text: "Party"))
  expect tab.is_visible("No visa")
  stamp(tab, "Supper")
  tab.reload()
  expect tab.texts(css(".passport .visa strong")) == ["Supper"]
  expect tab.is_disabled(css(".rack button", text: "Party"))
  expect not tab.is_visible(ask_crime)
}

test "the next visitor starts with a clear desk" {
  tab = open_desk()
  tab.click(ask_cookery)
  tab.type("Search the guide", "prayers")
  stamp(tab, "Supper")
  tab.click("Next visitor")
  expect tab.texts(css(".passport dd"))[1..] == ["Altair, 17 light-years", "1982"]
  expect tab.count(css(".answer")) == 1 and tab.count(css(".waiting")) == 1
  expect tab.value("Search the guide") == ""
  expect tab.is_visible("No visa") and tab.is_visible("Pick a stamp when you know what it wants.")
}

test "a double click on the stamp doesn't also send the visitor away" {
  tab = open_desk()
  tab.click(css(".rack button", text: "Work"))
  tab.double_click("Stamp the Work visa")
  expect tab.texts(css(".passport .visa strong")) == ["Work"]
}

test "two tabs share one desk, so a stamp that's held in one can't land on a later visitor" {
  first = open_desk()
  second = open_tab("/")
  second.click(css(".rack button", text: "Party"))
  first.click(ask_cookery)
  second.click(ask_crime)
  expect first.count(css(".answer")) == 3
  stamp(first, "Supper")
  first.click("Next visitor")
  expect second.texts(css(".clock")) == ["Monday · visitor 2 of 3"]
  expect second.is_visible("Pick a stamp when you know what it wants.")
}

test "on Saturday nothing starts out picked, and a visa or a home alone can't be stamped" {
  tab = open_saturday()
  expect tab.texts(css(".tags button")) == ["Vega", "Pollux"]
  expect tab.count(css(".stamps [aria-pressed=true]")) == 0
  tab.click(css(".stamps button", text: each("Supper", "Pollux")))
  expect tab.count(css(".stamps [aria-pressed=true]")) == 1 and tab.count(css(".stamps .go")) == 0
}

test "the last visa and home to be picked are stamped together, and stay in the passport" {
  tab = open_saturday()
  for pick in ["Vega", "Party", "Pollux", "Supper"] { tab.click(css(".stamps button", text: pick)) }
  tab.click("Stamp Supper and Pollux")
  tab.reload()
  expect tab.texts(css(".passport .visa strong, .luggage")) == ["Supper", "Luggage to Pollux"]
  expect tab.texts(css(".stamps [aria-pressed=true]")) == ["Supper", "Pollux"]
  expect tab.is_disabled(css(".tags button", text: "Vega"))
  expect tab.count(css(".suit[data-mood=happy]")) == 1 and tab.count(css(".alien")) == 0
}

test "a home that's held in one tab can't land on a later visitor" {
  first = open_saturday()
  second = open_tab("/")
  second.click(css(".tags button", text: "Pollux"))
  stamp(first, "Work", home: "Vega")
  first.click("Next visitor")
  for tab in [first, second] {
    expect tab.texts(css(".tags button")) == ["Altair", "Arcturus"]
    expect tab.count(css(".stamps [aria-pressed=true]")) == 0
    tab.click(css(".rack button", text: "Work"))
    expect tab.is_visible("Pick a stamp and a home when you know both.")
  }
}
