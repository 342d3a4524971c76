import test_tabs { css }
import ../playing { ask_cookery, ask_crime, open_desk }

with test_tabs

test "the picture, the passport and the greeting are all the first visitor's" {
  tab = open_desk()
  expect tab.texts(css(".clock")) == ["Monday · visitor 1 of 3"]
  expect tab.count(css(".alien[data-world=sirius][data-costume=western]")) == 1
  expect tab.count(css(".waiting")) == 2
  expect tab.texts(css(".passport dd")) == ["Living Color", "Sirius, 9 light-years", "1990"]
  expect tab.texts(css(".answer blockquote")) == ["“Say your prayers, and say them quick.”"]
}

test "each cue card gets an answer from its show, uses up a question, and outlasts a reload" {
  tab = open_desk()
  expect tab.is_visible("Cue cards · 3 questions left")
  tab.click(ask_cookery)
  tab.click(ask_crime)
  tab.reload()
  expect tab.texts(css(".answer blockquote"))[1..]
    == ["“Soon everything you see will be in flames.”", "“You and me are going for a little ride.”"]
  expect tab.is_visible("Cue cards · 1 question left")
  expect not tab.is_visible(ask_crime)
}

test "a double click spends only one question, though the cards move" {
  tab = open_desk()
  tab.double_click(each(css(".show-crime .ask"), css(".show-soap .ask")))
  expect tab.is_visible("Cue cards · 2 questions left")
}
