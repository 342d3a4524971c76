import test_tabs { css }
import ../playing { mixed_monday, open_desk, open_saturday, work_day }
import ../rules/career { Ruling }

with test_tabs

test "the handbook and the memo agree that borrowing starts on Wednesday" {
  tab = open_desk()
  tab.click("Handbook")
  expect tab.has_text(css(".handbook"), "From Wednesday, twins stand in.")
  expect tab.has_text(css(".handbook"), "No answer is borrowed on Monday or Tuesday.")

  work_day(tab, rulings: mixed_monday)
  work_day(tab, rulings: [
    Ruling { asked: [:quiz], visa: :repairs },
    Ruling { asked: [:quiz], visa: :family },
    Ruling { asked: [:crime], visa: :supper },
  ])
  tab.click("On to tomorrow")
  expect tab.has_text(css(".memo"), "Wednesday’s memo")
  expect tab.has_text(css(".memo"), "from today, an answer may be borrowed.")
}

test "the handbook covers Saturday" {
  tab = open_saturday()
  tab.click("Handbook")
  expect tab.has_text(css(".handbook"), "a meaning is a need and a home.")
}
