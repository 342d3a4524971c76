import test_tabs { BrowserTab, css, wait }
import ../playing {
  clear_desk, lies_on, open_at, open_desk, open_on_phone, press_twice, saved, saved_text, scroll_to,
  spot_on, work_day,
}
import ../rules/career { Ruling }
import ../rules/needs { Need }
import ../rules/samples { played_to }
import ../rules/shows { Show }
import ../rules/week

fn title(right: Int, stars: Int) -> Text { rating(right, stars).0 }

test title {
  15, 15 => "A National Treasure"
  15, 14 => "Prime Time"
  13, 13 => "Prime Time"
  12, 12 => "Renewed for Another Season"
  9, 0   => "Renewed for Another Season"
  8, 8   => "Moved to a Late Slot"
  5, 0   => "Moved to a Late Slot"
  4, 4   => "Canceled"
  0, 0   => "Canceled"
}

// Reads the rating, and then the week's totals.
fn standing(tab: BrowserTab) -> List<Text> { tab.texts(css(".review h2, .review > dl > div")) }

// In edition 35, each of these cards and visas earns a gold star. A row is a day.
const starred_week: List<(Show, Need)> = [
  (:crime, :romance), (:crime, :supper), (:soap, :work),
  (:crime, :romance), (:western, :work), (:western, :supper),
  (:soap, :refuge), (:space, :family), (:quiz, :doctor),
  (:crime, :refuge), (:western, :repairs), (:cookery, :supper),
  (:cookery, :party), (:soap, :doctor), (:cookery, :family),
]

test "a perfect week is A National Treasure, unless one question was wasted" with test_tabs {
  set_time_limit(120s)
  (is_wasteful, heading, stars) = each((false, "A National Treasure", 15), (true, "Prime Time", 14))
  var rulings = starred_week.map(((card, visa)) => Ruling { asked: [card], visa })
  if is_wasteful { rulings[0].asked.push(:space) }

  tab = open_desk(edition: 35)
  for day in rulings.chunks(3) { work_day(tab, rulings: day) }
  tab.click("See your review")
  expect standing(tab)
    == ["{heading}", "Delighted 15", "Making do 0", "Bewildered 0", "Gold stars {stars}"]
}

test "a week of Party visas is Canceled, and a Saturday of them is counted apart" with test_tabs {
  set_time_limit(120s)
  canceled: List<Text> = ["Canceled", "Delighted 1", "Making do 3", "Bewildered 11", "Gold stars 0"]
  tab = open_desk(edition: 35)
  for _ in 0..5 { work_day(tab) }
  tab.click("See your review")
  expect standing(tab) == canceled

  tab.click("Work Saturday")
  work_day(tab, rulings: [
    Ruling { asked: [], visa: :party, home: :vega },
    Ruling { asked: [], visa: :party, home: :arcturus },
    Ruling { asked: [], visa: :party, home: :vega },
  ])
  expect tab.texts(css(".clock")) == ["Saturday · evening"]
  expect tab.texts(css("hgroup p"))[0].starts_with("You understood 0 of Saturday’s 3 visitors.")
  tab.click("See your review")
  expect standing(tab) == canceled
  expect tab.texts(css(".overtime dl > div")) == ["Right visas 0", "Right homes 1", "Gold stars 0"]
}

test "Work another week asks first, and declining keeps everything" with test_tabs {
  number = each(14, 17)
  tab = open_at(played_to(35, number, :stamped))
  tab.type("Search the guide", "Situations Vacant")
  tab.click("Situations Vacant: Work")
  tab.click("Close the desk")
  tab.click("See your review")
  before = saved_text(tab) else panic("nothing was saved")
  expect before.contains("Situations Vacant")

  wait(2s)
  tab.click("Work another week")
  expect tab.texts(css("dialog h2, dialog p"))
    == ["Start over?", "This week’s visas, postcards and pencil notes will be thrown away."]
  tab.click("Cancel")
  tab.reload()
  expect tab.count(css(".review")) == 1 and tab.is_visible("Work Saturday") == (number == 14)
  expect saved_text(tab) == before

  tab.click("Work another week")
  clear_desk(tab)
  expect tab.is_visible("Report for duty")
  expect saved_text(tab) == `{"notes":{}}`
}

test "a double tap on See your review shows the review, and keeps the week" with test_tabs {
  set_time_limit(120s)

  // The rating sets where the review's buttons are, so ten visas are right and five are twins.
  var rulings = List<Ruling>()
  for number, case in week.generate(35).cases {
    need = case.visitor.need
    rulings.push(Ruling { asked: [], visa: if number < 10 { need } else { need.twin() } })
  }

  (evening, width, height, share) = each(
    (played_to(35, 14, :postcards, rulings: rulings), 360, 640, 0.5),
    (played_to(35, 17, :postcards), 390, 664, 0.85),
  )

  tab = open_on_phone(evening, width, height)
  scroll_to(tab, "See your review", 0.0)
  spot = spot_on(tab, "See your review", share: share)
  press_twice(tab, spot, each(200ms, 550ms, 900ms))
  expect lies_on(tab, spot, "Work another week")
  expect saved(tab)?.career?.rulings == evening.rulings
  expect tab.is_visible(css(".review")) and not tab.is_visible("Start over?")
}
