import test_tabs { css, open_tab }
import ./playing {
  clear_desk, hold_up, mixed_monday, open_at, open_desk, open_old_save, open_saturday, save_text,
  stamp, work_day,
}
import ./rules/career { Ruling }
import ./rules/samples { played_to }

with test_tabs

test "the week starts with a memo, and outlasts a reload" {
  tab = open_tab("/")
  tab.type("Edition", "42")
  tab.click("Report for duty")
  tab.reload()
  expect tab.is_visible("Please stop sounding the alarm")
}

test "an edition that doesn't exist is refused, with a reason" {
  tab = open_tab("/")
  tab.type("Edition", each("", "0", "10000", "soon"))
  expect tab.is_disabled("Report for duty")
  expect tab.texts(css(".pitch > small")) == ["Choose an edition from 1 to 9999."]
}

test "README.md's first visitor earns its gold star as shown" {
  tab = open_desk(edition: 35)
  tab.click("Look up “You are about to lose everything you own!”")
  expect tab.texts(css(".episode h3"))
    == ["Situations Vacant", "Hearts Are Trumps", "The Lightning Lunch"]
  hold_up(tab, [:crime])
  tab.click("Look up “We can do this the easy way or the hard way.”")
  expect tab.texts(css(".episode h3"))
    == ["An Inside Job of the Heart", "The Missing Person", "Dial B for Birthday"]
  stamp(tab, "Romance")
  tab.click("Next visitor")
  work_day(tab)
  expect tab.texts(css(".verdict strong"))[0] == "Delighted."
  expect tab.count(css(".postcard:first-child .star")) == 1
}

test "a whole week ends in a review that adds up" {
  set_time_limit(120s)
  tab = open_desk()
  work_day(tab, rulings: mixed_monday)

  // Tuesday's first card settles nothing, so that visa is right but has no star.
  work_day(tab, rulings: [
    Ruling { asked: [:quiz], visa: :repairs },
    Ruling { asked: [:quiz], visa: :family },
    Ruling { asked: [:crime], visa: :supper },
  ])
  expect tab.count(css(".postcard")) == 3 and tab.count(css(".star")) == 2
  work_day(tab, rulings: [
    Ruling { asked: [:space], visa: :supper },
    Ruling { asked: [:crime], visa: :work },
    Ruling { asked: [:crime], visa: :repairs },
  ])
  tab.click(css(".postcard:last-child summary"))
  expect tab.is_visible(
    "Your Crime card got “The Carburetor Job” (1961), a borrowed Repairs scene. That left Doctor."
  )
  work_day(tab, rulings: [
    Ruling { asked: [:western], visa: :repairs },
    Ruling { asked: [:soap], visa: :doctor },
    Ruling { asked: [:cookery], visa: :party },
  ])
  work_day(tab, rulings: [
    Ruling { asked: [:quiz], visa: :repairs },
    Ruling { asked: [:space], visa: :refuge },
    Ruling { asked: [:cookery], visa: :work },
  ])
  tab.click("See your review")

  expect tab.texts(css(".review dd")) == ["12", "2", "1", "11"]
  expect tab.is_visible("Renewed for Another Season")
  expect tab.count(css(".postcard")) == 15 and tab.count(css(".lamps .fit-exact")) == 12
  tab.click("Work another week")
  clear_desk(tab)
  expect tab.is_visible("Report for duty")
}

test "the lamps give nothing away before the postcards come" {
  tab = open_desk()
  stamp(tab, "Supper")
  expect tab.count(css(".lamps .awaited")) == 1
  expect tab.attribute(css(".lamps"), "aria-label")
    == "1 of 15 visas stamped, and 0 known to be right"
}

test "starting over asks first" {
  tab = open_desk()
  stamp(tab, "Supper")
  tab.click("Start over")
  tab.press("escape")
  expect tab.is_visible("Next visitor")
  tab.click("Start over")
  clear_desk(tab)
  expect tab.is_visible("Report for duty")
}

test "a damaged save leads back to the title screen" {
  tab = open_desk()
  save_text(tab, `{"career":{"edition":42,"stage":"review","number":14,"asked":[],"rulings":[]}}`)
  tab.reload()
  expect tab.is_visible("Report for duty")
}

test "clicking and typing at random breaks nothing" {
  set_time_limit(120s)
  open_desk().run_random_steps(150)
}

test "clicking and typing at random breaks nothing on Saturday" {
  set_time_limit(120s)
  open_saturday().run_random_steps(150)
}

// The page saved this before it had a Saturday, so don't edit it to suit a change.
const fridays_review = `{"career":{"edition":42,"stage":"review","number":14,"asked":["cookery"],`
  + `"rulings":[{"asked":["cookery"],"visa":"supper"},{"asked":["quiz","western"],"visa":"family"},`
  + `{"asked":[],"visa":"party"},{"asked":["quiz"],"visa":"repairs"},`
  + `{"asked":["quiz"],"visa":"family"},{"asked":["crime"],"visa":"supper"},`
  + `{"asked":["space"],"visa":"supper"},{"asked":["crime"],"visa":"work"},`
  + `{"asked":["crime"],"visa":"repairs"},{"asked":["western"],"visa":"repairs"},`
  + `{"asked":["soap"],"visa":"doctor"},{"asked":["cookery"],"visa":"party"},`
  + `{"asked":["quiz"],"visa":"repairs"},{"asked":["space"],"visa":"refuge"},`
  + `{"asked":["cookery"],"visa":"work"}]},"notes":{}}`

test "a week that was saved at Friday's review works Saturday once, and keeps its rating and totals" {
  set_time_limit(120s)
  tab = open_old_save(fridays_review)
  standing = css(".review h2, .review > dl dd")
  expect tab.texts(standing) == ["Renewed for Another Season", "12", "2", "1", "11"]
  expect tab.texts(css(".review button")) == ["Work Saturday", "Work another week"]
  expect not tab.is_visible("Overtime")

  tab.click("Work Saturday")
  expect tab.has_text(css(".memo"), "Saturday’s memo") and tab.is_visible("The smudged passports")
  tab.click("Open the desk")
  tab.click("Western")
  tab.click("Lie Low, Sweet Outlaw: Refuge")
  hold_up(tab, [:western])
  interview = css(".passport dd, .answer blockquote, .readings li")
  before = tab.texts(interview)
  tab.reload()
  expect tab.texts(interview) == before
  expect before.has("“Say your prayers, and say them quick.”")
    and before.has("Refuge (only Altair)")

  stamp(tab, "Refuge", home: "Altair")
  tab.click("Next visitor")
  stamp(tab, "Supper", home: "Pollux")
  tab.click("Next visitor")
  expect tab.attribute(css(".lamps"), "aria-label")
    == "15 of 15 visas stamped, and 12 known to be right. Overtime: 2 of 3 visas stamped, and 0 known to be right"
  expect tab.count(css(".lamps span")) == 18 and tab.count(css(".lamps .awaited")) == 2
  hold_up(tab, [:cookery, :space])
  stamp(tab, "Romance", home: "Tau Ceti")
  tab.click("Close the desk")
  expect tab.texts(css(".verdict")) == [
    "Delighted. It wanted somewhere to hide. Its luggage went home to Altair.",
    "Delighted. It wanted a square meal. Its luggage went to Pollux. It lives on Tau Ceti.",
    "Delighted. It wanted someone to love. Its luggage went home to Tau Ceti.",
  ]
  expect tab.texts(css("summary")) == ["Case file", "Case file: you were guessing", "Case file"]
  tab.click(css(".postcard:first-child summary"))
  file = tab.texts(css(".postcard:first-child li"))
  expect file[0].ends_with(
    "could mean Party from Altair, Repairs from Altair, Refuge from Altair or Repairs from Arcturus."
  )
  expect file[1..] == [
    "Your Western card got “Lie Low, Sweet Outlaw” (1971). That left Refuge from Altair.",
    "Your Western card told every meaning apart.",
  ]

  tab.click("See your review")
  tab.reload()
  expect tab.texts(standing) == ["Renewed for Another Season", "12", "2", "1", "11"]
  expect tab.is_visible("Overtime")
  expect tab.texts(css(".overtime dt, .overtime dd"))
    == ["Right visas", "3", "Right homes", "2", "Gold stars", "1"]
  expect tab.count(css(".postcard")) == 18 and Set.of(tab.texts(css(".sender"))).size == 18
  expect tab.texts(css(".review button")) == ["Work another week"]
  tab.click("Work another week")
  clear_desk(tab)
  expect tab.is_visible("Report for duty")
}

test "a postcard shows the true home's face, and a right home counts without the right visa" {
  // Edition 2's second and third visitors are from the farther home.
  saturday = week.generate(2).cases[15..].map(case => {
    :smudged(_, farther) = case.homes else panic("Saturday's passports are smudged")
    Ruling { asked: [case.best_cues()[0]], visa: case.visitor.need.twin(), home: farther }
  })

  rulings = played_to(2, 14, :review).rulings + saturday
  tab = open_at(played_to(2, 17, :stamped, rulings: rulings))
  tab.click("Close the desk")
  expect tab.texts(css(".verdict strong")) == List.filled(3, "Making do.")
  expect [1, 2, 3].map(
    place => tab.attribute(css(".postcard:nth-child({place}) .alien"), "data-world") else ""
  ) == ["pavonis", "pavonis", "pollux"]
  tab.click("See your review")
  expect tab.texts(css(".overtime dd")) == ["0", "2", "0"]
}
