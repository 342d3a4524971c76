import test_tabs { css, open_tab }
import ./playing { open_desk, stamp, work_day, work_monday }

with test_tabs

test "the week starts with a memo, and outlasts a reload" {
  tab = open_tab("/")
  tab.type("Edition", "42")
  tab.click("Report for duty")
  tab.reload()
  expect tab.is_visible("Please stop sounding the alarm")
}

test "an edition that doesn't exist is refused, with a reason" {
  tab = open_tab("/")
  tab.type("Edition", each("", "0", "10000", "soon"))
  expect tab.is_disabled("Report for duty")
  expect tab.texts(css(".pitch > small")) == ["Choose an edition from 1 to 9999."]
}

test "a whole week ends in a review that adds up" {
  set_time_limit(120s)
  tab = open_desk()
  work_monday(tab)

  // Tuesday's first card settles nothing, so that visa is right but has no star.
  work_day(tab, [("quiz", "Repairs"), ("quiz", "Family"), ("crime", "Supper")])
  expect tab.count(css(".postcard")) == 3 and tab.count(css(".star")) == 2
  work_day(tab, [("space", "Supper"), ("crime", "Work"), ("crime", "Repairs")])
  tab.click(css(".postcard:last-child summary"))
  expect tab.is_visible(
    "Your Crime card got “The Carburetor Job” (1961), a borrowed Repairs scene. That left Doctor."
  )
  work_day(tab, [("western", "Repairs"), ("soap", "Doctor"), ("cookery", "Party")])
  work_day(tab, [("quiz", "Repairs"), ("space", "Refuge"), ("cookery", "Work")])
  tab.click("See your review")

  expect tab.texts(css(".review dd")) == ["12", "2", "1", "11"]
  expect tab.is_visible("Renewed for Another Season")
  expect tab.count(css(".postcard")) == 15 and tab.count(css(".lamps .fit-exact")) == 12
  tab.click("Work another week")
  expect tab.is_visible("Report for duty")
}

test "the lamps give nothing away before the postcards come" {
  tab = open_desk()
  stamp(tab, "Supper")
  expect tab.count(css(".lamps .awaited")) == 1
  expect tab.attribute(css(".lamps"), "aria-label")
    == "1 of 15 visas stamped, and 0 known to be right"
}

test "starting over asks first" {
  tab = open_desk()
  stamp(tab, "Supper")
  tab.click("Start over")
  tab.press("escape")
  expect tab.is_visible("Next visitor")
  tab.click("Start over")
  tab.click("Clear the desk")
  expect tab.is_visible("Report for duty")
}

test "a damaged save leads back to the title screen" {
  tab = open_desk()
  tab.store(
    :local,
    "arrivals",
    `{"career":{"edition":42,"stage":"review","number":14,"asked":[],"rulings":[]}}`,
  )
  tab.reload()
  expect tab.is_visible("Report for duty")
}

test "clicking and typing at random breaks nothing" {
  set_time_limit(120s)
  open_desk().run_random_steps(150)
}
