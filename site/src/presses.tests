import test_tabs { css, wait }
import ./playing { open_on_phone, played_to, press_at, press_twice, scroll_to, spot_on }

with test_tabs

test "a double tap on Next visitor leaves Friday's question for a later tap" {
  set_time_limit(120s)
  tab = open_on_phone(played_to(35, 12, :stamped), 412, 780)
  scroll_to(tab, "Next visitor", 0.0)
  press_twice(tab, spot_on(tab, "Next visitor"), each(200ms, 550ms, 900ms))
  expect tab.texts(css(".clock")) == ["Friday · visitor 2 of 3"]
  expect tab.is_visible("Cue cards · 1 question left")

  wait(2s)
  tab.tap(css(".show-soap .ask"))
  expect tab.texts(css(".answer blockquote"))[1..]
    == ["“A curse upon this house, and all who dwell in it!”"]
}

test "a double tap or click on Back to the interview leaves Friday's question" {
  set_time_limit(120s)
  tab = open_on_phone(played_to(35, 12, :interview), 360, 640)
  scroll_to(tab, "Back to the interview", 320.0)
  spot = spot_on(tab, "Back to the interview", share: each(0.3, 0.5))
  press_twice(tab, spot, 550ms, is_touch: each(true, false))
  expect 0.0 <= tab.bounding_box(css(".answer")).y < 320.0
  expect tab.is_visible("Cue cards · 1 question left")
}
