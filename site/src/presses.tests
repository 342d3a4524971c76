import test_tabs { BoundingBox, BrowserTab, css, wait }
import ./playing {
  open_on_phone, played_to, press_at, press_twice, saved_career, scroll_to, spot_on,
}
import ./rules/career { Career, Stage }

with test_tabs

test "a double tap on Next visitor leaves Friday's question for a later tap" {
  set_time_limit(120s)
  tab = open_on_phone(played_to(35, 12, :stamped), 412, 780)
  scroll_to(tab, "Next visitor", 0.0)
  press_twice(tab, spot_on(tab, "Next visitor"), each(200ms, 550ms, 900ms))
  expect tab.texts(css(".clock")) == ["Friday · visitor 2 of 3"]
  expect tab.is_visible("Cue cards · 1 question left")

  wait(2s)
  tab.tap(css(".show-soap .ask"))
  expect tab.texts(css(".answer blockquote"))[1..]
    == ["“A curse upon this house, and all who dwell in it!”"]
}

test "a double tap or click on Back to the interview leaves Friday's question" {
  set_time_limit(120s)
  tab = open_on_phone(played_to(35, 12, :interview), 360, 640)
  scroll_to(tab, "Back to the interview", 320.0)
  spot = spot_on(tab, "Back to the interview", share: each(0.3, 0.5))
  press_twice(tab, spot, 550ms, is_touch: each(true, false))
  expect tab.is_visible("Cue cards · 1 question left")
  expect 0.0 <= tab.bounding_box(css(".answer")).y < 320.0
}

// Each of these changes the screen, or moves things about on it.
table Button      | number: Int | stage: Stage | selector: Str {
  open_the_desk   | 12          | :memo        | ".go"
  look_up         | 12          | :interview   | ".answer .link"
  cue_card        | 0           | :interview   | ".cue:last-child .ask"
  back            | 12          | :interview   | ".return"
  visa            | 12          | :interview   | ".rack .need-supper"
  home            | 15          | :interview   | ".tags button:first-child"
  next_visitor    | 12          | :stamped     | ".go"
  see_your_review | 14          | :postcards   | ".go"
  another_week    | 17          | :review      | ".go"
  cancel          | 12          | :interview   | "dialog button:first-child"
}

// The visas, and the questions that this visitor has been asked. A cleared week has neither.
fn spent(tab: BrowserTab) -> (Int, Int)? {
  career = try saved_career(tab)
  (career.rulings.size, career.asked.size)
}

fn nearest_point(box: BoundingBox, spot: (F64, F64)) -> (F64, F64) {
  (
    spot.0.clamp(box.x + 3.0, box.x + box.width - 3.0),
    spot.1.clamp(box.y + 3.0, box.y + box.height - 3.0),
  )
}

test "no button that a press brings under the finger takes anything at a second press" {
  set_time_limit(120s)
  button = each(Button.all)
  (width, height, is_touch) = each((360, 640, true), (412, 780, true), (1280, 730, false))
  tab = open_on_phone(played_to(35, button.number, button.stage), width, height)
  if button == :home { tab.click(css(".rack .need-supper")) }
  if button == :cancel { tab.click("Start over") }
  target = css(button.selector)
  if not tab.is_visible(target) { return }
  scroll_to(tab, target, F64(height) / 2.0 + 40.0)

  before = tab.bounding_boxes(css(if button == :cancel { "dialog button" } else { "button" }))
  spot = spot_on(tab, target, share: each(0.1, 0.9))
  press_at(tab, spot, is_touch: is_touch)
  chosen = spent(tab)
  wait(900ms)

  // A finger is never quite still. The last button goes first, so that Cancel hides nothing.
  for box in tab.bounding_boxes(css("button")).reversed() {
    (x, y) = nearest_point(box, spot)
    is_near = (x - spot.0).hypot(y - spot.1) <= 30.0 and 0.0 <= y < F64(height)
    if is_near and not before.has(box) { press_at(tab, (x, y), is_touch: is_touch) }
    expect spent(tab) == chosen
  }
}
