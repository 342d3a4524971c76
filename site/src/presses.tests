import test_tabs { BoundingBox, BrowserTab, css, wait }
import ./playing {
  hold_up, lies_on, open_at, open_on_phone, press_at, press_twice, save_text, saved, saved_text,
  scroll_to, spot_on,
}
import ./rules/career { Career, Stage }
import ./rules/samples { played_to }

with test_tabs

const western_card = ".show-western .ask"

// A phone moves a tap that misses a button by this much onto it.
const near_miss = 2.0

// The middle of the part of the window that two buttons share, though they aren't shown together.
fn shared_spot(one: BoundingBox, other: BoundingBox) -> (F64, F64) {
  expect one.overlaps(other)
  (
    (max(one.x, other.x) + min(one.x + one.width, other.x + other.width)) / 2.0,
    (max(one.y, other.y) + min(one.y + one.height, other.y + other.height)) / 2.0,
  )
}

test "a double tap on Next visitor leaves Friday's question for a later tap" {
  set_time_limit(120s)
  tab = open_on_phone(played_to(35, 12, :stamped), 412, 780)
  scroll_to(tab, "Next visitor", 0.0)
  spot = spot_on(tab, "Next visitor")
  press_twice(tab, spot, each(200ms, 550ms, 900ms))
  expect lies_on(tab, spot, css(western_card), miss: near_miss)
  expect tab.texts(css(".clock")) == ["Friday · visitor 2 of 3"]
  expect tab.is_visible("Cue cards · 1 question left")

  wait(2s)
  tab.tap(css(".show-soap .ask"))
  expect tab.texts(css(".answer blockquote"))[1..]
    == ["“A curse upon this house, and all who dwell in it!”"]
}

test "a double tap or click on Back to the interview leaves Friday's question" {
  set_time_limit(120s)
  tab = open_on_phone(played_to(35, 12, :interview), 360, 640)
  scroll_to(tab, "Back to the interview", 320.0)
  (share, miss) = each((0.3, 0.0), (0.5, near_miss))
  spot = spot_on(tab, "Back to the interview", share: share)
  press_twice(tab, spot, 550ms, is_touch: each(true, false))
  expect lies_on(tab, spot, css(".show-soap .ask"), miss: miss)
  expect tab.is_visible("Cue cards · 1 question left")
  expect 0.0 <= tab.bounding_box(css(".answer")).y < 320.0
}

// Next visitor has just been tapped at the returned spot, and has brought the Western card there.
fn after_next_visitor() -> (BrowserTab, (F64, F64)) {
  tab = open_on_phone(played_to(35, 12, :stamped), 412, 780)
  scroll_to(tab, "Next visitor", 0.0)
  spot = spot_on(tab, "Next visitor", share: 0.75)
  press_at(tab, spot)
  expect lies_on(tab, spot, css(western_card))
  (tab, spot)
}

test "taps on that spot are dropped for a second from the first, however many there are" {
  set_time_limit(120s)
  (tab, spot) = after_next_visitor()
  for gap in [600ms, 200ms, 190ms] {
    wait(gap)
    press_at(tab, spot)
    expect tab.is_visible("Cue cards · 1 question left")
  }

  wait(20ms)
  press_at(tab, spot)
  expect tab.is_visible("Cue cards · 0 questions left")
}

test "a second press that begins within the second is dropped, however long it's held" {
  set_time_limit(120s)
  (tab, spot) = after_next_visitor()
  wait(900ms)
  card = tab.bounding_box(css(western_card))
  tab.point_at(css(western_card), spot.0 - card.x, spot.1 - card.y)
  tab.pointer_down()
  wait(400ms)
  tab.pointer_up()
  expect tab.is_visible("Cue cards · 1 question left")
}

test "the keyboard, and a tap somewhere else, needn't wait" {
  set_time_limit(120s)
  (tab, spot) = after_next_visitor()
  wait(600ms)
  press_at(tab, spot)
  match each("enter", "space", "tap") {
    // This is still on the card, and too far away to be the same spot.
    "tap" => press_at(tab, (spot.0 - 60.0, spot.1))
    key => tab.press_in(css(western_card), key)
  }

  expect tab.is_visible("Cue cards · 0 questions left")
}

test "a stray touch far away doesn't let the second half of a double tap through" {
  set_time_limit(120s)
  (tab, spot) = after_next_visitor()
  wait(300ms)
  press_at(tab, spot_on(tab, css(".passport")))
  wait(300ms)
  press_at(tab, spot)
  expect tab.is_visible("Cue cards · 1 question left")
}

test "a click that just misses a card doesn't hold up the one that hits it" {
  tab = open_at(played_to(35, 12, :interview))
  (x, top) = spot_on(tab, css(".show-cookery .ask"), share: 0.0)
  press_at(tab, (x, top - 4.0), is_touch: false)
  wait(300ms)
  press_at(tab, (x, top + 4.0), is_touch: false)
  expect tab.is_visible("Cue cards · 0 questions left")
}

test "a quick second click still works on a button that costs nothing" {
  tab = open_at(played_to(35, 12, :interview))
  tab.click(css(".rack .need-party"))
  press_twice(tab, spot_on(tab, "Stamp the Party visa"), 600ms, is_touch: false)
  expect tab.texts(css(".clock")) == ["Friday · visitor 2 of 3"]
}

test "a stamp that's picked elsewhere can be used at once, just where Next visitor was" {
  tab = open_at(played_to(35, 12, :stamped))
  spot = spot_on(tab, "Next visitor")
  press_at(tab, spot, is_touch: false)
  wait(600ms)
  tab.click(css(".rack .need-party"))
  expect lies_on(tab, spot, "Stamp the Party visa")
  press_at(tab, spot, is_touch: false)
  expect tab.texts(css(".clock, .passport .visa strong")) == ["Friday · visitor 2 of 3", "Party"]
}

test "Clear the desk needn't wait, if it's away from the button that asked" {
  tab = open_at(played_to(35, 12, :interview))
  tab.click("Start over")
  tab.click("Clear the desk")
  expect tab.is_visible("Report for duty")
}

test "a double click that opens the dialog leaves it open, for a later click to answer" {
  set_time_limit(120s)
  tab = open_on_phone(played_to(35, 17, :review), 360, 640)

  // The keyboard finds where the dialog's button will be, without counting as a press.
  tab.press_in("Work another week", "enter")
  wait(1s)
  accept = tab.bounding_box("Clear the desk")
  tab.press("escape")
  scroll_to(tab, "Work another week", accept.y + accept.height / 2.0)
  spot = shared_spot(tab.bounding_box("Work another week"), accept)

  press_twice(tab, spot, 550ms, is_touch: false)
  expect tab.is_visible("Start over?")
  wait(500ms)
  press_at(tab, spot, is_touch: false)
  expect tab.is_visible("Report for duty")
}

test "a double tap that dismisses a notice doesn't hold up the card behind it" {
  set_time_limit(120s)
  tab = open_on_phone(played_to(35, 0, :interview), 412, 780)
  tab.set_storage_full(true)
  hold_up(tab, [:crime])
  dismiss = tab.bounding_box("Dismiss")
  scroll_to(tab, css(".reminder"), dismiss.y + dismiss.height / 2.0 + 90.0)
  spot = shared_spot(dismiss, tab.bounding_box(css(".show-soap .ask")))
  press_twice(tab, spot, 550ms)
  expect not tab.is_visible("Dismiss") and tab.is_visible("Cue cards · 2 questions left")
}

test "a double tap that finds the save unreadable doesn't go on to replace it" {
  set_time_limit(120s)
  tab = open_on_phone(played_to(35, 12, :interview), 412, 915)
  card = tab.bounding_box(css(".show-space .ask"))

  // The tap is on the Space card, or just above it.
  spot = (card.x + card.width / 4.0, card.y + each(near_miss, -near_miss))
  save_text(tab, `{"career":`, is_heard: false)
  press_twice(tab, spot, 550ms)
  expect lies_on(tab, spot, "Report for duty")
  expect saved_text(tab) == `{"career":`
  wait(1s)
  press_at(tab, spot)
  expect tab.is_visible("Open the desk")
}

// Each of these changes the screen, or moves things about on it.
table Button      | number: Int | stage: Stage | selector: Str {
  open_the_desk   | 12          | :memo        | ".go"
  look_up         | 12          | :interview   | ".answer .link"
  cue_card        | 0           | :interview   | ".cue:last-child .ask"
  back            | 12          | :interview   | ".return"
  visa            | 12          | :interview   | ".rack .need-supper"
  home            | 15          | :interview   | ".tags button:first-child"
  next_visitor    | 12          | :stamped     | ".go"
  see_your_review | 14          | :postcards   | ".go"
  another_week    | 17          | :review      | ".go"
  cancel          | 12          | :interview   | "dialog button:first-child"
}

// The visas, and the questions that this visitor has been asked. A cleared week has neither.
fn spent(tab: BrowserTab) -> (Int, Int)? {
  career = try saved(tab)?.career
  (career.rulings.size, career.asked.size)
}

fn nearest_point(box: BoundingBox, spot: (F64, F64)) -> (F64, F64) {
  (
    spot.0.clamp(box.x + 3.0, box.x + box.width - 3.0),
    spot.1.clamp(box.y + 3.0, box.y + box.height - 3.0),
  )
}

test "no button that a press brings under the finger takes anything at a second press" {
  set_time_limit(120s)
  button = each(Button.all)
  (width, height, is_touch) = each((360, 640, true), (412, 780, true), (1280, 730, false))
  tab = open_on_phone(played_to(35, button.number, button.stage), width, height)
  if button == :home { tab.click(css(".rack .need-supper")) }
  if button == :cancel { tab.click("Start over") }

  // A wide desk has the guide beside the interview, and so no way back to it.
  if button == :back and not is_touch { return }
  target = css(button.selector)
  scroll_to(tab, target, F64(height) / 2.0 + 40.0)

  before = tab.bounding_boxes(css(if button == :cancel { "dialog button" } else { "button" }))
  spot = spot_on(tab, target, share: each(0.1, 0.9))
  press_at(tab, spot, is_touch: is_touch)
  chosen = spent(tab)
  wait(900ms)

  // A finger is never quite still. The last button goes first, so that Cancel hides nothing.
  for box in tab.bounding_boxes(css("button")).reversed() {
    (x, y) = nearest_point(box, spot)
    is_near = (x - spot.0).hypot(y - spot.1) <= 30.0 and 0.0 <= y < F64(height)
    if is_near and not before.has(box) { press_at(tab, (x, y), is_touch: is_touch) }
    expect spent(tab) == chosen
  }
}
