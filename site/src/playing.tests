// Steps that the page tests share. Most play edition 42, whose answers were read from its guide.
//
// To start somewhere in a week, write `open_at(played_to(…))`. To go on from there through the
// page, use `work_day`, or `hold_up` and `stamp` for one move at a time.
import json
import test_tabs { BrowserTab, css, open_blank_tab, open_tab, wait }
import ./game { Save }
import ./rules/career { Career, Ruling }
import ./rules/samples { played_to }
import ./rules/shows { Show }

pub const ask_crime = "Crime · Mallory After Dark All right, pal, what’s your angle?"
pub const ask_cookery = "Cookery · Madame Flambé And what are we making today?"

// What the browser has saved

// This is spelled out here too, so that a change of the game's key fails the tests.
const storage_key = "arrivals"

// Writes the save as another tab would. If it isn't heard, this tab is frozen and knows nothing.
pub fn save_career(tab: BrowserTab, career: Career?, is_heard: Bool = true) {
  save_text(tab, json.encode(Save { career }), is_heard: is_heard)
}

pub fn saved(tab: BrowserTab) -> Save? { json.decode<Save>(try saved_text(tab)) }

// Text is for a save that's damaged, or that an older version of the page wrote.
pub fn save_text(tab: BrowserTab, text: Str, is_heard: Bool = true) {
  tab.store(:local, storage_key, text, is_heard: is_heard)
}

pub fn saved_text(tab: BrowserTab) -> Text? { tab.stored(:local, storage_key) }

// Opening the page

pub fn open_desk(edition: Int = 42) -> BrowserTab {
  tab = open_tab("/")
  tab.type("Edition", "{edition}")
  tab.click("Report for duty")
  tab.click("Open the desk")
  tab
}

pub fn open_at(career: Career?) -> BrowserTab {
  tab = open_tab("/")
  save_career(tab, career)
  tab
}

// The first of these visitors is a cowboy from Vega or Pollux, who means Work from Vega.
pub fn open_saturday() -> BrowserTab { open_at(played_to(35, 15, :interview)) }

pub fn open_on_phone(career: Career, width: Int, height: Int) -> BrowserTab {
  tab = open_blank_tab()
  tab.add_touch_screen()
  tab.resize(width, height)
  save_career(tab, career)
  tab.visit("/")
  tab
}

pub fn open_old_save(text: Str) -> BrowserTab {
  tab = open_tab("/")
  save_text(tab, text)
  tab.reload()
  tab
}

// Making moves

pub fn hold_up(tab: BrowserTab, cards: [Show]) {
  for card in cards { tab.click(css(".show-{card.name} .ask")) }
}

pub fn stamp(tab: BrowserTab, visa: Str, home: Str? = none) {
  tab.click(css(".rack button", text: visa))
  if home is some(world) {
    tab.click(css(".tags button", text: world))
    tab.click("Stamp {visa} and {world}")
  } else {
    tab.click("Stamp the {visa} visa")
  }
}

// Goes from an interview, a memo or the evening before, to the evening post. `rulings` are the next
// visitors'. The rest are asked nothing and get a Party visa, and on Saturday the nearer home.
pub fn work_day(tab: BrowserTab, rulings: [Ruling] = []) {
  career = saved(tab)?.career else panic("no week is under way")
  if career.stage == :postcards { tab.click("On to tomorrow") }
  if career.stage != :interview { tab.click("Open the desk") }

  to_come = if career.stage == :interview { 3 - career.number % 3 } else { 3 }
  for place in 0..to_come {
    if rulings.get(place) is some(ruling) {
      hold_up(tab, ruling.asked)
      stamp(tab, ruling.visa.label, home: ruling.home?.label)
    } else {
      stamp(tab, "Party", home: tab.texts(css(".tags button")).first())
    }

    tab.click(if place == to_come - 1 { "Close the desk" } else { "Next visitor" })
  }
}

// In edition 42, the first visitor gets the right visa for a gold star, the second its twin, and
// the third neither.
pub const mixed_monday: List<Ruling> = [
  Ruling { asked: [:cookery], visa: :supper },
  Ruling { asked: [:quiz, :western], visa: :family },
  Ruling { asked: [], visa: :party },
]

// Says yes to "Start over?". That button can come under the one that asked, where a click within a
// second would be dropped as half of a double press.
pub fn clear_desk(tab: BrowserTab) {
  wait(1s)
  tab.click("Clear the desk")
}

// Pressing a point, whatever is there

// Scrolls the page, as far as it can, to put the target's middle this far down the window.
pub fn scroll_to(tab: BrowserTab, target: Str, y: F64) {
  tab.hover(target)
  box = tab.bounding_box(target)
  tab.scroll_by(target, 0.0, box.y + box.height / 2.0 - y)
  wait(1s)
}

// A point in the window, midway across the target and this share of the way down it.
pub fn spot_on(tab: BrowserTab, target: Str, share: F64 = 0.5) -> (F64, F64) {
  box = tab.bounding_box(target)
  (box.x + box.width / 2.0, box.y + box.height * share)
}

// A test of a double press checks this, or a change of layout could leave it pressing nothing.
// `miss` allows a spot this many pixels above or below the target.
pub fn lies_on(tab: BrowserTab, spot: (F64, F64), target: Str, miss: F64 = 0.0) -> Bool {
  tab.bounding_boxes(target).any(box => {
    box.x <= spot.0 <= box.x + box.width and box.y - miss <= spot.1 <= box.y + box.height + miss
  })
}

// Presses whatever is at this point in the window.
pub fn press_at(tab: BrowserTab, spot: (F64, F64), is_touch: Bool = true) {
  surface = css(if tab.is_visible(css("dialog")) { "dialog" } else { "html" })
  corner = tab.bounding_box(surface)
  if is_touch {
    tab.finger_down(surface, spot.0 - corner.x, spot.1 - corner.y)
    tab.finger_up()
  } else {
    tab.point_at(surface, spot.0 - corner.x, spot.1 - corner.y)
    tab.pointer_down()
    tab.pointer_up()
  }
}

pub fn press_twice(tab: BrowserTab, spot: (F64, F64), gap: Duration, is_touch: Bool = true) {
  press_at(tab, spot, is_touch: is_touch)
  wait(gap)
  press_at(tab, spot, is_touch: is_touch)
}
