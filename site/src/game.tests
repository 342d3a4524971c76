import test_tabs { css, open_tab }
import ./playing {
  ask_cookery, ask_crime, clear_desk, open_at, open_desk, open_old_save, save_career, save_text,
  saved, saved_text,
}
import ./rules/samples { played_to }

with test_tabs

test "a stale tab's question or stamp doesn't land on a later visitor, and the tab catches up" {
  tab = open_desk()
  newer = played_to(42, 1, :interview)
  save_career(tab, newer, is_heard: false)
  expect tab.texts(css(".clock")) == ["Monday · visitor 1 of 3"]

  if each(true, false) { tab.click(ask_cookery) } else { playing.stamp(tab, "Supper") }
  expect saved(tab) == Save { career: newer }
  expect tab.texts(css(".clock")) == ["Monday · visitor 2 of 3"]

  playing.stamp(tab, "Romance")
  expect tab.texts(css(".passport .visa strong")) == ["Romance"]
}

test "a stale tab's stamp is dropped after another question, another edition or a cleared desk" {
  var questioned = played_to(42, 0, :interview)
  questioned.ask(:crime)
  newer: Career? = each(some(questioned), some(played_to(35, 0, :interview)), none)

  tab = open_desk()
  save_career(tab, newer, is_heard: false)
  playing.stamp(tab, "Supper")
  expect saved(tab) == Save { career: newer }
}

test "a stale tab's Close the desk doesn't skip the evening's postcards" {
  tab = open_at(played_to(42, 2, :stamped))
  save_career(tab, played_to(42, 2, :postcards), is_heard: false)
  tab.click("Close the desk")
  expect tab.is_visible("The evening post")
}

test "a stale title screen doesn't start a week over one that's under way" {
  tab = open_tab("/")
  newer = played_to(42, 7, :interview)
  save_career(tab, newer, is_heard: false)
  tab.click("Report for duty")
  expect saved(tab) == Save { career: newer }
  expect tab.texts(css(".clock")) == ["Wednesday · visitor 2 of 3"]
}

test "a stale review doesn't clear away the next week" {
  tab = open_at(played_to(42, 14, :review))
  newer = played_to(35, 7, :interview)
  save_career(tab, newer, is_heard: false)
  tab.click("Work another week")
  clear_desk(tab)
  expect saved(tab) == Save { career: newer }
}

test "a Start over that was left open doesn't clear away a week that has begun since" {
  first = open_desk()
  first.click("Start over")

  second = open_tab("/")
  second.click("Start over")
  clear_desk(second)
  second.type("Edition", "35")
  second.click("Report for duty")
  second.click("Open the desk")
  playing.stamp(second, "Party")

  clear_desk(first)
  expect saved(second) == Save { career: played_to(35, 0, :stamped) }
}

test "a Start over that was left open spares a newer visa, and works when it's asked again" {
  first = open_desk()
  first.click("Start over")
  playing.stamp(open_tab("/"), "Refuge")
  clear_desk(first)
  expect first.texts(css(".passport .visa strong")) == ["Refuge"]

  first.click("Start over")
  clear_desk(first)
  expect saved(first) == Save {}
}

test "a stale review neither starts Saturday again nor clears it away" {
  tab = open_at(played_to(35, 14, :review))
  newer = each(played_to(35, 15, :memo), played_to(35, 16, :interview), played_to(35, 17, :review))
  save_career(tab, newer, is_heard: false)
  if each(true, false) {
    tab.click("Work Saturday")
  } else {
    tab.click("Work another week")
    clear_desk(tab)
  }

  expect saved(tab) == Save { career: newer }
  expect tab.has_text(css(".clock"), "Saturday")
}

test "a stale tab's visa and home don't land on a later Saturday visitor" {
  tab = playing.open_saturday()
  newer = played_to(35, 16, :interview)
  save_career(tab, newer, is_heard: false)
  playing.stamp(tab, "Supper", home: "Pollux")
  expect saved(tab) == Save { career: newer }
  expect tab.texts(css(".clock")) == ["Saturday · visitor 2 of 3"]
}

// These are all of the ways to throw away what's saved, each with the button that does it.
table Wipe          | label: Str {
  report_for_duty   | "Report for duty"
  start_over        | "Clear the desk"
  work_another_week | "Clear the desk"
}

type Move =
  | ask(Show)
  | stamp(Need)
  | move_on
  | work_saturday
  | resign
  | start(is_same_edition: Bool)

type Moves = List<Move> where it.size <= 6

fn after_moves(take current: Career?, moves: [Move]) -> Career? {
  for move in moves {
    match move {
      :ask(cue) => if edit current is some(career) { career.ask(cue) }
      :stamp(visa) => if edit current is some(career) { career.stamp(visa) }
      :move_on => if edit current is some(career) { career.move_on() }
      :work_saturday => if edit current is some(career) { career.work_saturday() }
      :resign => current = none
      :start(is_same_edition) => current = Career(if is_same_edition { 42 } else { 35 })
    }
  }

  current
}

test "a game is thrown away only if it's as it was when the player was asked" (
  wipe: Wipe,
  elsewhere: Moves,
  is_heard: Bool,
) {
  set_time_limit(120s)
  asked_about: Career? = match wipe {
    :report_for_duty => none
    :start_over => played_to(42, 0, :interview)
    :work_another_week => played_to(42, 14, :review)
  }

  tab = open_at(asked_about)
  if wipe == :report_for_duty { tab.type("Edition", "42") }
  if wipe == :start_over { tab.click("Start over") }
  if wipe == :work_another_week { tab.click("Work another week") }
  newer = after_moves(asked_about, elsewhere)
  save_career(tab, newer, is_heard: is_heard)
  if tab.is_visible(wipe.label) {
    if wipe == :report_for_duty { tab.click(wipe.label) } else { clear_desk(tab) }
  }

  wiped: Career? = if wipe == :report_for_duty { Career(42) } else { none }
  expect saved(tab) == Save { career: if newer == asked_about { wiped } else { newer } }
}

// What a player would call each field of a save.
fn contents(field: Str) -> List<Text> {
  match field {
    "career" => ["visas", "postcards"]
    "notes" => ["pencil notes"]
    else => panic("a save has a new field, which Start over has to warn of")
  }
}

test "Start over warns of everything that a save holds" {
  tab = open_desk()
  tab.click("Start over")
  stored = saved_text(tab) else panic("nothing was saved")
  held = json.decode<Map<Text, json.Tree>>(stored).keys().flat_map(field => contents(field))
  expect held.filter(name => tab.has_text(css("dialog"), name)) == held
}

test "a stale tab's pencil note goes only in its own edition's guide, and undoes no move" {
  (chosen, kept) = each((42, 1), (35, 0))
  tab = open_desk()
  newer = played_to(chosen, 1, :interview)
  save_career(tab, newer, is_heard: false)
  tab.click("The Biscuit Trail: Supper")
  expect saved(tab)?.career == newer
  expect saved(tab)?.notes.size == kept
}

test "a week can be started over a damaged save" {
  tab = open_tab("/")
  save_text(tab, `{"career":`, is_heard: each(true, false))
  tab.type("Edition", "42")
  tab.click("Report for duty")
  expect saved(tab) == Save { career: Career(42) }
}

const cut_short = `{"career":{"edition":42,"stage":"inter`
const lost_week = "Your saved week couldn’t be read. Reporting for duty will replace it."

test "a save that can't be read is reported, and kept until the player reports for duty" {
  damaged = each(
    cut_short,
    "",
    `{"career":{"edition":0,"stage":"memo","number":0,"asked":[],"rulings":[]}}`,
    `{"career":{"edition":42,"stage":"review","number":14,"asked":[],"rulings":[]}}`,
  )

  tab = open_tab("/")
  expect not tab.is_visible(lost_week)
  save_text(tab, damaged, is_heard: false)
  for _ in 0..2 {
    tab.reload()
    tab.type("Edition", "35")
    expect tab.is_visible(lost_week)
    expect saved_text(tab) == damaged
  }

  tab.click("Report for duty")
  expect saved(tab) == Save { career: Career(35) }
  tab.click("Start over")
  clear_desk(tab)
  expect tab.is_visible("Report for duty") and not tab.is_visible(lost_week)
  tab.reload()
  expect tab.is_visible("Report for duty") and not tab.is_visible(lost_week)
}

type Late = question | visa | note | clearing

test "nothing that's done in a stale tab replaces a save that can't be read" {
  tab = open_desk()
  save_text(tab, cut_short, is_heard: false)
  match each(Late.all) {
    :question => tab.click(ask_cookery)
    :visa => playing.stamp(tab, "Supper")
    :note => tab.click("The Biscuit Trail: Supper")
    :clearing => {
      tab.click("Start over")
      clear_desk(tab)
    }
  }

  expect saved_text(tab) == cut_short
  expect tab.is_visible(lost_week)

  tab.type("Edition", "35")
  tab.click("Report for duty")
  expect saved(tab) == Save { career: Career(35) }
}

test "a tab that still tells of an unreadable save spares the week that has replaced it" {
  tab = open_tab("/")
  save_text(tab, cut_short)
  newer = played_to(42, 1, :interview)
  save_career(tab, newer, is_heard: false)
  tab.click("Report for duty")
  expect saved(tab) == Save { career: newer }
  expect tab.texts(css(".clock")) == ["Monday · visitor 2 of 3"]
}

test "a tab with moves that it couldn't save plays on, and leaves an unreadable save alone" {
  tab = open_desk()
  tab.set_storage_full(true)
  tab.click(ask_cookery)
  tab.set_storage_full(false)
  save_text(tab, cut_short, is_heard: false)
  tab.click(ask_crime)
  playing.stamp(tab, "Supper")
  expect saved_text(tab) == cut_short
  expect tab.texts(css(".passport .visa strong")) == ["Supper"]
}

test "a Start over that was left open doesn't replace a save that can't be read" {
  tab = open_desk()
  tab.click("Start over")
  save_text(tab, cut_short)
  clear_desk(tab)
  expect saved_text(tab) == cut_short
  expect tab.is_visible(lost_week)
}

test "clearing the desk brings no word of an unreadable save, even if nothing more can be saved" {
  tab = open_tab("/")
  save_text(tab, cut_short)
  tab.set_storage_full(true)
  expect tab.is_visible(lost_week)
  tab.click("Report for duty")
  tab.click("Start over")
  clear_desk(tab)
  expect tab.is_visible("Report for duty") and not tab.is_visible(lost_week)
}

test "a week can still be played when nothing more can be saved" {
  tab = open_desk()
  tab.set_storage_full(true)
  tab.click(ask_cookery)
  tab.click(ask_crime)
  playing.stamp(tab, "Supper")
  expect tab.count(css(".answer")) == 3
  expect tab.texts(css(".passport .visa strong")) == ["Supper"]

  tab.click("Start over")
  clear_desk(tab)
  tab.click("Report for duty")
  expect tab.texts(css(".clock")) == ["Monday · morning"]
}

// This text stands for the saves that people already have, so don't edit it to suit a change.
// Edition 759 also takes the page's own dealer through more guides than any other.
test "a week that was saved on Wednesday comes back with its visitor, visas and notes" {
  set_time_limit(120s)
  old_save = `{"career":{"edition":759,"stage":"interview","number":7,"asked":["soap"],"rulings":[`
    + `{"asked":["space"],"visa":"family"},{"asked":["quiz"],"visa":"party"},`
    + `{"asked":[],"visa":"work"},{"asked":["crime"],"visa":"supper"},`
    + `{"asked":["soap"],"visa":"romance"},{"asked":["western","space"],"visa":"work"},`
    + `{"asked":["cookery"],"visa":"refuge"}]},`
    + `"notes":{"Two of a Kind":"family","The Hired Hand":"work"}}`

  tab = open_old_save(old_save)
  expect tab.texts(css(".clock")) == ["Wednesday · visitor 2 of 3"]
  expect tab.texts(css(".passport dd"))[1..] == ["Vega, 25 light-years", "1974"]
  expect tab.texts(css(".readings li")) == ["Family", "1967?", "Work"]
  expect tab.is_visible("It opens its mouth, and static comes out.")
  expect tab.is_visible("Cue cards · 1 question left")
  expect tab.attribute(css(".lamps"), "aria-label")
    == "7 of 15 visas stamped, and 4 known to be right"
}
