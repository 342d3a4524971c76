import test_tabs { css, wait }
import ../layouts { edge_of, fits_sideways, layout_widths, smallest_phone }
import ../playing { mixed_monday, open_at, open_desk, stamp, work_day }
import ../rules/samples { played_to }
import ../shelf/shelf { Book }

with test_tabs

test "the desk and the postcards fit a narrow screen" {
  set_time_limit(120s)
  tab = open_desk()
  tab.resize(each(360, 800), 740)
  expect fits_sideways(tab)
  work_day(tab, rulings: mixed_monday)

  // A gold star is meant to overhang its postcard, so only the window is measured here.
  expect not tab.overflows_horizontally(css("html"))
}

test "no part of the desk is cut off, in any book, at either end of any layout's widths" {
  set_time_limit(120s)

  // Groombridge has the longest name, and is in the passport of edition 1's first Saturday visitor.
  tab = open_at(
    each(played_to(42, 0, :interview), played_to(1, 15, :interview), played_to(1, 15, :stamped))
  )
  var cut_off = List<(Int, Text)>()
  for width in layout_widths() {
    tab.resize(width, 740)
    for book in Book.all {
      tab.click(book.label)
      if not fits_sideways(tab) { cut_off.push((width, "{book.label}")) }
    }
  }

  expect cut_off == []
}

test "the smallest phone shows all of the Soap button and the Handbook's tab" {
  set_time_limit(120s)
  tab = open_desk()
  tab.resize(smallest_phone, 640)
  for control in ["Soap", "Handbook"] {
    box = tab.bounding_box(control)
    frame = tab.bounding_box(css(".shelf"))
    expect box.x + box.width <= frame.x + frame.width
  }
}

test "a phone scrolls down to a line's scenes, and back up to the next visitor" {
  set_time_limit(120s)
  tab = open_desk()
  tab.resize(390, 740)
  tab.click("Look up “Say your prayers, and say them quick.”")
  wait(1s)
  expect 0.0 <= tab.bounding_box(css(".shelf")).y < 200.0
  stamp(tab, "Supper")
  tab.click("Next visitor")
  wait(1s)
  expect 0.0 <= tab.bounding_box(css(".window")).y < 200.0
}

test "a phone has the passport between the visitor and the cue cards, every day" {
  set_time_limit(120s)
  tab = open_at(played_to(42, each(0, 3, 6, 9, 12, 15), :interview))
  for width in [smallest_phone, edge_of("one-column desk").narrower] {
    tab.resize(width, 740)
    boxes = [".window", ".passport", ".cues", ".shelf", ".stamps"].map(
      part => tab.bounding_box(css(part))
    )
    for below in 1..boxes.size {
      expect boxes[below - 1].y + boxes[below - 1].height <= boxes[below].y
    }
  }
}

test "the longest visa and home fit on the stamp's button, and in the notes" {
  set_time_limit(120s)

  // This passport says Groombridge or Pollux.
  tab = open_at(played_to(9, 17, :interview))
  for row in 1..=8 {
    tab.click(css(".episode:nth-child({row}) .need-romance input"))
  }

  tab.click(css(".rack button", text: "Romance"))
  tab.click(css(".tags button", text: "Groombridge"))
  expect tab.is_visible("Romance (only Groombridge)")

  // These are the narrowest windows with one, two and three columns.
  for width in [
    smallest_phone,
    edge_of("one-column desk").wider,
    edge_of("two-column desk").wider,
  ] {
    tab.resize(width, 740)
    expect fits_sideways(tab)
    expect tab.bounding_box(css(".go")).width <= tab.bounding_box(css(".passport")).width
  }
}
