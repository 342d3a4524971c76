import test_tabs { css }
import ../layouts { fits_sideways, layout_widths }
import ../playing { open_at }
import ../rules/career { Stage }
import ../rules/samples { played_to }

with test_tabs

test "every screen of the week shows its edition" {
  tab = open_at(played_to(35, each(0, 15), each(Stage.all)))
  expect tab.texts(css(".edition")) == ["Edition 35"]
}

test "the longest edition can be read in full, on any screen, at either end of any layout's widths" {
  set_time_limit(120s)

  // Monday comes first, Wednesday has the longest name, and Saturday has the most lamps.
  tab = open_at(played_to(9999, each(0, 6, 15), each(Stage.all)))
  for width in layout_widths() {
    tab.resize(width, 740)
    expect tab.texts(css(".edition")) == ["Edition 9999"]
    expect fits_sideways(tab)
    box = tab.bounding_box(css(".edition"))
    expect 0.0 <= box.x and box.x + box.width <= F64(width)
    expect not tab.bounding_boxes(css("h1, .clock, .lamps, header button, main"))
      .any(other => other.overlaps(box))
  }
}
