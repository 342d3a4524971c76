// What the page tests know of the layouts. The widths are read from the style sheets, as
// test/every_size.mjs reads them too, and ../style.css says how to move one.
import test_tabs { BrowserTab, css }

const shared_sheet: Str = embed "../style.css"

// The whole folder is taken, so that no new sheet can be missed.
const sources: [(Str, Str)] = embed "../src/"

// Nothing that one of these selectors matches may overflow sideways. test/measures.mjs shares them.
const must_fit: Str = embed "must_fit.txt"

pub const smallest_phone = 320
pub const large_monitor = 1920
const pixels_per_em = 16.0

// A line such as `@media (max-width: 30em) { /* unlabeled pencil marks */`.
data Query { layout: Text, condition: Text }

fn between(line: Str, opening: Str, closing: Str) -> Text {
  rest = line.cut_text(opening).1 else panic("a query on a width has to name its layout")
  rest.cut_text(closing).0
}

fn queries() -> List<Query> {
  sheets = sources.filter(((path, _)) => path.ends_with(".css")).map(((_, text)) => text)
  (sheets + [shared_sheet])
    .flat_map(sheet => sheet.lines())
    .filter(line => line.contains("@media") and line.contains("width"))
    .map(line => Query { layout: between(line, "/* ", " */"), condition: between(line, "(", ")") })
}

// The widths in pixels on either side of where a layout begins, at the usual font size.
pub data Edge { narrower: Int, wider: Int }

fn Query.edge(self) -> Edge {
  [.., length] = @condition.words().list() else panic("the query is empty")
  ems = length.strip_suffix("em")?.to_float() else panic("a layout's width has to be in em")
  pixels = (ems * pixels_per_em).to_int() else panic("the width is too large")
  narrower = if @condition.starts_with("max-width") { pixels } else { pixels - 1 }
  Edge { narrower, wider: narrower + 1 }
}

pub fn edge_of(layout: Str) -> Edge {
  queries().first_where(query => query.layout == layout)?.edge()
    else panic("no style sheet has that layout")
}

// Lists the widths at either end of every layout.
pub fn layout_widths() -> List<Int> {
  edges = Set.of(queries()).keys().flat_map(query => [query.edge().narrower, query.edge().wider])
  (edges.filter(width => width > smallest_phone) + [smallest_phone, large_monitor]).sorted()
}

pub fn fits_sideways(tab: BrowserTab) -> Bool {
  not tab.overflows_horizontally(css(must_fit.lines().join(", ")))
}

test "a layout begins at the same width in every style sheet, and has just one name" {
  for one in queries() {
    for other in queries() {
      if one.layout == other.layout or one.condition == other.condition { expect one == other }
    }
  }
}

test "each kind of query has its edge between the right two pixels" {
  (condition, narrower) =
    each(("max-width: 10em", 160), ("min-width: 10.5em", 167), ("width < 10em", 159))
  expect Query { layout: "sample", condition }.edge() == Edge { narrower, wider: narrower + 1 }
}
