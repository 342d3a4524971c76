import test_tabs { BrowserTab, css, open_tab }
import ../playing { open_desk, stamp }

with test_tabs

// Plays up to the evening of the visitor with this number, counting from 0. Only that visitor is
// asked anything, and the others get a Party visa.
fn evening_after(edition: Int, number: Int, cards: [Show], visa: Str) -> BrowserTab {
  tab = open_desk(edition: edition)
  for day in 0..=number / 3 {
    if day > 0 {
      tab.click("On to tomorrow")
      tab.click("Open the desk")
    }

    for place in 0..3 {
      if 3 * day + place == number {
        for card in cards { tab.click(css(".show-{card.name} .ask")) }
        stamp(tab, visa)
      } else {
        stamp(tab, "Party")
      }

      tab.click(if place == 2 { "Close the desk" } else { "Next visitor" })
    }
  }

  tab
}

// Goes on from Monday evening, and gives everyone a Party visa.
fn skip_to_review(tab: BrowserTab) {
  for _ in 0..4 {
    tab.click("On to tomorrow")
    tab.click("Open the desk")
    for next in ["Next visitor", "Next visitor", "Close the desk"] {
      stamp(tab, "Party")
      tab.click(next)
    }
  }

  tab.click("See your review")
}

// Reads a postcard's verdict, any star, its case file's title, and how each card's line ends.
fn marks(tab: BrowserTab, position: Int) -> List<Text> {
  card = ".postcard:nth-child({position})"
  tab.click(css("{card} summary"))
  lines = tab.texts(css("{card} li")).filter(line => line.contains(" card got "))
  tab.texts(css("{card} .verdict strong"))
    + List.filled(tab.count(css("{card} .star")), "Gold star")
    + tab.texts(css("{card} summary"))
    + lines.map(line => "That left {line.cut_text("That left ").1 else panic("nothing was left")}")
}

test "one need under every line earns a star on Monday, in the evening and in the review" {
  set_time_limit(120s)
  tab = evening_after(35, 0, [:crime], "Romance")
  expect marks(tab, 1) == ["Delighted.", "Gold star", "Case file", "That left Romance."]

  skip_to_review(tab)
  expect marks(tab, 1) == ["Delighted.", "Gold star", "Case file", "That left Romance."]
  expect tab.texts(css(".review dd")).last() == "1"
}

test "two needs under every line are still a guess on Monday" {
  expect marks(evening_after(35, 0, [:soap], "Romance"), 1)
    == ["Delighted.", "Case file: you were guessing", "That left Romance or Work."]
}

test "a card that wasn't needed costs the star, and opens nothing again" {
  expect marks(evening_after(35, 0, [:crime, :soap], "Romance"), 1)
    == ["Delighted.", "Case file", "That left Romance.", "That left Romance."]
}

test "an answer on Tuesday isn't taken for a borrowed one" {
  expect marks(evening_after(3, 5, [:cookery], "Supper"), 3)
    == ["Delighted.", "Gold star", "Case file", "That left Supper."]
}

test "static on Tuesday leaves each need that the show has no line for" {
  expect marks(evening_after(3, 5, [:soap], "Supper"), 3)
    == ["Delighted.", "Case file: you were guessing", "That left Party or Supper."]
}

test "an answer on Wednesday leaves open a need that could have borrowed it" {
  expect marks(evening_after(5, 6, [:space], "Doctor"), 1)
    == ["Delighted.", "Case file: you were guessing", "That left Doctor or Work."]
}

test "a borrowed answer can settle a case on Wednesday" {
  tab = evening_after(35, 6, [:soap], "Refuge")
  expect marks(tab, 1) == ["Delighted.", "Gold star", "Case file", "That left Refuge."]
  expect tab.has_text(css(".postcard:first-child ol"), "a borrowed Work scene")
}

test "a week that was saved in mid-interview goes on, and earns its star" {
  tab = open_tab("/")
  tab.store(
    :local,
    "arrivals",
    `{"career":{"edition":35,"stage":"interview","number":0,"asked":["crime"],"rulings":[]}}`,
  )
  tab.reload()
  for next in ["Next visitor", "Next visitor", "Close the desk"] {
    stamp(tab, "Romance")
    tab.click(next)
  }

  expect marks(tab, 1) == ["Delighted.", "Gold star", "Case file", "That left Romance."]
}

fn ending(tab: BrowserTab, position: Int) -> Text? {
  card = ".postcard:nth-child({position})"
  tab.click(css("{card} summary"))
  tab.texts(css("{card} li")).last()
}

test "a card that's right by Monday's memo is praised, in the evening and in the review" {
  set_time_limit(120s)
  tab = evening_after(35, 0, [:crime], "Romance")
  expect ending(tab, 1) == "Your Crime card told every meaning apart."
  skip_to_review(tab)
  expect ending(tab, 1) == "Your Crime card told every meaning apart."
}

test "without a star, Monday's case file names every card that works that day" {
  (card, visa) = each((Show.soap, "Romance"), (Show.crime, "Work"))
  tab = evening_after(35, 0, [card], visa)
  expect tab.count(css(".star")) == 0
  expect ending(tab, 1) == "The card to tell every meaning apart was Crime or Space."
}

test "without a star, Tuesday's case file names every card that works that day" {
  tab = evening_after(3, 5, [:soap], "Supper")
  expect tab.count(css(".star")) == 0
  expect ending(tab, 3) == "The card to tell every meaning apart was Cookery or Space."
}

test "a star from a card that could have left doubt is called enough this time" {
  tab = evening_after(35, 6, [:cookery], "Refuge")
  expect tab.count(css(".postcard:first-child .star")) == 1
  expect ending(tab, 1)
    == "Your Cookery card was enough this time. Soap would have told every meaning apart."
}

test "Wednesday's case file leaves out a card that a borrowed answer would spoil" {
  tab = evening_after(5, 6, [:space], "Doctor")
  expect tab.count(css(".star")) == 0
  expect ending(tab, 1) == "The card to tell every meaning apart was Soap."
}
