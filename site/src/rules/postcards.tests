import ./samples { cowboy }
import ./week { Edition }

fn billing(case: Case, asked: [Show]) -> Text {
  scene = quoted_scene(case, asked)
  "{scene.title} {scene.aired}"
}

// Visitors are counted from 0.
fn in_edition_35(number: Int, asked: [Show]) -> Text {
  billing(week.generate(35).cases[number], asked)
}

test "a postcard answers the first card that wasn't held up, whichever was held up first" {
  expect in_edition_35(0, []) == "An Inside Job of the Heart 1957"
  expect in_edition_35(0, [:space]) == "An Inside Job of the Heart 1957"
  expect in_edition_35(0, [:crime]) == "What Is This Thing Called Kiss? 1963"

  // This one reached Altair only this year.
  expect in_edition_35(0, [:space, :crime]) == "Love at First Fright 1982"
  expect in_edition_35(0, [:crime, :space]) == "Love at First Fright 1982"
}

test "a postcard quotes the greeting once every card has been held up" {
  expect in_edition_35(0, [:soap, :crime, :space]) == "Hearts Are Trumps 1972"
}

test "a card whose scene hasn't arrived is passed over for the next" {
  // Pollux has seen up to 1965, so it would borrow its Western line. Its own is from 1971.
  expect in_edition_35(10, []) == "The Wheel Comes Off 1962"

  // Groombridge has seen up to 1969, so its Cookery card would get static.
  expect in_edition_35(9, [:crime]) == "The Dark Side of the Moon 1965"
}

test "a postcard quotes the greeting if no unasked card's scene has arrived" {
  // Pavonis has seen up to 1979, and the Soap scene missed it by a year.
  expect in_edition_35(12, [:cookery, :space]) == "Thirty Candles at Noon 1951"
  expect in_edition_35(8, []) == "A Doubtful Mushroom 1960"
}

test "a Saturday postcard is written from the true home" {
  expect billing(cowboy(:supper, :vega), [:quiz]) == "The End of the Diet 1966"
  expect billing(cowboy(:supper, :pollux), [:quiz]) == "A Fistful of Beans 1955"
}

// This reads the guide directly, without the code that visitors speak by.
fn expected_scene(case: Case, asked: [Show]) -> Episode? {
  visitor = case.visitor
  sources = case.cues.filter(cue => not asked.has(cue)) + [visitor.costume]
  sources.flat_map(show => case.guide.filter(scene => scene.show == show)).first_where(scene => {
    scene.subject == visitor.need and 1999 - scene.aired >= visitor.world.light_years
  })
}

// An edited save can name any cards, even ones that weren't dealt.
test "any postcard quotes what a plain reading of the guide says" (
  edition: Edition,
  any_cards: List<Show>,
) {
  set_time_limit(120s)
  for case in week.generate(edition).cases {
    for places in [[], [0], [1], [2], [0, 1], [2, 0], [1, 2], [2, 1, 0]] {
      asked = places.map(place => case.cues[place])
      expect quoted_scene(case, asked) == expected_scene(case, asked)
    }

    expect quoted_scene(case, any_cards) == expected_scene(case, any_cards)
  }
}
