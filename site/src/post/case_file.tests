import sim
import test_tabs { BrowserTab, css }
import ../playing { open_at, open_desk, open_old_save, work_day }
import ../rules/career { Ruling }
import ../rules/needs { Need }
import ../rules/outcomes
import ../rules/samples { captain, cowboy, on_saturday, played_to }
import ../rules/week { Edition }

with test_tabs

// Reads a postcard's verdict, any star, its case file's title, and how each card's line ends.
fn marks(tab: BrowserTab, position: Int) -> List<Text> {
  card = ".postcard:nth-child({position})"
  tab.click(css("{card} summary"))
  lines = tab.texts(css("{card} li")).filter(line => line.contains(" card got "))
  tab.texts(css("{card} .verdict strong"))
    + List.filled(tab.count(css("{card} .star")), "Gold star")
    + tab.texts(css("{card} summary"))
    + lines.map(line => "That left {line.cut_text("That left ").1 else panic("nothing was left")}")
}

test "one need under every line earns a star on Monday, in the evening and in the review" {
  set_time_limit(120s)
  tab = open_desk(edition: 35)
  work_day(tab, rulings: [Ruling { asked: [:crime], visa: :romance }])
  expect marks(tab, 1) == ["Delighted.", "Gold star", "Case file", "That left Romance."]

  for _ in 0..4 { work_day(tab) }
  tab.click("See your review")
  expect marks(tab, 1) == ["Delighted.", "Gold star", "Case file", "That left Romance."]
  expect tab.texts(css(".review dd")).last() == "1"
}

test "two needs under every line are still a guess on Monday" {
  tab = open_desk(edition: 35)
  work_day(tab, rulings: [Ruling { asked: [:soap], visa: :romance }])
  expect marks(tab, 1)
    == ["Delighted.", "Case file: you were guessing", "That left Romance or Work."]
}

test "a card that wasn't needed costs the star, and opens nothing again" {
  tab = open_desk(edition: 35)
  work_day(tab, rulings: [Ruling { asked: [:crime, :soap], visa: :romance }])
  expect marks(tab, 1) == ["Delighted.", "Case file", "That left Romance.", "That left Romance."]
}

test "with no question, a case file has just the greeting and the cards that would have worked" {
  tab = open_desk(edition: 35)
  work_day(tab)
  tab.click(css(".postcard:first-child summary"))
  expect tab.texts(css(".postcard:first-child :is(summary, li)")) == [
    "Case file: you were guessing",
    "Its greeting was from “Hearts Are Trumps” (1972), and could mean Supper, Romance or Work.",
    "The card to tell every meaning apart was Crime or Space.",
  ]
}

test "an answer on Tuesday isn't taken for a borrowed one" {
  tab = open_at(played_to(3, 5, :interview))
  work_day(tab, rulings: [Ruling { asked: [:cookery], visa: :supper }])
  expect marks(tab, 3) == ["Delighted.", "Gold star", "Case file", "That left Supper."]
}

test "static on Tuesday leaves each need that the show has no line for" {
  tab = open_at(played_to(3, 5, :interview))
  work_day(tab, rulings: [Ruling { asked: [:soap], visa: :supper }])
  expect marks(tab, 3)
    == ["Delighted.", "Case file: you were guessing", "That left Party or Supper."]
}

test "an answer on Wednesday leaves open a need that could have borrowed it" {
  tab = open_at(played_to(5, 6, :interview))
  work_day(tab, rulings: [Ruling { asked: [:space], visa: :doctor }])
  expect marks(tab, 1)
    == ["Delighted.", "Case file: you were guessing", "That left Doctor or Work."]
}

test "a borrowed answer can settle a case on Wednesday" {
  tab = open_at(played_to(35, 6, :interview))
  work_day(tab, rulings: [Ruling { asked: [:soap], visa: :refuge }])
  expect marks(tab, 1) == ["Delighted.", "Gold star", "Case file", "That left Refuge."]
  expect tab.has_text(css(".postcard:first-child ol"), "a borrowed Work scene")
}

// This text stands for an older version's save, so don't edit it to suit a change.
test "a week that was saved in mid-interview goes on, and earns its star" {
  tab = open_old_save(
    `{"career":{"edition":35,"stage":"interview","number":0,"asked":["crime"],"rulings":[]}}`
  )
  work_day(tab, rulings: List.filled(3, Ruling { asked: [], visa: :romance }))
  expect marks(tab, 1) == ["Delighted.", "Gold star", "Case file", "That left Romance."]
}

fn ending(tab: BrowserTab, position: Int) -> Text? {
  card = ".postcard:nth-child({position})"

  // A click would need Chromium, where the test of 200 reviews takes twice as long.
  tab.press_in(css("{card} summary"), "enter")
  tab.texts(css("{card} li")).last()
}

test "a card that's right by Monday's memo is praised, in the evening and in the review" {
  set_time_limit(120s)
  tab = open_desk(edition: 35)
  work_day(tab, rulings: [Ruling { asked: [:crime], visa: :romance }])
  expect ending(tab, 1) == "Your Crime card told every meaning apart."
  for _ in 0..4 { work_day(tab) }
  tab.click("See your review")
  expect ending(tab, 1) == "Your Crime card told every meaning apart."
}

test "without a star, Monday's case file names every card that works that day" {
  (card, visa) = each((Show.soap, Need.romance), (Show.crime, Need.work))
  tab = open_desk(edition: 35)
  work_day(tab, rulings: [Ruling { asked: [card], visa }])
  expect tab.count(css(".star")) == 0
  expect ending(tab, 1) == "The card to tell every meaning apart was Crime or Space."
}

test "without a star, Tuesday's case file names every card that works that day" {
  tab = open_at(played_to(3, 5, :interview))
  work_day(tab, rulings: [Ruling { asked: [:soap], visa: :supper }])
  expect tab.count(css(".star")) == 0
  expect ending(tab, 3) == "The card to tell every meaning apart was Cookery or Space."
}

test "a star from a card that could have left doubt is called enough this time" {
  tab = open_at(played_to(35, 6, :interview))
  work_day(tab, rulings: [Ruling { asked: [:cookery], visa: :refuge }])
  expect tab.count(css(".postcard:first-child .star")) == 1
  expect ending(tab, 1)
    == "Your Cookery card was enough this time. Soap would have told every meaning apart."
}

test "Wednesday's case file leaves out a card that a borrowed answer would spoil" {
  tab = open_at(played_to(5, 6, :interview))
  work_day(tab, rulings: [Ruling { asked: [:space], visa: :doctor }])
  expect tab.count(css(".star")) == 0
  expect ending(tab, 1) == "The card to tell every meaning apart was Soap."
}

// This is each day's rule, written without the code that visitors speak by or are judged by.
fn cards_that_count(case: Case, may_borrow: Bool) -> List<Show> {
  seen = case.guide.filter(episode => 1999 - episode.aired >= case.visitor.world.light_years)
  meanings =
    seen.filter(episode => episode.line == case.answer(:greeting)).map(episode => episode.subject)
  case.cues.filter(cue => {
    lines = Map.of(
      seen.filter(episode => episode.show == cue),
      episode => (episode.subject, episode.line),
    )
    compared = meanings.filter(need => may_borrow or lines.has(need) or not lines.has(need.twin()))
    answers = compared.map(need => "{lines.get(need) else lines.get(need.twin()) else "static"}")
    Set.of(answers).size == answers.size
  })
}

fn expected_ending(counting: [Show], starred: Show?) -> Text {
  names = match counting {
    [only] => "{only.genre}"
    [first, second] => "{first.genre} or {second.genre}"
    [first, second, third] => "{first.genre}, {second.genre} or {third.genre}"
    else => panic("one to three cards should count")
  }

  card = starred else return "The card to tell every meaning apart was {names}."
  if counting.has(card) { return "Your {card.genre} card told every meaning apart." }
  "Your {card.genre} card was enough this time. {names} would have told every meaning apart."
}

// The visitor is shown one card, which may not have been dealt, and usually gets the right visa.
fn random_ruling(case: Case) -> Ruling {
  card = sim.one_of(case.cues + [sim.one_of(Show.all)])
  need = case.visitor.need
  Ruling { asked: [card], visa: sim.one_of([need, need, need.twin()]) }
}

test "every case file in any review ends with the cards that count on its own day" (
  edition: Edition,
) {
  set_time_limit(120s)
  dealt = week.generate(edition).cases[..15].list()
  played = played_to(edition, 14, :review, rulings: dealt.map(case => random_ruling(case)))
  tab = open_at(played)
  for number, case in dealt {
    has_star = tab.count(css(".postcard:nth-child({number + 1}) .star")) == 1
    starred: Show? = if has_star { played.rulings[number].asked[0] } else { none }
    expect ending(tab, number + 1) == expected_ending(cards_that_count(case, number >= 6), starred)
  }
}

test "a card that wasn't dealt can be enough, but never counts" {
  set_time_limit(120s)
  dealt = week.generate(35)
  card = each(Show.all)
  rulings = dealt.cases.map(case => Ruling { asked: [card], visa: case.visitor.need })
  played = played_to(35, 14, :postcards, rulings: rulings)
  starred = outcomes.delivered(dealt, played)
    .filter(outcome => outcome.has_star() and not outcome.case.cues.has(card))
  expect not starred.is_empty()
  for outcome in starred {
    expect last_line(outcome).starts_with("Your {card.genre} card was enough this time.")
  }
}

test "Saturday's meanings are listed nearer home first, and a borrowed answer can settle them" {
  outcome = on_saturday(cowboy(:supper, :pollux), [:cookery], :supper, :pollux)
  expect left_open(outcome, []) == "Supper from Vega, Work from Vega or Supper from Pollux"
  expect source(outcome.case, :cue(:cookery))
    == "“A Hundred Candles” (1964), a borrowed Party scene"
  expect left_open(outcome, [:cookery]) == "Supper from Pollux"
  expect last_line(outcome) == "Your Cookery card told every meaning apart."
}

test "static can leave one need at both homes" {
  outcome = on_saturday(cowboy(:supper, :pollux), [:crime], :supper, :pollux)
  expect source(outcome.case, :cue(:crime)) == "static"
  expect left_open(outcome, [:crime]) == "Supper from Vega or Supper from Pollux"
  expect last_line(outcome) == "The card to tell every meaning apart was Cookery."
}

test "a Saturday card that picks out just the true meaning is enough this time" {
  outcome = on_saturday(cowboy(:work, :vega), [:crime], :work, :vega)
  expect left_open(outcome, [:crime]) == "Work from Vega" and outcome.has_star()
  expect last_line(outcome)
    == "Your Crime card was enough this time. Cookery would have told every meaning apart."
}

test "two questions can settle four meanings, without a guess or a star" {
  outcome = on_saturday(captain(:refuge, :pollux), [:quiz, :crime], :refuge, :pollux)
  expect left_open(outcome, [])
    == "Party from Altair, Doctor from Altair, Refuge from Altair or Refuge from Pollux"
  expect left_open(outcome, [:quiz])
    == "Party from Altair, Refuge from Altair or Refuge from Pollux"
  expect left_open(outcome, [:quiz, :crime]) == "Refuge from Pollux"
  expect not outcome.was_guess() and not outcome.has_star()
  expect last_line(outcome) == "The card to tell every meaning apart was Soap."
}
