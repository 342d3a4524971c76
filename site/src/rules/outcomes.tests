import ./needs { Need }
import ./samples { small_guide }
import ./speech { Visitor }

fn outcome_of(asked: List<Show>, visa: Need) -> Outcome {
  visitor = Visitor { world: :arcturus, costume: :western, need: :doctor }
  case = cases.open(small_guide(), visitor, [:arcturus], [:quiz, :crime])
    else panic("the case is unfair")
  Outcome { name: "Stay Tuned", day: :wednesday, case, ruling: Ruling { asked, visa } }
}

test "a star takes the right visa and one question that settles it" {
  expect outcome_of([:crime], :doctor).has_star()
  expect not outcome_of([:crime], :repairs).has_star()
  expect not outcome_of([:quiz, :crime], :doctor).has_star()
}

test "a lucky guess pleases the visitor, but earns no star" {
  outcome = outcome_of(each([], [:quiz]), :doctor)
  expect outcome.fit() == :exact and outcome.was_guess() and not outcome.has_star()
}

// Plays a week, holding up the cards at these places in each hand, and stamping the right visas.
fn week_of(edition: Int, places: [Int]) -> List<Outcome> {
  dealt = week.generate(edition)
  var played = Career(edition)
  for case in dealt.cases[..15] {
    while played.stage != :interview { played.move_on() }
    for place in places { played.ask(case.cues[place]) }
    played.stamp(case.visitor.need)
  }

  played.move_on()
  delivered(dealt, played)
}

// This is the memos' method, written without the code that case files are judged by.
fn still_suspected(outcome: Outcome, knows_of_twins: Bool) -> List<Need> {
  case = outcome.case
  seen = case.guide.filter(episode => 1999 - episode.aired >= case.visitor.world.light_years)
  greeting = case.answer(:greeting)
  var suspects = Need.all.filter(need => {
    seen.any(episode => episode.line == greeting and episode.subject == need)
  })

  for cue in outcome.ruling.asked {
    lines = Map.of(
      seen.filter(episode => episode.show == cue),
      episode => (episode.subject, episode.line),
    )
    answer = case.answer(:cue(cue))
    suspects.retain(need => {
      if lines.has(need) { return lines.get(need) == answer }
      (knows_of_twins or answer is none) and lines.get(need.twin()) == answer
    })
  }

  suspects
}

test "each case is judged by what the memos have taught so far" {
  set_time_limit(120s)
  places: List<Int> = each([], [0], [1], [2], [0, 1], [1, 2], [2, 0, 1])
  outcomes = week_of(each(1..=6), places)
  expect outcomes.size == 15
  for number, outcome in outcomes {
    suspects = still_suspected(outcome, number >= 6)
    expect outcome.left_open(outcome.ruling.asked).map(meaning => meaning.need) == suspects
    expect suspects.has(outcome.case.visitor.need)
    expect outcome.was_guess() == (suspects.size > 1)
    expect outcome.has_star() == (suspects.size == 1 and outcome.ruling.asked.size == 1)
  }
}

test "a save that names a card from outside the hand still leaves the true need open" {
  set_time_limit(120s)
  var borrowed = 0
  for outcome in week_of(3, [])[..6] {
    visitor = outcome.case.visitor
    for cue in Show.all {
      expect outcome.left_open([cue]).has(visitor.meaning())
      if visitor.recall(outcome.case.guide, :cue(cue))?.subject == visitor.need.twin() {
        borrowed += 1
      }
    }
  }

  expect borrowed > 0
}
