import sim
import ./needs { Need }
import ./overtime_model { expected_answer, expected_meanings }
import ./samples { captain, cowboy, on_saturday, played_to, small_guide }
import ./speech { Visitor }
import ./worlds { World }

fn outcome_of(asked: List<Show>, visa: Need) -> Outcome {
  visitor = Visitor { world: :arcturus, costume: :western, need: :doctor }
  case = cases.open(small_guide(), visitor, :legible(:arcturus), [:quiz, :crime])
    else panic("the case is unfair")
  Outcome { name: "Stay Tuned", day: :wednesday, case, ruling: Ruling { asked, visa } }
}

test "a star takes the right visa and one question that settles it" {
  expect outcome_of([:crime], :doctor).has_star()
  expect not outcome_of([:crime], :repairs).has_star()
  expect not outcome_of([:quiz, :crime], :doctor).has_star()
}

test "a lucky guess pleases the visitor, but earns no star" {
  outcome = outcome_of(each([], [:quiz]), :doctor)
  expect outcome.fit() == :exact and outcome.was_guess() and not outcome.has_star()
}

// This is the memos' method, written without the code that case files are judged by.
fn still_suspected(outcome: Outcome, knows_of_twins: Bool) -> List<Need> {
  case = outcome.case
  seen = case.guide.filter(episode => 1999 - episode.aired >= case.visitor.world.light_years)
  greeting = case.answer(:greeting)
  var suspects = Need.all.filter(need => {
    seen.any(episode => episode.line == greeting and episode.subject == need)
  })

  for cue in outcome.ruling.asked {
    lines = Map.of(
      seen.filter(episode => episode.show == cue),
      episode => (episode.subject, episode.line),
    )
    answer = case.answer(:cue(cue))
    suspects.retain(need => {
      if lines.has(need) { return lines.get(need) == answer }
      (knows_of_twins or answer is none) and lines.get(need.twin()) == answer
    })
  }

  suspects
}

test "each case is judged by what the memos have taught so far" {
  set_time_limit(120s)
  places: List<Int> = each([], [0], [1], [2], [0, 1], [1, 2], [2, 0, 1])
  edition = each(1..=6)
  dealt = week.generate(edition)
  rulings = dealt.cases.map(case => {
    Ruling { asked: places.map(place => case.cues[place]), visa: case.visitor.need }
  })

  outcomes = delivered(dealt, played_to(edition, 14, :postcards, rulings: rulings))
  expect outcomes.size == 15
  for number, outcome in outcomes {
    suspects = still_suspected(outcome, number >= 6)
    expect outcome.left_open(outcome.ruling.asked).map(meaning => meaning.need) == suspects
    expect suspects.has(outcome.case.visitor.need)
    expect outcome.was_guess() == (suspects.size > 1)
    expect outcome.has_star() == (suspects.size == 1 and outcome.ruling.asked.size == 1)
  }
}

test "a save that names a card from outside the hand still leaves the true need open" {
  set_time_limit(120s)
  var borrowed = 0
  for outcome in delivered(week.generate(3), played_to(3, 5, :postcards)) {
    visitor = outcome.case.visitor
    for cue in Show.all {
      expect outcome.left_open([cue]).has(visitor.meaning())
      if visitor.recall(outcome.case.guide, :cue(cue))?.subject == visitor.need.twin() {
        borrowed += 1
      }
    }
  }

  expect borrowed > 0
}

test "a Saturday star takes the right visa and the right home, which also count apart" {
  case = cowboy(:supper, :pollux)
  (visa, home, marks) = each(
    (Need.supper, World.pollux, (Fit.exact, true, true)),
    (Need.supper, World.vega, (Fit.exact, false, false)),
    (Need.party, World.pollux, (Fit.close, true, false)),
  )

  outcome = on_saturday(case, [:cookery], visa, home)
  expect (outcome.fit(), outcome.has_right_home(), outcome.has_star()) == marks
  expect not outcome.was_guess()
}

test "knowing the need but not the home is a guess" {
  outcome = on_saturday(cowboy(:supper, :pollux), [:crime], :supper, :pollux)
  expect outcome.fit() == :exact and outcome.has_right_home()
  expect outcome.was_guess() and not outcome.has_star()
}

test "a Saturday visitor speaks from its true home" {
  for case in [cowboy(:supper, :vega), cowboy(:work, :vega), cowboy(:supper, :pollux)] {
    expect case.answer(:greeting) == "This town ain’t big enough for the both of us."
  }

  expect cowboy(:supper, :pollux).answer(:cue(:cookery))
    == "Soon everything you see will be in flames."
  expect cowboy(:supper, :vega).answer(:cue(:cookery))
    == "There will be nothing left but the bones."
  expect cowboy(:supper, :pollux).answer(:cue(:crime)) is none
  expect cowboy(:work, :vega).answer(:cue(:crime))
    == "I know where you live, and I know when you’re home."
  expect captain(:refuge, :pollux).answer(:greeting) == "The rest of the fleet is right behind me."
}

test "any Saturday is judged as the plain model says" (edition: week.Edition) {
  set_time_limit(120s)
  for case in week.generate(edition).cases[15..] {
    asked = sim.one_of([[], [0], [1], [2], [0, 1], [2, 0], [1, 2]]).map(place => case.cues[place])
    possible =
      expected_meanings(case.guide, case.visitor.costume, case.answer(:greeting), case.homes.list())
    left = possible.filter(meaning => {
      asked.all(cue => expected_answer(case.guide, meaning, cue) == case.answer(:cue(cue)))
    })

    for stamped in possible {
      outcome = on_saturday(case, asked, stamped.need, stamped.home)
      expect outcome.left_open(asked) == left and outcome.was_guess() == (left.size > 1)
      expect outcome.has_star() == (left == [stamped] and asked.size == 1)
    }
  }
}
