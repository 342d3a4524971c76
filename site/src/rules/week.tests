import ./needs { Need }
import ./shows { Show }

// This is the handbook's method, written without the code that visitors speak by.
fn expected_answer(case: Case, need: Need, show: Show) -> Text? {
  seen = case.guide.filter(episode => {
    episode.show == show and 1999 - episode.aired >= case.visitor.world.light_years
  })

  for subject in [need, need.twin()] {
    for episode in seen {
      if episode.subject == subject { return episode.line }
    }
  }

  none
}

fn subjects_of_greeting(case: Case) -> List<Need> {
  scenes = case.guide.filter(episode => {
    episode.line == case.answer(:greeting)
      and 1999 - episode.aired >= case.visitor.world.light_years
  })

  scenes.map(episode => episode.subject).sorted_by(need => Int(need))
}

test "a player with the guide and the handbook can solve every weekday case with one question" {
  set_time_limit(120s)
  week = generate(each(1, 2, 3, 42, 500, 1999, 4321, 9999))
  expect week.cases.size == 18
  for case in week.cases[..15] {
    suspects = subjects_of_greeting(case)
    expect suspects.size >= 2 and suspects == case.meanings([]).map(meaning => meaning.need)
    for cue in case.cues {
      expect case.answer(:cue(cue)) == expected_answer(case, case.visitor.need, cue)
    }

    expect case.cues.any(cue => {
      answers = suspects.map(need => expected_answer(case, need, cue) else "static")
      Set.of(answers).size == suspects.size
    })
  }
}

test "the dealer gives up when it has tried as many guides as it may" {
  set_time_limit(120s)
  expect deal(759, 18) is none
  expect deal(759, 19) == generate(759)
}

test "edition 35's Saturday has three different costumes" {
  expect Set.of(generate(35).cases[15..].map(case => case.visitor.costume)).size == 3
}

test "in edition 4662, the two who share a greeting have different pairs of homes" {
  saturday = generate(4662).cases[15..].list()
  expect saturday.size == 3
  expect Set.of(saturday.map(case => case.answer(:greeting))).size == 2
  expect Set.of(saturday.map(case => (case.answer(:greeting), case.homes))).size == 3
}
