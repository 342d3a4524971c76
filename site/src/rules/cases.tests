import ./samples { small_guide }
import ./worlds { World }

fn sick_cowboy(world: World) -> Visitor { Visitor { world, costume: :western, need: :doctor } }

fn case_from(world: World) -> Case {
  open(small_guide(), sick_cowboy(world), [:quiz, :crime, :soap]) else panic("the case is unfair")
}

test "the same greeting has more meanings on a nearer world" {
  expect case_from(:arcturus).meanings([]) == [:party, :doctor]
  expect case_from(:sirius).meanings([]) == [:party, :doctor, :work]
  expect case_from(:sirius).answer(:greeting) == case_from(:arcturus).answer(:greeting)
}

test "only a show that has different answers for the meanings narrows them down" {
  case = case_from(:arcturus)
  expect case.meanings([:quiz, :soap]) == [:party, :doctor]
  expect case.meanings([:crime]) == [:doctor]
  expect case.best_cues() == [:crime]
}

test "a case isn't opened without a separating question" {
  expect open(small_guide(), sick_cowboy(:arcturus), [:quiz, :soap]) is none
  expect open(small_guide(), sick_cowboy(:arcturus), []) is none
  expect open([], sick_cowboy(:arcturus), Show.all) is none
}

test "a question has to separate all the meanings, and not just pick out the true one" {
  // On Vega, the crime show has a line for a doctor, but static for both a party and work.
  expect not separates(small_guide(), sick_cowboy(:vega), :crime)
  expect separates(small_guide(), sick_cowboy(:sirius), :crime)
}
