import ./samples { small_guide }

fn answer(world: World, need: Need, show: Show) -> Text? {
  Visitor { world, costume: :western, need }.say(small_guide(), :cue(show))
}

fn greeting(costume: Show, need: Need) -> Text? {
  Visitor { world: :arcturus, costume, need }.say(small_guide(), :greeting)
}

test "a visitor quotes the scene about its need, from the very year that it arrives" {
  expect answer(:vega, :doctor, :crime) == "Freeze!"
}

test "a farther world makes do with the twin need, so one line means two things there" {
  expect answer(:arcturus, :doctor, :crime) == "Talk!"
  expect answer(:arcturus, :repairs, :crime) == "Talk!"
}

test "a visitor is silent while the only fitting scene is a year away" {
  expect answer(:vega, :party, :crime) is none
  expect answer(:sirius, :party, :crime) == "Beat it!"
}

test "a greeting comes from the costume's show, unless another show has a better scene" {
  expect greeting(:western, :doctor) == "Draw!"
  expect greeting(:quiz, :doctor) == "You lose!"
  expect greeting(:western, :repairs) == "Talk!"
}

test "nobody has anything to say without television" (visitor: Visitor, prompt: Prompt) {
  expect visitor.say([], prompt) is none
}
