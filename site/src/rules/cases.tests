import ./needs { Need }
import ./samples { small_guide }
import ./worlds { World }

fn sick_cowboy(world: World) -> Visitor { Visitor { world, costume: :western, need: :doctor } }

fn case_from(world: World) -> Case {
  open(small_guide(), sick_cowboy(world), :legible(world), [:quiz, :crime, :soap])
    else panic("the case is unfair")
}

fn needs(listed: [Meaning]) -> List<Need> { listed.map(meaning => meaning.need) }

test "the same greeting has more meanings on a nearer world" {
  expect needs(case_from(:arcturus).meanings([])) == [:party, :doctor]
  expect needs(case_from(:sirius).meanings([])) == [:party, :doctor, :work]
  expect case_from(:sirius).answer(:greeting) == case_from(:arcturus).answer(:greeting)
}

test "only a show that has different answers for the meanings narrows them down" {
  case = case_from(:arcturus)
  expect needs(case.meanings([:quiz, :soap])) == [:party, :doctor]
  expect needs(case.meanings([:crime])) == [:doctor]
  expect case.best_cues() == [:crime]
}

test "a case isn't opened without a separating question" {
  expect open(small_guide(), sick_cowboy(:arcturus), :legible(:arcturus), [:quiz, :soap]) is none
  expect open(small_guide(), sick_cowboy(:arcturus), :legible(:arcturus), []) is none
  expect open([], sick_cowboy(:arcturus), :legible(:arcturus), Show.all) is none
}

test "a question has to separate all the meanings, and not just pick out the true one" {
  // On Vega, the crime show has a line for a doctor, but static for both a party and work.
  expect not separates(small_guide(), sick_cowboy(:vega), :legible(:vega), :crime)
  expect separates(small_guide(), sick_cowboy(:sirius), :legible(:sirius), :crime)
}

test "a case isn't opened if the passport lacks the true home, or the greeting is from another show" {
  expect open(small_guide(), sick_cowboy(:arcturus), :legible(:sirius), Show.all) is none
  expect open(
    small_guide(),
    Visitor { ..sick_cowboy(:arcturus), costume: :soap },
    :legible(:arcturus),
    Show.all,
  ) is none
}

test "with two homes, a greeting has a meaning for each scene at each, the nearer home's first" {
  expect meanings_of("Draw!", small_guide(), :smudged(:vega, :arcturus))
      .map(meaning => (meaning.need, meaning.home))
    == [
      (:party, :vega), (:doctor, :vega), (:work, :vega), (:party, :arcturus), (:doctor, :arcturus),
    ]
}

test "a card that separates each home's meanings can still confuse one home's with the other's" {
  // Work from Sirius and a party from Arcturus both get static.
  expect separates(small_guide(), sick_cowboy(:arcturus), :legible(:arcturus), :crime)
  expect not separates(small_guide(), sick_cowboy(:arcturus), :smudged(:sirius, :arcturus), :crime)
}
