import ./overtime_model { faults, suitable_greetings }
import ./week { Edition }

fn saturday_of(episodes: [Episode], seed: Int) -> List<Case> {
  var rng = random.new(seed)
  fill_saturday(episodes, edit rng) else panic("the guide can't fill Saturday")
}

test "any edition's guide fills a Saturday that keeps the rules, however the dice fall" (
  edition: Edition,
  seed: Int,
) {
  set_time_limit(120s)
  episodes = week.generate(edition).guide
  expect faults(episodes, saturday_of(episodes, seed)) == []
}

test "a guide with only two greetings that suit still has three visitors, who wear both costumes" {
  episodes = week.generate(4662).guide
  suitable = suitable_greetings(episodes)
  expect suitable.size == 2 and Set.of(suitable.values()).size == 2
  for seed in 0..20 { expect faults(episodes, saturday_of(episodes, seed)) == [] }
}

test "each hand that an arrival can be dealt comes with each of its meanings" {
  episodes = week.generate(35).guide
  cowboy = Arrival {
    costume: :western,
    greeting: "This town ain’t big enough for the both of us.",
    nearer: :vega,
    farther: :pollux,
  }

  var rng = random.new(1), truths = Map<List<Show>, Set<Meaning>>()
  for _ in 0..400 {
    case = cowboy.admit(episodes, edit rng) else panic("the cowboy suits Saturday")
    truths.get_or_insert(case.cues, Set()).add(case.visitor.meaning())
  }

  expect truths.has([:quiz, :crime, :cookery]) and truths.all((_, drawn) => drawn.size == 3)
}

test "an empty guide fills no Saturday" {
  var rng = random.new(1)
  expect fill_saturday([], edit rng) is none
}

test "the model finds fault with a Saturday that breaks the rules" {
  dealt = week.generate(35)
  expect faults(dealt.guide, dealt.cases[12..15]) == List.filled(3, "homes and cards that suit")
  expect faults(dealt.guide, List.filled(3, dealt.cases[15]))
    == ["no two share both greeting and homes", "as many costumes as the guide allows"]
}
