// Saturday's rules, written plainly and without the code that deals or judges a case. The tests and
// slow/every_edition.sh compare the dealer with this. The page doesn't use this file.
import ./cases { Case }
import ./guide { Episode }
import ./meanings { Meaning }
import ./needs { Need }
import ./shows { Show }
import ./worlds { World }

fn line_about(guide: [Episode], show: Show, need: Need, home: World) -> Text? {
  scene = try guide.first_where(episode => episode.show == show and episode.subject == need)
  if 1999 - scene.aired >= home.light_years { scene.line } else { none }
}

pub fn expected_answer(guide: [Episode], meaning: Meaning, cue: Show) -> Text? {
  line_about(guide, cue, meaning.need, meaning.home)
    else line_about(guide, cue, meaning.need.twin(), meaning.home)
}

pub fn expected_meanings(
  guide: [Episode],
  costume: Show,
  greeting: Text?,
  homes: [World],
) -> List<Meaning> {
  homes.flat_map(home => {
    Need.all
      .filter(need => line_about(guide, costume, need, home) == greeting)
      .map(need => Meaning { need, home })
  })
}

fn is_telling(guide: [Episode], possible: [Meaning], cue: Show) -> Bool {
  answers = possible.map(meaning => expected_answer(guide, meaning, cue) else "static")
  Set.of(answers).size == answers.size
}

// These cards include one that tells the greeting's meanings apart, and two that don't.
fn could_suit(
  guide: [Episode],
  costume: Show,
  greeting: Text?,
  homes: [World],
  cards: [Show],
) -> Bool {
  [nearer, farther] = homes else return false
  if nearer.light_years >= farther.light_years { return false }
  possible = expected_meanings(guide, costume, greeting, homes)
  at_farther = possible.count(meaning => meaning.home == farther)
  if not (1 <= at_farther < possible.size - at_farther) { return false }
  offered = cards.filter(cue => cue != costume)
  1 <= offered.count(cue => is_telling(guide, possible, cue)) <= offered.size - 2
}

// Lists the greetings that suit Saturday with some pair of homes, each with its show.
pub fn suitable_greetings(guide: [Episode]) -> Map<Text, Show> {
  var greetings = Map.of(guide, episode => (episode.line, episode.show))
  greetings.retain((line, show) => World.all.any(nearer => {
    World.all.any(farther => could_suit(guide, show, line, [nearer, farther], Show.all))
  }))

  greetings
}

// Lists the rules that this Saturday breaks.
pub fn faults(guide: [Episode], saturday: [Case]) -> List<Text> {
  var broken = List<Text>()
  if saturday.size != 3 { broken.push("three visitors") }
  if Set.of(saturday.map(case => (case.answer(:greeting), case.homes))).size != saturday.size {
    broken.push("no two share both greeting and homes")
  }

  allowed = min(3, Set.of(suitable_greetings(guide).values()).size)
  if Set.of(saturday.map(case => case.visitor.costume)).size != allowed {
    broken.push("as many costumes as the guide allows")
  }

  for case in saturday {
    visitor = case.visitor
    greeting = case.answer(:greeting)
    if greeting is none
        or greeting != line_about(guide, visitor.costume, visitor.need, visitor.world) {
      broken.push("a plain greeting")
    }

    if case.cues.size != 3
        or not could_suit(guide, visitor.costume, greeting, case.homes.list(), case.cues) {
      broken.push("homes and cards that suit")
    }

    truth = Meaning { need: visitor.need, home: visitor.world }
    if case.cues.any(cue => case.answer(:cue(cue)) != expected_answer(guide, truth, cue)) {
      broken.push("answers from the true home")
    }
  }

  broken
}
