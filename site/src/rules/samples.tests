// The guides, visitors and careers that tests share. Steps that need a page are in
// ../playing.tests.
import ./career { Career, Ruling, Stage }
import ./cases { Case }
import ./guide { Episode }
import ./homes { Homes }
import ./needs { Need }
import ./outcomes { Outcome }
import ./shows { Show }
import ./speech { Visitor }
import ./week { Edition }
import ./worlds { World, Year }

// Plays a new career until the visitor with this number, counting from 0, has reached this stage.
// `rulings` are the first visitors'. The rest are asked nothing and get a Party visa, and on
// Saturday their luggage goes to Vega.
pub fn played_to(edition: Edition, number: Int, stage: Stage, rulings: [Ruling] = []) -> Career {
  var played = Career(edition)
  while played.number < number or played.stage != stage {
    match played.stage {
      :interview => {
        home: World? = if played.day() == :saturday { :vega } else { none }
        ruling = rulings.get(played.number) else Ruling { asked: [], visa: :party, home }
        for cue in ruling.asked { played.ask(cue) }
        played.stamp(ruling.visa, home: ruling.home)
      }
      :review => played.work_saturday()
      else => played.move_on()
    }
  }

  played
}

fn scene(show: Show, aired: Year, line: Str, subject: Need) -> Episode {
  Episode { title: "{show.name} {aired}", show, aired, entrance: "", line, payoff: "", subject }
}

// Its answers can be worked out by hand. Arcturus has seen up to 1962, Vega up to 1974, and Sirius
// all of it.
pub fn small_guide() -> List<Episode> {
  [
    scene(:western, 1955, "Draw!", :party),
    scene(:western, 1962, "Draw!", :doctor),
    scene(:western, 1963, "Draw!", :work),
    scene(:quiz, 1956, "You lose!", :party),
    scene(:quiz, 1958, "You lose!", :doctor),
    scene(:crime, 1957, "Talk!", :repairs),
    scene(:crime, 1974, "Freeze!", :doctor),
    scene(:crime, 1975, "Beat it!", :party),
    // Without these, "Draw!" would stand in for supper and refuge too.
    scene(:cookery, 1958, "Chop!", :supper),
    scene(:cookery, 1960, "Cover!", :refuge),
  ]
}

// These Saturday visitors use edition 35's guide, but aren't the ones that it deals.
fn smudged(visitor: Visitor, homes: Homes, cues: [Show]) -> Case {
  cases.open(week.generate(35).guide, visitor, homes, cues) else panic("the case is unfair")
}

// Its greeting could mean Supper or Work from Vega, or Supper from Pollux.
pub fn cowboy(need: Need, world: World) -> Case {
  smudged(Visitor { world, costume: :western, need }, :smudged(:vega, :pollux), [
    :quiz, :crime, :cookery,
  ])
}

// Its greeting could mean Party, Doctor or Refuge from Altair, or Refuge from Pollux.
pub fn captain(need: Need, world: World) -> Case {
  smudged(Visitor { world, costume: :space, need }, :smudged(:altair, :pollux), [
    :quiz, :crime, :soap,
  ])
}

pub fn on_saturday(case: Case, asked: [Show], visa: Need, home: World) -> Outcome {
  Outcome("Stay Tuned", :saturday, case, Ruling { asked, visa, home })
}
