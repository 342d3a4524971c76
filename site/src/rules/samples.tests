// A small guide whose answers can be worked out by hand.
import ./guide { Episode }
import ./needs { Need }
import ./shows { Show }
import ./worlds { Year }

fn scene(show: Show, aired: Year, line: Str, subject: Need) -> Episode {
  Episode { title: "{show.name} {aired}", show, aired, entrance: "", line, payoff: "", subject }
}

// Arcturus has seen up to 1962, Vega up to 1974, and Sirius all of it.
pub fn small_guide() -> List<Episode> {
  [
    scene(:western, 1955, "Draw!", :party),
    scene(:western, 1962, "Draw!", :doctor),
    scene(:western, 1963, "Draw!", :work),
    scene(:quiz, 1956, "You lose!", :party),
    scene(:quiz, 1958, "You lose!", :doctor),
    scene(:crime, 1957, "Talk!", :repairs),
    scene(:crime, 1974, "Freeze!", :doctor),
    scene(:crime, 1975, "Beat it!", :party),
    // Without these, "Draw!" would stand in for supper and refuge too.
    scene(:cookery, 1958, "Chop!", :supper),
    scene(:cookery, 1960, "Cover!", :refuge),
  ]
}
