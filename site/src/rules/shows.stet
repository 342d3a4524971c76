// The six shows that were broadcast strongly enough to leave the solar system.
import ../scripts/cookery
import ../scripts/crime
import ../scripts/quiz
import ../scripts/script { Script }
import ../scripts/soap
import ../scripts/space
import ../scripts/western

pub table Show | title: Str             | genre: Str | costume: Str       | premiere: Int {
  western      | "The Law of Dry Gulch" | "Western"  | "a cowboy"         | 1951
  quiz         | "Bet the Farm!"        | "Quiz"     | "a game show host" | 1952
  crime        | "Mallory After Dark"   | "Crime"    | "a private eye"    | 1955
  cookery      | "Madame Flambé"        | "Cookery"  | "a chef"           | 1958
  space        | "Rocket Squadron Nine" | "Space"    | "a space captain"  | 1963
  soap         | "Crypt of Our Lives"   | "Soap"     | "a vampire"        | 1966
}

// The question that gets a visitor to answer from this show.
pub table cue(show: Show) -> Str {
  :western => "What brings you to Dry Gulch, stranger?"
  :quiz    => "Contestant, what are you playing for?"
  :crime   => "All right, pal, what’s your angle?"
  :cookery => "And what are we making today?"
  :space   => "Unknown vessel, what is your mission?"
  :soap    => "Why have you come, on such a night?"
}

pub fn Show.script(self) -> Script {
  match self {
    :western => western.material
    :quiz => quiz.material
    :crime => crime.material
    :cookery => cookery.material
    :space => space.material
    :soap => soap.material
  }
}

pub proof fn share_no_line(one: Show, other: Show, line: Text) {
  claim if one.script().lines.has(line) and other.script().lines.has(line) { one == other }
}
