// What a visitor's words can mean. Only a smudged passport leaves the home in doubt.
import ./guide { Episode }
import ./homes { Homes }
import ./needs { Need }
import ./worlds { World }

pub data Meaning { need: Need, home: World }

pub fn Meaning.twin(self) -> Meaning { Meaning { ..self, need: @need.twin() } }

// A scene about this need has the line, and has reached this home.
pub spec fn Meaning.is_under_spec(self, line: Text?, guide: [Episode]) -> Bool {
  any episode in guide {
    episode.line == line and episode.subject == @need and @home.has_received(episode.aired)
  }
}

// The nearer home's meanings come first, and each home's are in the order of the stamps.
pub spec fn is_in_order(listed: [Meaning]) -> Bool {
  every later in 0..listed.size {
    every earlier in 0..later { comes_before(listed[earlier], listed[later]) }
  }
}

spec fn comes_before(one: Meaning, other: Meaning) -> Bool {
  one.home.light_years < other.home.light_years
    or (one.home == other.home and Int(one.need) < Int(other.need))
}

fn every_meaning() -> List<Meaning> {
  claim is_in_order(result) and every meaning: Meaning { result.has(meaning) }

  World.all.flat_map(home => Need.all.map(need => Meaning { need, home }))
}

// A greeting has a meaning for each of its scenes that has reached each home.
pub fn meanings_of(greeting: Text?, guide: [Episode], homes: Homes) -> List<Meaning> {
  claim every meaning: Meaning {
    result.has(meaning) == (homes.has(meaning.home) and meaning.is_under_spec(greeting, guide))
  }

  claim is_in_order(result)

  every_meaning().filter(meaning => homes.has(meaning.home) and meaning.is_under(greeting, guide))
}

pub fn Meaning.is_under(self, line: Text?, guide: [Episode]) -> Bool {
  claim result == @is_under_spec(line, guide)

  guide.any(episode => {
    episode.subject == @need and episode.line == line and @home.has_received(episode.aired)
  })
}
