import random
import sim
import unicode
import ./samples { small_guide }

fn years_found(typed: Str) -> List<Int> {
  find_episodes(small_guide(), typed).map(episode => episode.aired)
}

expect years_found("“Draw!”") == [1955, 1962, 1963]
expect years_found("  YOU,  lose ") == [1956, 1958]
expect years_found("you,lose") == [1956, 1958]
expect years_found("you lose…") == [1956, 1958]
expect years_found("crime 1974") == [1974]
expect years_found("howdy") == []
expect bare("You’ve got") == bare("you've got")

// The claims about what a player reads suppose that looking a line up shows just its scenes.
test "looking up a line finds all of its scenes, and no others" (seed: u32) {
  set_time_limit(120s)
  var rng = random.new(seed)
  episodes = guide.generate(edit rng)
  for line in Set.of(episodes.map(episode => episode.line)) {
    expect find_episodes(episodes, line) == episodes.filter(episode => episode.line == line)
  }
}

const marks = ` !"#$%&()*+,-./:;<=>?@[\]^_{|}~“”„«»…–—¿¡`
const apostrophes: List<Text> = ["", "'", "’", "‘", "`", "´"]

// Spells out the words, with this mark around each of them in place of what the guide has.
fn retype(printed: Str, mark: Char, apostrophe: Str) -> Text {
  words = unicode.split_where(printed, char => not unicode.is_letter(char) and char != '’')
  "{mark}{words.join("{mark}")}{mark}".replace("’", apostrophe)
}

test "any line or title finds the same episodes, however it's punctuated" (seed: u32) {
  set_time_limit(120s)
  var rng = random.new(seed)
  episodes = guide.generate(edit rng)
  episode = sim.one_of(episodes)
  mark = sim.one_of(marks.chars.list())
  apostrophe = sim.one_of(apostrophes)
  for printed in [episode.line, episode.title] {
    found = find_episodes(episodes, retype(printed, mark, apostrophe))
    expect found.has(episode)
    expect found == find_episodes(episodes, printed)
  }
}
