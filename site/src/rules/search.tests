import random
import sim
import unicode
import ./samples { small_guide }
import ./shows { Show }

fn years_found(typed: Str) -> List<Int> {
  find_episodes(small_guide(), typed).map(episode => episode.aired)
}

expect years_found("“Draw!”") == [1955, 1962, 1963]
expect years_found("  YOU,  lose ") == [1956, 1958]
expect years_found("you,lose") == [1956, 1958]
expect years_found("you lose…") == [1956, 1958]
expect years_found("crime 1974") == [1974]
expect years_found("howdy") == []
expect bare("You’ve got") == bare("you've got")

// Words are taken in any order, and in part, from the line, the title and the show's two names.
expect years_found("lose you") == [1956, 1958]
expect years_found("FARM, 58… los") == [1958]
expect years_found("flambe") == [1958, 1960]
expect years_found("draw lose") == []

// A word doesn't run on from a title into the show's.
expect years_found("1955the") == []

// A phrase that's found brings in no show, though this one is in "Bet the Farm!" too.
expect years_found("t") == [1955, 1962, 1963, 1957, 1975]

// The claims about what a player reads suppose that looking a line up shows just its scenes.
test "looking up a line finds all of its scenes, and no others" (seed: u32) {
  set_time_limit(120s)
  var rng = random.new(seed)
  episodes = guide.generate(edit rng)
  for line in Set.of(episodes.map(episode => episode.line)) {
    expect find_episodes(episodes, line) == episodes.filter(episode => episode.line == line)
  }
}

test "no line is found in any other line or title that a guide could have" {
  scripts = Show.all.map(show => show.script())
  lines = scripts.flat_map(script => script.lines.map(line => bare(line)))
  titles = scripts.flat_map(script => script.plots.map(plot => bare(plot.title)))
  for line in lines {
    expect (lines + titles).count(other => other.contains(line)) == 1
  }
}

fn fields(episode: Episode) -> List<Text> {
  [bare(episode.line), bare(episode.title), bare(episode.show.title), bare(episode.show.genre)]
}

// Picks a word from the episode's listing, or the start of one.
fn some_word(episode: Episode) -> Text {
  field = sim.one_of(fields(episode))
  word = sim.one_of(field.words().list())
  word.first_bytes(sim.one_of([2, 4, word.size]))
}

test "a search finds the phrase if it can, and otherwise every word" (seed: u32) {
  set_time_limit(120s)
  var rng = random.new(seed)
  episodes = guide.generate(edit rng)
  wanted = sim.one_of(episodes)
  words = [some_word(wanted), some_word(wanted), some_word(sim.one_of(episodes))]
  for count in 1..=words.size {
    typed = words[..count].join(" ")
    by_phrase = episodes.filter(episode => fields(episode)[..2].any(field => field.contains(typed)))
    by_word = episodes.filter(episode => {
      words[..count].all(word => fields(episode).any(field => field.contains(word)))
    })

    expect find_episodes(episodes, typed) == if by_phrase.is_empty() { by_word } else { by_phrase }
  }
}

const marks = ` !"#$%&()*+,-./:;<=>?@[\]^_{|}~“”„«»…–—¿¡`
const apostrophes: List<Text> = ["", "'", "’", "‘", "`", "´"]

// Spells out the words, with this mark around each of them in place of what the guide has.
fn retype(printed: Str, mark: Char, apostrophe: Str) -> Text {
  words = unicode.split_where(printed, char => not unicode.is_letter(char) and char != '’')
  "{mark}{words.join("{mark}")}{mark}".replace("’", apostrophe)
}

test "any line or title finds the same episodes, however it's punctuated" (seed: u32) {
  set_time_limit(120s)
  var rng = random.new(seed)
  episodes = guide.generate(edit rng)
  episode = sim.one_of(episodes)
  mark = sim.one_of(marks.chars.list())
  apostrophe = sim.one_of(apostrophes)
  for printed in [episode.line, episode.title] {
    found = find_episodes(episodes, retype(printed, mark, apostrophe))
    expect found.has(episode)
    expect found == find_episodes(episodes, printed)
  }
}
