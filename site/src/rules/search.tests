import random
import ./samples { small_guide }

fn years_found(typed: Str) -> List<Int> {
  find_episodes(small_guide(), typed).map(episode => episode.aired)
}

expect years_found("“Draw!”") == [1955, 1962, 1963]
expect years_found("  YOU,  lose ") == [1956, 1958]
expect years_found("you,lose") == [1956, 1958]
expect years_found("you lose…") == [1956, 1958]
expect years_found("crime 1974") == [1974]
expect years_found("howdy") == []
expect bare("You’ve got") == bare("you've got")

// The claims about what a player reads suppose that looking a line up shows just its scenes.
test "looking up a line finds all of its scenes, and no others" (seed: u32) {
  set_time_limit(120s)
  var rng = random.new(seed)
  episodes = guide.generate(edit rng)
  for line in Set.of(episodes.map(episode => episode.line)) {
    expect find_episodes(episodes, line) == episodes.filter(episode => episode.line == line)
  }
}
