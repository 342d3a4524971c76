import ./samples { small_guide }

fn years_found(typed: Str) -> List<Int> {
  find_episodes(small_guide(), typed).map(episode => episode.aired)
}

expect years_found("“Draw!”") == [1955, 1962, 1963]
expect years_found("  YOU,  lose ") == [1956, 1958]
expect years_found("crime 1974") == [1974]
expect years_found("howdy") == []
expect bare("You’ve got") == bare("you've got")
