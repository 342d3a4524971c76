import ./needs { Need }

test "every show has two plots for each need, and an entrance for each episode" {
  for show in Show.all {
    material = show.script()
    expect material.entrances.size == Need.all.size
    for need in Need.all {
      expect material.plots.count(plot => plot.subject == need) == 2
    }
  }
}

test "no line is part of another, so looking one up finds only its own scenes" {
  lines = Show.all.flat_map(show => show.script().lines)
  for line in lines { expect lines.count(other => other.contains(line)) == 1 }
}

test "no two plots share a title" {
  titles = Show.all.flat_map(show => show.script().plots.map(plot => plot.title))
  expect Set.of(titles).size == 96
}
