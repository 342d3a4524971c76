fn guide_for(seed: Int) -> List<Episode> {
  var rng = random.new(seed)
  generate(edit rng)
}

test "each show has one scene for each need, in order of airing" (seed: u32) {
  guide = guide_for(seed)
  for show in Show.all {
    episodes = guide.filter(episode => episode.show == show)
    expect episodes.map(episode => episode.subject).sorted_by(need => Int(need)) == Need.all
    for index in 1..episodes.size { expect episodes[index - 1].aired < episodes[index].aired }
  }
}

test "each line is spoken in two or three scenes of its own show" (seed: u32) {
  guide = guide_for(seed)
  for episode in guide {
    expect guide.count(other => other.line == episode.line) is 2 | 3
    expect episode.show.script().lines.has(episode.line)
  }
}

test "a scene is told by a plot about its subject, with the guest named" (seed: u32) {
  for episode in guide_for(seed) {
    material = episode.show.script()
    plot = material.plots.first_where(each => each.title == episode.title) else panic("no plot")
    expect plot.subject == episode.subject
    expect material.guests.any(guest => plot.payoff.replace("GUEST", guest) == episode.payoff)
  }
}

test "a seed always gives the same guide, and another seed gives another" {
  expect guide_for(7) == guide_for(7)
  expect guide_for(7) != guide_for(8)
}
