// The episode guide, which is dealt afresh from the shows' scripts for each week at the desk.
import random { Rng }
import ./needs { Need }
import ./shows { Show }
import ./worlds { World, Year }

// An episode is remembered for one scene: an entrance, a line, and a payoff that's about `subject`.
pub data Episode {
  key title: Text,
  show: Show,
  aired: Year,
  entrance: Text,
  line: Text,
  payoff: Text,
  subject: Need,
}

pub fn count_received(episodes: [Episode], world: World) -> Int {
  episodes.count(episode => world.has_received(episode.aired))
}

// A show's eight scenes share this many lines, which is why one line never settles a case.
const lines_per_show = 3

// A show has a season every other year, and at most one episode from each reached space.
const seasons = 15

// Looking things up relies on this: no show has two scenes about one need, and no two shows share
// a line.
pub spec fn is_well_formed(guide: [Episode]) -> Bool {
  every one in guide {
    every other in guide {
      if one.show == other.show {
        one.subject != other.subject or one == other
      } else {
        one.line != other.line
      }
    }
  }
}

// Each of the six shows has a scene for each of the eight needs, which leaves no room for a repeat.
pub spec fn is_complete(guide: [Episode]) -> Bool {
  guide.size == 6 * 8 and every show: Show { covers(guide, show) }
}

// The show has a scene for every need.
spec fn covers(guide: [Episode], show: Show) -> Bool {
  every need: Need {
    any episode in guide { episode.show == show and episode.subject == need }
  }
}

spec fn is_from_script(episode: Episode) -> Bool { episode.show.script().lines.has(episode.line) }

// Lists the episodes show by show, oldest first.
pub fn generate(edit rng: Rng) -> List<Episode> {
  claim is_well_formed(result)
  claim is_complete(result)

  var guide = List<Episode>()
  for index, show in Show.all {
    invariant guide.size == 8 * index
    invariant every episode in guide { Int(episode.show) < index and is_from_script(episode) }
    invariant every earlier: Show {
      if Int(earlier) < index { covers(guide, earlier) }
    }

    episodes = episodes_of(show, edit rng)
    prove every one in guide {
      every other in episodes { one.line != other.line }
    } by {
      shows.share_no_line(one.show, other.show, one.line)
    }

    guide.append(episodes)
  }

  guide
}

fn episodes_of(show: Show, edit rng: Rng) -> List<Episode> {
  claim every episode in result { episode.show == show and is_from_script(episode) }

  claim is_well_formed(result) and covers(result, show) and result.size == 8

  material = show.script()
  years = air_years(show, edit rng)
  lines = deal_lines(material.lines, edit rng)
  entrances = shuffled(material.entrances, edit rng)
  subjects = shuffled(Need.all, edit rng)
  proof permutation_distinct(subjects, Need.all, need => need)
  prove every need: Need { subjects.has(need) }
  prove every later in 0..subjects.size {
    every earlier in 0..later { subjects[earlier] != subjects[later] }
  }

  var episodes = List<Episode>()
  for index, subject in subjects {
    invariant episodes.size == index
    invariant every at, episode in episodes { episode.subject == subjects[at] }

    plot = pick(material.plots.filter(each => each.subject == subject), edit rng)
    episodes.push(Episode {
      title: plot.title,
      show,
      aired: years[index],
      entrance: entrances[index],
      line: lines[index],
      payoff: plot.payoff.replace("GUEST", pick(material.guests, edit rng)),
      subject,
    })
  }

  episodes
}

fn air_years(show: Show, edit rng: Rng) -> List<Int> {
  run = List.filled_by(seasons, season => show.premiere + 2 * season)
  rng.sample(run, Need.all.size).sorted()
}

// Returns a line for each scene, and uses each of the chosen lines two or three times.
fn deal_lines(all_lines: [Text], edit rng: Rng) -> List<Text> {
  claim every line in result { all_lines.has(line) }

  chosen = rng.sample(all_lines, lines_per_show)
  shuffled(List.filled_by(Need.all.size, scene => chosen[scene % lines_per_show]), edit rng)
}

pub fn shuffled<T: Copy>(items: [T], edit rng: Rng) -> List<T> {
  claim is_permutation(result, items)

  var mixed = items.list()
  rng.shuffle(edit mixed)
  mixed
}

fn pick<T: Copy>(items: [T], edit rng: Rng) -> T {
  rng.choice(items) else panic("a script is missing some of its material")
}
