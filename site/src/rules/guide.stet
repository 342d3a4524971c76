// The episode guide, which is dealt afresh from the shows' scripts for each week at the desk.
import random { Rng }
import ./needs { Need }
import ./shows { Show }
import ./worlds { Year }

// An episode is remembered for one scene: an entrance, a line, and a payoff that's about `subject`.
pub data Episode {
  key title: Text,
  show: Show,
  aired: Year,
  entrance: Text,
  line: Text,
  payoff: Text,
  subject: Need,
}

// A show's eight scenes share this many lines, which is why one line never settles a case.
const lines_per_show = 3

// A show has a season every other year, and at most one episode from each reached space.
const seasons = 15

// Lists the episodes show by show, oldest first. Each show has one scene for each need.
pub fn generate(edit rng: Rng) -> List<Episode> {
  Show.all.flat_map(show => episodes_of(show, edit rng))
}

fn episodes_of(show: Show, edit rng: Rng) -> List<Episode> {
  material = show.script()
  years = air_years(show, edit rng)
  lines = deal_lines(material.lines, edit rng)
  entrances = shuffled(material.entrances, edit rng)

  var episodes = List<Episode>()
  for index, subject in shuffled(Need.all, edit rng) {
    plot = pick(material.plots.filter(each => each.subject == subject), edit rng)
    episodes.push(Episode {
      title: plot.title,
      show,
      aired: years[index],
      entrance: entrances[index],
      line: lines[index],
      payoff: plot.payoff.replace("GUEST", pick(material.guests, edit rng)),
      subject,
    })
  }

  episodes
}

fn air_years(show: Show, edit rng: Rng) -> List<Int> {
  run = List.filled_by(seasons, season => show.premiere + 2 * season)
  rng.sample(run, Need.all.size).sorted()
}

// Returns a line for each scene, and uses each of the chosen lines two or three times.
fn deal_lines(all_lines: [Text], edit rng: Rng) -> List<Text> {
  chosen = rng.sample(all_lines, lines_per_show)
  shuffled(List.filled_by(Need.all.size, scene => chosen[scene % lines_per_show]), edit rng)
}

pub fn shuffled<T: Copy>(items: [T], edit rng: Rng) -> List<T> {
  var mixed = items.list()
  rng.shuffle(edit mixed)
  mixed
}

fn pick<T: Copy>(items: [T], edit rng: Rng) -> T {
  rng.choice(items) else panic("a script is missing some of its material")
}
