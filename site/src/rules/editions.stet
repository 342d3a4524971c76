// Fingerprints of how the editions are dealt, for comparing with the records in editions.txt and
// saturdays.txt. A save is only an edition and moves, so a week under way changes if its
// fingerprint does. The page doesn't use this file.
import codec
import sha256 { Sha256 }
import ./calendar { weekday_visitors }
import ./cases { Case }
import ./guide { Episode }
import ./names { visitor_name }
import ./overtime_model
import ./speech { Prompt }
import ./week { Edition }

const editions_per_batch = 100

// Lists every edition, in batches that each have a line of the record.
pub fn batches() -> List<List<Edition>> {
  var all = List<Edition>()
  while Edition.of(all.size + 1) is some(next) { all.push(next) }
  all.chunks(editions_per_batch).map(batch => batch.list())
}

// Deals these editions, and returns their line of the record.
pub fn fingerprint(batch: [Edition]) -> Text {
  var hash = Sha256(), case_count = 0
  for edition in batch {
    dealt = week.generate(edition)
    for episode in dealt.guide { hash.add("{describe_episode(episode)}\n") }
    weekdays = dealt.cases[..weekday_visitors]
    for number, case in weekdays {
      hash.add("{visitor_name(edition, number)}: {describe_case(case)}\n")
    }

    case_count += weekdays.size
  }

  "{batch[0]} to {batch[batch.size - 1]}: {case_count} cases, {codec.hex(hash.digest()[..8])}"
}

// Deals these editions, and returns their line of the record of Saturdays.
pub fn saturday_fingerprint(batch: [Edition]) -> Text {
  var hash = Sha256(), case_count = 0, fault_count = 0, farther_count = 0
  for edition in batch {
    dealt = week.generate(edition)
    saturday = dealt.cases[weekday_visitors..]
    for case in saturday {
      hash.add("{case.homes.list().map(home => home.name).join(" or ")}: {describe_case(case)}\n")
    }

    case_count += saturday.size
    fault_count += overtime_model.faults(dealt.guide, saturday).size
    farther_count += saturday.count(
      case => case.homes is :smudged(_, farther) and farther == case.visitor.world
    )
  }

  counts = "{case_count} cases, {fault_count} faults, {farther_count} farther"
  "{batch[0]} to {batch[batch.size - 1]}: {counts}, {codec.hex(hash.digest()[..8])}"
}

// A scene's prose goes by its place in the script, so mending a typo changes no fingerprint. The
// title is spelled out, because pencil notes are saved under it.
fn describe_episode(episode: Episode) -> Text {
  material = episode.show.script()
  places = [
    material.entrances.find(episode.entrance),
    material.lines.find(episode.line),
    material.guests.find_where(guest => episode.payoff.contains(guest)),
  ]

  prose = places.map(place => if place is some(index) { "{index}" } else { "-" }).join(" ")
  "{episode.show.name} {episode.aired} {episode.subject.name} {prose} {episode.title}"
}

// Says who comes, and the year of the scene that it quotes for the greeting and for each card.
fn describe_case(case: Case) -> Text {
  visitor = case.visitor
  answers = case.cues.map(cue => "{cue.name} {year_quoted(case, :cue(cue))}").join(", ")
  "{visitor.world.name} {visitor.need.name}, {visitor.costume.name} {year_quoted(case, :greeting)}: {answers}"
}

fn year_quoted(case: Case, prompt: Prompt) -> Text {
  source = case.visitor.recall(case.guide, prompt) else return "static"
  "{source.aired}"
}
