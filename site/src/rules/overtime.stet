// Saturday's dealer. It has to make do with the week's guide, so it can look at every greeting with
// every pair of homes.
import random { Rng }
import ./calendar { visitors_per_day }
import ./cases { Case, answers_differ, separates_spec, turns_up }
import ./guide { Episode, is_well_formed, shuffled }
import ./homes { Homes }
import ./meanings { Meaning, meanings_of }
import ./promises { are_all_different, is_full_hand, is_smudged, suits_saturday }
import ./shows { Show }
import ./speech { Visitor }
import ./worlds { World }

// All that's known of a visitor when it comes to the desk.
data Arrival { costume: Show, greeting: Text, nearer: World, farther: World }

spec fn Arrival.quotes_its_show(self, episodes: [Episode]) -> Bool {
  any episode in episodes { episode.show == @costume and episode.line == @greeting }
}

pub fn fill_saturday(episodes: [Episode], edit rng: Rng) -> List<Case>? {
  proved require is_well_formed(episodes)
  claim if result is some(all) {
    all.size == visitors_per_day
      and are_all_different(all)
      and every case in all { case.guide == episodes and suits_saturday(case) }
  }

  queue = shuffled(arrivals(episodes), edit rng)
  var found = List<Case>()
  for _ in 0..visitors_per_day {
    case = try next_saturday_case(episodes, queue, found, edit rng)
    found.push(case)
  }

  found
}

fn arrivals(episodes: [Episode]) -> List<Arrival> {
  claim every arrival in result { arrival.quotes_its_show(episodes) }

  var all = List<Arrival>()
  for (costume, greeting) in Set.of(episodes.map(episode => (episode.show, episode.line))) {
    for nearer in World.all {
      for farther in World.all { all.push(Arrival { costume, greeting, nearer, farther }) }
    }
  }

  all
}

fn next_saturday_case(
  episodes: [Episode],
  queue: [Arrival],
  earlier: [Case],
  edit rng: Rng,
) -> Case? {
  proved require every arrival in queue { arrival.quotes_its_show(episodes) }
  proved require is_well_formed(episodes)
  claim if result is some(case) {
    case.guide == episodes and suits_saturday(case) and not repeats(case, earlier)
  }

  // A costume comes again only once every other has been tried.
  worn = earlier.map(case => case.visitor.costume)
  for arrival in queue.sorted_by(arrival => worn.has(arrival.costume)) {
    case = arrival.admit(episodes, edit rng) else continue
    if not repeats(case, earlier) { return case }
  }

  none
}

fn repeats(case: Case, earlier: [Case]) -> Bool {
  earlier.any(
    other => other.answer(:greeting) == case.answer(:greeting) and other.homes == case.homes
  )
}

// Returns none if this greeting and these homes don't suit Saturday.
fn Arrival.admit(self, episodes: [Episode], edit rng: Rng) -> Case? {
  proved require is_well_formed(episodes) and @quotes_its_show(episodes)
  claim if result is some(case) { case.guide == episodes and suits_saturday(case) }

  if @nearer.light_years >= @farther.light_years { return none }
  homes = Homes.smudged(@nearer, @farther)
  possible = meanings_of(@greeting, episodes, homes)
  if not has_more_at_nearer(possible, @nearer, @farther) { return none }
  telling = Show.all.filter(cue => answers_differ(episodes, @costume, possible, cue))
  cues = try deal_telling_hand(@costume, telling, edit rng)

  // The truth is drawn last, so that neither the cards nor the day's other visitors hint at it.
  visitor = Visitor(@costume, try rng.choice(possible))
  case = try cases.open(episodes, visitor, homes, cues)
  prove case.answer(:greeting) == @greeting
  proof its_meanings_make_it_smudged(case, possible, @nearer, @farther)
  prove every cue: Show {
    telling.has(cue) == separates_spec(episodes, visitor, homes, cue)
  } by {
    cards_go_by_the_greeting(episodes, visitor, homes, cue)
  }

  case
}

fn has_more_at_nearer(possible: [Meaning], nearer: World, farther: World) -> Bool {
  possible.any(meaning => meaning.home == farther)
    and possible.any(
      meaning => meaning.home == nearer and not possible.has(Meaning { ..meaning, home: farther })
    )
}

proof fn its_meanings_make_it_smudged(
  case: Case,
  possible: [Meaning],
  nearer: World,
  farther: World,
) {
  require case.homes == :smudged(nearer, farther) and nearer.light_years < farther.light_years
  require every meaning: Meaning { possible.has(meaning) == turns_up(case, meaning, :greeting) }
  require has_more_at_nearer(possible, nearer, farther)
  claim is_smudged(case)
}

proof fn cards_go_by_the_greeting(episodes: [Episode], visitor: Visitor, homes: Homes, cue: Show) {
  spec possible = meanings_of(visitor.say(episodes, :greeting), episodes, homes)
  claim separates_spec(episodes, visitor, homes, cue)
    == answers_differ(episodes, visitor.costume, possible, cue)
}

// Deals one of the telling cards and two others, none for the costume's show.
fn deal_telling_hand(costume: Show, telling: [Show], edit rng: Rng) -> List<Show>? {
  claim if result is some(hand) {
    is_full_hand(hand) and not hand.has(costume) and any best in hand {
      every cue in hand { telling.has(cue) == (cue == best) }
    }
  }

  best = try rng.choice(telling.filter(cue => cue != costume))
  unclear = Show.all.filter(cue => cue != costume and not telling.has(cue))
  [first, second] = rng.sample(unclear, 2) else return none
  prove first != second and unclear.has(first) and unclear.has(second)
  in_order(best, first, second)
}

fn in_order(first: Show, second: Show, third: Show) -> List<Show> {
  claim every cue: Show {
    result.has(cue) == (cue == first or cue == second or cue == third)
  }

  claim if first != second and second != third and first != third { is_full_hand(result) }

  Show.all.filter(cue => cue == first or cue == second or cue == third)
}
