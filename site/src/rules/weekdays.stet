// The dealer for Monday to Friday. It tries visitors and hands of cue cards until a case suits the
// day's memo.
import random { Rng }
import ./borrowing { borrows_nothing, lends_greeting }
import ./calendar { Day, day_of, visitors_per_day, weekday_visitors }
import ./cases { Case, greets_plainly }
import ./guide { Episode, shuffled }
import ./needs { Fit, Need }
import ./promises { bears_out_memo, hides_no_need, is_ambiguous, is_full_hand }
import ./shows { Show }
import ./speech { Visitor }
import ./worlds { World }

const cues_per_case = 3

// A visitor is tried with this many hands of cue cards before the next one is.
const hands_to_try = 8

// A weekday's visitors live between `nearest` and `farthest` light-years away.
table Weekday | day: Day   | nearest: Int | farthest: Int {
  monday      | :monday    | 9            | 17
  tuesday     | :tuesday   | 12           | 30
  wednesday   | :wednesday | 12           | 34
  thursday    | :thursday  | 25           | 37
  friday      | :friday    | 9            | 37
}

// Returns none if this guide has no case to suit some day.
pub fn fill_weekdays(episodes: [Episode], edit rng: Rng) -> List<Case>? {
  claim if result is some(all) {
    all.size == weekday_visitors
      and every case in all { case.guide == episodes and hides_no_need(case) }
      and every case in all { is_full_hand(case.cues) }
  }

  claim if result is some(all) {
    every number, case in all {
      if number < 2 * visitors_per_day { borrows_nothing(case) }
    }
  }

  claim if result is some(all) {
    every number, case in all { is_ambiguous(case) and bears_out_memo(case, day_of(number)) }
  }

  var found = List<Case>()
  for weekday in Weekday.all {
    for _ in 0..visitors_per_day {
      case = try next_weekday_case(episodes, weekday, found, edit rng)
      found.push(case)
    }
  }

  found
}

fn next_weekday_case(
  episodes: [Episode],
  weekday: Weekday,
  earlier: [Case],
  edit rng: Rng,
) -> Case? {
  claim if result is some(case) { case.guide == episodes and hides_no_need(case) }
  claim if result is some(case) { is_full_hand(case.cues) }
  claim if result is some(case) { weekday.day.allows_borrowing() or borrows_nothing(case) }
  claim if result is some(case) { is_ambiguous(case) and bears_out_memo(case, weekday.day) }

  for visitor in shuffled(travelers(weekday), edit rng) {
    if not is_fresh(visitor, earlier) or not greets_plainly(episodes, visitor) { continue }
    for _ in 0..hands_to_try {
      cues = deal_any_hand(visitor.costume, edit rng)
      case = cases.open(episodes, visitor, :legible(visitor.world), cues) else continue

      // On a weekday, no need that could only borrow the greeting is left to wonder about.
      if lends_greeting(case) { continue }
      if not has_two_meanings(case) { break }
      if teaches(case, weekday) { return case }
    }
  }

  none
}

// Deals any three cards, none for the costume's show.
fn deal_any_hand(costume: Show, edit rng: Rng) -> List<Show> {
  claim is_full_hand(result)

  var hand = rng.sample(Show.all.filter(show => show != costume), cues_per_case)
  spec drawn = hand
  hand.sort_by(show => Int(show))
  proof permutation_distinct(hand, drawn, show => show)
  hand
}

fn travelers(weekday: Weekday) -> List<Visitor> {
  homes = World.all.filter(world => weekday.nearest <= world.light_years <= weekday.farthest)
  homes.flat_map(world => {
    Show.all.flat_map(costume => Need.all.map(need => Visitor { world, costume, need }))
  })
}

// A day's visitors have nothing in common, and no costume comes twice in a week for one need.
fn is_fresh(visitor: Visitor, earlier: [Case]) -> Bool {
  others = earlier.map(case => case.visitor)
  today = others.last_items(others.size % visitors_per_day)
  others.all(other => other.costume != visitor.costume or other.need != visitor.need)
    and others.count(other => other.need == visitor.need) < 3
    and today.all(other => {
      other.world != visitor.world
        and other.costume != visitor.costume
        and other.need != visitor.need
    })
}

fn has_two_meanings(case: Case) -> Bool {
  claim if result { is_ambiguous(case) }

  case.meanings([]).any(meaning => meaning.need != case.visitor.need)
}

// Says whether a case turns on what the day's memo explains.
fn teaches(case: Case, weekday: Weekday) -> Bool {
  claim if result { bears_out_memo(case, weekday.day) }

  best = case.best_cues()
  match weekday {
    :monday => case.cues.all(cue => fit_of_answer(case, cue) == :exact)
    :tuesday => has_decoy(case)
      and best.any(cue => fit_of_answer(case, cue) == :exact)
      and case.cues.all(cue => fit_of_answer(case, cue) != :close)
    :wednesday => best.all(cue => fit_of_answer(case, cue) == :close)
    :thursday => best.any(cue => fit_of_answer(case, cue) == :unrelated)
    :friday => best.size == 1
  }
}

fn fit_of_answer(case: Case, cue: Show) -> Fit {
  source = case.visitor.recall(case.guide, :cue(cue)) else return :unrelated
  case.visitor.need.fit(source.subject)
}

// A decoy is a scene that has the greeting in it, but hasn't reached the visitor's world.
fn has_decoy(case: Case) -> Bool {
  greeting = case.answer(:greeting)
  case.guide.any(episode => {
    episode.line == greeting and not case.visitor.world.has_received(episode.aired)
  })
}
