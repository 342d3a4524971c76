// A week at the desk: one guide, and six days of cases that each teach something new. The sixth is
// overtime.
import random { Rng }
import ./calendar { Day, day_of, visitors_per_day, weekday_visitors }
import ./cases { Case, borrows, greets_in_costume, greets_plainly, heard, tells_apart, turns_up }
import ./guide { Episode, is_complete, is_well_formed, shuffled }
import ./meanings { Meaning }
import ./needs { Fit, Need }
import ./overtime { are_all_different, fill_saturday, suits_saturday }
import ./shows { Show }
import ./speech { Visitor }
import ./worlds { World }

pub type Edition = Int where 1 <= it <= 9999, "Choose an edition from 1 to 9999."

const cues_per_case = 3

// A visitor is tried with this many hands of cue cards before the next one is.
const hands_to_try = 8

// About two guides in five can fill a week. No edition needs more than edition 759, with 19.
const guides_to_try = 100

// A weekday's visitors live between `nearest` and `farthest` light-years away.
table Weekday | day: Day   | nearest: Int | farthest: Int {
  monday      | :monday    | 9            | 17
  tuesday     | :tuesday   | 12           | 30
  wednesday   | :wednesday | 12           | 34
  thursday    | :thursday  | 25           | 37
  friday      | :friday    | 9            | 37
}

pub type Week { pub readonly guide: List<Episode>, pub readonly cases: List<Case> }
  claim @cases.size == 18
  claim is_well_formed(@guide) and is_complete(@guide)
  // Visitors quote from the same guide that the player is given.
  claim every case in @cases { case.guide == @guide }
  // The player always has a choice of questions.
  claim every case in @cases { is_full_hand(case.cues) }
  // A greeting is never borrowed, on any day.
  claim every case in @cases { greets_plainly(case.guide, case.visitor) }
  claim every number, case in @cases {
    if number < weekday_visitors { hides_no_need(case) }
  }
  // Nothing is borrowed on Monday or Tuesday.
  claim every number, case in @cases {
    if number < 2 * visitors_per_day { case.borrows_nothing() }
  }
  // Every greeting leaves something to work out, and each memo is true of its day's cases.
  claim every case in @cases { is_ambiguous(case) }
  claim every number, case in @cases { bears_out_memo(case, day_of(number)) }
  claim are_all_different(@cases[weekday_visitors..])

pub spec fn is_full_hand(cues: [Show]) -> Bool {
  cues is [first, second, third] and first != second and second != third and first != third
}

spec fn is_ambiguous(case: Case) -> Bool {
  any meaning: Meaning {
    meaning.need != case.visitor.need and turns_up(case, meaning, :greeting)
  }
}

// There's one home, and any need that would be greeted with the same line there turns up under it.
spec fn hides_no_need(case: Case) -> Bool {
  case.homes == [case.visitor.world] and every need: Need {
    meaning = Meaning { need, home: case.visitor.world }
    if heard(case.guide, case.visitor.costume, meaning, :greeting) == case.answer(:greeting) {
      turns_up(case, meaning, :greeting)
    }
  }
}

spec fn bears_out_memo(case: Case, day: Day) -> Bool {
  match day {
    // Every card gets a second line.
    :monday => every cue in case.cues { case.answer(:cue(cue)) is not none }
    // One of the greeting's scenes has to be left out, since it hasn't arrived.
    :tuesday => any episode in case.guide {
      episode.line == case.answer(:greeting)
        and episode.aired + case.visitor.world.light_years > 1999
    }
    // Only a borrowed answer tells every meaning apart.
    :wednesday => every cue in case.cues {
      if tells_apart(case.guide, case.visitor, case.homes, cue) {
        borrows(case.guide, case.visitor, :cue(cue))
      }
    }
    // Static can settle the case.
    :thursday => any cue in case.cues {
      tells_apart(case.guide, case.visitor, case.homes, cue) and case.answer(:cue(cue)) is none
    }
    // Just one card tells every meaning apart.
    :friday => any best in case.cues {
      every cue in case.cues {
        tells_apart(case.guide, case.visitor, case.homes, cue) == (cue == best)
      }
    }
    :saturday => suits_saturday(case)
  }
}

pub fn generate(edition: Edition) -> Week {
  // Looking a greeting up always leads to what the visitor wants.
  claim every case in result.cases { turns_up(case, case.visitor.meaning(), :greeting) }
  claim terminates

  // slow/every_edition.sh shows that no edition reaches this panic.
  deal(edition, guides_to_try) else panic("no guide could fill this edition's week")
}

fn deal(edition: Edition, most_guides: Int) -> Week? {
  var rng = random.new(edition)
  for _ in 0..most_guides {
    // If a guide has no case to suit some day, another is dealt.
    episodes = guide.generate(edit rng)
    if fill_week(episodes, edit rng) is some(found) {
      // Saturday comes last and never asks for another guide, so it has no effect on the other
      // days.
      return Week { guide: episodes, cases: found + try fill_saturday(episodes, edit rng) }
    }
  }

  none
}

fn fill_week(episodes: [Episode], edit rng: Rng) -> List<Case>? {
  claim if result is some(all) {
    all.size == weekday_visitors
      and every case in all { case.guide == episodes and hides_no_need(case) }
      and every case in all { is_full_hand(case.cues) }
  }

  claim if result is some(all) {
    every number, case in all {
      if number < 2 * visitors_per_day { case.borrows_nothing() }
    }
  }

  claim if result is some(all) {
    every number, case in all { is_ambiguous(case) and bears_out_memo(case, day_of(number)) }
  }

  var found = List<Case>()
  for weekday in Weekday.all {
    for _ in 0..visitors_per_day {
      case = try next_case(episodes, weekday, found, edit rng)
      found.push(case)
    }
  }

  found
}

fn next_case(episodes: [Episode], weekday: Weekday, earlier: [Case], edit rng: Rng) -> Case? {
  claim if result is some(case) { case.guide == episodes and hides_no_need(case) }
  claim if result is some(case) { is_full_hand(case.cues) }
  claim if result is some(case) { weekday.day.allows_borrowing() or case.borrows_nothing() }
  claim if result is some(case) { is_ambiguous(case) and bears_out_memo(case, weekday.day) }

  for visitor in shuffled(travelers(weekday), edit rng) {
    if not is_fresh(visitor, earlier) or not greets_in_costume(episodes, visitor) { continue }
    for _ in 0..hands_to_try {
      cues = deal_hand(visitor.costume, edit rng)
      case = cases.open(episodes, visitor, [visitor.world], cues) else continue

      // On a weekday, no need that could only borrow the greeting is left to wonder about.
      if case.lends_greeting() { continue }
      if not has_two_meanings(case) { break }
      if teaches(case, weekday) { return case }
    }
  }

  none
}

fn deal_hand(costume: Show, edit rng: Rng) -> List<Show> {
  claim is_full_hand(result)

  var hand = rng.sample(Show.all.filter(show => show != costume), cues_per_case)
  spec drawn = hand
  hand.sort_by(show => Int(show))
  proof permutation_distinct(hand, drawn, show => show)
  hand
}

fn travelers(weekday: Weekday) -> List<Visitor> {
  homes = World.all.filter(world => weekday.nearest <= world.light_years <= weekday.farthest)
  homes.flat_map(world => {
    Show.all.flat_map(costume => Need.all.map(need => Visitor { world, costume, need }))
  })
}

// A day's visitors have nothing in common, and no costume comes twice in a week for one need.
fn is_fresh(visitor: Visitor, earlier: [Case]) -> Bool {
  others = earlier.map(case => case.visitor)
  today = others.last_items(others.size % visitors_per_day)
  others.all(other => other.costume != visitor.costume or other.need != visitor.need)
    and others.count(other => other.need == visitor.need) < 3
    and today.all(other => {
      other.world != visitor.world
        and other.costume != visitor.costume
        and other.need != visitor.need
    })
}

fn has_two_meanings(case: Case) -> Bool {
  claim if result { is_ambiguous(case) }

  case.meanings([]).any(meaning => meaning.need != case.visitor.need)
}

// Says whether a case turns on what the day's memo explains.
fn teaches(case: Case, weekday: Weekday) -> Bool {
  claim if result { bears_out_memo(case, weekday.day) }

  best = case.best_cues()
  match weekday {
    :monday => case.cues.all(cue => fit_of_answer(case, cue) == :exact)
    :tuesday => has_decoy(case)
      and best.any(cue => fit_of_answer(case, cue) == :exact)
      and case.cues.all(cue => fit_of_answer(case, cue) != :close)
    :wednesday => best.all(cue => fit_of_answer(case, cue) == :close)
    :thursday => best.any(cue => fit_of_answer(case, cue) == :unrelated)
    :friday => best.size == 1
  }
}

fn fit_of_answer(case: Case, cue: Show) -> Fit {
  source = case.visitor.recall(case.guide, :cue(cue)) else return :unrelated
  case.visitor.need.fit(source.subject)
}

// A decoy is a scene that has the greeting in it, but hasn't reached the visitor's world.
fn has_decoy(case: Case) -> Bool {
  greeting = case.answer(:greeting)
  case.guide.any(episode => {
    episode.line == greeting and not case.visitor.world.has_received(episode.aired)
  })
}
