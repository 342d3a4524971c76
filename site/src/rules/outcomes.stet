// How each visitor fared, and how well the player did.
import ./borrowing { borrows_nothing }
import ./calendar { Day, day_of, visitors_per_day }
import ./career { Career, Ruling }
import ./cases { Case, separates_spec, turns_up }
import ./guide { is_well_formed }
import ./literal { literal_cards_can_be_read, literal_meanings, separates_literally }
import ./meanings { Meaning, is_in_order }
import ./names { visitor_name }
import ./needs { Fit }
import ./reading {
  a_literal_answer_leaves_its_sharers, fits_literally, fits_with_twins, meanings_can_be_read,
  separates_literally_spec, share_an_answer_spec,
}
import ./shows { Show }
import ./week { Week }

pub type Outcome {
  pub readonly key name: Text,
  pub readonly day: Day,
  pub readonly case: Case,
  pub readonly ruling: Ruling,
}
  // This is what makes it safe to take an early visitor's lines literally.
  claim @day.allows_borrowing() or borrows_nothing(@case)
  // This makes it safe to look its answers up.
  claim is_well_formed(@case.guide)
  claim (@ruling.home is not none) == (@day == :saturday)

internal fn Outcome.new(name: Str, day: Day, take case: Case, take ruling: Ruling) -> Outcome {
  proved require day.allows_borrowing() or borrows_nothing(case)
  proved require is_well_formed(case.guide)
  proved require (ruling.home is not none) == (day == :saturday)

  Outcome { name, day, case, ruling }
}

// Lists the visitors whose postcards have come, in the order that they arrived at the desk.
pub fn delivered(week: Week, career: Career) -> List<Outcome> {
  claim result.size == career.postcards_delivered()
  claim every number, outcome in result {
    outcome.case == week.cases[number] and outcome.ruling == career.rulings[number]
  }

  // A case is judged by the day that it came on, even in Friday's review.
  claim every number, outcome in result { Int(outcome.day) == number / visitors_per_day }

  List.filled_by(
    career.postcards_delivered(),
    number => Outcome(
      visitor_name(career.edition, number),
      day_of(number),
      week.cases[number],
      career.rulings[number],
    ),
  )
}

pub fn Outcome.fit(self) -> Fit { @case.visitor.need.fit(@ruling.visa) }

// Only Saturday's visas are stamped with a home.
pub fn Outcome.has_right_home(self) -> Bool { @ruling.home == @case.visitor.world }

// What a player can read from the guide. Monday's and Tuesday's lines are taken literally, unless
// an edited save names a card that wasn't dealt. From Wednesday on, an answer may be borrowed.
spec fn Outcome.can_be_read_as(self, meaning: Meaning, asked: [Show]) -> Bool {
  if @day is :monday | :tuesday and every cue in asked { @case.cues.has(cue) } {
    fits_literally(@case, meaning, asked)
  } else {
    fits_with_twins(@case, meaning, asked)
  }
}

// Lists the meanings that the case file leaves open after the greeting and these questions.
pub fn Outcome.left_open(self, asked: [Show]) -> List<Meaning> {
  // On no day is what the visitor really wanted ruled out.
  claim result.has(@case.visitor.meaning())

  // It leaves just the meanings that a player reads from the guide, in order and with no repeat.
  claim every meaning: Meaning { result.has(meaning) == @can_be_read_as(meaning, asked) }
  claim is_in_order(result)

  // From Wednesday on, it leaves any meaning that would have got the same answers.
  claim if @day is not (:monday | :tuesday) { result == @case.meanings(asked) }

  proof meanings_can_be_read(@case, asked)

  // A save can name a card that wasn't dealt, whose answer may be borrowed on any day.
  may_be_borrowed = @day.allows_borrowing() or asked.any(cue => not @case.cues.has(cue))
  if may_be_borrowed { @case.meanings(asked) } else { literal_meanings(@case, asked) }
}

// Going by what the memos have taught so far, the visitor could still want something else.
spec fn Outcome.was_guess_spec(self) -> Bool {
  any meaning: Meaning {
    meaning != @case.visitor.meaning() and @can_be_read_as(meaning, @ruling.asked)
  }
}

// The interview left more than one meaning open.
pub fn Outcome.was_guess(self) -> Bool {
  claim result == @was_guess_spec()

  @left_open(@ruling.asked).size > 1
}

// A gold star is for a right visa, and on Saturday a right home, that one well-chosen question made
// certain.
pub fn Outcome.has_star(self) -> Bool {
  claim result
    == (@ruling.visa == @case.visitor.need
      and (@day != :saturday or @ruling.home == @case.visitor.world)
      and @ruling.asked.size == 1
      and not @was_guess_spec())

  if @day == :saturday and not @has_right_home() { return false }
  @fit() == :exact and @ruling.asked.size == 1 and not @was_guess()
}

// Lists the cards that the case file recommends, which tell every meaning apart by the day's rule.
pub fn Outcome.recommended_cues(self) -> List<Show> {
  claim every cue: Show {
    result.has(cue)
      == (@case.cues.has(cue)
        and if @day is :monday | :tuesday {
          separates_literally_spec(@case, cue)
        } else {
          separates_spec(@case.guide, @case.visitor, @case.homes, cue)
        })
  }

  claim not result.is_empty()

  if @day.allows_borrowing() { return @case.best_cues() }
  prove every cue: Show {
    separates_literally(@case, cue) == separates_literally_spec(@case, cue)
  } by {
    literal_cards_can_be_read(@case, cue)
  }

  @case.cues.filter(cue => separates_literally(@case, cue))
}

// A player who earned a star with a dealt card isn't corrected, unless that card really would have
// confused two of the greeting's other meanings.
pub proof fn an_early_star_is_corrected_only_for_cause(outcome: Outcome, cue: Show) {
  spec case = outcome.case

  require outcome.day is :monday | :tuesday
  require outcome.has_star() and outcome.ruling.asked == [cue] and case.cues.has(cue)

  claim outcome.recommended_cues().has(cue) or any one in outcome.left_open([]) {
    any other in outcome.left_open([]) {
      one != other
        and one != case.visitor.meaning()
        and other != case.visitor.meaning()
        and share_an_answer_spec(case, one, other, cue)
    }
  }

  a_literal_answer_leaves_its_sharers(case, cue)
  prove every meaning: Meaning {
    outcome.left_open([]).has(meaning) == turns_up(case, meaning, :greeting)
  }

  prove every meaning: Meaning {
    if meaning != case.visitor.meaning() and turns_up(case, meaning, :greeting) {
      not share_an_answer_spec(case, meaning, case.visitor.meaning(), cue)
        and not share_an_answer_spec(case, case.visitor.meaning(), meaning, cue)
    }
  }
}

// No star is out of reach: on any day, each card that the case file recommends earns one.
pub proof fn a_recommended_card_earns_a_star(outcome: Outcome, cue: Show) {
  spec case = outcome.case

  require outcome.recommended_cues().has(cue)
  require outcome.ruling.asked == [cue] and outcome.ruling.visa == case.visitor.need
  require outcome.day != :saturday or outcome.ruling.home == case.visitor.world

  claim outcome.has_star()

  if not outcome.day.allows_borrowing() { a_literal_answer_leaves_its_sharers(case, cue) }
}

// A player who finds just one need under every line, as Monday's and Tuesday's memos say, is right,
// and isn't marked down.
pub proof fn following_the_memos_is_no_guess(outcome: Outcome, found: Meaning) {
  spec case = outcome.case
  spec asked = outcome.ruling.asked

  require outcome.day is :monday | :tuesday
  require every cue in asked { case.cues.has(cue) }
  require every meaning: Meaning {
    (meaning == found)
      == (turns_up(case, meaning, :greeting) and every cue in asked {
        case.answer(:cue(cue)) is none or turns_up(case, meaning, :cue(cue))
      })
  }

  claim found == case.visitor.meaning()
  claim not outcome.was_guess()
  claim outcome.has_star() == (outcome.ruling.visa == found.need and asked.size == 1)

  prove every meaning: Meaning {
    if outcome.can_be_read_as(meaning, asked) { meaning == found }
  }

  prove every meaning in outcome.left_open(asked) { meaning == found }
}

// From Wednesday on, a player who follows the handbook to just one meaning is right, and isn't
// marked down.
pub proof fn following_the_handbook_is_no_guess(outcome: Outcome, found: Meaning) {
  spec asked = outcome.ruling.asked

  require outcome.day is :wednesday | :thursday | :friday | :saturday
  require every meaning: Meaning {
    (meaning == found) == fits_with_twins(outcome.case, meaning, asked)
  }

  claim found == outcome.case.visitor.meaning()
  claim not outcome.was_guess()
  claim outcome.has_star()
    == (outcome.ruling.visa == found.need
      and (outcome.day != :saturday or outcome.ruling.home == found.home)
      and asked.size == 1)

  prove every meaning in outcome.left_open(asked) { meaning == found }
}
