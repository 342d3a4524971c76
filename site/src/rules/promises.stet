// What a week promises of its cases. A Week claims these, and both dealers are proved to keep them.
import ./borrowing { borrows_spec }
import ./calendar { Day }
import ./cases { Case, heard, separates_spec, turns_up }
import ./meanings { Meaning }
import ./needs { Need }
import ./shows { Show }

pub spec fn is_full_hand(cues: [Show]) -> Bool {
  cues is [first, second, third] and first != second and second != third and first != third
}

pub spec fn is_ambiguous(case: Case) -> Bool {
  any meaning: Meaning {
    meaning.need != case.visitor.need and turns_up(case, meaning, :greeting)
  }
}

// There's one home, and any need that would be greeted with the same line there turns up under it.
pub spec fn hides_no_need(case: Case) -> Bool {
  case.homes == :legible(case.visitor.world) and every need: Need {
    meaning = Meaning { need, home: case.visitor.world }
    if heard(case.guide, case.visitor.costume, meaning, :greeting) == case.answer(:greeting) {
      turns_up(case, meaning, :greeting)
    }
  }
}

pub spec fn bears_out_memo(case: Case, day: Day) -> Bool {
  match day {
    // Every card gets a second line.
    :monday => every cue in case.cues { case.answer(:cue(cue)) is not none }
    // One of the greeting's scenes has to be left out, since it hasn't arrived.
    :tuesday => any episode in case.guide {
      episode.line == case.answer(:greeting)
        and episode.aired + case.visitor.world.light_years > 1999
    }
    // Only a borrowed answer tells every meaning apart.
    :wednesday => every cue in case.cues {
      if separates_spec(case.guide, case.visitor, case.homes, cue) {
        borrows_spec(case.guide, case.visitor, :cue(cue))
      }
    }
    // Static can settle the case.
    :thursday => any cue in case.cues {
      separates_spec(case.guide, case.visitor, case.homes, cue) and case.answer(:cue(cue)) is none
    }
    // Just one card tells every meaning apart.
    :friday => any best in case.cues {
      every cue in case.cues {
        separates_spec(case.guide, case.visitor, case.homes, cue) == (cue == best)
      }
    }
    :saturday => suits_saturday(case)
  }
}

pub spec fn suits_saturday(case: Case) -> Bool {
  is_smudged(case)
    and is_full_hand(case.cues)
    and not case.cues.has(case.visitor.costume)
    // Just one card tells every meaning apart.
    and any best in case.cues {
      every cue in case.cues {
        separates_spec(case.guide, case.visitor, case.homes, cue) == (cue == best)
      }
    }
}

// There are two homes, nearer first. The greeting has a meaning at the farther, and more at the
// nearer.
pub spec fn is_smudged(case: Case) -> Bool {
  case.homes is :smudged(nearer, farther)
    and nearer.light_years < farther.light_years
    and any meaning: Meaning {
      meaning.home == farther and turns_up(case, meaning, :greeting)
    }
    and any meaning: Meaning {
      meaning.home == nearer
        and turns_up(case, meaning, :greeting)
        and not turns_up(case, Meaning { ..meaning, home: farther }, :greeting)
    }
}

// No two share both their greeting and their homes.
pub spec fn are_all_different(dealt: [Case]) -> Bool {
  every later in 0..dealt.size {
    every earlier in 0..later {
      dealt[earlier].answer(:greeting) != dealt[later].answer(:greeting)
        or dealt[earlier].homes != dealt[later].homes
    }
  }
}
