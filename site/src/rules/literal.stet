// How a case is judged on Monday and Tuesday, when every line is taken to mean what its scene does.
// The specs are in reading.stet.
import ./borrowing { borrows, borrows_spec }
import ./cases { Case, sound_alike }
import ./guide { is_well_formed }
import ./meanings { Meaning, is_in_order }
import ./reading { explains_static, fits_literally, separates_literally_spec, share_an_answer_spec }
import ./shows { Show }
import ./speech { Visitor }

// Lists the meanings that are left if no line is taken to be borrowed.
pub fn literal_meanings(case: Case, asked: [Show]) -> List<Meaning> {
  claim every meaning: Meaning { result.has(meaning) == fits_literally(case, meaning, asked) }

  // A second entry is a second meaning, and not a repeat.
  claim is_in_order(result)

  case.meanings([]).filter(meaning => asked.all(cue => could_literally_mean(case, meaning, cue)))
}

fn could_literally_mean(case: Case, meaning: Meaning, cue: Show) -> Bool {
  claim result
    == (meaning.is_under_spec(case.answer(:cue(cue)), case.guide)
      or explains_static(case, meaning, cue))
  claim if meaning == case.visitor.meaning()
      and not borrows_spec(case.guide, case.visitor, :cue(cue)) {
    result
  }

  // Static means the same whether or not lines are borrowed.
  line = case.answer(:cue(cue))
  if line is none {
    case.could_mean(meaning, :cue(cue))
  } else {
    meaning.is_under(line, case.guide)
  }
}

// Says whether this card separates the case's meanings on a day when nobody borrows.
pub fn separates_literally(case: Case, cue: Show) -> Bool {
  possible = case.meanings([])
  possible.all(
    one => possible.all(other => one == other or not share_an_answer(case, one, other, cue))
  )
}

// A meaning that could answer only by borrowing is left out of the comparison.
fn share_an_answer(case: Case, one: Meaning, other: Meaning, cue: Show) -> Bool {
  costume = case.visitor.costume
  not borrows(case.guide, Visitor(costume, one), :cue(cue))
    and not borrows(case.guide, Visitor(costume, other), :cue(cue))
    and sound_alike(case.guide, costume, :cue(cue), one, other)
}

pub proof fn literal_cards_can_be_read(case: Case, cue: Show) {
  require is_well_formed(case.guide)
  claim separates_literally(case, cue) == separates_literally_spec(case, cue)

  prove every one: Meaning {
    every other: Meaning {
      share_an_answer_spec(case, one, other, cue) == share_an_answer(case, one, other, cue)
    }
  } by {
    shared_answer_can_be_read(case, one, other, cue)
  }
}

proof fn shared_answer_can_be_read(case: Case, one: Meaning, other: Meaning, cue: Show) {
  require is_well_formed(case.guide)
  claim share_an_answer_spec(case, one, other, cue) == share_an_answer(case, one, other, cue)
}
