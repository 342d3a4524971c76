// How a player reads a case, in the handbook's terms. The reading uses only the guide, the passport
// and the words that were heard. It's proved to agree with cases.stet and literal.stet, which ask
// what a visitor with each meaning would have said.
import ./borrowing { borrows_spec }
import ./cases { Case, heard, turns_up }
import ./guide { Episode, is_well_formed }
import ./meanings { Meaning }
import ./shows { Show }

// On Monday and Tuesday, nobody borrows.

// The meaning turns up under every line, and explains any static.
pub spec fn fits_literally(case: Case, meaning: Meaning, asked: [Show]) -> Bool {
  turns_up(case, meaning, :greeting) and every cue in asked {
    turns_up(case, meaning, :cue(cue)) or explains_static(case, meaning, cue)
  }
}

// There was static, and the show has brought the home no scene about this need, or about its twin.
pub spec fn explains_static(case: Case, meaning: Meaning, cue: Show) -> Bool {
  case.answer(:cue(cue)) is none and not any episode in case.guide {
    episode.show == cue
      and (episode.subject == meaning.need or episode.subject == meaning.need.twin())
      and meaning.home.has_received(episode.aired)
  }
}

// No two meanings that turn up under the greeting get the same answer to this card, if nobody
// borrows.
pub spec fn separates_literally_spec(case: Case, cue: Show) -> Bool {
  every one: Meaning {
    every other: Meaning {
      if one != other and turns_up(case, one, :greeting) and turns_up(case, other, :greeting) {
        not share_an_answer_spec(case, one, other, cue)
      }
    }
  }
}

// Both meanings get static, or their own scenes have the same line. So one that could answer only
// by borrowing shares an answer with no other.
pub spec fn share_an_answer_spec(case: Case, one: Meaning, other: Meaning, cue: Show) -> Bool {
  (gets_static(case, one, cue) and gets_static(case, other, cue)) or any first in case.guide {
    any second in case.guide {
      is_scene(first, cue, one) and is_scene(second, cue, other) and first.line == second.line
    }
  }
}

spec fn gets_static(case: Case, meaning: Meaning, cue: Show) -> Bool {
  not has_scene(case, cue, meaning) and not has_scene(case, cue, meaning.twin())
}

// From Wednesday on, an answer may be borrowed.

// The meaning turns up under the greeting, which is never borrowed, and explains every answer.
pub spec fn fits_with_twins(case: Case, meaning: Meaning, asked: [Show]) -> Bool {
  turns_up(case, meaning, :greeting) and every cue in asked { explains_answer(case, meaning, cue) }
}

// An answer is the line from the show's scene about the need. If that scene hasn't arrived, it's
// the line from the twin's, and if neither has, it's static.
spec fn explains_answer(case: Case, meaning: Meaning, cue: Show) -> Bool {
  answer = case.answer(:cue(cue))
  subject = if has_scene(case, cue, meaning) { meaning } else { meaning.twin() }
  if not has_scene(case, cue, subject) { return answer is none }
  any episode in case.guide { is_scene(episode, cue, subject) and episode.line == answer }
}

spec fn has_scene(case: Case, show: Show, subject: Meaning) -> Bool {
  any episode in case.guide { is_scene(episode, show, subject) }
}

// The episode is this show's scene about this need, and has reached this home.
spec fn is_scene(episode: Episode, show: Show, subject: Meaning) -> Bool {
  episode.show == show
    and episode.subject == subject.need
    and episode.aired + subject.home.light_years <= 1999
}

pub proof fn meanings_can_be_read(case: Case, asked: [Show]) {
  require is_well_formed(case.guide)
  claim every meaning: Meaning {
    case.meanings(asked).has(meaning) == fits_with_twins(case, meaning, asked)
  }

  prove every meaning: Meaning {
    case.meanings(asked).has(meaning) == fits_with_twins(case, meaning, asked)
  } by {
    prove every cue in asked {
      (heard(case.guide, case.visitor.costume, meaning, :cue(cue)) == case.answer(:cue(cue)))
        == explains_answer(case, meaning, cue)
    } by {
      answer_can_be_read(case, meaning, cue)
    }
  }
}

proof fn answer_can_be_read(case: Case, meaning: Meaning, cue: Show) {
  require is_well_formed(case.guide)
  claim (heard(case.guide, case.visitor.costume, meaning, :cue(cue)) == case.answer(:cue(cue)))
    == explains_answer(case, meaning, cue)
}

// An answer that isn't borrowed leaves the meanings that share it with the true one.
pub proof fn a_literal_answer_leaves_its_sharers(case: Case, cue: Show) {
  require is_well_formed(case.guide)
  require not borrows_spec(case.guide, case.visitor, :cue(cue))
  claim every meaning: Meaning {
    fits_literally(case, meaning, [cue])
      == (turns_up(case, meaning, :greeting)
        and share_an_answer_spec(case, meaning, case.visitor.meaning(), cue))
  }
}
