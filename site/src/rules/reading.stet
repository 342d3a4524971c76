// How a player reads a case, in the handbook's terms. The reading uses only the guide, the passport
// and the words that were heard, and is proved to agree with Case's methods, which ask what a
// visitor with each need would have said.
import ./cases { Case, borrows, fits_literally, heard, turns_up }
import ./guide { Episode, is_well_formed }
import ./needs { Need }
import ./shows { Show }
import ./speech { Visitor }

// The need turns up under the greeting, which is never borrowed, and explains every answer.
pub spec fn fits_with_twins(case: Case, need: Need, asked: [Show]) -> Bool {
  turns_up(case, need, :greeting) and every cue in asked { explains_answer(case, need, cue) }
}

// An answer is the line from the show's scene about the need. If that scene hasn't arrived, it's
// the line from the twin's, and if neither has, it's static.
spec fn explains_answer(case: Case, need: Need, cue: Show) -> Bool {
  answer = case.answer(:cue(cue))
  subject = if has_scene(case, cue, need) { need } else { need.twin() }
  if not has_scene(case, cue, subject) { return answer is none }
  any episode in case.guide {
    is_scene(case, episode, cue, subject) and episode.line == answer
  }
}

// No two needs that turn up under the greeting get the same answer to this card, if nobody borrows.
pub spec fn tells_apart_literally(case: Case, cue: Show) -> Bool {
  every one: Need {
    every other: Need {
      if one != other and turns_up(case, one, :greeting) and turns_up(case, other, :greeting) {
        not share_an_answer(case, one, other, cue)
      }
    }
  }
}

// Both needs get static, or their own scenes have the same line. So a need that could answer only
// by borrowing shares an answer with no other.
pub spec fn share_an_answer(case: Case, one: Need, other: Need, cue: Show) -> Bool {
  (gets_static(case, one, cue) and gets_static(case, other, cue)) or any first in case.guide {
    any second in case.guide {
      is_scene(case, first, cue, one)
        and is_scene(case, second, cue, other)
        and first.line == second.line
    }
  }
}

spec fn gets_static(case: Case, need: Need, cue: Show) -> Bool {
  not has_scene(case, cue, need) and not has_scene(case, cue, need.twin())
}

spec fn has_scene(case: Case, show: Show, subject: Need) -> Bool {
  any episode in case.guide { is_scene(case, episode, show, subject) }
}

// The episode is this show's scene about this subject, and has reached the visitor's world.
spec fn is_scene(case: Case, episode: Episode, show: Show, subject: Need) -> Bool {
  episode.show == show
    and episode.subject == subject
    and episode.aired + case.visitor.world.light_years <= 1999
}

pub proof fn meanings_can_be_read(case: Case, asked: [Show]) {
  require is_well_formed(case.guide) and case.greets_plainly()
  claim every need: Need {
    case.meanings(asked).has(need) == fits_with_twins(case, need, asked)
  }

  prove every need: Need {
    case.meanings(asked).has(need) == fits_with_twins(case, need, asked)
  } by {
    greeting_can_be_read(case, need)
    prove every cue in asked {
      (heard(case.guide, case.visitor, need, :cue(cue)) == case.answer(:cue(cue)))
        == explains_answer(case, need, cue)
    } by {
      answer_can_be_read(case, need, cue)
    }
  }
}

pub proof fn literal_cards_can_be_read(case: Case, cue: Show) {
  require is_well_formed(case.guide) and case.greets_plainly()
  claim case.separates_literally(cue) == tells_apart_literally(case, cue)

  meanings_can_be_read(case, [])
  prove every one: Need {
    every other: Need {
      share_an_answer(case, one, other, cue) == case.confuses_literally(one, other, cue)
    }
  } by {
    shared_answer_can_be_read(case, one, other, cue)
  }
}

proof fn shared_answer_can_be_read(case: Case, one: Need, other: Need, cue: Show) {
  require is_well_formed(case.guide)
  claim share_an_answer(case, one, other, cue) == case.confuses_literally(one, other, cue)
}

// An answer that isn't borrowed leaves the meanings that share it with the true need.
pub proof fn a_literal_answer_leaves_its_sharers(case: Case, cue: Show) {
  require is_well_formed(case.guide) and case.greets_plainly()
  require not borrows(case.guide, case.visitor, :cue(cue))
  claim every need: Need {
    fits_literally(case, need, [cue])
      == (turns_up(case, need, :greeting) and share_an_answer(case, need, case.visitor.need, cue))
  }
}

proof fn answer_can_be_read(case: Case, need: Need, cue: Show) {
  require is_well_formed(case.guide)
  claim (heard(case.guide, case.visitor, need, :cue(cue)) == case.answer(:cue(cue)))
    == explains_answer(case, need, cue)
}

proof fn greeting_can_be_read(case: Case, need: Need) {
  require is_well_formed(case.guide) and case.greets_plainly()
  claim (heard(case.guide, case.visitor, need, :greeting) == case.answer(:greeting))
    == turns_up(case, need, :greeting)

  spec source = Visitor { ..case.visitor, need }.recall(case.guide, :greeting)

  // The greeting's scenes are all in the costume's show, which wins any tie.
  prove every episode in case.guide {
    if episode.line == case.answer(:greeting) { episode.show == case.visitor.costume }
  }

  // A need that had to borrow this greeting would answer every card as its twin does. Then no card
  // would tell the two apart, and the case couldn't have been opened.
  if source is some(scene) and scene.subject != need and scene.line == case.answer(:greeting) {
    prove scene.show == case.visitor.costume and scene.subject == need.twin()
    prove Visitor { ..case.visitor, need: need.twin() }.recall(case.guide, :greeting) == scene
    prove heard(case.guide, case.visitor, need.twin(), :greeting) == case.answer(:greeting)
    prove every cue in case.cues {
      heard(case.guide, case.visitor, need, :cue(cue))
        == heard(case.guide, case.visitor, need.twin(), :cue(cue))
    } by {
      answers_as_its_twin(case, need, cue)
    }
  }
}

proof fn answers_as_its_twin(case: Case, need: Need, cue: Show) {
  require is_well_formed(case.guide) and not has_scene(case, cue, need)
  claim heard(case.guide, case.visitor, need, :cue(cue))
    == heard(case.guide, case.visitor, need.twin(), :cue(cue))

  prove Visitor { ..case.visitor, need }.recall(case.guide, :cue(cue))
    == Visitor { ..case.visitor, need: need.twin() }.recall(case.guide, :cue(cue))
}
