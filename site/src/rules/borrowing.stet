// A visitor borrows when it quotes a scene about the twin need, because its own hasn't arrived.
import ./cases { Case }
import ./guide { Episode }
import ./meanings { Meaning }
import ./needs { Need }
import ./speech { Prompt, Visitor }

pub spec fn borrows_spec(guide: [Episode], visitor: Visitor, prompt: Prompt) -> Bool {
  visitor.recall(guide, prompt) is some(source) and source.subject != visitor.need
}

pub fn borrows(guide: [Episode], visitor: Visitor, prompt: Prompt) -> Bool {
  claim result == borrows_spec(guide, visitor, prompt)

  source = visitor.recall(guide, prompt) else return false
  source.subject != visitor.need
}

// No twin's scene stands in for the greeting, or for the answer to any of this case's cue cards.
pub spec fn borrows_nothing(case: Case) -> Bool {
  not borrows_spec(case.guide, case.visitor, :greeting)
    and every cue in case.cues { not borrows_spec(case.guide, case.visitor, :cue(cue)) }
}

// Someone from the same world with another need would have had to borrow this very greeting.
pub fn lends_greeting(case: Case) -> Bool {
  Need.all.any(need => {
    meaning = Meaning { need, home: case.visitor.world }
    borrows(case.guide, Visitor(case.visitor.costume, meaning), :greeting)
      and case.could_mean(meaning, :greeting)
  })
}
