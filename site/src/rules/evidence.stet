// All that the desk is told about a visitor. Its need and its true home aren't here, so no view of
// the desk can give them away.
import ./cases { Case }
import ./guide { Episode, is_well_formed }
import ./homes { Homes }
import ./shows { Show }

pub data Evidence {
  guide: List<Episode>,
  costume: Show,
  homes: Homes,
  cues: List<Show>,
  greeting: Text?,
  // There is one for each question that was asked, which is none for static.
  answers: List<Text?>,
}

pub fn gather(case: Case, asked: [Show]) -> Evidence {
  claim result.greeting == case.answer(:greeting) and result.answers.size == asked.size
  claim every place, cue in asked { result.answers[place] == case.answer(:cue(cue)) }

  Evidence {
    guide: case.guide,
    costume: case.visitor.costume,
    homes: case.homes,
    cues: case.cues,
    greeting: case.answer(:greeting),
    answers: asked.map(cue => case.answer(:cue(cue))),
  }
}

// If any meaning that the answers have left were the true one, the desk would be told just the
// same.
pub proof fn only_answers_tell_meanings_apart(case: Case, other: Case, asked: [Show]) {
  require is_well_formed(case.guide)
  require other.guide == case.guide and other.homes == case.homes and other.cues == case.cues
  require other.visitor.costume == case.visitor.costume
  require case.meanings(asked).has(other.visitor.meaning())

  claim gather(other, asked) == gather(case, asked)
}
