// A case is one visitor, its passport's homes, and the questions that the player may put to it.
import ./guide { Episode }
import ./homes { Homes }
import ./meanings { Meaning, is_in_order, meanings_of }
import ./shows { Show }
import ./speech { Prompt, Visitor }

pub type Case {
  pub readonly guide: List<Episode>,
  pub readonly visitor: Visitor,
  pub readonly homes: Homes,
  pub readonly cues: List<Show>,
}
  claim @homes.has(@visitor.world) and greets_plainly_spec(@guide, @visitor)
  // Every case offers a question that separates its possible meanings.
  claim any cue in @cues { separates_spec(@guide, @visitor, @homes, cue) }

// Returns none if these would make an unfair case.
pub fn open(guide: [Episode], visitor: Visitor, homes: Homes, cues: [Show]) -> Case? {
  claim (result is not none)
    == (homes.has(visitor.world)
      and greets_plainly_spec(guide, visitor)
      and any cue in cues { separates_spec(guide, visitor, homes, cue) })
  claim if result is some(case) {
    case.guide == guide and case.visitor == visitor and case.homes == homes and case.cues == cues
  }

  if not homes.has(visitor.world) or not greets_plainly(guide, visitor) { return none }
  if not cues.any(cue => separates(guide, visitor, homes, cue)) { return none }
  Case { guide, visitor, homes, cues }
}

pub fn Case.answer(self, prompt: Prompt) -> Text? { @visitor.say(@guide, prompt) }

// Lists the meanings that agree with the greeting and with the answers to these questions, allowing
// that an answer may be borrowed.
pub fn Case.meanings(self, asked: [Show]) -> List<Meaning> {
  // No run of answers can rule out what the visitor really wants, or where it lives.
  claim result.has(Meaning { need: @visitor.need, home: @visitor.world })

  claim every meaning: Meaning {
    result.has(meaning)
      == (turns_up(self, meaning, :greeting) and every cue in asked {
        heard(@guide, @visitor.costume, meaning, :cue(cue)) == @answer(:cue(cue))
      })
  }

  claim is_in_order(result)

  meanings_of(@answer(:greeting), @guide, @homes)
    .filter(meaning => asked.all(cue => @could_mean(meaning, :cue(cue))))
}

// With this meaning, the visitor would have said just what it did.
pub fn Case.could_mean(self, meaning: Meaning, prompt: Prompt) -> Bool {
  claim result == (heard(@guide, @visitor.costume, meaning, prompt) == @answer(prompt))

  sound_alike(@guide, @visitor.costume, prompt, meaning, @visitor.meaning())
}

// Lists the cue cards that separate this case's meanings.
pub fn Case.best_cues(self) -> List<Show> {
  claim every cue: Show {
    result.has(cue) == (@cues.has(cue) and separates_spec(@guide, @visitor, @homes, cue))
  }

  // The player is never forced to guess: one question on offer leaves nothing but the truth.
  claim not result.is_empty()
  claim every cue in result {
    @cues.has(cue) and every meaning in @meanings([cue]) {
      meaning.need == @visitor.need and meaning.home == @visitor.world
    }
  }

  @cues.filter(cue => separates(@guide, @visitor, @homes, cue))
}

// The home is in the passport, and has received a scene about the need with the line that was
// spoken.
pub spec fn turns_up(case: Case, meaning: Meaning, prompt: Prompt) -> Bool {
  case.homes.has(meaning.home) and meaning.is_under_spec(case.answer(prompt), case.guide)
}

// The greeting is quoted from a scene about the need itself, in the show that the costume is from.
pub spec fn greets_plainly_spec(guide: [Episode], visitor: Visitor) -> Bool {
  visitor.recall(guide, :greeting) is some(source)
    and source.subject == visitor.need
    and source.show == visitor.costume
}

pub fn greets_plainly(guide: [Episode], visitor: Visitor) -> Bool {
  claim result == greets_plainly_spec(guide, visitor)

  source = visitor.recall(guide, :greeting) else return false
  source.show == visitor.costume and source.subject == visitor.need
}

// Each thing that the greeting could mean gets its own answer to this question.
pub spec fn separates_spec(guide: [Episode], visitor: Visitor, homes: Homes, cue: Show) -> Bool {
  greeting = visitor.say(guide, :greeting)
  every one: Meaning {
    every other: Meaning {
      if one != other
          and homes.has(one.home)
          and one.is_under_spec(greeting, guide)
          and homes.has(other.home)
          and other.is_under_spec(greeting, guide) {
        heard(guide, visitor.costume, one, :cue(cue))
          != heard(guide, visitor.costume, other, :cue(cue))
      }
    }
  }
}

pub fn separates(guide: [Episode], visitor: Visitor, homes: Homes, cue: Show) -> Bool {
  claim result == separates_spec(guide, visitor, homes, cue)

  answers_differ(
    guide,
    visitor.costume,
    meanings_of(visitor.say(guide, :greeting), guide, homes),
    cue,
  )
}

pub fn answers_differ(guide: [Episode], costume: Show, possible: [Meaning], cue: Show) -> Bool {
  claim result == every one in possible {
    every other in possible {
      one == other
        or heard(guide, costume, one, :cue(cue)) != heard(guide, costume, other, :cue(cue))
    }
  }

  possible.all(one => possible.all(other => {
    one == other or not sound_alike(guide, costume, :cue(cue), one, other)
  }))
}

// A visitor in this costume would say the same with either meaning.
pub fn sound_alike(
  guide: [Episode],
  costume: Show,
  prompt: Prompt,
  one: Meaning,
  other: Meaning,
) -> Bool {
  claim result == (heard(guide, costume, one, prompt) == heard(guide, costume, other, prompt))

  Visitor(costume, one).say(guide, prompt) == Visitor(costume, other).say(guide, prompt)
}

// What would be heard from someone in this costume, if it had this need and home.
pub spec fn heard(guide: [Episode], costume: Show, meaning: Meaning, prompt: Prompt) -> Text? {
  Visitor { world: meaning.home, costume, need: meaning.need }.say(guide, prompt)
}
