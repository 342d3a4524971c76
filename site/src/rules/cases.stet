// A case is one visitor, and the questions that the player may put to it.
import ./guide { Episode }
import ./needs { Need }
import ./shows { Show }
import ./speech { Prompt, Visitor }

// A visitor from the same world, in the same costume, would say the same with either need.
fn sound_alike(guide: [Episode], visitor: Visitor, prompt: Prompt, one: Need, other: Need) -> Bool {
  claim result == (heard(guide, visitor, one, prompt) == heard(guide, visitor, other, prompt))

  Visitor { ..visitor, need: one }.say(guide, prompt)
    == Visitor { ..visitor, need: other }.say(guide, prompt)
}

// What would be heard from someone with this visitor's passport and costume, if it had this need.
pub spec fn heard(guide: [Episode], visitor: Visitor, need: Need, prompt: Prompt) -> Text? {
  Visitor { world: visitor.world, costume: visitor.costume, need }.say(guide, prompt)
}

// Each need that the greeting could mean gets its own answer to this question.
pub spec fn tells_apart(guide: [Episode], visitor: Visitor, cue: Show) -> Bool {
  greeting = heard(guide, visitor, visitor.need, :greeting)
  every one: Need {
    every other: Need {
      if one != other
          and heard(guide, visitor, one, :greeting) == greeting
          and heard(guide, visitor, other, :greeting) == greeting {
        heard(guide, visitor, one, :cue(cue)) != heard(guide, visitor, other, :cue(cue))
      }
    }
  }
}

pub fn separates(guide: [Episode], visitor: Visitor, cue: Show) -> Bool {
  claim result == tells_apart(guide, visitor, cue)

  meanings = Need.all.filter(need => sound_alike(guide, visitor, :greeting, need, visitor.need))
  is_clear = meanings.all(one => meanings.all(other => {
    one == other or not sound_alike(guide, visitor, :cue(cue), one, other)
  }))

  prove is_clear == every one: Need {
    every other: Need {
      if one != other and meanings.has(one) and meanings.has(other) {
        not sound_alike(guide, visitor, :cue(cue), one, other)
      }
    }
  }

  is_clear
}

pub type Case {
  pub readonly guide: List<Episode>,
  pub readonly visitor: Visitor,
  pub readonly cues: List<Show>,
}
  // Every case offers a question that separates its possible meanings.
  claim any cue in @cues { tells_apart(@guide, @visitor, cue) }

pub fn open(guide: [Episode], visitor: Visitor, cues: [Show]) -> Case? {
  claim (result is not none) == any cue in cues { tells_apart(guide, visitor, cue) }
  claim if result is some(case) {
    case.guide == guide and case.visitor == visitor and case.cues == cues
  }

  if not cues.any(cue => separates(guide, visitor, cue)) { return none }
  Case { guide, visitor, cues }
}

pub fn Case.answer(self, prompt: Prompt) -> Text? { @visitor.say(@guide, prompt) }

// Lists the needs that agree with the greeting and with the answers to these questions, allowing
// that a line may be borrowed.
pub fn Case.meanings(self, asked: [Show]) -> List<Need> {
  // No run of answers can rule out what the visitor really wants.
  claim result.has(@visitor.need)

  claim every need: Need {
    result.has(need)
      == (heard(@guide, @visitor, need, :greeting) == @answer(:greeting) and every cue in asked {
        heard(@guide, @visitor, need, :cue(cue)) == @answer(:cue(cue))
      })
  }

  claim if result.size > 1 { result[0] != result[1] }

  Need.all.filter(
    need => @could_mean(need, :greeting) and asked.all(cue => @could_mean(need, :cue(cue)))
  )
}

fn Case.could_mean(self, need: Need, prompt: Prompt) -> Bool {
  claim result == (heard(@guide, @visitor, need, prompt) == @answer(prompt))

  sound_alike(@guide, @visitor, prompt, need, @visitor.need)
}

// The greeting is quoted from a scene about the need itself, in the show that the costume is from.
pub spec fn Case.greets_plainly(self) -> Bool {
  @visitor.recall(@guide, :greeting) is some(source)
    and source.subject == @visitor.need
    and source.show == @visitor.costume
}

// No twin's scene stands in for the greeting, or for the answer to any of this case's cue cards.
pub spec fn Case.borrows_nothing(self) -> Bool {
  not borrows(@guide, @visitor, :greeting)
    and every cue in @cues { not borrows(@guide, @visitor, :cue(cue)) }
}

pub spec fn borrows(guide: [Episode], visitor: Visitor, prompt: Prompt) -> Bool {
  visitor.recall(guide, prompt) is some(source) and source.subject != visitor.need
}

// A scene about this need has the line that was spoken, and has reached the visitor's world.
pub spec fn turns_up(case: Case, need: Need, prompt: Prompt) -> Bool {
  any episode in case.guide {
    episode.line == case.answer(prompt)
      and episode.subject == need
      and case.visitor.world.has_received(episode.aired)
  }
}

// There was static, and the show has brought no scene about this need, or about its twin.
spec fn explains_static(case: Case, need: Need, prompt: Prompt) -> Bool {
  case.answer(prompt) is none and not any episode in case.guide {
    (prompt == :greeting or prompt == :cue(episode.show))
      and (episode.subject == need or episode.subject == need.twin())
      and case.visitor.world.has_received(episode.aired)
  }
}

// The need turns up under every line, and explains any static.
pub spec fn fits_literally(case: Case, need: Need, asked: [Show]) -> Bool {
  (turns_up(case, need, :greeting) or explains_static(case, need, :greeting))
    and every cue in asked {
      turns_up(case, need, :cue(cue)) or explains_static(case, need, :cue(cue))
    }
}

// Lists the needs that are left if no line is taken to be borrowed.
pub fn Case.literal_meanings(self, asked: [Show]) -> List<Need> {
  claim every need: Need { result.has(need) == fits_literally(self, need, asked) }

  // A second entry is a second meaning, and not a repeat.
  claim if result.size > 1 { result[0] != result[1] }

  Need.all.filter(need => {
    @could_literally_mean(need, :greeting)
      and asked.all(cue => @could_literally_mean(need, :cue(cue)))
  })
}

fn Case.could_literally_mean(self, need: Need, prompt: Prompt) -> Bool {
  claim result == (turns_up(self, need, prompt) or explains_static(self, need, prompt))
  claim if need == @visitor.need and not borrows(@guide, @visitor, prompt) { result }

  // Static means the same whether or not lines are borrowed.
  line = @answer(prompt) else return @could_mean(need, prompt)
  @guide.any(episode => {
    episode.subject == need and episode.line == line and @visitor.world.has_received(episode.aired)
  })
}

// Lists the cue cards that separate this case's meanings.
pub fn Case.best_cues(self) -> List<Show> {
  claim every cue: Show {
    result.has(cue) == (@cues.has(cue) and tells_apart(@guide, @visitor, cue))
  }

  // The player is never forced to guess: one question on offer leaves nothing but the truth.
  claim not result.is_empty()
  claim every cue in result {
    @cues.has(cue) and every need in @meanings([cue]) { need == @visitor.need }
  }

  @cues.filter(cue => separates(@guide, @visitor, cue))
}

// Says whether this card separates the case's meanings on a day when nobody borrows.
pub fn Case.separates_literally(self, cue: Show) -> Bool {
  meanings = @meanings([])
  meanings.all(
    one => meanings.all(other => one == other or not @confuses_literally(one, other, cue))
  )
}

// A need that could answer only by borrowing is left out of the comparison.
pub fn Case.confuses_literally(self, one: Need, other: Need, cue: Show) -> Bool {
  not @would_borrow(one, cue)
    and not @would_borrow(other, cue)
    and sound_alike(@guide, @visitor, :cue(cue), one, other)
}

fn Case.would_borrow(self, need: Need, cue: Show) -> Bool {
  Visitor { ..@visitor, need }.recall(@guide, :cue(cue)) is some(source) and source.subject != need
}
