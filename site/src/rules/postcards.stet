// What a visitor quotes when it writes. Nothing here is told what was stamped.
import ./cases { Case }
import ./guide { Episode }
import ./shows { Show }

// The card wasn't held up, and its show's scene about the need has reached the visitor's true home.
spec fn is_left_to_answer(case: Case, asked: [Show], cue: Show) -> Bool {
  not asked.has(cue) and any episode in case.guide {
    episode.show == cue
      and episode.subject == case.visitor.need
      and episode.aired + case.visitor.world.light_years <= 1999
  }
}

// Returns the episode that a postcard quotes, after an interview in which these cards were held up.
pub fn quoted_scene(case: Case, asked: [Show]) -> Episode {
  // Every postcard has a quotation.
  claim never panics

  // Even in writing, a visitor quotes only episodes that have had time to reach its world.
  claim case.guide.has(result) and result.aired + case.visitor.world.light_years <= 1999

  // A player who files the scene under what the visitor wanted is never misled.
  claim result.subject == case.visitor.need

  // It answers the first card that's left to answer, and only if there's none is it the greeting.
  claim every place, cue in case.cues {
    if is_left_to_answer(case, asked, cue)
        and every earlier in 0..place { not is_left_to_answer(case, asked, case.cues[earlier]) } {
      result.show == cue
    }
  }

  claim if every cue in case.cues { not is_left_to_answer(case, asked, cue) } {
    result == case.visitor.recall(case.guide, :greeting) and result.line == case.answer(:greeting)
  }

  for cue in case.cues {
    if asked.has(cue) { continue }

    // A card that would get static or a borrowed line is passed over, since its scene about the
    // need hasn't arrived.
    scene = case.visitor.recall(case.guide, :cue(cue)) else continue
    if scene.subject == case.visitor.need { return scene }
  }

  case.visitor.recall(case.guide, :greeting) else panic("every case has a greeting")
}
