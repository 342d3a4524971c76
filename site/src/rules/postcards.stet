// What a visitor quotes when it writes. Nothing here is told what was stamped.
import ./cases { Case }
import ./guide { Episode }
import ./shows { Show }

// Returns the episode that a postcard quotes, after an interview in which these cards were held up.
pub fn quoted_scene(case: Case, asked: [Show]) -> Episode {
  for cue in case.cues {
    if asked.has(cue) { continue }

    // A card that would get static or a borrowed line is passed over, since its scene about the
    // need hasn't arrived.
    scene = case.visitor.recall(case.guide, :cue(cue)) else continue
    if scene.subject == case.visitor.need { return scene }
  }

  case.visitor.recall(case.guide, :greeting) else panic("every case has a greeting")
}
