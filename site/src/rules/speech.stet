// How a visitor decides what to say.
import ./guide { Episode }
import ./meanings { Meaning }
import ./needs { Need }
import ./shows { Show }
import ./worlds { World, this_year }

pub data Visitor { world: World, costume: Show, need: Need }

pub fn Visitor.new(costume: Show, meaning: Meaning) -> Visitor {
  Visitor { world: meaning.home, costume, need: meaning.need }
}

pub fn Visitor.meaning(self) -> Meaning { Meaning { need: @need, home: @world } }

// A greeting may come from any show. A cue card asks for an answer from one in particular.
pub type Prompt = greeting | cue(Show)

// The episode has had time to reach the visitor's world, and would be an answer to the prompt.
spec fn is_available(episode: Episode, visitor: Visitor, prompt: Prompt) -> Bool {
  episode.aired + visitor.world.light_years <= this_year
    and (prompt == :greeting or prompt == :cue(episode.show))
}

// Returns the episode that the visitor quotes, or none if it has seen nothing that fits.
pub fn Visitor.recall(self, guide: [Episode], prompt: Prompt) -> Episode? {
  // It quotes only episodes that have had time to reach its world.
  claim if result is some(chosen) { guide.has(chosen) and is_available(chosen, self, prompt) }

  // No other scene matches its need better.
  claim if result is some(chosen) {
    every other in guide {
      if is_available(other, self, prompt) {
        @need.fit(other.subject).score <= @need.fit(chosen.subject).score
      }
    }
  }

  // It never borrows a twin's scene when it has one about the need itself.
  claim every other in guide {
    if is_available(other, self, prompt) and other.subject == @need { result?.subject == @need }
  }

  // Of the scenes about its need, it prefers one from the show that it dressed up for.
  claim every other in guide {
    if is_available(other, self, prompt) and other.subject == @need and other.show == @costume {
      result?.show == @costume
    }
  }

  // It never misleads the player with a scene that has nothing to do with its need.
  claim if result is some(chosen) { chosen.subject == @need or chosen.subject == @need.twin() }

  // It's silent only when it has nothing to say.
  claim (result is none) == every other in guide {
    if is_available(other, self, prompt) { @need.fit(other.subject) == :unrelated }
  }

  best = try guide.max_by(episode => @appeal(episode, prompt))
  if @appeal(best, prompt) == 0 { none } else { best }
}

// Scores an episode, from 0 for one that won't be quoted. Between scenes that fit equally well, a
// visitor prefers the show that it dressed up for.
fn Visitor.appeal(self, episode: Episode, prompt: Prompt) -> Int {
  if not @world.has_received(episode.aired) { return 0 }
  if prompt is :cue(show) and show != episode.show { return 0 }
  fit = @need.fit(episode.subject)
  if fit == :unrelated { return 0 }
  2 * fit.score + if episode.show == @costume { 1 } else { 0 }
}

// Returns the words that the player hears, or none for static.
pub fn Visitor.say(self, guide: [Episode], prompt: Prompt) -> Text? {
  claim result == @recall(guide, prompt)?.line

  // Whatever it says is a line that has reached its world, word for word.
  claim if result is some(words) {
    any episode in guide {
      episode.line == words and is_available(episode, self, prompt)
    }
  }

  episode = try @recall(guide, prompt)
  episode.line
}
