import text_search
import unicode
import ./guide { Episode }

// Finds the episodes whose line or title has this phrase in it. Only if there are none are its
// words taken one by one, so that looking up a line shows just that line's scenes.
pub fn find_episodes(guide: [Episode], typed: Str) -> List<Episode> {
  // A line from the guide finds all of its scenes, and none that lacks it as a phrase.
  claim every quoted in guide {
    if quoted.line == typed {
      result.has(quoted) and every episode in result { has_phrase(episode, bare(typed)) }
    }
  }

  phrase = bare(typed)
  found = guide.filter(episode => has_phrase(episode, phrase))
  if not found.is_empty() { return found }
  words = phrase.words().list()
  guide.filter(episode => has_every_word(episode, words))
}

fn has_phrase(episode: Episode, phrase: Str) -> Bool {
  bare(episode.line).contains(phrase) or bare(episode.title).contains(phrase)
}

fn has_every_word(episode: Episode, words: [Str]) -> Bool {
  listing = bare("{episode.line} {episode.title} {episode.show.title} {episode.show.genre}")
  words.all(word => listing.contains(word))
}

// Nobody types a quotation with its capitals and punctuation just so.
fn bare(text: Str) -> Text {
  var letters = ""
  for char in text_search.fold(text).chars {
    // An apostrophe is inside a word, however it's typed, and any other mark is between two.
    if char is '\'' | '’' | '`' | '´' { continue }
    letters.push_char(if unicode.is_punctuation_or_symbol(char) { ' ' } else { char })
  }

  letters.words().list().join(" ")
}
