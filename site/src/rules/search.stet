import text_search
import unicode
import ./guide { Episode }

// Finds the episodes whose line or title has these words in it.
pub fn find_episodes(guide: [Episode], typed: Str) -> List<Episode> {
  words = bare(typed)
  guide.filter(episode => bare(episode.line).contains(words) or bare(episode.title).contains(words))
}

// Nobody types a quotation with its capitals and punctuation just so.
fn bare(text: Str) -> Text {
  var letters = ""
  for char in text_search.fold(text).chars {
    // An apostrophe is inside a word, however it's typed, and any other mark is between two.
    if char is '\'' | '’' | '`' | '´' { continue }
    letters.push_char(if unicode.is_punctuation_or_symbol(char) { ' ' } else { char })
  }

  letters.words().list().join(" ")
}
