import text_search
import ./guide { Episode }

// Finds the episodes whose line or title has these words in it.
pub fn find_episodes(guide: [Episode], typed: Str) -> List<Episode> {
  words = bare(typed)
  guide.filter(episode => bare(episode.line).contains(words) or bare(episode.title).contains(words))
}

// Nobody types a quotation with its capitals, commas and curly apostrophes just so.
fn bare(text: Str) -> Text {
  var letters = ""
  for char in text_search.fold(text).chars {
    if char is not '.' | ',' | '!' | '?' | '\'' | '’' | '"' | '“' | '”' { letters.push_char(char) }
  }

  letters.words().list().join(" ")
}
