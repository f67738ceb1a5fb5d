// When two things that people have typed or pasted count as the same.
import text_search
import unicode

// This is equal for texts that differ only in capitals, accents, spacing or invisible characters.
pub fn key(text: Str) -> Text { text_search.fold(visible_words(text, " ")) }

// A reference is kept in capitals and without spaces.
pub fn reference(text: Str) -> Text { unicode.nfc(unicode.upper(visible_words(text, ""))) }

fn visible_words(text: Str, separator: Str) -> Text {
  var visible = ""
  for char in text.chars {
    if not unicode.is_default_ignorable(char) { visible.push_char(char) }
  }

  unicode.words(visible).join(separator)
}
