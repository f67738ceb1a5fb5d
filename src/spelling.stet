// What can be seen of things that people have typed or pasted, and when two count as the same.
import text_search
import unicode

// This is equal for texts that differ only in capitals, accents, invisible characters or the size
// of a gap between words. Whether there's a gap still counts, so "Rent ?" isn't "Rent?".
pub fn key(text: Str) -> Text { text_search.fold(visible_words(text, " ")) }

// A reference is kept in capitals and without spaces.
pub fn reference(text: Str) -> Text { unicode.nfc(unicode.upper(visible_words(text, ""))) }

// Unicode counts the Hangul fillers as letters, and two blank hieroglyphs, which it doesn't mark.
pub fn has_visible_letter(text: Str) -> Bool {
  text.chars.any(char => {
    unicode.is_letter(char)
      and not unicode.is_default_ignorable(char)
      and char is not '\u{13441}' | '\u{13442}'
  })
}

fn visible_words(text: Str, separator: Str) -> Text {
  var visible = ""
  for char in text.chars {
    if not unicode.is_default_ignorable(char) { visible.push_char(char) }
  }

  unicode.words(visible).join(separator)
}
