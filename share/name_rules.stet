// What showing a name has to keep of it, for the claims in names.stet. None of this calls that
// code, so that one slip can't be in both.
import unicode

// Whether a name has no control character, and no more than four accents on any letter.
pub spec fn needs_no_cleaning(name: [Char]) -> Bool {
  first = name.first() else return true
  not is_control(first) and accents_at_start(name) <= 4 and needs_no_cleaning(name[1..])
}

// An invisible character between two accents leaves them on the same letter.
pub spec fn accents_at_start(chars: [Char]) -> Int {
  claim result >= 0

  first = chars.first() else return 0
  if is_accent(first) { return 1 + accents_at_start(chars[1..]) }
  if unicode.is_default_ignorable(first) { accents_at_start(chars[1..]) } else { 0 }
}

// A text's letters, digits and punctuation, in order: all but its spaces, controls and accents.
pub spec fn letters(text: Str) -> List<Char> {
  text.chars.remaining().filter(it => it != ' ' and not is_control(it) and not is_accent(it))
}

spec fn is_accent(char: Char) -> Bool {
  unicode.category(char) is :nonspacing_mark | :enclosing_mark
}

spec fn is_control(char: Char) -> Bool {
  char is '\u{202a}'..='\u{202e}' | '\u{2066}'..='\u{206f}' | '\u{fff9}'..='\u{fffb}'
    or unicode.category(char) is :control | :line_separator | :paragraph_separator
}

// The definitions above would be no use if they left out ordinary names.
pub proof fn plain_english_needs_no_cleaning(name: [Char]) {
  require name.all(it => it is ' '..='~')
  claim needs_no_cleaning(name) and accents_at_start(name) == 0

  if not name.is_empty() { plain_english_needs_no_cleaning(name[1..]) }
}
