// How the name of a person or a team is put on a screen. What's saved stays as it was typed.
import unicode
import ./name_rules { accents_at_start, letters, needs_no_cleaning }

// As in Unicode's advice on security (UTS 39). More would pile up over the lines above and below.
const most_marks_on_a_letter = 4

// Returns a name that can go among other words without changing how those are drawn.
pub fn isolated(name: Str) -> Text {
  // No name can override the direction of what follows it.
  claim not result.chars.any(it => it is '\u{202a}'..='\u{202e}')

  // Every name keeps its letters, and one that needs no cleaning is at most set apart.
  claim letters(result) == letters(name)
  claim if needs_no_cleaning(name.chars.remaining()) {
    result == name or result == "\u{2068}{name}\u{2069}"
  }

  plain = without_controls(name)
  if plain.chars.any(may_run_right_to_left) { "\u{2068}{plain}\u{2069}" } else { plain }
}

// An isolate isn't enough by itself, since a name could close it or start a new paragraph.
fn without_controls(name: Str) -> Text {
  claim not result.chars.any(it => it is '\u{202a}'..='\u{202e}' | '\u{2066}'..='\u{2069}')
  claim letters(result) == letters(name)
  claim if needs_no_cleaning(name.chars.remaining()) { result == name }

  var plain = "", marks = 0
  for char in name.chars {
    invariant letters(plain) + letters(_rest) == letters(name)
    invariant if needs_no_cleaning(name.chars.remaining()) {
      plain.bytes + _rest.bytes == name.bytes
        and needs_no_cleaning(_rest.chars.remaining())
        and marks + accents_at_start(_rest.chars.remaining()) <= 4
    }

    if is_control_of_later_text(char) { continue }
    match unicode.category(char) {
      :control | :line_separator | :paragraph_separator => plain.push(' ')
      :nonspacing_mark | :enclosing_mark => {
        marks += 1
        if marks <= most_marks_on_a_letter { plain.push_char(char) }
      }
      else => {
        if not unicode.is_default_ignorable(char) { marks = 0 }
        plain.push_char(char)
      }
    }
  }

  plain
}

// Embeddings, overrides and isolates, the old switches for shaping, and annotations. The joiners
// that Persian and Hindi names need aren't among them.
fn is_control_of_later_text(char: Char) -> Bool {
  char is '\u{202a}'..='\u{202e}' | '\u{2066}'..='\u{206f}' | '\u{fff9}'..='\u{fffb}'
}

// The right-to-left mark, and the ranges that Unicode keeps for such scripts.
fn may_run_right_to_left(char: Char) -> Bool {
  char is '\u{200f}' | '\u{590}'..='\u{8ff}' | '\u{fb1d}'..='\u{fdff}' | '\u{fe70}'..='\u{fefe}'
    | '\u{10800}'..='\u{10fff}' | '\u{1e800}'..='\u{1efff}'
}

test "an ordinary name is left as it is, and one that runs right to left is only set apart" {
  for name in ["Ann O'Lee-Ng", "Nguye\u{302}\u{303}n", "李明", "श्\u{200d}री", "བསྒྲུབས"] {
    expect isolated(name) == name
  }

  for name in ["ليلى", "علی\u{200c}رضا", "שָּׁרָה", "Ann ليلى"] {
    expect isolated(name) == "\u{2068}{name}\u{2069}"
  }
}

test "a name keeps all its letters, in order" (name: Text) {
  expect isolated(name).chars.list().filter(unicode.is_letter)
    == name.chars.list().filter(unicode.is_letter)
}

expect isolated("Ann\u{2029}Lee\u{2069}\u{202e}") == "Ann Lee"
expect isolated("A{"\u{301}\u{200d}".repeat(9)}").chars.list().count(it => it == '\u{301}') == 4
