// A rough guess at whether two questions ask the same thing. It's only ever a hint to a person.
import text_search

const common_words = """
  a about am an and any anyone are as at be been by can confirm could did do does each for from get
  give had has have how if in is it let many me much no not now of on or our please s say send so
  still t tell than that the their them there they this to us was we were what when where which who
  why will with would yes you your
  """

// More than half of the shorter question's keywords have to be in the other.
pub fn are_alike(first: Str, second: Str) -> Bool {
  (ours, theirs) = (keywords(first), keywords(second))
  shared = ours.count(word => theirs.has(word))
  shared * 2 > min(ours.size, theirs.size)
}

fn keywords(text: Str) -> List<Text> {
  var found = List<Text>()
  for word in without_punctuation(text_search.fold(text)).words() {
    if common_words.words().list().has(word) { continue }
    root = Text(word.strip_suffix("ing") else word.strip_suffix("s") else word)
    if not found.has(root) { found.push(root) }
  }

  found
}

fn without_punctuation(text: Str) -> Text {
  var plain = ""
  for char in text.chars {
    plain.push_char(if char is 'a'..='z' | '0'..='9' { char } else { ' ' })
  }

  plain
}

expect are_alike("How much rent do you pay?", "What's your RENT?")
expect are_alike("Are you paying rents?", "How much rent do you pay each month?")
expect not are_alike("How much rent do you pay?", "How much help do you need?")
expect not are_alike("What rent do you pay?", "Which account should we pay into?")
expect not are_alike("Can you walk to the shops alone?", "Which shops deliver your food?")
expect not are_alike("", "What's your rent?") and not are_alike("Do you?", "Do you?")
