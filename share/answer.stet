// What a claimant or their helper sends back.

// `not_understood` goes with any question, and the rest only with one that asks for yes or no.
pub table Choice | label: Str {
  yes            | "Yes"
  no             | "No"
  not_sure       | "Not sure"
  not_understood | "I don't understand the question"
}

pub type AnswerText = Text where it.char_count() <= 5_000, "Keep this to 5,000 characters."

pub data Answer { choice: Choice? = none, text: AnswerText = "" }
