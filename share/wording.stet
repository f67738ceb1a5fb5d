// What staff write when they ask a question. A form shows the message that follows each `where`.

pub type QuestionText = Text
  where not it.is_blank() and it.char_count() <= 300, "Ask one thing, in up to 300 characters."

pub type Explanation = Text where it.char_count() <= 600, "Keep this to 600 characters."

pub type DaysToReply = Int where 7 <= it <= 28, "Give them from 7 to 28 days."

pub type AnswerKind = in_words | yes_or_no

// `why` tells the claimant what the answer is for. `days` are counted from when it reaches them.
pub data Wording {
  text: QuestionText,
  why: Explanation = "",
  kind: AnswerKind = :in_words,
  days: DaysToReply = 14,
}

// The parts of a question that its answer depends on, and so what another team relies on.
pub data Gist { number: Int, text: QuestionText, kind: AnswerKind }

pub fn Gist.new(number: Int, wording: Wording) -> Gist {
  Gist { number, text: wording.text, kind: wording.kind }
}
