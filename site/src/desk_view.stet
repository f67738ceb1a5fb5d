// The questions that are in front of a claimant now.
import icons { Icon }
import ../../src/desk { Card, Desk }
import ./parts { Places }
import ./question_card { QuestionCard }

pub view DeskView(desk: Desk) {
  live limit = desk.limit else 1
  live in_front = min(@limit, desk.cards.size)

  <title>"Questions"</title>
  if desk.helper_signature is some(signature) {
    <p class="alert primary">
      <span>
        "You're helping "
        <strong>{desk.name}</strong>
        ". Each reply that you send is signed "
        <strong>{signature}</strong>"."
      </span>
    </p>
  }
  <hgroup>
    <h1>{headline(@in_front)}</h1>
    if desk.cards.size > @limit { <p id="folded">{folded_away(desk.cards[@limit..])}</p> }
    <p class="row" id="pace">
      <Places limit={@limit} filled={@in_front}/>
      if desk.helper_signature is none {
        <span>"You get {at_a_time(@limit)}. " <a href="/settings">"Change this"</a></span>
      } else {
        <span>"They've chosen {at_a_time(@limit)}."</span>
      }
    </p>
  </hgroup>
  if desk.cards.is_empty() {
    <div class="card all-done">
      <Icon name={icons.coffee}/>
      <p>"You're up to date. We'll send an email when there's a question."</p>
    </div>
  }

  // When a card that has the focus goes, this gets it, so a screen reader goes on to the next.
  <div class="questions" tabindex="-1">
    for card in desk.cards[..@in_front] { <QuestionCard desk={desk} card={card}/> }
  </div>
  if desk.cards.size > @limit { <BeyondLimit desk={desk} cards={desk.cards[@limit..]}/> }
  if desk.waiting_count is some(count) and count > 0 {
    <p class="alert" id="waiting-count">
      "{count.with_noun("more question is", "more questions are")} waiting in line. Nothing in line can be late."
    </p>
  }
}

// Questions that were already open when the limit was lowered. They keep their dates, so the
// soonest is named even while they're folded away.
view BeyondLimit(desk: Desk, cards: [Card]) {
  soonest = cards.first()?.deadline else return
  lead_in = if soonest.is_overdue { "earliest reply date was" } else { "next reply date is" }

  <details class="beyond-limit">
    <summary>
      "{cards.size} more arrived before the limit was lowered. The {lead_in} {parts.day_in_words(soonest.reply_by)}."
    </summary>
    <div class="stack">
      for card in cards { <QuestionCard desk={desk} card={card}/> }
    </div>
  </details>
}

table headline(count: Int) -> Text {
  0    => "Nothing to answer"
  1    => "One question to answer"
  else => "{count} questions to answer"
}

fn folded_away(cards: [Card]) -> Text {
  lateness: Text = match (cards.size, cards.count(card => card.deadline.is_overdue)) {
    (_, 0) => ""
    (1, _) => " It's late."
    (_, 1) => " One of them is late."
    (_, late) => " {late} of them are late."
  }

  "{cards.size.with_noun("more is", "more are")} folded away below.{lateness}"
}

pub fn at_a_time(limit: Int) -> Text {
  if limit == 1 { "one question at a time" } else { "up to {limit} questions at a time" }
}
