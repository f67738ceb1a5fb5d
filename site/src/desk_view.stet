// The questions that are in front of a claimant now.
import icons { Icon }
import ../../share/names { isolated }
import ../../src/breaks { ShownBreak }
import ../../src/desk { Card, Desk }
import ./break_controls { BreakButtons, BreakDialog }
import ./parts { day_in_words, Places }
import ./question_card { QuestionCard }

pub view DeskView(desk: Desk) {
  <title>"Questions"</title>
  if desk.on_break is some(taken) {
    <OnBreak desk={desk} taken={taken}/>
  } else {
    <Questions desk={desk}/>
  }
}

view OnBreak(desk: Desk, taken: ShownBreak) {
  <hgroup>
    <h1>"On a break, back on {day_in_words(taken.back_on)}"</h1>
    <p id="started-by">"{taken.started_by} started it."</p>
  </hgroup>
  <HelpingBanner desk={desk}/>
  <div class="card all-done">
    <Icon name={icons.coffee}/>
    <p>"No new questions or emails about them will come before then, and nothing can be late."</p>
    <div class="row"><BreakButtons line_id={desk.line_id} taken={taken}/></div>
  </div>
  <Folded
    desk={desk}
    cards={desk.cards}
    why="{desk.cards.size.with_noun("open question", "open questions")} can wait until after the break."
  />
  <WaitingCount desk={desk}/>
}

view Questions(desk: Desk) {
  live limit = desk.limit else 1
  live in_front = min(@limit, desk.cards.size)

  <HelpingBanner desk={desk}/>
  <hgroup>
    <h1>{headline(@in_front)}</h1>
    if desk.cards.size > @limit {
      <p id="folded-count">{folded_away(desk.cards[@limit..])}</p>
    }
    <p class="row" id="pace">
      <Places limit={@limit} filled={@in_front}/>
      if desk.helper_signature is none {
        <span>"You get {at_a_time(@limit)}. " <a href="/settings">"Change this"</a></span>
      } else {
        <span>"They've chosen {at_a_time(@limit)}."</span>
      }
    </p>
  </hgroup>
  if desk.cards.is_empty() {
    <div class="card all-done">
      <Icon name={icons.coffee}/>
      <p>"You're up to date. We'll send an email when there's a question."</p>
    </div>
  }

  // When a card that has the focus goes, this gets it, so a screen reader goes on to the next.
  <div class="questions" tabindex="-1">
    for card in desk.cards[..@in_front] { <QuestionCard desk={desk} card={card}/> }
  </div>
  <Folded
    desk={desk}
    cards={desk.cards[@in_front..]}
    why="{desk.cards.size - @in_front} more arrived before the limit was lowered."
  />
  <WaitingCount desk={desk}/>
  <BreakOffer desk={desk}/>
}

view HelpingBanner(desk: Desk) {
  signature = desk.helper_signature else return

  <p class="alert primary">
    <span>
      "You're helping "
      <strong>{isolated(desk.name)}</strong>
      ". Each reply that you send is signed "
      <strong>{signature}</strong>"."
    </span>
  </p>
}

view WaitingCount(desk: Desk) {
  if desk.waiting_count is some(count) and count > 0 {
    <p class="alert" id="waiting-count">
      "{count.with_noun("more question is", "more questions are")} waiting in line. Nothing in line can be late."
    </p>
  }
}

view BreakOffer(desk: Desk) {
  var is_choosing = false

  <div class="row break-offer">
    <p class="muted">"If now isn't a good time, the questions can wait. We won't ask why."</p>
    <button on.click={@is_choosing = true}><Icon name={icons.coffee}/>"Take a break"</button>
  </div>
  if @is_choosing {
    <BreakDialog line_id={desk.line_id} is_new on.close={@is_choosing = false}/>
  }
}

// Open questions that are out of sight still have their dates, so the soonest is named.
view Folded(desk: Desk, cards: [Card], why: Str) {
  soonest = cards.first()?.deadline else return
  lead_in = if soonest.is_overdue { "earliest reply date was" } else { "next reply date is" }

  <details class="folded">
    <summary>"{why} The {lead_in} {day_in_words(soonest.reply_by)}."</summary>
    <div class="stack">
      for card in cards { <QuestionCard desk={desk} card={card}/> }
    </div>
  </details>
}

table headline(count: Int) -> Text {
  0    => "Nothing to answer"
  1    => "One question to answer"
  else => "{count} questions to answer"
}

fn folded_away(cards: [Card]) -> Text {
  lateness: Text = match (cards.size, cards.count(card => card.deadline.is_overdue)) {
    (_, 0) => ""
    (1, _) => " It's late."
    (_, 1) => " One of them is late."
    (_, late) => " {late} of them are late."
  }

  "{cards.size.with_noun("more is", "more are")} folded away below.{lateness}"
}

pub fn at_a_time(limit: Int) -> Text {
  if limit == 1 { "one question at a time" } else { "up to {limit} questions at a time" }
}
