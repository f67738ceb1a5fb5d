// One open question, as the claimant sees it.
import calls
import icons { Icon }
import widgets/toasts
import ../../share/names { isolated }
import ../../src/desk { Card, Desk }
import ../../src/more_time
import ../../src/question { Deadline }
import ./parts { day_in_words, time_left }
import ./read_aloud { ReadAloudButton }
import ./reply_form { ReplyForm }

pub view QuestionCard(desk: Desk, card: Card) {
  <article class="card question" aria-label={card.wording.text}>
    <div class="row">
      <p class="muted">"From {isolated(card.asker)} in {isolated(card.team)}"</p>
      <ReadAloudButton text={spoken(card)}/>
    </div>
    <h2 class="typed">{card.wording.text}</h2>
    if not card.wording.why.is_blank() {
      <p class="typed why"><strong>"Why we're asking: "</strong>{card.wording.why}</p>
    }
    if card.earlier_words is some(words) {
      <p class="muted earlier">"{asked_before} "<span class="typed">"“{words}”"</span></p>
    }
    <div class="reply-date" class.late={card.deadline.is_overdue}>
      <Icon name={icons.calendar}/>
      <p>{reply_date(card.deadline)}</p>
      if card.may_extend { <MoreTimeButton desk={desk} card={card}/> }
    </div>
    <ReplyForm desk={desk} card={card}/>
  </article>
}

view MoreTimeButton(desk: Desk, card: Card) {
  live decision = calls.deciding_on(card.deadline.reply_by)

  <button
    class="link"
    on.click={
      reply_by = await Server.more_time.add_week(desk.line_id, card.number, @decision.seen)
      toasts.show("That's fine. The reply date is now {day_in_words(reply_by)}.", kind: :success)
    }
  >
    "I need more time"
  </button>
}

const asked_before = "This is a clearer way of asking an earlier question, which was:"

fn spoken(card: Card) -> Text {
  earlier = card.earlier_words.map(it => "{asked_before} “{it}”") else ""
  "{card.wording.text} {card.wording.why} {earlier} {reply_date(card.deadline)}"
}

fn reply_date(deadline: Deadline) -> Text {
  day = day_in_words(deadline.reply_by)
  if deadline.is_overdue { return "The reply date was {day}. You can still answer." }
  "Please reply by {day} ({time_left(deadline)})."
}
