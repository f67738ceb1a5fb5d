// One open question, as the claimant sees it.
import icons { Icon }
import ../../src/desk { Card, Desk }
import ../../src/question { Deadline }
import ./parts { day_in_words, time_left }
import ./reply_form { ReplyForm }

pub view QuestionCard(desk: Desk, card: Card) {
  <article class="card question" aria-label={card.wording.text}>
    <p class="muted">"From {card.asker} in {card.team}"</p>
    <h2>{card.wording.text}</h2>
    if not card.wording.why.is_blank() {
      <p class="typed why"><strong>"Why we're asking: "</strong>{card.wording.why}</p>
    }
    <div class="reply-date" class.late={card.deadline.is_overdue}>
      <Icon name={icons.calendar}/>
      <p>{reply_date(card.deadline)}</p>
    </div>
    <ReplyForm desk={desk} card={card}/>
  </article>
}

fn reply_date(deadline: Deadline) -> Text {
  day = day_in_words(deadline.reply_by)
  if deadline.is_overdue { return "The reply date was {day}. You can still answer." }
  "Please reply by {day} ({time_left(deadline)})."
}
