// How a question ended. Every screen that shows a reply draws it with this, so none leaves out who
// sent it.
import ../../src/history { Ending, ShownReply }
import ./parts { short_date }

pub view EndingView(ending: Ending) {
  match ending {
    :replied(reply) => <ReplyView reply={reply}/>
  }
}

view ReplyView(reply: ShownReply) {
  <div class="reply" class.unclear={reply.answer.choice is some(:not_understood)}>
    if reply.answer.choice is some(choice) { <p><strong>{choice.label}</strong></p> }
    if not reply.answer.text.is_blank() { <p class="typed">{reply.answer.text}</p> }
    <p class="signature">"Sent by {reply.signed} on {short_date(reply.on)}"</p>
  </div>
}
