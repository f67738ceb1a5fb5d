// How a question ended. Every screen that shows a reply draws it with this, so none leaves out who
// sent it.
import icons { Icon }
import ../../share/names { isolated }
import ../../src/history { Ending, ShownReply, ShownWithdrawal }
import ./parts { short_date }

pub view EndingView(ending: Ending, is_for_staff: Bool = false) {
  match ending {
    :replied(reply) => <ReplyView reply={reply}/>
    :withdrawn(withdrawal) if is_for_staff => <WithdrawalView withdrawal={withdrawal}/>
    :withdrawn(withdrawal) => {
      <p class="withdrawal">
        "The office withdrew this on {short_date(withdrawal.on)}. No reply is needed."
      </p>
    }
  }
}

view ReplyView(reply: ShownReply) {
  <div class="reply" class.unclear={reply.answer.choice is some(:not_understood)}>
    if reply.answer.choice is some(choice) { <p><strong>{choice.label}</strong></p> }
    if not reply.answer.text.is_blank() { <p class="typed">{reply.answer.text}</p> }
    for file in reply.files {
      <a
        class="attachment"
        href="/files/{file.line_id}/{file.number}/{file.place}"
        target="_blank"
        rel="external"
      >
        <Icon name={icons.paperclip}/>
        {file.name}
      </a>
    }
    <p class="signature">"Sent by {reply.signed} on {short_date(reply.on)}"</p>
  </div>
}

view WithdrawalView(withdrawal: ShownWithdrawal) {
  <p class="withdrawal">
    "Withdrawn by {isolated(withdrawal.by)} in {isolated(withdrawal.team)} on {short_date(withdrawal.on)}, "
    if withdrawal.repeat_of is some(number) {
      "as a repeat of question {number}."
    } else {
      "as no longer needed."
    }
  </p>
}
