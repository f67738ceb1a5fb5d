// Where an open question is answered.
import drafts
import editing { Draft }
import widgets/toasts
import ../../share/answer { Answer, Choice }
import ../../src/desk { Card, Desk }
import ../../src/replies

pub view ReplyForm(desk: Desk, card: Card) {
  var draft = Draft<Answer>.blank()
  live is_unclear = @draft.choice.value() == some(Choice.not_understood)
  live is_yes_or_no = card.wording.kind is :yes_or_no
  live prompt = text_prompt(@is_unclear, @is_yes_or_no)

  <form
    edits={edit @draft}
    key={card.number}
    on.submit={
      await Server.replies.send(desk.line_id, card.number, form)
      form.reset()
      toasts.show("Thank you. Your reply has gone to {card.team}.", kind: :success)
    }
  >
    if @is_unclear {
      <p class="alert">
        "That's fine. We'll send it back to {card.team}, and ask them to put it another way."
      </p>
    } else if @is_yes_or_no {
      <fieldset class="tiles" aria-label="Your answer">
        for choice in [Choice.yes, Choice.no, Choice.not_sure] {
          <label>
            <input type="radio" value={choice.name} checked={edit @draft.choice}/>
            {choice.label}
          </label>
        }
      </fieldset>
    }
    <div><label>{@prompt} <textarea value={edit @draft.text}/></label></div>
    <details class="attach">
      <summary>"Add a photo or a document"</summary>
      <label>
        "Up to 3 photos or PDFs, of 10 MB each"
        <input type="file" name="files" multiple accept="image/jpeg,image/png,application/pdf"/>
      </label>
    </details>
    <drafts.Autosave name="reply {card.number}"/>
    <div class="row">
      <button class="primary">
        if @is_unclear { "Send it back" } else { "Send reply" }
      </button>
      <button
        type="button"
        on.click={@draft.choice.set(if @is_unclear { none } else { some(Choice.not_understood) })}
      >
        if @is_unclear { "Answer it after all" } else { "I don't understand this" }
      </button>
    </div>
  </form>
}

table text_prompt(is_unclear: Bool, is_yes_or_no: Bool) -> Str {
  true  | _     => "What's unclear? (optional)"
  false | true  => "Anything to add? (optional)"
  false | false => "Your answer"
}
