// Where an open question is answered.
import drafts
import editing { Draft }
import widgets/toasts
import ../../share/answer { Answer, AnswerText, Choice }
import ../../share/names { isolated }
import ../../src/desk { Card, Desk }
import ../../src/replies

// What the device keeps of a reply until it's sent. The files themselves last only as long as their
// field, so this just notes that some were chosen.
data HalfWritten { choice: Choice? = none, text: AnswerText = "", chosen: ChosenFiles? = none }

// `id` tells one choice of files from any other.
data ChosenFiles { id: Int, count: Int }

pub view ReplyForm(desk: Desk, card: Card) {
  var draft = Draft<HalfWritten>.blank()
  live is_unclear = @draft.choice.value() == some(Choice.not_understood)
  live is_yes_or_no = card.wording.kind is :yes_or_no
  live prompt = text_prompt(@is_unclear, @is_yes_or_no)

  fn send(reply: HalfWritten, files: List<File>) {
    answer = Answer { choice: reply.choice, text: reply.text }
    await Server.replies.send(desk.line_id, card.number, answer, files)
  }

  <form
    edits={edit @draft}
    key={card.number}
    on.submit={
      await send(form)
      form.reset()
      toasts.show("Thank you. Your reply has gone to {isolated(card.team)}.", kind: :success)
    }
  >
    if @is_unclear {
      <p class="alert">
        "That's fine. We'll send it back to {isolated(card.team)}, and ask them to put it another way."
      </p>
    } else if @is_yes_or_no {
      <fieldset class="tiles" aria-label="Your answer">
        for choice in [Choice.yes, Choice.no, Choice.not_sure] {
          <label>
            <input type="radio" value={choice.name} checked={edit @draft.choice}/>
            {choice.label}
          </label>
        }
      </fieldset>
    }
    <div><label>{@prompt} <textarea value={edit @draft.text}/></label></div>
    <FilesField chosen={edit @draft.chosen}/>
    <drafts.Autosave name="reply {card.number}"/>
    <div class="row">
      <button class="primary">
        if @is_unclear { "Send it back" } else { "Send reply" }
      </button>
      <button
        type="button"
        on.click={@draft.choice.set(if @is_unclear { none } else { some(Choice.not_understood) })}
      >
        if @is_unclear { "Answer it after all" } else { "I don't understand this" }
      </button>
    </div>
  </form>
}

view FilesField(edit chosen: Draft<ChosenFiles?>) {
  var in_field: ChosenFiles? = none
  var times_emptied = 0

  // A reply that's discarded, or goes to another tab, mustn't leave its files for the next one.
  task empty_field {
    run while @in_field is not none and @in_field != @chosen.value()

    @in_field = none
    @times_emptied += 1
  }

  <details class="attach">
    <summary>"Add a photo or a document"</summary>
    <label>
      "Up to 3 photos or PDFs, of 10 MB each"
      <input
        type="file"
        name="files"
        key={@times_emptied}
        multiple
        accept="image/jpeg,image/png,application/pdf"
        on.change={
          count = event.files.size
          @in_field = if count > 0 {
            ChosenFiles { id: Random.below(1 << 50), count }
          } else {
            none
          }
          @chosen.set(@in_field)
        }
      />
    </label>
  </details>
  if @in_field is none and @chosen.value() is some(missing) {
    <p class="alert warning" role="alert">{choose_again(missing.count)}</p>
  }
}

table choose_again(file_count: Int) -> Str {
  1    => "Your file is no longer attached. Choose it again under “Add a photo or a document”, or send your reply without it."
  else => "Your files are no longer attached. Choose them again under “Add a photo or a document”, or send your reply without them."
}

table text_prompt(is_unclear: Bool, is_yes_or_no: Bool) -> Str {
  true  | _     => "What's unclear? (optional)"
  false | true  => "Anything to add? (optional)"
  false | false => "Your answer"
}
