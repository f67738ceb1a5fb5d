// Where staff write a question.
import editing { Draft }
import widgets/toasts
import ../../share/wording { Wording }
import ../../src/asking
import ../../src/board { Board }

pub view AskForm(board: Board) {
  var draft = Draft<Wording>.blank()

  <form
    class="card"
    aria-label="Ask a question"
    edits={edit @draft}
    key={board.line_id}
    on.submit={
      number = await Server.asking.ask(board.line_id, form)
      form.reset()
      toasts.show("Question {number} is added.", kind: :success)
    }
  >
    <h2>"Ask a question"</h2>
    <WordingFields wording={edit @draft}/>
    <p class="muted" id="forecast">{forecast(board)}</p>
    <button class="primary">"Add to the line"</button>
  </form>
}

fn forecast(board: Board) -> Text {
  limit = board.limit else return "It will wait until they've chosen their limit."
  if board.open.size < limit {
    return "They have room, so it will reach them straight away."
  }

  to_finish = board.open.size - limit + board.waiting.size + 1
  "It will reach them after {to_finish.with_noun("more reply", "more replies")}. Their time starts then."
}

pub view WordingFields(edit wording: Draft<Wording>) {
  <div>
    <label>
      "Question"
      <textarea value={edit @wording.text} required placeholder="Ask one thing, in plain words"/>
    </label>
  </div>
  <div><label>"Why we're asking (optional)" <textarea value={edit @wording.why}/></label></div>
  <div class="pair">
    <label>
      "Answer"
      <select value={edit @wording.kind}>
        <option value="in_words">"In their words"</option>
        <option value="yes_or_no">"Yes or no"</option>
      </select>
    </label>
    <div>
      <label>
        "Days to reply" <input inputmode="numeric" value={edit @wording.days} required/>
      </label>
    </div>
  </div>
}
