// Where staff write a question.
import editing { Draft }
import widgets/toasts
import ../../share/wording { Wording }
import ../../src/asking
import ../../src/board { Board }
import ./ending_view { EndingView }
import ./entry_card { NeedTooButton }
import ./likeness
import ./parts { TeamBadge }

pub view AskForm(board: Board) {
  var draft = Draft<Wording>.blank()

  <form
    class="card"
    aria-label="Ask a question"
    edits={edit @draft}
    key={board.line_id}
    on.submit={
      number = await Server.asking.ask(board.line_id, form)
      form.reset()
      toasts.show("Question {number} is added.", kind: :success)
    }
  >
    <h2>"Ask a question"</h2>
    <WordingFields wording={edit @draft}>
      <SimilarQuestions board={board} typed={@draft.text.text()}/>
    </WordingFields>
    <p class="muted" id="forecast">{forecast(board, ahead: board.waiting.size)}</p>
    <button class="primary">"Add to the line"</button>
  </form>
}

view SimilarQuestions(board: Board, typed: Str) {
  live similar = (board.open + board.waiting + board.closed).filter(entry => {
    entry.can_stand_in and likeness.are_alike(typed, entry.wording.text)
  })

  <div class="similar" role="status">
    if not @similar.is_empty() { <h3>"Has this been asked already?"</h3> }
    for entry in @similar[..min(3, @similar.size)] {
      <div class="similar-question">
        <p class="typed"><strong>{entry.wording.text}</strong></p>
        <p class="byline"><TeamBadge team={entry.team}/>"Question {entry.number}"</p>
        if entry.stage is :closed(ending) {
          <EndingView ending={ending} is_for_staff/>
        } else {
          <NeedTooButton board={board} entry={entry}/>
        }
      </div>
    }
  </div>
}

// When a question will reach the claimant, if it joins the line with this many ahead of it.
pub fn forecast(board: Board, ahead: Int) -> Text {
  if board.on_break is not none { return "It will wait while they're on a break." }
  match board.readiness {
    :disabled => "It will wait while their account is disabled."
    :link_expired | :not_started => "It will wait until they've chosen their limit."
    :at_limit(replies_needed) => {
      replies = (replies_needed + ahead).with_noun("more reply", "more replies")
      "It will reach them after {replies}. Their time starts then."
    }
    :has_room => "They have room, so it will reach them straight away."
  }
}

// `children` go just below the question itself.
pub view WordingFields(edit wording: Draft<Wording>, children: view()) {
  <div>
    <label>
      "Question"
      <textarea value={edit @wording.text} required placeholder="Ask one thing, in plain words"/>
    </label>
  </div>
  children()
  <div><label>"Why we're asking (optional)" <textarea value={edit @wording.why}/></label></div>
  <div class="pair">
    <label>
      "Answer"
      <select value={edit @wording.kind}>
        <option value="in_words">"In their words"</option>
        <option value="yes_or_no">"Yes or no"</option>
      </select>
    </label>
    <div>
      <label>
        "Days to reply" <input inputmode="numeric" value={edit @wording.days} required/>
      </label>
    </div>
  </div>
}
