// Where a team changes its question, until that reaches the claimant.
import editing { Draft }
import widgets/dialog
import ../../src/asking
import ../../src/board { Entry }
import ./ask_form { WordingFields }

pub view RewordDialog(line_id: Text, entry: Entry, on.close) {
  var draft = Draft.of(entry.wording)

  <dialog.Dialog aria-label="Reword a question" on.close={on.close()}>
    <h2>"Reword question {entry.number}"</h2>
    <form
      edits={edit @draft}
      key={entry.number}
      on.submit={
        await Server.asking.reword(line_id, entry.number, form)
        on.close()
      }
    >
      <WordingFields wording={edit @draft}/>
      <footer>
        <button type="button" on.click={on.close()}>"Cancel"</button>
        <button class="primary">"Save wording"</button>
      </footer>
    </form>
  </dialog.Dialog>
}
