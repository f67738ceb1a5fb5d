// Where a team puts a question another way, after "I don't understand this".
import editing { Draft }
import widgets/dialog
import widgets/toasts
import ../../share/names { isolated }
import ../../share/wording { Wording }
import ../../src/board { Board, Entry }
import ../../src/clarifying
import ./ask_form { forecast, WordingFields }
import ./ending_view { EndingView }

// This fetches the board, since the inbox doesn't know whether the claimant has room.
pub view AskAgainDialog(line_id: Text, number: Int, on.close) {
  live fetched = Server.board.get(line_id)

  board = @fetched else return
  entry = board.closed.first_where(it => it.number == number) else return

  <dialog.Dialog aria-label="Ask again" on.close={on.close()}>
    <h2>"Ask {isolated(board.details.name)} again"</h2>
    if entry.stage is :closed(ending) { <EndingView ending={ending} is_for_staff/> }
    <ClearerForm board={board} entry={entry} on.close={on.close()}/>
  </dialog.Dialog>
}

view ClearerForm(board: Board, entry: Entry, on.close) {
  var draft = Draft<Wording>.blank().preset((edit new) => new.set(entry.wording))

  <form
    edits={edit @draft}
    key={(board.line_id, entry.number)}
    on.submit={
      number = await Server.clarifying.ask_again(board.line_id, entry.number, form)
      toasts.show("It's asked again, as question {number}.", kind: :success)
      await on.close()
    }
  >
    <WordingFields wording={edit @draft}/>
    if entry.may_ask_again {
      <p class="muted forecast">"It goes ahead of anything in line. {forecast(board, ahead: 0)}"</p>
    }
    <footer>
      <button type="button" on.click={on.close()}>"Cancel"</button>
      <button class="primary">"Send the clearer question"</button>
    </footer>
  </form>
}
