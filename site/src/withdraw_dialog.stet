// Asks why a question is being withdrawn.
import calls
import widgets/dialog
import widgets/toasts
import ../../share/wording { Gist }
import ../../src/board { Board, Entry }
import ../../src/withdrawing { Asked }

pub view WithdrawDialog(board: Board, entry: Entry, on.close) {
  live decision = calls.deciding_on(Asked { number: entry.number, wording: entry.wording })
  var repeat_of: Int? = none

  // The chosen one stays even if it's withdrawn, so that the reason can't change by itself.
  live others = (board.open + board.waiting + board.closed).filter(other => {
    other.number != entry.number and (other.can_stand_in or other.number == @repeat_of)
  })

  live original = calls.deciding_on(
    @others.first_where(it => it.number == @repeat_of).map(it => Gist(it.number, it.wording))
  )

  <dialog.Dialog aria-label="Withdraw a question" on.close={on.close()}>
    <h2>"Withdraw question {entry.number}?"</h2>
    <blockquote class="typed">{entry.wording.text}</blockquote>
    <form
      on.submit={
        await Server.withdrawing.withdraw(board.line_id, @decision.seen, @original.seen)
        toasts.show("The question is withdrawn.", kind: :success)
        await on.close()
      }
    >
      <label>
        "Reason"
        <select value={edit @repeat_of}>
          <option value="">"It's no longer needed"</option>
          for other in @others {
            <option value="{other.number}">
              "It repeats {other.number}: {other.wording.text}"
            </option>
          }
        </select>
      </label>
      if entry.stage is :open(_) {
        <p class="alert warning">"The claimant can see this one, and may have begun to answer."</p>
      }
      <footer>
        <button type="button" on.click={on.close()}>"Keep it"</button>
        <button class="danger">"Withdraw it"</button>
      </footer>
    </form>
  </dialog.Dialog>
}
