// The dialogs in which staff add a claimant, and correct their details.
import editing { Draft }
import router
import widgets/dialog
import ../../src/board { Board }
import ../../src/line { Details }
import ../../src/onboarding
import ./layout { Field }

pub view NewClaimantDialog(on.close) {
  var draft = Draft<Details>.blank()

  <dialog.Dialog aria-label="New claimant" on.close={on.close()}>
    <h2>"New claimant"</h2>
    <form
      edits={edit @draft}
      key={1}
      on.submit={
        id = await Server.onboarding.add(form)
        router.push("/claimants/{id}")
      }
    >
      <DetailsFields details={edit @draft} has_started={false}/>
      <footer>
        <button type="button" on.click={on.close()}>"Cancel"</button>
        <button class="primary">"Add claimant"</button>
      </footer>
    </form>
  </dialog.Dialog>
}

pub view CorrectionDialog(board: Board, on.close) {
  var draft = Draft.of(board.details)

  <dialog.Dialog aria-label="Claimant's details" on.close={on.close()}>
    <h2>"Claimant's details"</h2>
    <form
      edits={edit @draft}
      key={board.line_id}
      on.submit={
        await Server.onboarding.correct(board.line_id, form)
        on.close()
      }
    >
      <DetailsFields details={edit @draft} has_started={board.limit is not none}/>
      <footer>
        <button type="button" on.click={on.close()}>"Cancel"</button>
        <button class="primary">"Save details"</button>
      </footer>
    </form>
  </dialog.Dialog>
}

view DetailsFields(edit details: Draft<Details>, has_started: Bool) {
  <Field label="Full name" value={edit @details.name} required autocomplete="off" autofocus/>
  <Field label="Claim reference" value={edit @details.reference} required autocomplete="off"/>
  <Field label="Email" type="email" value={edit @details.email} required readonly={has_started}/>
  <p class="muted">
    if has_started {
      "They've started, so their address can't be changed."
    } else {
      "Check the address against their claim, since whoever owns it will get their questions. They're emailed to get started. If they can't sign in yet, each save sends a new invitation."
    }
  </p>
}
