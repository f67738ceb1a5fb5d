// Where a claimant names their helper, and removes them.
import avatar { Avatar }
import widgets/dialog
import widgets/toasts
import ../../share/names { isolated }
import ../../src/helpers
import ../../src/preferences { NamedHelper }
import ./layout { Field }

pub view HelperCard(helper: NamedHelper?) {
  <section class="card stack" id="helper">
    <h2>"Would you like someone to help?"</h2>
    <p class="muted">
      "A helper sees your questions and past answers, and can reply for you. Their name goes on each reply that they send. They can't change your choices."
    </p>
    if helper is some(named) { <CurrentHelper helper={named}/> } else { <InviteForm/> }
  </section>
}

view InviteForm() {
  <form on.submit={await Server.helpers.invite(form)}>
    <Field label="Your helper's email" name="email" type="email" required autocomplete="off"/>
    <div><button>"Invite them"</button></div>
  </form>
}

view CurrentHelper(helper: NamedHelper) {
  action remove(removed: NamedHelper) {
    skip if running

    who = removed.name.map(it => isolated(it)) else "{removed.email}"
    detail = "They'll lose access straight away. Replies that they've sent will keep their name."
    if await dialog.confirm(
      "Remove {who}?",
      detail: detail,
      accept: "Remove",
      is_destructive: true,
    ) {
      await Server.helpers.remove(removed.email)
      toasts.show("{who} has no access to your questions.", kind: :success)
    }
  }

  <div class="row current-helper">
    if helper.name is some(name) {
      <Avatar name={name}/>
      <p><strong>{isolated(name)}</strong>" is your helper ({helper.email})."</p>
    } else {
      <p>"We're waiting for "<strong>"{helper.email}"</strong>" to accept."</p>
    }
    <button on.click={remove(helper)}>"Remove helper"</button>
  </div>
}
