// Where a claimant chooses how their questions come.
import widgets/toasts
import ../../share/limits { highest_limit }
import ../../share/names { isolated }
import ../../src/preferences
import ./desk_view { at_a_time }
import ./helper_card { HelperCard }
import ./layout { Shell }

// A claimant's first screen, until they've chosen a limit.
pub view Welcome(name: Str) {
  <hgroup>
    <h1>"Welcome, {isolated(name)}"</h1>
    <p>"This is where the benefits office asks you about your claim, at your pace."</p>
  </hgroup>
  <ol class="promises">
    <li>"Every team puts its questions in one line."</li>
    <li>"You only see as many as you choose. Answering one brings up the next."</li>
    <li>"Your time to reply starts when a question reaches you, and never before."</li>
  </ol>
  <LimitForm limit={1} button="Start"/>
}

view SettingsScreen() at "/settings" in Shell {
  live saved = await Server.preferences.get()
  live shows_count =
    Server.preferences.show_count.pending.last()?.args.is_shown else @saved.shows_count

  <title>"Your choices"</title>
  <h1>"Your choices"</h1>
  <LimitForm limit={@saved.limit else 1} button="Save limit"/>
  <HelperCard helper={@saved.helper}/>
  <section class="card stack">
    <h2>"Do you want to know what's ahead?"</h2>
    <p class="muted">"Some people like to know. Others would rather not."</p>
    <label>
      <input
        type="checkbox"
        role="switch"
        checked={@shows_count}
        on.change={Server.preferences.show_count(checked)}
      />
      "Show how many questions are waiting"
    </label>
  </section>
}

view LimitForm(limit: Int, button: Str) {
  action save(chosen: limits.Limit) {
    skip if running

    await Server.preferences.set_limit(chosen)
    toasts.show("You'll get {at_a_time(chosen)}.", kind: :success)
  }

  // allow(unchecked-edit): Nobody else can change this person's limit.
  <form class="card" on.submit={save(form)}>
    <h2 id="limit-question">"How many questions can you manage at once?"</h2>
    <fieldset class="tiles" name="chosen" aria-labelledby="limit-question">
      for choice in 1..=highest_limit {
        <label>
          <input type="radio" name="chosen" value="{choice}" checked={choice == limit}/>"{choice}"
        </label>
      }
    </fieldset>
    <p class="muted">
      "You can change this at any time. Questions that have already reached you keep their reply dates."
    </p>
    <div><button class="primary">{button}</button></div>
  </form>
}
