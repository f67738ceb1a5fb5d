// Where a member of staff says which team they're in.
import text_search
import widgets/combobox { Combobox }
import widgets/toasts
import ../../share/names { isolated }
import ../../src/teams

pub view TeamForm(current: Text?) {
  var typed: Text = current else ""
  live known = Server.teams.list()
  live matches = (@known else []).filter(team => text_search.contains(team, @typed))

  // allow(unchecked-edit): Nobody else can change this person's team.
  <form
    class="card reading"
    on.submit={
      await Server.teams.choose(form)
      toasts.show("Your team is saved.", kind: :success)
    }
  >
    <div>
      <label>
        "Your team"
        <Combobox
          name="team"
          required
          text={@typed}
          options={@matches}
          on.input={@typed = value}
          on.pick={@typed = value}
        >
          view row(team) { {isolated(team)} }
        </Combobox>
      </label>
    </div>
    <p class="muted">
      "Pick one or type a new one. Claimants see it on your questions, and you see the replies to that team."
    </p>
    <footer><button class="primary">"Save team"</button></footer>
  </form>
}
