// The office's table of claimants, and the form that adds one.
import icons { Icon }
import router
import extra/data_table { DataTable }
import widgets/dialog
import ../../src/claimants
import ./layout { Field, Shell }

view ClaimantsScreen() at "/claimants" in Shell {
  live everyone = await Server.claimants.list()
  live columns = [data_table.column("name", "Name"), data_table.column("reference", "Reference")]
  live table = data_table.table(@everyone, claimant => claimant.id, @columns, default_sort: "name")
  var is_adding = false

  <title>"Claimants"</title>
  <header>
    <hgroup>
      <h1>"Claimants"</h1>
      <p>"Each has one line of questions, which every team shares."</p>
    </hgroup>
    <button class="primary" on.click={@is_adding = true}>
      <Icon name={icons.user_plus}/>
      "Add a claimant"
    </button>
  </header>
  <DataTable table={@table} label="Claimants" empty="There are no claimants yet.">
    view cell(claimant, field) {
      match field {
        "name" => <a class="row-link" href="/claimants/{claimant.id}">{claimant.name}</a>
        else => "{@table.cell_text(claimant, field)}"
      }
    }
  </DataTable>
  if @is_adding { <NewClaimantDialog on.close={@is_adding = false}/> }
}

view NewClaimantDialog(on.close) {
  <dialog.Dialog aria-label="New claimant" on.close={on.close()}>
    <h2>"New claimant"</h2>
    <form
      on.submit={
        id = await Server.claimants.add(form)
        router.push("/claimants/{id}")
      }
    >
      <Field label="Full name" name="name" required autocomplete="off" autofocus/>
      <Field label="Claim reference" name="reference" required autocomplete="off"/>
      <Field label="Email" name="email" type="email" required autocomplete="off"/>
      <p class="muted">
        "Check the address against their claim, since whoever owns it will get their questions. If it has no account yet, we'll email an invitation."
      </p>
      <footer>
        <button type="button" on.click={on.close()}>"Cancel"</button>
        <button class="primary">"Add claimant"</button>
      </footer>
    </form>
  </dialog.Dialog>
}
