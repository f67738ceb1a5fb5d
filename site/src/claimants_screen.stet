// The office's table of claimants.
import icons { Icon }
import extra/data_table { DataTable }
import ../../src/claimants
import ./claimant_forms { NewClaimantDialog }
import ./layout { Shell }

view ClaimantsScreen() at "/claimants" in Shell {
  live everyone = await Server.claimants.list()
  live columns = [data_table.column("name", "Name"), data_table.column("reference", "Reference")]
  live table = data_table.table(@everyone, claimant => claimant.id, @columns, default_sort: "name")
  var is_adding = false

  <title>"Claimants"</title>
  <header>
    <hgroup>
      <h1>"Claimants"</h1>
      <p>"Each has one line of questions, which every team shares."</p>
    </hgroup>
    <button class="primary" on.click={@is_adding = true}>
      <Icon name={icons.user_plus}/>
      "Add a claimant"
    </button>
  </header>
  <DataTable table={@table} label="Claimants" empty="There are no claimants yet.">
    view cell(claimant, field) {
      match field {
        "name" => <a class="row-link" href="/claimants/{claimant.id}">{claimant.name}</a>
        else => "{@table.cell_text(claimant, field)}"
      }
    }
  </DataTable>
  if @is_adding { <NewClaimantDialog on.close={@is_adding = false}/> }
}
