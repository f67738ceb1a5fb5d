// The office's table of claimants.
import icons { Icon }
import extra/data_table { DataTable, FilterOption }
import ../../share/names { isolated }
import ../../src/claimants { Status }
import ./claimant_forms { NewClaimantDialog }
import ./layout { Shell }
import ./parts { short_date }

view ClaimantsScreen() at "/claimants" in Shell {
  live everyone = await Server.claimants.list()
  live columns = [
    data_table.column("name", "Name"),
    data_table.column("reference", "Reference"),
    data_table.column("status", "Status", options: Status.all.map(it => FilterOption {
      value: it.name,
      label: it.label,
    })),
    data_table.column("open_count", "Open"),
    data_table.column("waiting_count", "Waiting"),
    data_table.column("next_reply_by", "Next reply date"),
    data_table.column("helper", "Helper"),
  ]

  live table = data_table.table(@everyone, claimant => claimant.id, @columns, default_sort: "name")
  var is_adding = false

  <title>"Claimants"</title>
  <header>
    <hgroup>
      <h1>"Claimants"</h1>
      <p>"Each has one line of questions, which every team shares."</p>
    </hgroup>
    <button class="primary" on.click={@is_adding = true}>
      <Icon name={icons.user_plus}/>
      "Add a claimant"
    </button>
  </header>
  <DataTable table={@table} label="Claimants" empty="There are no claimants yet.">
    view cell(claimant, field) {
      match field {
        "name" => <a class="row-link" href="/claimants/{claimant.id}">{isolated(claimant.name)}</a>
        "status" => <div class="row">
          <StatusBadge status={claimant.status}/>
          if claimant.back_on is some(day) {
            <span class="back-on">"back on {short_date(day)}"</span>
          }
          if claimant.is_disabled and claimant.status is not :disabled {
            <StatusBadge status={:disabled}/>
          }
        </div>
        "open_count" => if claimant.limit is some(limit) {
          {open_in_words(claimant.open_count, limit)}
        }
        "next_reply_by" => if claimant.next_reply_by is some(day) { {short_date(day)} }
        "helper" => if claimant.helper is some(name) { {isolated(name)} }
        else => "{@table.cell_text(claimant, field)}"
      }
    }
  </DataTable>
  if @is_adding { <NewClaimantDialog on.close={@is_adding = false}/> }
}

// Someone who has lowered their limit can have more open than that.
fn open_in_words(count: Int, limit: Int) -> Text {
  if count > limit { "{count} (limit {limit})" } else { "{count} of {limit}" }
}

view StatusBadge(status: Status) { <span class="badge {tone(status)}">{status.label}</span> }

table tone(status: Status) -> Literal {
  :overdue     => "danger"
  :on_break    => "primary"
  :disabled    => "danger"
  :at_limit    => "warning"
  :has_room    => "success"
  :not_started => ""
  :expired     => "danger"
}
