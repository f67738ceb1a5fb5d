// The staff's table of accounts. For anyone else the query is refused, and they get the error page.
import extra/data_table { DataTable }
import ../../share/names { isolated }
import ../../src/account
import ../../src/people { Account }
import ../../src/roles { Role }
import ./layout { Field, Shell }

view PeopleScreen() at "/people" in Shell {
  live everyone = await Server.people.list()
  live me = await Server.account.me()
  live columns = [
    data_table.column("name", "Name", also_shows: ["email"]),
    data_table.column("role", "Role", filter: true),
    data_table.column("change", "Change", has_data: false),
  ]

  live table = data_table.table(@everyone, person => person.id, @columns, default_sort: "name")

  <title>"People"</title>
  <hgroup>
    <h1>"People"</h1>
    <p>"Everyone who can sign in. Claimants and helpers have the role of member."</p>
  </hgroup>
  <div class="with-aside">
    <DataTable table={@table} label="Accounts">
      view cell(person, field) {
        match field {
          "name" => <div>
            {isolated(person.name)}<br/><small class="muted">{person.email}</small>
          </div>
          "role" => <RoleCell person={person}/>
          else => if person.may_change { <Changes person={person} is_admin={@me.is_admin}/> }
        }
      }
    </DataTable>
    <NewAccountForm is_admin={@me.is_admin}/>
  </div>
}

view RoleCell(person: Account) {
  <div class="row">
    {person.role.name}
    if person.needs_password { <span class="badge">"Invited"</span> }
    if person.is_disabled { <span class="badge danger">"Disabled"</span> }
  </div>
}

view Changes(person: Account, is_admin: Bool) {
  live verb = if person.is_disabled { "Enable" } else { "Disable" }

  <div class="row">
    for role in Role.all.filter(it => is_admin and it != person.role) key role {
      <button
        class="small"
        aria-label="Make {person.email} {role.name}"
        on.click={await Server.people.set_role(person.id, role)}
      >
        "Make {role.name}"
      </button>
    }
    <button
      class="small"
      aria-label="{@verb} {person.email}"
      on.click={await Server.people.set_disabled(person.id, not person.is_disabled)}
    >
      {@verb}
    </button>
    if person.needs_password {
      <button
        class="small"
        aria-label="Delete {person.email}"
        on.click={await Server.people.delete_account(person.id)}
      >
        "Delete"
      </button>
    }
  </div>
}

view NewAccountForm(is_admin: Bool) {
  <form
    class="card"
    on.submit={
      await Server.people.create_account(form)
      form.reset()
    }
  >
    <h2>"Invite someone"</h2>
    <p class="muted">"This only makes an account. Add a claimant under Claimants."</p>
    <Field label="Their name" name="name" required autocomplete="off"/>
    <Field label="Their email" name="email" type="email" required autocomplete="off"/>
    <label>
      "Their role"
      <select name="role">
        for role in Role.all.filter(it => is_admin or it is :member) key role {
          <option value={role}>{role.name}</option>
        }
      </select>
    </label>
    if is_admin {
      <p class="muted">"An admin can demote or disable any other admin, including you."</p>
    }
    <button class="primary">"Invite"</button>
  </form>
}
