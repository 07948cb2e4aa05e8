// The staff's list of accounts. For anyone else the query is refused, and they get the error page.
import fields
import extra/data_table { DataTable }
import widgets/menus { Menu, MenuItem }
import ../../src/account
import ../../src/people { Person }
import ../../src/roles { Role }
import ./desk_layout { DeskLayout }
import ./layout { Field }

data Row { person: Person, role: Text }

Row is fields.Fields

// With `account_id`, it shows just that one.
view PeopleScreen(account_id: Text? = none) at "/desk/people" in DeskLayout {
  live everyone = await Server.people.list()
  live is_admin = await Server.account.is_admin()
  live shown = @everyone.filter(person => account_id is none or account_id == person.id)

  <title>"People"</title>
  <hgroup>
    <h1>"People"</h1>
    <p>
      "Scientists write answers. Duty officers also record the level, and admins give out roles."
    </p>
  </hgroup>
  <PeopleTable shown={@shown} is_admin={@is_admin}/>
  if account_id is not none { <p><a href="/desk/people">"Show everyone"</a></p> }
  <h2>"Invite someone"</h2>
  <InviteForm is_admin={@is_admin}/>
}

view InviteForm(is_admin: Bool) {
  <form
    class="card"
    on.submit={
      await Server.people.invite(form)
      form.reset()
    }
  >
    <Field label="Their name" name="name" required autocomplete="off"/>
    <Field label="Their email" name="email" type="email" required autocomplete="off"/>
    <label>
      "Their role"
      <select name="role">
        for role in Role.all.filter(it => is_admin or it is :resident) key role {
          <option value={role}>{role.title}</option>
        }
      </select>
    </label>
    if is_admin {
      <p class="muted">"An admin can demote or disable any other admin, including you."</p>
    }
    <button class="primary">"Invite"</button>
  </form>
}

view PeopleTable(shown: [Person], is_admin: Bool) {
  live rows =
    shown.sorted_by(it => -Int(it.role)).map(person => Row { person, role: person.role.title })
  live columns = [
    data_table.column("person.name", "Name", cell_class: "wrap"),
    data_table.column("person.email", "Email"),
    data_table.column("role", "Role", filter: true),
    data_table.actions_column("Actions", width: 96),
  ]
  live table = data_table.table(@rows, row => row.person.id, @columns)

  <DataTable table={@table} label="Accounts">
    view cell(row, field) {
      if field != "actions" { "{@table.cell_text(row, field)} " }
      if field == "role" and row.person.is_invited { <span class="badge">"Invited"</span> }
      if field == "role" and row.person.is_disabled { <span class="badge">"Disabled"</span> }
      if field == "actions" and row.person.may_change {
        <PersonMenu person={row.person} is_admin={is_admin}/>
      }
    }
  </DataTable>
}

view PersonMenu(person: Person, is_admin: Bool) {
  <Menu aria-label="Change {person.email}" class="small">
    view label() { "Change" }
    for role in Role.all.filter(it => is_admin and it != person.role) key role {
      <MenuItem on.click={await Server.people.set_role(person.id, role)}>
        "Make {role.title.lower_ascii()}"
      </MenuItem>
    }
    <MenuItem on.click={await Server.people.set_disabled(person.id, not person.is_disabled)}>
      if person.is_disabled { "Enable" } else { "Disable" }
    </MenuItem>
    if person.is_invited {
      <MenuItem on.click={await Server.people.withdraw(person.id)}>"Withdraw invitation"</MenuItem>
    }
  </Menu>
}
