// The staff's list of accounts. For anyone else the query is refused, and they get the error page.
import avatar { Avatar }
import widgets/menus { Menu, MenuItem }
import ../../src/account
import ../../src/people { Person }
import ../../src/roles { Role }
import ./desk_layout { DeskLayout }
import ./layout { Field }

view PeopleScreen() at "/desk/people" in DeskLayout {
  live everyone = await Server.people.list()
  live is_admin = await Server.account.is_admin()

  <title>"People"</title>
  <hgroup>
    <h1>"People"</h1>
    <p>
      "Scientists write answers. Duty officers also record the level, and admins give out roles."
    </p>
  </hgroup>
  <ul class="list">
    for person in @everyone { <PersonRow person={person} is_admin={@is_admin}/> }
  </ul>
  <h2>"Invite someone"</h2>
  <form
    class="card"
    on.submit={
      await Server.people.invite(form)
      form.reset()
    }
  >
    <Field label="Their name" name="name" required autocomplete="off"/>
    <Field label="Their email" name="email" type="email" required autocomplete="off"/>
    <label>
      "Their role"
      <select name="role">
        for role in Role.all.filter(it => @is_admin or it is :resident) key role {
          <option value={role}>{role.title}</option>
        }
      </select>
    </label>
    if @is_admin {
      <p class="muted">"An admin can demote or disable any other admin, including you."</p>
    }
    <button class="primary">"Invite"</button>
  </form>
}

view PersonRow(person: Person, is_admin: Bool) {
  <li tabindex="-1">
    <Avatar name={person.name}/>
    <div>{person.name} <small>{person.email}</small></div>
    if person.is_invited { <span class="badge">"Invited"</span> }
    if person.is_disabled { <span class="badge">"Disabled"</span> }
    <span class="badge" class.primary={person.role != :resident}>{person.role.title}</span>
    if person.may_change { <PersonMenu person={person} is_admin={is_admin}/> }
  </li>
}

view PersonMenu(person: Person, is_admin: Bool) {
  <Menu aria-label="Change {person.email}" class="small">
    view label() { "Change" }
    for role in Role.all.filter(it => is_admin and it != person.role) key role {
      <MenuItem on.click={await Server.people.set_role(person.id, role)}>
        "Make {role.title.lower_ascii()}"
      </MenuItem>
    }
    <MenuItem on.click={await Server.people.set_disabled(person.id, not person.is_disabled)}>
      if person.is_disabled { "Enable" } else { "Disable" }
    </MenuItem>
    if person.is_invited {
      <MenuItem on.click={await Server.people.withdraw(person.id)}>"Withdraw invitation"</MenuItem>
    }
  </Menu>
}
