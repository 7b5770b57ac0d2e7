// The organizers' list of accounts. For anyone else the query is refused.
import icons { Icon }
import extra/data_table { DataTable }
import widgets/dialog
import widgets/menus { Menu, MenuItem }
import ../../src/account
import ../../src/people { Person }
import ../../src/roles { Role }
import ./layout { Field, OrganizerDesk }
import ./parts { PlayerName }

view PeopleScreen() at "/organize/people" in OrganizerDesk {
  live everyone = await Server.people.list()
  live is_admin = await Server.account.is_admin()
  live columns = [
    data_table.column("tag.name", "Name", cell_class: "wrap", also_shows: ["tag.number"]),
    data_table.column("email", "Email"),
    data_table.column("role", "Role", filter: true),
    data_table.actions_column("Actions"),
  ]
  live table = data_table.table(@everyone, person => person.id, @columns, default_sort: "tag.name")

  <title>"People"</title>
  <div class="card table-card">
    <DataTable table={@table} label="Accounts">
      view cell(person, field) {
        match field {
          "tag.name" => <NameCell person={person}/>
          "actions" => if person.may_change { <PersonMenu person={person} is_admin={@is_admin}/> }
          else => "{@table.cell_text(person, field)}"
        }
      }
    </DataTable>
  </div>
  <h2>"Invite someone"</h2>
  <InviteForm is_admin={@is_admin}/>
}

view NameCell(person: Person) {
  <span><PlayerName tag={person.tag}/></span> " "
  if person.is_invited { <span class="badge">"Invited"</span> }
  if person.is_disabled { <span class="badge danger">"Disabled"</span> }
}

view PersonMenu(person: Person, is_admin: Bool) {
  action disable() {
    skip if running

    detail = "They'll be signed out, and their challenges and games will lapse."
    if await dialog.confirm(
      "Disable {person.tag.name}?",
      detail,
      accept: "Disable",
      is_destructive: true,
    ) {
      await Server.people.set_disabled(person.id, true)
    }
  }

  <Menu aria-label="Manage {person.email}" class="ghost icon">
    view label() { <Icon name={icons.ellipsis}/> }
    for role in Role.all.filter(it => is_admin and it != person.role) key role {
      <MenuItem on.click={await Server.people.set_role(person.id, role)}>
        "Make {role.name}"
      </MenuItem>
    }
    if person.is_disabled {
      <MenuItem on.click={await Server.people.set_disabled(person.id, false)}>
        "Enable account"
      </MenuItem>
    } else {
      <MenuItem on.click={disable()}>"Disable account"</MenuItem>
    }
    if person.is_invited {
      <MenuItem on.click={await Server.people.withdraw(person.id)}>"Withdraw invitation"</MenuItem>
    }
  </Menu>
}

view InviteForm(is_admin: Bool) {
  <form
    class="card short-form"
    on.submit={
      await Server.people.invite(form)
      form.reset()
    }
  >
    <Field label="Their name" name="name" required autocomplete="off"/>
    <Field label="Their email" name="email" type="email" required autocomplete="off"/>
    <label>
      "Their role"
      <select name="role">
        for role in Role.all.filter(it => is_admin or it is :attendee) key role {
          <option value={role}>{role.name}</option>
        }
      </select>
    </label>
    if is_admin {
      <p class="muted">"An admin can demote or disable any other admin, including you."</p>
    }
    <button class="primary">"Invite"</button>
  </form>
}
