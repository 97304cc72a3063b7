// The planner's list of people, with their desks and accounts.
import avatar { Avatar }
import icons { Icon }
import extra/data_table { DataTable }
import widgets/dialog
import widgets/menus { Menu, MenuItem }
import ../../src/account
import ../../src/desks { ListedDesk }
import ../../src/people { Account, Person }
import ../../src/roles { Role }
import ./layout { Shell }
import ./new_person { NewPersonDialog }

view PeopleScreen() at "/people" in Shell {
  live everyone = await Server.people.list()
  live all_desks = await Server.desks.list()
  live me = await Server.account.me()
  live columns = [
    data_table.column("name", "Name", also_shows: ["email"]),
    data_table.column("desk_name", "Desk", filter: true),
    data_table.column("role", "Role"),
    data_table.column("account", "Account"),
    data_table.actions_column("Actions"),
  ]
  live table = data_table.table(@everyone, person => person.id, @columns, default_sort: "name")
  var is_adding = false

  <title>"People"</title>
  <header>
    <hgroup>
      <h1>"People"</h1>
      <p>"Staff can join by themselves, and can ask for breaks once you give them a desk."</p>
    </hgroup>
    <button class="primary" on.click={@is_adding = true}>
      <Icon name={icons.plus}/>"Add someone"
    </button>
  </header>
  <DataTable table={@table} label="People">
    view cell(person, field) {
      match field {
        "name" => <NameCell person={person}/>
        "desk_name" => <DeskChoice person={person} all_desks={@all_desks}/>
        "role" => "{person.role.label}"
        "account" => <span class="status" class.success={person.account is :active}>
          {person.account.label}
        </span>
        else => if person.may_change { <AccountMenu person={person} is_admin={@me.is_admin}/> }
      }
    }
  </DataTable>
  if @is_adding {
    <NewPersonDialog all_desks={@all_desks} is_admin={@me.is_admin} on.close={@is_adding = false}/>
  }
}

view NameCell(person: Person) {
  <div class="person">
    <Avatar name={person.name}/>
    <div><b>{person.name}</b><small class="muted">{person.email}</small></div>
  </div>
}

view DeskChoice(person: Person, all_desks: List<ListedDesk>) {
  <menus.Select
    aria-label="Desk of {person.name}"
    class="desk-choice"
    disabled={person.account is :disabled}
  >
    view label() {
      <span class.muted={person.desk_id is none}>{person.desk_name}</span>
    }
    for desk in all_desks {
      <menus.Option
        selected={person.desk_id == desk.id}
        on.click={await Server.people.set_desk(person.id, desk.id)}
      >
        {desk.details.name}
      </menus.Option>
    }
    <menus.Option
      selected={person.desk_id is none}
      on.click={await Server.people.set_desk(person.id, none)}
    >
      "No desk"
    </menus.Option>
  </menus.Select>
}

view AccountMenu(person: Person, is_admin: Bool) {
  live is_disabled = person.account is :disabled

  fn remove() {
    if await dialog.confirm("Remove {person.name}?", accept: "Remove", is_destructive: true) {
      await Server.people.remove(person.id)
    }
  }

  <Menu class="ghost icon" aria-label="More for {person.name}">
    view label() { <Icon name={icons.ellipsis}/> }
    if person.account is not :absent {
      for role in Role.all if is_admin and role != person.role {
        <MenuItem on.click={await Server.people.set_role(person.id, role)}>
          "Make {role.label.lower_ascii()}"
        </MenuItem>
      }
      <MenuItem on.click={await Server.people.set_disabled(person.id, not @is_disabled)}>
        if @is_disabled { "Enable" } else { "Disable" }
      </MenuItem>
    }
    if person.account is :absent | :invited {
      <MenuItem on.click={await remove()}>"Remove…"</MenuItem>
    }
  </Menu>
}
