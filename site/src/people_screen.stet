// Where a fleet manager invites people and says where they work. Anyone else gets the error page.
import fields
import icons { Icon }
import extra/data_table { column }
import widgets/dialog { Dialog }
import widgets/menus { Menu, MenuItem }
import widgets/toasts
import ../../src/depots { Depot }
import ../../src/people { Person }
import ../../src/roles { Role }
import ./layout { DialogButtons, Field, Shell }
import ./trailer_forms { DepotOptions }

table label(role: Role) -> Str {
  :dispatcher => "Dispatcher"
  :manager    => "Fleet manager"
}

const no_depot = "None (only looks)"

// The table searches and sorts these fields, so they have the words that its cells show.
data Row { person: Person, role: Text, badges: List<Text>, depot: Text }

Row is fields.Fields

fn row_for(person: Person, highway: [Depot]) -> Row {
  var badges = List<Text>()
  if person.is_invited { badges.push("Invited") }
  if person.is_disabled { badges.push("Disabled") }
  depot = highway.first_where(it => it.id == person.desk)?.name else no_depot
  Row { person, role: label(person.role), badges, depot }
}

view PeopleScreen() at "/people" in Shell {
  live everyone = await Server.people.list()
  live highway = await Server.depots.list()
  live columns = [
    column("person.name", "Name"),
    column("person.email", "Email"),
    column("role", "Role", also_shows: ["badges"]),
    column("depot", "Dispatches at", sortable: false),
    data_table.actions_column("Actions"),
  ]
  live rows = @everyone.map(person => row_for(person, @highway))
  live table = data_table.table(@rows, row => row.person.id, @columns, default_sort: "person.name")
  var is_inviting = false

  <title>"People"</title>
  <main class="flow">
    <header>
      <hgroup>
        <h1>"People"</h1>
        <p>"Everyone sees the whole highway, but sends trailers only from their own depot."</p>
      </hgroup>
      <button class="primary" on.click={@is_inviting = true}>
        <Icon name={icons.plus}/>"Invite someone"
      </button>
    </header>
    <data_table.DataTable table={@table} label="People">
      view cell(row, field) {
        person = row.person
        match field {
          "role" => <RoleCell row={row}/>
          "depot" => <DeskPicker person={person} highway={@highway}/>
          "actions" => if person.may_change { <PersonMenu person={person}/> }
          else => "{@table.cell_text(row, field)}"
        }
      }
    </data_table.DataTable>
    if @is_inviting {
      <InviteDialog highway={@highway} on.close={@is_inviting = false}/>
    }
  </main>
}

view RoleCell(row: Row) {
  <span>"{row.role} "</span>
  for badge in row.badges {
    <span class="badge" class.danger={row.person.is_disabled}>{badge}</span>
  }
}

view DeskPicker(person: Person, highway: List<Depot>) {
  live desk = if Server.people.set_desk.pending_for(person.id) is some(call) {
    call.depot
  } else {
    person.desk
  }

  <select
    aria-label="Depot of {person.email}"
    value={@desk else ""}
    on.change={Server.people.set_desk(person.id, if value.is_empty() { none } else { value })}
  >
    <option value="">{no_depot}</option>
    <DepotOptions highway={highway}/>
  </select>
}

view PersonMenu(person: Person) {
  <Menu class="ghost icon" aria-label="Change {person.email}">
    view label() { <Icon name={icons.ellipsis}/> }
    if person.role is :manager {
      <MenuItem on.click={await Server.people.set_role(person.id, :dispatcher)}>
        "Make dispatcher"
      </MenuItem>
    } else {
      <MenuItem on.click={await Server.people.set_role(person.id, :manager)}>
        "Make fleet manager"
      </MenuItem>
    }
    <MenuItem on.click={await Server.people.set_disabled(person.id, not person.is_disabled)}>
      if person.is_disabled { "Enable" } else { "Disable" }
    </MenuItem>
    if person.is_invited {
      <MenuItem on.click={await Server.people.withdraw(person.id)}>"Withdraw invitation"</MenuItem>
    }
  </Menu>
}

view InviteDialog(highway: List<Depot>, on.close) {
  <Dialog aria-label="Invitation" on.close={on.close()}>
    <form
      on.submit={
        await Server.people.invite(form)
        toasts.show("They'll get a link by email.", kind: :success)
        on.close()
      }
    >
      <h2>"Invite someone"</h2>
      <Field label="Their name" name="name" required autocomplete="off"/>
      <Field label="Their email" name="email" type="email" required autocomplete="off"/>
      <label>
        "Their role"
        <select name="role">
          for role in Role.all { <option value={role}>{label(role)}</option> }
        </select>
      </label>
      <small class="muted">"A fleet manager can demote or disable any other, including you."</small>
      <label>
        "Their depot"
        <select name="desk">
          <option value="">{no_depot}</option>
          <DepotOptions highway={highway}/>
        </select>
      </label>
      <DialogButtons accept="Invite" on.cancel={on.close()}/>
    </form>
  </Dialog>
}
