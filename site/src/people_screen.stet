// The superintendent's list of accounts. For anyone else the query is refused, and they get the
// error page.
import calls
import fields
import icons { Icon }
import extra/data_table { DataTable, actions_column, column }
import widgets/dialog
import widgets/menus { Menu, MenuItem }
import ../../src/people { Person }
import ../../src/roles { Role }
import ../../src/ships { Ship }
import ./controls { Field, FormButtons, FormDialog }
import ./layout { Shell }

data PersonRow { name: Text, email: Text, place: Text, account: Text, person: Person }

PersonRow is fields.Fields

const columns = [
  column("name", "Name"),
  column("email", "Email"),
  column("place", "Posting", filter: true),
  column("account", "Account"),
  actions_column("Actions"),
]

fn PersonRow.new(person: Person, fleet: [Ship]) -> PersonRow {
  account = if person.is_disabled {
    "Disabled"
  } else if person.is_invited {
    "Invited"
  } else {
    "Active"
  }

  PersonRow {
    name: person.name,
    email: person.email,
    place: place_of(person, fleet),
    account,
    person,
  }
}

fn place_of(person: Person, fleet: [Ship]) -> Text {
  if person.role is :superintendent { return "Superintendent" }
  match person.posting {
    none => "Waiting"
    some(:ashore) => "Ashore"
    some(:aboard(id)) => fleet.first_where(ship => ship.id == id)?.name else "Aboard"
  }
}

fn is_waiting(person: Person) -> Bool {
  person.role is :engineer and person.posting is none and not person.is_disabled
}

view PeopleScreen() at "/people" in Shell {
  live everyone = await Server.people.list()
  live listed_ships = await Server.ships.list()
  live fleet = @listed_ships.map(listed => listed.ship)
  live rows = @everyone.map(person => PersonRow(person, @fleet))
  live table = data_table.table(@rows, row => row.person.id, columns, default_sort: "name")
  live waiting = @everyone.count(is_waiting)
  var is_inviting = false

  <title>"People"</title>
  <header>
    <hgroup>
      <h1>"People"</h1>
      <p>"An engineer reports for the ship that they're aboard. Ashore, they can only read."</p>
    </hgroup>
    <button class="primary" on.click={@is_inviting = true}>
      <Icon name={icons.user_plus}/>
      "Invite someone"
    </button>
  </header>
  if @waiting > 0 {
    <p class="alert warning">
      "{@waiting.with_noun("person is", "people are")} waiting to be let in. Anyone can join, so check the address."
    </p>
  }
  <DataTable table={@table} label="People">
    view cell(row, field) {
      match field {
        "place" if row.person.role is :engineer => <span
          class="badge"
          class.warning={is_waiting(row.person)}
        >
          {row.place}
        </span>
        "actions" => if row.person.may_change { <PersonMenu person={row.person} fleet={@fleet}/> }
        else => "{@table.cell_text(row, field)}"
      }
    }
  </DataTable>
  if @is_inviting {
    <InviteDialog fleet={@fleet} on.close={@is_inviting = false}/>
  }
}

view PersonMenu(person: Person, fleet: List<Ship>) {
  live decision = calls.deciding_on(person.revision)

  action give(role: Role) {
    skip if running

    question = "Make {person.name} a superintendent?"
    detail = "They'll publish intervals, can no longer report, and can demote or disable you."
    if role is :engineer or await dialog.confirm(question, detail: detail, accept: "Promote") {
      await Server.people.set_role(@decision.seen, role)
    }
  }

  <Menu class="ghost icon small" aria-label="Change {person.email}">
    view label() { <Icon name={icons.ellipsis}/> }
    if person.role is :engineer and not person.is_disabled {
      for ship in fleet if person.posting != some(:aboard(ship.id)) {
        <MenuItem on.click={await Server.people.set_posting(@decision.seen, :aboard(ship.id))}>
          "Sign on to {ship.name}"
        </MenuItem>
      }
      if person.posting != some(:ashore) {
        <MenuItem on.click={await Server.people.set_posting(@decision.seen, :ashore)}>
          if person.posting is none { "Let in, with no ship" } else { "Put ashore" }
        </MenuItem>
      }
      <hr/>
    }
    for role in Role.all if role != person.role {
      <MenuItem on.click={give(role)}>"Make {role.name}"</MenuItem>
    }
    <MenuItem on.click={await Server.people.set_disabled(@decision.seen, not person.is_disabled)}>
      if person.is_disabled { "Enable account" } else { "Disable account" }
    </MenuItem>
    if person.is_invited {
      <MenuItem on.click={await Server.people.withdraw(@decision.seen)}>
        "Withdraw invitation"
      </MenuItem>
    }
  </Menu>
}

view InviteDialog(fleet: List<Ship>, on.close) {
  var role = Role.engineer

  <FormDialog title="New invitation" on.close={on.close()}>
    <form
      on.submit={
        await Server.people.invite(form)
        on.close()
      }
    >
      <Field label="Their name" name="name" required autocomplete="off"/>
      <Field label="Their email" name="email" type="email" required autocomplete="off"/>
      <label>
        "Their role"
        <select name="role" value={edit @role}>
          <option value="engineer">"Engineer"</option>
          <option value="superintendent">"Superintendent"</option>
        </select>
      </label>
      if @role is :engineer {
        <label>
          "Their ship"
          <select name="ship_id">
            <option value="">"Ashore for now"</option>
            for ship in fleet {
              <option value={ship.id}>{ship.name}</option>
            }
          </select>
        </label>
      } else {
        <p class="muted">"A superintendent can demote or disable any other, including you."</p>
      }
      <FormButtons submit="Send invitation" on.cancel={on.close()}/>
    </form>
  </FormDialog>
}
