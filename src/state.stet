// What the server saves, and the rules that every change has to follow. access.stet says who may
// see and do what.
import unicode
import server/members
import server/saved_state
import server/store
import ../share/fleet { Name }
import ./roles { Role }

pub type UserName = Text
  where not it.is_blank() and it.char_count() <= 100, "Enter a name of up to 100 characters."

pub data Ship { name: Name }

pub data ShipIndexes { name: store.Index<Text> }

pub ShipIndexes is store.Indexes<Text, Ship> {
  fn add_keys(edit self, _id: Text, ship: Ship) { @name.add_unique(unicode.name_key(ship.name)) }
}

pub type State {
  // By user id. Show these to others, and not email addresses.
  pub names: store.Table<Text, UserName> = store.Table(),
  pub ships: store.Table<Text, Ship, store.InMemory, ShipIndexes> = store.Table(),  // by id
}

pub State is store.Tables

pub const database = saved_state.Database<State>.new()

// Users sign in with an email address that they've shown is theirs. Their session is in a cookie.
pub const store_options: saved_state.Options = saved_state.Options {
  members: members.Options {
    token_transport: :cookie,
    names: :confirmed_emails,
    top_role: Role.superintendent.rank(),  // so that one who leaves can be removed by another
  },
}

pub State is saved_state.Stored {
  keeps_members = true
  keeps_jobs = true
  staff_role = Role.superintendent.rank()

  // This runs after every change, and nothing is saved if a rule is broken. `stet prove` also shows
  // that no mutation can break one that has a `proved require`.
  fn rules(before: State, after: State, edit tx: saved_state.Tx) {
    State { names, ships } = after
    is_superintendent = roles.is_superintendent(tx.role)

    only_own_name = names.all_changes(before.names, (member_id, _, _) => member_id == tx.user_id)
    tx.guard_rule(
      "only a superintendent sets someone else's name",
      is_superintendent or only_own_name,
    )

    same_fleet = ships.all_changes(before.ships, (_, _, _) => false)
    kept_fleet =
      tx.keeps_rule("only a superintendent changes the fleet", is_superintendent or same_fleet)
    proved require kept_fleet
  }
}
