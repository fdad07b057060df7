// Who may see and do what. Queries and mutations get their rows from these functions, and don't
// test the user themselves. An export that only a superintendent may call takes `Staff`.
import calls
import server/backend { Staff, User }
import ./roles
import ./state { Part, Ship, State }

// Someone who may see the fleet. Only this module can make one, so a query can't skip the check.
pub check Viewer { pub readonly is_superintendent: Bool }

pub fn viewer(db: State, user: User) -> Viewer {
  claim succeeds == (user.role >= roles.Role.superintendent.rank() or db.postings.has(user.id))

  if not is_superintendent(user) and not db.postings.has(user.id) {
    fail calls.forbidden("The superintendent hasn't let you in yet.").with_code("waiting")
  }

  Viewer { is_superintendent: is_superintendent(user) }
}

pub fn staff_viewer(_: Staff) -> Viewer { Viewer { is_superintendent: true } }

pub fn is_superintendent(user: User) -> Bool { roles.is_superintendent(user.role) }

// The id of the ship whose reports this user may change. A superintendent has none, so that whoever
// publishes an interval can't alter the evidence for it.
pub fn own_ship(db: State, user: User) -> Text? {
  if is_superintendent(user) { none } else { db.ship_of(user.id) }
}

// Every ship with its id, in the order of their names.
pub fn ships(db: State, _viewer: Viewer) -> List<(Text, Ship)> {
  db.ships.all_by(it => it.name).map(row => (row.key(), row.value()))
}

pub fn ship(db: State, _viewer: Viewer, id: Str) -> Ship {
  db.ships.get(id) else fail calls.not_found("That ship isn't in the fleet.")
}

// The names of the engineers who are aboard.
pub fn crew(db: State, _viewer: Viewer, ship_id: Str) -> List<Text> {
  db.postings.all_with_key(it => it.ship, ship_id).keys().map(id => db.name_of(id)).sorted()
}

// Every part with its id, in the order of their names.
pub fn parts(db: State, _viewer: Viewer) -> List<(Text, Part)> {
  db.parts.all_by(it => it.name).map(row => (row.key(), row.value()))
}

pub fn part(db: State, _viewer: Viewer, id: Str) -> Part {
  db.parts.get(id) else fail calls.not_found("That part isn't listed.")
}
