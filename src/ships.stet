// The ships of the fleet.
import calls { Edit, Seen }
import unicode
import server/backend { Staff, Tx, User }
import ../share/fleet { Name }
import ./access
import ./state { State }

pub data Ship { key id: Text, name: Name }

pub data ListedShip { ship: Ship, crew: List<Text>, parts: Int, lives: Int, is_mine: Bool }

export query list(user: User, db: State) -> List<ListedShip> {
  access.ships(db, access.viewer(db, user)).map(((id, _)) => listed(db, user, id))
}

export query one(user: User, db: State, id: Text) -> ListedShip { listed(db, user, id) }

fn listed(db: State, user: User, id: Str) -> ListedShip {
  viewer = access.viewer(db, user)
  ListedShip {
    ship: Ship { id, name: access.ship(db, viewer, id).name },
    crew: access.crew(db, viewer, id),
    parts: db.parts.count_by(it => it.ship, id),
    lives: db.reports.count_by(it => it.ship, id),
    is_mine: access.own_ship(db, user) == id,
  }
}

export mutation add(_: Staff, edit db: State, edit tx: Tx, name: Name) -> Text {
  id = tx.new_id()
  check_name_is_free(db, id, name)
  db.ships.insert(id, state.Ship { name })
  id
}

export mutation rename(staff: Staff, edit db: State, id: Text, change: Edit<Name>) -> Name {
  name = change.over(access.ship(db, access.staff_viewer(staff), id).name)
  check_name_is_free(db, id, name)
  db.ships.put(id, state.Ship { name })
  name
}

export mutation remove(staff: Staff, edit db: State, seen: Seen<Ship>) {
  id = seen.value.id
  name = access.ship(db, access.staff_viewer(staff), id).name
  seen.check_unchanged(Ship { id, name })
  if db.reports.count_by(it => it.ship, id) > 0 {
    fail calls.invalid("{name} has reports in the pool, so it has to stay.")
  }

  if db.records.count_by(it => it.ship, id) > 0 {
    fail calls.invalid("{name} has records of corrections or withdrawals, so it has to stay.")
  }

  if db.postings.count_by(it => it.ship, id) > 0 {
    fail calls.invalid("{name} still has engineers aboard. Move them first.")
  }

  if db.parts.count_by(it => it.ship, id) > 0 {
    fail calls.invalid("{name} still carries listed parts. Take it off those first.")
  }

  db.ships.remove(id)
}

fn check_name_is_free(db: State, id: Str, name: Str) {
  (other_id, other) = db.ships.find(it => it.name, unicode.name_key(name)) else return
  if other_id != id {
    fail calls.invalid("The fleet already has {other.name}.", field: "name")
  }
}
