// The ships of the fleet.
import calls
import unicode
import server/backend { Staff, Tx, User }
import ../share/fleet { Name }
import ./access
import ./state { State }

pub data Ship { key id: Text, name: Text }

export query list(user: User, db: State) -> List<Ship> {
  access.ships(db, access.viewer(user)).map(((id, ship)) => Ship { id, name: ship.name })
}

export mutation add(_: Staff, edit db: State, edit tx: Tx, name: Name) -> Text {
  id = tx.new_id()
  check_name_is_free(db, id, name)
  db.ships.insert(id, state.Ship { name })
  id
}

fn check_name_is_free(db: State, id: Str, name: Str) {
  (other_id, other) = db.ships.find(it => it.name, unicode.name_key(name)) else return
  if other_id != id {
    fail calls.invalid("The fleet already has {other.name}.", field: "name")
  }
}
