// Who may see and do what. Queries and mutations get their rows from these functions, and don't
// test the user themselves. An export that only a superintendent may call takes `Staff`.
import server/backend { User }
import ./roles
import ./state { Ship, State }

// Someone who may see the fleet. Only this module can make one, so a query can't skip the check.
pub check Viewer { pub readonly is_superintendent: Bool }

pub fn viewer(user: User) -> Viewer {
  Viewer { is_superintendent: roles.is_superintendent(user.role) }
}

// Every ship with its id, in the order of their names.
pub fn ships(db: State, _viewer: Viewer) -> List<(Text, Ship)> {
  db.ships.all_by(it => it.name).map(row => (row.key(), row.value()))
}
