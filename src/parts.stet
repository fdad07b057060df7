// The parts that the ships share. The page reads them with their intervals, from intervals.stet.
import calls { Edit, Seen }
import server/backend { Staff, Tx }
import ../share/fleet { PartDetails }
import ./access { Viewer }
import ./state { State }

pub data Part { key id: Text, details: PartDetails }

export mutation add(staff: Staff, edit db: State, edit tx: Tx, details: PartDetails) -> Text {
  id = tx.new_id()
  check_details(db, access.staff_viewer(staff), id, details)
  db.parts.insert(id, state.Part { details })
  id
}

export mutation update(
  staff: Staff,
  edit db: State,
  id: Text,
  change: Edit<PartDetails>,
) -> PartDetails {
  viewer = access.staff_viewer(staff)
  saved = access.part(db, viewer, id).details
  details = change.over(saved)
  check_details(db, viewer, id, details)
  dropped = saved.ship_ids.first_where(ship_id => {
    not details.ship_ids.has(ship_id)
      and db.in_service.count_by(it => it.carrier, (id, ship_id)) > 0
  })

  if dropped is some(ship_id) {
    name = access.ship(db, viewer, ship_id).name
    fail calls.invalid("{name} has one of these in service, so it can't be taken off this part.")
  }

  db.parts.put(id, state.Part { details })
  details
}

export mutation remove(staff: Staff, edit db: State, seen: Seen<Part>) {
  id = seen.value.id
  details = access.part(db, access.staff_viewer(staff), id).details
  seen.check_unchanged(Part { id, details })
  if db.reports.count_under(id) > 0 or db.publications.count_under(id) > 0 {
    fail calls.invalid("That part has reports or an interval, so it has to stay.")
  }

  if db.records.count_under(id) > 0 {
    fail calls.invalid("That part has records of corrections or withdrawals, so it has to stay.")
  }

  if db.in_service.count_under(id) > 0 {
    fail calls.invalid("A ship has that part in service, so it has to stay.")
  }

  db.parts.remove(id)
}

fn check_details(db: State, viewer: Viewer, id: Str, details: PartDetails) {
  for ship_id in details.ship_ids { _ = access.ship(db, viewer, ship_id) }
  if Set.of(details.ship_ids).size != details.ship_ids.size {
    fail calls.invalid("A ship is listed twice.")
  }

  // Two entries for one part would split its lives between them.
  (other_id, _) = db.parts.find(it => it.name, state.part_key(details)) else return
  if other_id != id {
    fail calls.invalid("That part is already listed for this equipment.", field: "name")
  }
}
