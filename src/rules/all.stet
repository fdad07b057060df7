// The rules that every change has to follow. They run after each one, and nothing is saved if one
// is broken. `stet prove` also shows that no mutation can break a `keeps_rule`.
//
// Three are a `guard_rule`, and aren't proved:
// - "no invitation outlasts its sender's right to send it", in people.stet;
// - "a removal isn't reported again", in reports.stet;
// - "an entry doesn't join another in its place", in entries.stet.
part of state

pub State is saved_state.Stored {
  keeps_members = true
  keeps_jobs = true
  staff_role = Role.superintendent.rank()

  fn rules(before: State, after: State, edit tx: saved_state.Tx) {
    // A new table won't compile until it's listed here, so that it isn't left without rules.
    State {
      names: _,
      postings: _,
      revisions: _,
      invitations: _,
      ships: _,
      parts: _,
      reports: _,
      records: _,
      in_service: _,
      publications: _,
    } = after

    check_people(before, after, edit tx)
    check_reports(before, after, edit tx)
    check_records(before, after, edit tx)
    check_moves(before, after, edit tx)
    check_entries(before, after, edit tx)
    check_intervals(before, after, edit tx)

    // The flag for review rests on this. It's here since a function only passes its helpers'
    // `proved require` lines on to the mutations if it has one of its own.
    if not tx.skips_proof {
      proved require if meaning.is_in_order(before) { meaning.is_in_order(after) }
    }
  }

  // These keep a row from naming a ship or a part that has gone. A release also tests them on the
  // rows that it starts with.
  fn invariants(before: State, after: State, edit checks: saved_state.Checks) {
    State { postings, ships, parts, reports, records, in_service, publications, .. } = after

    ships_exist = postings.all_new_values(
      before.postings,
      posting => posting.ship_id(),
      ship_id => ship_id is none or (ship_id is some(id) and ships.has(id)),
    )
      and reports.all_new_values(before.reports, row => row.owner, id => ships.has(id))
      and records.all_new_values(before.records, row => row.owner, id => ships.has(id))
    kept_ships_exist = checks.keeps_rule("a row names only a ship that exists", ships_exist)
    proved require kept_ships_exist

    used_ships_stay = ships.all_changes(before.ships, (id, _, ship) => {
      ship is not none
        or (postings.count_by(it => it.ship, id) == 0
          and reports.count_by(it => it.ship, id) == 0
          and records.count_by(it => it.ship, id) == 0)
    })

    kept_used_ships = checks.keeps_rule("a ship that's in use isn't removed", used_ships_stay)
    proved require kept_used_ships

    parts_exist = reports.all_changes(
      before.reports,
      (key, old_row, _) => old_row is not none or parts.has(key.0),
    )
      and publications.all_changes(before.publications, (key, _, _) => parts.has(key.0))
      and records.all_changes(before.records, (key, _, _) => parts.has(key.0))
    kept_parts_exist = checks.keeps_rule("a row names only a part that exists", parts_exist)
    proved require kept_parts_exist

    used_parts_stay = parts.all_changes(before.parts, (id, _, part) => {
      part is not none
        or (reports.count_under(id) == 0
          and records.count_under(id) == 0
          and in_service.count_under(id) == 0
          and publications.count_under(id) == 0)
    })

    kept_used_parts = checks.keeps_rule("a part that's in use isn't removed", used_parts_stay)
    proved require kept_used_parts

    carriers_exist = parts.all_new_values(
      before.parts,
      part => part.details.ship_ids,
      ids => ids.all(id => ships.has(id)),
    )
    carriers_stay = ships.all_changes(before.ships, (id, _, ship) => {
      ship is not none or parts.count_by(it => it.ship, id) == 0
    })

    kept_carriers =
      checks.keeps_rule("a part lists only ships that exist", carriers_exist and carriers_stay)
    proved require kept_carriers

    entries_are_carried = in_service.all_changes(before.in_service, (key, old_row, new_row) => {
      row = new_row else return true
      old_row?.owner == row.owner
        or (parts.get(key.0) is some(part) and part.details.ship_ids.has(row.owner))
    })

    users_stay_listed = parts.all_changes(before.parts, (id, old_part, new_part) => {
      listed = (new_part else return true).details.ship_ids
      (old_part else return true).details.ship_ids.all(ship_id => {
        listed.has(ship_id) or in_service.count_by(it => it.carrier, (id, ship_id)) == 0
      })
    })

    kept_entries_carried = checks.keeps_rule(
      "a ship carries the parts that it has in service",
      entries_are_carried and users_stay_listed,
    )
    proved require kept_entries_carried
  }
}

// The ship whose reports and entries this change may touch.
fn ship_of_caller(before: State, tx: saved_state.Tx) -> Text? {
  if roles.is_superintendent(tx.role) { none } else { before.ship_of(tx.user_id) }
}

// These look inside rows without a Viewer, so main.stet lets only the rules call them.
fn report_in(stored: Private<Report>) -> read Report {
  stored.read(private_rows.read_as(stored.owner)) else panic("that's its owner")
}

fn record_in(stored: Private<Record>) -> read Record {
  stored.read(private_rows.read_as(stored.owner)) else panic("that's its owner")
}

fn entry_in(stored: Private<Entry>) -> read Entry {
  stored.read(private_rows.read_as(stored.owner)) else panic("that's its owner")
}
