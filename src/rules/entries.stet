// The rules about entries, which are the parts in service.
part of state

fn check_entries(before: State, after: State, edit tx: saved_state.Tx) {
  State { reports, in_service, .. } = after
  own_ship = ship_of_caller(before, tx)

  only_own_entries = in_service.all_old_rows(before.in_service, row => own_ship == row.owner)
    and in_service.all_new_values(before.in_service, row => row.owner, id => own_ship == id)
  kept_own_entries =
    tx.keeps_rule("only a ship's own engineers alter its entries", only_own_entries)
  proved require kept_own_entries

  // Not proved. Older data may have two entries in one place, so this can't be a unique index.
  joins_no_other_entry = in_service.all_changes(before.in_service, (key, _, new_row) => {
    row = new_row else return true
    place = place_key(key.0, row.owner, entry_in(row).service.position)
    in_service.count_by(it => it.place, place)
      <= max(1, before.in_service.count_by(it => it.place, place))
  })

  tx.guard_rule("an entry doesn't join another in its place", joins_no_other_entry)

  readings_are_possible = in_service.all_new_values(
    before.in_service,
    row => entry_in(row).service,
    service => service.flaw() is none and has_begun_somewhere(service.last_reading().day, tx.now),
  )
  kept_readings = tx.keeps_rule("a meter could really have read so", readings_are_possible)
  proved require kept_readings

  // An old screen is told from a current one by this count.
  revisions_rise = in_service.all_changes(before.in_service, (_, old_row, new_row) => {
    entry_in(new_row else return true).revision > entry_in(old_row else return true).revision
  })

  kept_revisions = tx.keeps_rule("an altered entry has a new revision", revisions_rise)
  proved require kept_revisions

  // A marked entry's life may be in the pool already, under another day or other hours.
  adds_no_report = reports.all_changes(before.reports, (_, old_row, _) => old_row is not none)
  ends_no_marked_entry = in_service.all_changes(before.in_service, (key, old_row, new_row) => {
    if new_row is not none { return true }
    ended = old_row else return true
    Service { position, fitted, .. } = entry_in(ended).service
    before.rows_at(key.0, ended.owner, position)
      .all(((_, row)) => { report_in(row).removal.removed_on <= fitted.day })
  })

  kept_one_life = tx.keeps_rule(
    "no report is added as a marked entry ends",
    adds_no_report or ends_no_marked_entry,
  )
  proved require kept_one_life
}
