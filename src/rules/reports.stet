// The rules about reports.
part of state

fn check_reports(before: State, after: State, edit tx: saved_state.Tx) {
  State { parts, reports, publications, .. } = after
  own_ship = ship_of_caller(before, tx)

  only_own_reports = reports.all_old_rows(before.reports, row => own_ship == row.owner)
    and reports.all_new_values(before.reports, row => row.owner, ship_id => own_ship == ship_id)
  kept_own_reports =
    tx.keeps_rule("only a ship's own engineers change its reports", only_own_reports)
  proved require kept_own_reports

  only_carried_parts = reports.all_changes(before.reports, (key, old_row, new_row) => {
    row = new_row else return true
    old_row is not none or (parts.get(key.0) is some(part) and part.details.ship_ids.has(row.owner))
  })

  kept_carried = tx.keeps_rule("a ship reports only the parts that it carries", only_carried_parts)
  proved require kept_carried

  // Not proved. Older data may have twins whose positions are spaced differently, which stay until
  // their ship deals with one, so this can't be a unique index.
  adds_no_twin = reports.all_changes(before.reports, (key, _, new_row) => {
    row = new_row else return true
    removal = removal_key(key.0, row.owner, report_in(row).removal)
    reports.count_by(it => it.removal, removal)
      <= max(1, before.reports.count_by(it => it.removal, removal))
  })

  tx.guard_rule("a removal isn't reported again", adds_no_twin)

  only_past_days = reports.all_new_values(
    before.reports,
    row => report_in(row).removal.removed_on,
    day => has_begun_somewhere(day, tx.now),
  )
  kept_past_days = tx.keeps_rule("no removal is dated in the future", only_past_days)
  proved require kept_past_days

  // The flag for review goes by this count, so a note mustn't raise it, and new hours must.
  lives_are_in_order = reports.all_changes(before.reports, (key, old_row, new_row) => {
    report = report_in(new_row else return true)
    if old_row is some(row) and report_in(row).removal.life() == report.removal.life() {
      report.editions_before == report_in(row).editions_before
        and report.life_saved_at == report_in(row).life_saved_at
    } else {
      report.editions_before == publications.count_under(key.0)
    }
  })

  kept_order = tx.keeps_rule("a new life comes after its part's intervals", lives_are_in_order)
  proved require kept_order
}
