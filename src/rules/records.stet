// The rules about the records that corrections, moves and withdrawals leave.
part of state

fn check_records(before: State, after: State, edit tx: saved_state.Tx) {
  State { reports, records, .. } = after

  records_are_fixed = records.all_old_rows(before.records, _ => false)
  kept_records = tx.keeps_rule("a record is never changed", records_are_fixed)
  proved require kept_records

  changes_are_recorded = reports.all_changes(before.reports, (key, old_row, _) => {
    next = (key.0, before.records.count_under(key.0) + 1)
    old_row is none
      or (not before.records.has(next)
        and records.get(next) is some(stored)
        and record_in(stored).report_id == key.1)
  })

  kept_recorded = tx.keeps_rule("a change to a report leaves a record", changes_are_recorded)
  proved require kept_recorded

  records_are_true = records.all_changes(before.records, (key, _, new_row) => {
    stored = new_row else return true
    record = record_in(stored)
    (old_part, new_part) = record.part_ids(key.0)
    old_report = before.reports.get((old_part, record.report_id)) else return false
    new_report = reports.get((new_part, record.report_id))
    key.1 == before.records.count_under(key.0) + 1
      and stored.owner == old_report.owner
      and record.before == report_in(old_report).removal
      and record.after == new_report.map(row => report_in(row).removal)
      and (record.after != record.before or old_part != new_part)
      and record.author_id == tx.user_id
      and record.author_name == (before.names.get(tx.user_id) else "")
      and record.saved_at == tx.now
  })

  kept_true_records = tx.keeps_rule("a record says what really happened", records_are_true)
  proved require kept_true_records
}

fn check_moves(before: State, after: State, edit tx: saved_state.Tx) {
  State { reports, records, .. } = after

  moves_are_whole = records.all_changes(before.records, (key, _, new_row) => {
    record = record_in(new_row else return true)
    if record.move is none { return true }
    (old_part, new_part) = record.part_ids(key.0)
    was = before.reports.get((old_part, record.report_id)) else return false
    moved = reports.get((new_part, record.report_id)) else return false
    not reports.has((old_part, record.report_id))
      and not before.reports.has((new_part, record.report_id))
      and report_in(moved).author_id == report_in(was).author_id
      and report_in(moved).corrector_id == tx.user_id
  })

  kept_moves = tx.keeps_rule("a report is moved whole", moves_are_whole)
  proved require kept_moves

  moves_are_paired = records.all_changes(before.records, (key, _, new_row) => {
    record = record_in(new_row else return true)
    (other_part, answer) = match record.move {
      none => return true
      some(:to(part_id)) => (part_id, Move.from(key.0))
      some(:from(part_id)) => (part_id, Move.to(key.0))
    }

    records.get((other_part, before.records.count_under(other_part) + 1)) is some(other)
      and record_in(other).report_id == record.report_id
      and record_in(other).move == answer
  })

  kept_pairs = tx.keeps_rule("a move leaves a record on both parts", moves_are_paired)
  proved require kept_pairs
}

// The report's part before and after, given the part whose record this is.
fn Record.part_ids(self, own_id: Str) -> (Text, Text) {
  match @move {
    none => (own_id, own_id)
    some(:to(new_id)) => (own_id, new_id)
    some(:from(old_id)) => (old_id, own_id)
  }
}
