// A history that an engineer pastes. This is part of reports.stet, so its call is
// `Server.reports.add_many`.
part of reports

// What became of a paste's rows. Those that are `already_there` agree with a current report, and
// those that are `passed_over` are what the ship has since corrected, moved or withdrawn.
pub data Receipt { added: Int = 0, already_there: Int = 0, passed_over: Int = 0 }

// Only new removals are added, so that a ship can paste its whole history again as that grows. If
// one row is refused, none is saved.
export mutation add_many(
  user: User,
  edit db: State,
  edit tx: Tx,
  ship_id: Text,
  part_id: Text,
  removals: Removals,
) -> Receipt {
  // A paste never brings back what its ship corrected, moved or withdrew, and changes no saved
  // report.
  claim every key: state.ReportKey {
    if (old db).reports.row(key) is none and db.reports.row(key) is some(stored) {
      not meaning.has_earlier_version(old db, key.0, stored.owner, meaning.opened(stored).removal)
    } else {
      identical(db.reports.row(key), (old db).reports.row(key))
    }
  }

  // Nor does it bring one back with its position added or left out.
  claim every key: state.ReportKey {
    if (old db).reports.row(key) is none and db.reports.row(key) is some(stored) {
      not meaning.has_retracted_loose_twin(
        old db,
        key.0,
        stored.owner,
        meaning.opened(stored).removal,
      )
        and not meaning.has_moved_loose_twin(
          old db,
          key.0,
          stored.owner,
          meaning.opened(stored).removal,
        )
    }
  }

  // Nor does it count a removal twice because just one of its two reports has a position.
  claim every key: state.ReportKey {
    if (old db).reports.row(key) is none and meaning.report_by(db, ship_id, key) is some(report) {
      not meaning.has_current_loose_twin(db, key.0, ship_id, report.removal)
    }
  }

  engineer = access.engineer(db, user, ship_id, :reports)
  access.check_carries(db, engineer, part_id)
  spec last_day = time.date(tx.now + 14h)
  var added = List<Removal>(), already_there = 0, passed_over = 0
  for row in removals {
    invariant every key: state.ReportKey {
      identical(db.reports.row(key), (old db).reports.row(key))
        or (key.0 == part_id and was_added_fairly(old db, db, key, last_day))
    }

    // This one is about the reports as they are now, since two rows may be loose twins.
    invariant every key: state.ReportKey {
      if (old db).reports.row(key) is none and meaning.report_by(db, ship_id, key) is some(report) {
        not meaning.has_current_loose_twin(db, key.0, ship_id, report.removal)
      }
    }

    match fate_of(db, user, engineer, part_id, row, added, tx.now) {
      :new => {
        insert(edit db, edit tx, engineer, part_id, row)
        added.push(row)
      }
      :already_there => already_there += 1
      :passed_over => passed_over += 1
    }
  }

  Receipt { added: added.size, already_there, passed_over }
}

// All that the rules and the claims above need to know of a report that a paste has added.
spec fn was_added_fairly(
  before: State,
  after: State,
  key: state.ReportKey,
  last_day: time.Date,
) -> Bool {
  stored = after.reports.row(key) else return false
  state.Report { removal, editions_before, .. } = meaning.opened(stored)
  before.reports.row(key) is none
    and editions_before == meaning.editions(before, key.0)
    and removal.removed_on <= last_day
    and not meaning.has_earlier_version(before, key.0, stored.owner, removal)
    and not meaning.has_retracted_loose_twin(before, key.0, stored.owner, removal)
    and not meaning.has_moved_loose_twin(before, key.0, stored.owner, removal)
}

type Fate = new | already_there | passed_over

// Decides what becomes of one row, or fails if it refuses the paste, as the table in NOTES.md says.
// `added` has the new rows that came before this one, which `db` has too.
fn fate_of(
  db: State,
  user: User,
  engineer: Engineer,
  part_id: Str,
  row: Removal,
  added: [Removal],
  now: Moment,
) -> Fate {
  spec was_changed = meaning.has_earlier_version(db, part_id, engineer.ship_id, row)
  claim if succeeds and result is :new { not was_changed }
  claim if succeeds and result is :passed_over { was_changed }
  claim if succeeds and result is :new {
    has_begun_somewhere(row.removed_on, now)
      and not meaning.has_current_loose_twin(db, part_id, engineer.ship_id, row)
      and not meaning.has_retracted_loose_twin(db, part_id, engineer.ship_id, row)
      and not meaning.has_moved_loose_twin(db, part_id, engineer.ship_id, row)
  }

  if not has_begun_somewhere(row.removed_on, now) { fail still_to_come(row) }

  viewer = access.viewer(db, user)
  twins = reported_as(db, user, twins_of(db, engineer, part_id, row))
  if twins.any(saved => saved.condition == row.condition) { return :already_there }
  if twins.first() is some(saved) {
    if was_reported_as(db, viewer, engineer, part_id, row, row.condition) { return :passed_over }
    fail reported_otherwise(saved)
  }

  if Condition.all.any(
    condition => was_reported_as(db, viewer, engineer, part_id, row, condition)
  ) {
    return :passed_over
  }

  if has_current_loose_twin(db, engineer, part_id, row) { fail needs_position(row, added) }
  if has_retracted_loose_twin(db, viewer, engineer, part_id, row)
      or has_moved_loose_twin(db, engineer, part_id, row) {
    fail retracted_already(row)
  }

  :new
}

// ## Refusals

fn still_to_come(pasted: Removal) -> calls.CallError {
  calls.invalid("{pasted.removed_on} hasn't come yet. Report a part once it's out.")
}

fn reported_otherwise(saved: Removal) -> calls.CallError {
  calls.invalid(
    "The removal on {saved.removed_on} is already reported as {saved.condition.name}. Correct that report, or leave the row out."
  )
}

fn needs_position(pasted: Removal, added: [Removal]) -> calls.CallError {
  subject = in_words(pasted)
  if added.any(row => row.removed_on == pasted.removed_on and row.hours == pasted.hours) {
    calls.invalid(
      "Two rows have the {subject}, and only one has a position. Give each its position, or leave one out."
    )
  } else if pasted.has_position() {
    calls.invalid(
      "The {subject} is already reported with no position. Correct that report to give its position, and paste again."
    )
  } else {
    calls.invalid(
      "The {subject} is already reported with a position. Give its row a position too, or leave the row out."
    )
  }
}

fn retracted_already(pasted: Removal) -> calls.CallError {
  position = if pasted.has_position() { "no position" } else { "a position" }
  calls.invalid(
    "The {in_words(pasted)} was reported with {position}, and then corrected, moved or withdrawn. Leave the row out, and if it's another removal, report it by itself."
  )
}
