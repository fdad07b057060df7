// Finds what a ship has already reported of a removal. Two reports are twins if they have the same
// day, hours and position, which makes them one removal. They're loose twins if they have the same
// day and hours and only one has a position, since nobody can then tell whether they're one or two.
import server/backend { User }
import ../share/removal { Removal }
import ../share/replay { Condition }
import ./access { Engineer, Viewer }
import ./meaning
import ./state { State }

// ## Twins

// Its twins among the ship's current reports on this part. Only older data can have more than one.
pub fn twins_of(
  db: State,
  engineer: Engineer,
  part_id: Str,
  removal: Removal,
) -> List<state.ReportKey> {
  // Nothing is refused or passed over as a repeat unless the ship really has reported it.
  claim every key in result {
    key.0 == part_id
      and db.reports.row(key) is some(stored)
      and stored.owner == engineer.ship_id
      and meaning.are_same_removal(meaning.opened(stored).removal, removal)
  }

  key = state.removal_key(part_id, engineer.ship_id, removal)
  db.reports.all_with_key(it => it.removal, key).keys()
}

// What those reports say.
pub fn reported_as(db: State, user: User, twins: [state.ReportKey]) -> List<Removal> {
  twins.map(((part_id, id)) => access.own_report(db, user, part_id, id).1.removal)
}

// Whether a report that has a record on this part ever gave this removal that condition, on any
// part.
pub fn was_reported_as(
  db: State,
  viewer: Viewer,
  engineer: Engineer,
  part_id: Str,
  removal: Removal,
  condition: Condition,
) -> Bool {
  claim result == any key: state.RecordKey {
    meaning.record_by(db, engineer.ship_id, key) is some(record)
      and meaning.has_record_on(db, part_id, engineer.ship_id, record.report_id)
      and meaning.has_version(record, removal, condition)
  }

  version = state.version_key(engineer.ship_id, removal, condition)
  prove every key: state.RecordKey {
    db.records.rows_with(it => it.version, version).has(key)
      == (meaning.record_by(db, engineer.ship_id, key) is some(record)
        and meaning.has_version(record, removal, condition))
  }

  keys = db.records.all_with_key(it => it.version, version).keys()
  keys.any(key => has_record_on(db, engineer, part_id, access.record(db, viewer, key).report_id))
}

// Whether that report has been corrected or withdrawn on this part, or moved to it or from it.
fn has_record_on(db: State, engineer: Engineer, part_id: Str, report_id: Str) -> Bool {
  claim result == meaning.has_record_on(db, part_id, engineer.ship_id, report_id)

  report = (Text(part_id), engineer.ship_id, Text(report_id))
  spec found = db.records.rows_with(it => it.report, report)
  proof meaning.has_a_key_unless_empty(found)
  prove every key: state.RecordKey {
    found.has(key)
      == (key.0 == part_id
        and meaning.record_by(db, engineer.ship_id, key) is some(record)
        and record.report_id == report_id)
  }

  db.records.count_by(it => it.report, report) > 0
}

// ## Loose twins

// Whether one of the ship's current reports on this part is its loose twin.
pub fn has_current_loose_twin(
  db: State,
  engineer: Engineer,
  part_id: Str,
  removal: Removal,
) -> Bool {
  claim result == meaning.has_current_loose_twin(db, part_id, engineer.ship_id, removal)

  loose_twins(db, engineer, removal).any(key => key.0 == part_id)
}

// Whether a report that has a record on this part is its loose twin now. That finds one which has
// been moved to another part.
pub fn has_moved_loose_twin(db: State, engineer: Engineer, part_id: Str, removal: Removal) -> Bool {
  claim result == meaning.has_moved_loose_twin(db, part_id, engineer.ship_id, removal)

  loose_twins(db, engineer, removal).any(key => has_record_on(db, engineer, part_id, key.1))
}

// Whether a report that has a record on this part was its loose twin, until it was withdrawn, moved
// off this part, or corrected to another day or other hours.
pub fn has_retracted_loose_twin(
  db: State,
  viewer: Viewer,
  engineer: Engineer,
  part_id: Str,
  removal: Removal,
) -> Bool {
  claim result == meaning.has_retracted_loose_twin(db, part_id, engineer.ship_id, removal)

  twins_key = loose_twins_key(engineer, removal)
  prove every key: state.RecordKey {
    db.records.rows_with(it => it.loose, twins_key).has(key)
      == (meaning.record_by(db, engineer.ship_id, key) is some(record)
        and meaning.are_loose_twins(record.before, removal)
        and (not meaning.keeps_day_and_hours(record) or record.move is some(:to(_))))
  }

  db.records.all_with_key(it => it.loose, twins_key).keys().any(key => {
    record = access.record(db, viewer, key)
    (key.0 == part_id or not record.keeps_day_and_hours())
      and has_record_on(db, engineer, part_id, record.report_id)
  })
}

// Its loose twins among the ship's current reports, on every part.
fn loose_twins(db: State, engineer: Engineer, removal: Removal) -> List<state.ReportKey> {
  claim every key: state.ReportKey {
    result.has(key)
      == (meaning.report_by(db, engineer.ship_id, key) is some(report)
        and meaning.are_loose_twins(report.removal, removal))
  }

  db.reports.all_with_key(it => it.loose, loose_twins_key(engineer, removal)).keys()
}

// What the indexes list its loose twins under.
fn loose_twins_key(engineer: Engineer, removal: Removal) -> state.LooseKey {
  (engineer.ship_id, removal.removed_on, removal.hours, not removal.has_position())
}
