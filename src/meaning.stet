// What the saved rows mean, for claims to compare the code with. None of this is built, and it
// calls none of the code that it judges, so that one slip can't change both. It does share
// `position_key` with that code, and share/removal.tests checks that.
import server/private_rows { Private }
import ../share/removal { position_key, Removal }
import ../share/replay { Condition, Life }
import ../share/service { Reading, Service }
import ./state { Entry, EntryKey, Publication, Record, RecordKey, Report, ReportKey, State }

pub spec fn opened<T>(stored: Private<T>) -> T {
  stored.read(private_rows.read_as(stored.owner)) else never
}

pub spec fn life_in(stored: Private<Report>) -> Life {
  Life { hours: opened(stored).removal.hours, condition: opened(stored).removal.condition }
}

// All of a part's reports, and no others, each once.
pub spec fn pool(db: State, part_id: Str) -> List<(ReportKey, Private<Report>)> {
  db.reports.entries().filter(entry => entry.0.0 == part_id)
}

pub spec fn lives(db: State, part_id: Str) -> List<Life> {
  pool(db, part_id).map(entry => life_in(entry.1))
}

// NOTES.md's definition, for two of one ship's reports on one part.
pub spec fn are_same_removal(one: Removal, other: Removal) -> Bool {
  one.removed_on == other.removed_on
    and one.hours == other.hours
    and position_key(one.position) == position_key(other.position)
}

// Two reports that would be the same removal, if one of them had just left out its position.
pub spec fn are_loose_twins(one: Removal, other: Removal) -> Bool {
  one.removed_on == other.removed_on
    and one.hours == other.hours
    and (position_key(one.position) == "") != (position_key(other.position) == "")
}

// ## What a paste is compared with
// A proof can't tell that working out a row's index keys ever ends, so these two take a ship's rows
// to be those that the store lists under it. `add_keys` claims that it lists each one.

pub spec fn report_by(db: State, ship_id: Str, key: ReportKey) -> Report? {
  opened(try db.reports.rows_with(it => it.ship, ship_id).get(key))
}

pub spec fn record_by(db: State, ship_id: Str, key: RecordKey) -> Record? {
  opened(try db.records.rows_with(it => it.ship, ship_id).get(key))
}

// Whether one of the ship's current reports on this part is this removal's loose twin.
pub spec fn has_current_loose_twin(
  db: State,
  part_id: Str,
  ship_id: Str,
  removal: Removal,
) -> Bool {
  any key: ReportKey {
    key.0 == part_id
      and report_by(db, ship_id, key) is some(report)
      and are_loose_twins(report.removal, removal)
  }
}

// Whether that report has been corrected or withdrawn on this part, or moved to it or from it. Any
// other that has been on the part is still there, and has only ever said one thing.
pub spec fn has_record_on(db: State, part_id: Str, ship_id: Str, report_id: Str) -> Bool {
  any key: RecordKey {
    key.0 == part_id
      and record_by(db, ship_id, key) is some(record)
      and record.report_id == report_id
  }
}

// Whether its report gave this removal that condition, either before it or after.
pub spec fn has_version(record: Record, removal: Removal, condition: Condition) -> Bool {
  (are_same_removal(record.before, removal) and record.before.condition == condition)
    or (record.after is some(after)
      and are_same_removal(after, removal)
      and after.condition == condition)
}

// Whether one of the ship's reports that has a record on this part has ever been of this removal,
// on any part.
pub spec fn has_earlier_version(db: State, part_id: Str, ship_id: Str, removal: Removal) -> Bool {
  any key: RecordKey {
    record_by(db, ship_id, key) is some(record)
      and has_record_on(db, part_id, ship_id, record.report_id)
      and (has_version(record, removal, :failed) or has_version(record, removal, :sound))
  }
}

// Whether a report that has a record on this part was this removal's loose twin, until it was
// withdrawn, moved off this part, or given another day or other hours.
pub spec fn has_retracted_loose_twin(
  db: State,
  part_id: Str,
  ship_id: Str,
  removal: Removal,
) -> Bool {
  any key: RecordKey {
    record_by(db, ship_id, key) is some(record)
      and has_record_on(db, part_id, ship_id, record.report_id)
      and are_loose_twins(record.before, removal)
      and (not keeps_day_and_hours(record) or (key.0 == part_id and record.move is some(:to(_))))
  }
}

// Whether a report that has a record on this part is this removal's loose twin now, wherever it is.
pub spec fn has_moved_loose_twin(db: State, part_id: Str, ship_id: Str, removal: Removal) -> Bool {
  any key: ReportKey {
    report_by(db, ship_id, key) is some(report)
      and has_record_on(db, part_id, ship_id, key.1)
      and are_loose_twins(report.removal, removal)
  }
}

pub spec fn keeps_day_and_hours(record: Record) -> Bool {
  record.after is some(after)
    and after.removed_on == record.before.removed_on
    and after.hours == record.before.hours
}

pub proof fn has_a_key_unless_empty<K: Key, V>(rows: SpecMap<K, V>) {
  claim (rows.size() > 0) == any key: K { rows.has(key) }

  prove if rows.size() > 0 { rows.has(rows.keys()[0]) }
}

// ## Parts in service

// All of a part's entries, and no others, each once.
pub spec fn in_service(db: State, part_id: Str) -> List<(EntryKey, Private<Entry>)> {
  db.in_service.all().under(part_id).to_list()
}

// How many of them have run past this interval.
pub spec fn overdue(db: State, part_id: Str, interval: Int) -> Int {
  in_service(db, part_id).count(row => {
    service = opened(row.1).service
    service.latest is some(latest) and latest.meter - service.fitted.meter > interval
  })
}

// Whether this row is its ship's report of that entry, which came out at that reading.
pub spec fn is_life_of(
  row: Private<Report>,
  entry: Private<Entry>,
  last: Reading,
  condition: Condition,
) -> Bool {
  (removal, service) = (opened(row).removal, opened(entry).service)
  row.owner == entry.owner
    and removal.hours == last.meter - service.fitted.meter
    and removal.condition == condition
    and removal.removed_on == last.day
    and position_key(removal.position) == position_key(service.position)
}

// What this report says, if it's one of the ship's of that part and position.
pub spec fn removal_at(
  db: State,
  part_id: Str,
  ship_id: Str,
  position: Str,
  key: ReportKey,
) -> Removal? {
  removal = (try report_by(db, ship_id, key)).removal
  is_there = key.0 == part_id and position_key(removal.position) == position_key(position)
  if is_there { removal } else { none }
}

// Whether it's the same part in the same place, and its last reading is no lower and no earlier.
pub spec fn has_only_run_on(before: Service, after: Service) -> Bool {
  (was, now) = (before.latest else before.fitted, after.latest else after.fitted)
  after.position == before.position
    and after.fitted == before.fitted
    and now.day >= was.day
    and now.meter >= was.meter
}

// Whether a meter could get from its last reading to this one, running from the start of the first
// day to the end of the last. If that took several readings, each counts its own first day.
pub spec fn could_have_run(before: Service, next: Reading, readings: Int) -> Bool {
  last = before.latest else before.fitted
  (next.meter - last.meter) * 3_600_000
    <= next.day.start_of_day().ms() - last.day.start_of_day().ms() + readings * 86_400_000
}

// ## The flag for review

pub spec fn editions(db: State, part_id: Str) -> Int { db.publications.count_in(:under(part_id)) }

pub spec fn in_force(db: State, part_id: Str) -> Publication? {
  if editions(db, part_id) > Int.max_value() { return none }  // A proof's numbers have no limit.
  db.publications.row((part_id, editions(db, part_id)))
}

// Whether this is a breakdown that the interval in force doesn't prevent.
pub spec fn gets_past(db: State, part_id: Str, removal: Removal) -> Bool {
  published = in_force(db, part_id) else return false
  removal.condition is :failed and removal.hours <= published.interval
}

// Whether this is a breakdown that the interval doesn't prevent, and that came after that edition.
pub spec fn is_missed(report: Report, edition: Int, published: Publication) -> Bool {
  is_later = report.editions_before >= edition
    or (published.goes_by_clock and report.life_saved_at >= published.published_at)
  is_later and report.removal.condition is :failed and report.removal.hours <= published.interval
}

// A part is flagged while this is over 0.
pub spec fn missed(db: State, part_id: Str) -> Int {
  published = in_force(db, part_id) else return 0
  pool(db, part_id).count(entry => is_missed(opened(entry.1), editions(db, part_id), published))
}

pub proof fn one_is_enough(db: State, key: ReportKey) {
  claim if db.reports.row(key) is some(stored)
      and in_force(db, key.0) is some(published)
      and is_missed(opened(stored), editions(db, key.0), published) {
    missed(db, key.0) > 0
  }

  if db.reports.row(key) is some(stored) {
    prove any entry in db.reports.entries() { identical(entry, (key, stored)) }
    prove any entry in pool(db, key.0) { identical(entry, (key, stored)) }
  }
}

// No report comes after an interval that hasn't been published yet.
pub spec fn is_in_order(db: State) -> Bool {
  every key: ReportKey {
    if db.reports.row(key) is some(stored) { opened(stored).editions_before <= editions(db, key.0) }
  }
}

pub proof fn none_is_later(db: State, part_id: Str) {
  claim if is_in_order(db) {
    every entry in pool(db, part_id) { opened(entry.1).editions_before <= editions(db, part_id) }
  }

  prove every entry in pool(db, part_id) {
    entry.0.0 == part_id and identical(db.reports.row(entry.0), some(entry.1))
  }
}

pub proof fn new_state_is_in_order() { claim is_in_order(State {}) }
