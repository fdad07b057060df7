// Who may see and do what. Queries and mutations get their rows from these functions, and don't
// test the user themselves. An export that only a superintendent may call takes `Staff`.
import calls
import server/backend { Staff, User }
import server/private_rows { Private }
import ../share/removal { Removal }
import ../share/service { Service }
import ./meaning
import ./roles
import ./state {
  Entry, EntryKey, Part, Publication, Record, RecordKey, Report, ReportKey, Ship, State,
}

// Someone who may see the fleet. Only this module can make one, so a query can't skip the check.
pub check Viewer { pub readonly is_superintendent: Bool }

pub fn viewer(db: State, user: User) -> Viewer {
  claim succeeds == (user.role >= roles.Role.superintendent.rank() or db.postings.has(user.id))

  if not is_superintendent(user) and not db.postings.has(user.id) {
    fail calls.forbidden("The superintendent hasn't let you in yet.").with_code("waiting")
  }

  Viewer { is_superintendent: is_superintendent(user) }
}

pub fn staff_viewer(_: Staff) -> Viewer { Viewer { is_superintendent: true } }

pub fn is_superintendent(user: User) -> Bool { roles.is_superintendent(user.role) }

// The id of the ship whose reports and entries this user may change. A superintendent has none, so
// that whoever publishes an interval can't alter the evidence for it.
pub fn own_ship(db: State, user: User) -> Text? {
  if is_superintendent(user) { none } else { db.ship_of(user.id) }
}

// ## Ships and parts

// Every ship with its id, in the order of their names.
pub fn ships(db: State, _viewer: Viewer) -> List<(Text, Ship)> {
  db.ships.all_by(it => it.name).map(row => (row.key(), row.value()))
}

pub fn ship(db: State, _viewer: Viewer, id: Str) -> Ship {
  db.ships.get(id) else fail calls.not_found("That ship isn't in the fleet.")
}

// The names of the engineers who are aboard.
pub fn crew(db: State, _viewer: Viewer, ship_id: Str) -> List<Text> {
  db.postings.all_with_key(it => it.ship, ship_id).keys().map(id => db.name_of(id)).sorted()
}

// Every part with its id, in the order of their names.
pub fn parts(db: State, _viewer: Viewer) -> List<(Text, Part)> {
  db.parts.all_by(it => it.name).map(row => (row.key(), row.value()))
}

pub fn part(db: State, _viewer: Viewer, id: Str) -> Part {
  db.parts.get(id) else fail calls.not_found("That part isn't listed.")
}

// The intervals that have been published for a part, each with its edition, newest first.
pub fn publications(db: State, _viewer: Viewer, part_id: Str) -> List<(Int, Publication)> {
  db.publications.all().under(part_id).reversed().map(row => (row.key().1, row.value()))
}

// The interval that's in force, with its edition.
pub fn latest_publication(db: State, _viewer: Viewer, part_id: Str) -> (Int, Publication)? {
  edition = db.publications.count_under(part_id)
  (edition, try db.publications.get((part_id, edition)))
}

// ## Reading reports
// The point of the pool is that everyone who has been let in reads every ship's reports.

pub data FoundReport { part_id: Text, id: Text, ship_id: Text, report: Report }

pub fn open_report(_viewer: Viewer, key: ReportKey, stored: Private<Report>) -> FoundReport {
  report = stored.read(private_rows.read_as(stored.owner)) else panic("that's its owner")
  FoundReport { part_id: key.0, id: key.1, ship_id: stored.owner, report }
}

pub fn reports_of_part(db: State, viewer: Viewer, part_id: Str) -> List<FoundReport> {
  claim result == meaning.pool(db, part_id).map(((key, stored)) => FoundReport {
    part_id: key.0,
    id: key.1,
    ship_id: stored.owner,
    report: meaning.opened(stored),
  })

  db.rows_of_part(part_id).map(((key, stored)) => open_report(viewer, key, stored))
}

pub fn reports_of_ship(db: State, viewer: Viewer, ship_id: Str) -> List<FoundReport> {
  rows = db.reports.all_with_key(it => it.ship, ship_id)
  rows.map(row => open_report(viewer, row.key(), row.value()))
}

// ## Reading records
// Whoever reads a part's reports also reads what was corrected or withdrawn.

pub data FoundRecord { number: Int, ship_id: Text, record: Record }

pub fn open_record(_viewer: Viewer, number: Int, stored: Private<Record>) -> FoundRecord {
  record = stored.read(private_rows.read_as(stored.owner)) else panic("that's its owner")
  FoundRecord { number, ship_id: stored.owner, record }
}

pub fn record(db: State, viewer: Viewer, key: RecordKey) -> Record {
  stored = db.records.get(key) else panic("a record is never removed")
  open_record(viewer, key.1, stored).record
}

// The last that was saved is first.
pub fn records_of_part(db: State, viewer: Viewer, part_id: Str) -> List<FoundRecord> {
  rows = db.records.all().under(part_id).reversed().to_list()
  rows.map(((key, stored)) => open_record(viewer, key.1, stored))
}

// ## Reading entries
// Whoever reads the reports also reads what every ship has in service.

pub data FoundEntry { part_id: Text, id: Text, ship_id: Text, entry: Entry }

pub fn open_entry(_viewer: Viewer, key: EntryKey, stored: Private<Entry>) -> FoundEntry {
  entry = stored.read(private_rows.read_as(stored.owner)) else panic("that's its owner")
  FoundEntry { part_id: key.0, id: key.1, ship_id: stored.owner, entry }
}

pub fn entries_of_part(db: State, viewer: Viewer, part_id: Str) -> List<FoundEntry> {
  rows = db.in_service.all().under(part_id).to_list()
  rows.map(((key, stored)) => open_entry(viewer, key, stored))
}

pub fn entries_of_ship(db: State, viewer: Viewer, ship_id: Str) -> List<FoundEntry> {
  rows = db.in_service.all_with_key(it => it.ship, ship_id)
  rows.map(row => open_entry(viewer, row.key(), row.value()))
}

// The earliest report that marks this entry "May have been changed". Of two on one day, that's the
// one with fewer hours.
pub fn marking_report(
  db: State,
  viewer: Viewer,
  part_id: Str,
  ship_id: Str,
  service: Service,
) -> Removal? {
  claim if result is some(first) {
    first.removed_on > service.fitted.day and any key: ReportKey {
      meaning.removal_at(db, part_id, ship_id, service.position, key) == first
    }
  }

  claim every key: ReportKey {
    if meaning.removal_at(db, part_id, ship_id, service.position, key) is some(other)
        and other.removed_on > service.fitted.day {
      result is some(first) and (first.removed_on, first.hours) <= (other.removed_on, other.hours)
    }
  }

  db.rows_at(part_id, ship_id, service.position)
    .map(((key, stored)) => open_report(viewer, key, stored).report.removal)
    .filter(removal => removal.removed_on > service.fitted.day)
    .min_by(removal => (removal.removed_on, removal.hours))
}

// ## Changing reports and entries

// An engineer who is aboard this ship now.
pub check Engineer { pub readonly ship_id: Text }

// What someone means to change, which a refusal names.
pub table Subject | words: Str {
  reports         | "reports"
  entries         | "parts in service"
}

pub fn engineer(db: State, user: User, ship_id: Str, subject: Subject) -> Engineer {
  // The rules would hold if everyone were refused, so this says exactly who isn't.
  claim succeeds
    == (user.role < roles.Role.superintendent.rank()
      and db.postings.get(user.id) is some(:aboard(id))
      and id == ship_id
      and db.ships.has(ship_id))

  _ = ship(db, viewer(db, user), ship_id)
  if own_ship(db, user) != ship_id {
    fail calls.forbidden("Only the engineers aboard that ship can change its {subject.words}.")
  }

  Engineer { ship_id }
}

pub fn check_carries(db: State, engineer: Engineer, part_id: Str) {
  is_carried =
    db.parts.get(part_id) is some(listed) and listed.details.ship_ids.has(engineer.ship_id)
  if not is_carried {
    fail calls.invalid("That part isn't listed for your ship. Ask the superintendent to add it.")
  }
}

pub fn own_report(db: State, user: User, part_id: Str, id: Str) -> (Engineer, Report) {
  // This comes first, so that a stranger can't tell which reports exist.
  member = viewer(db, user)
  stored = db.reports.get((part_id, id)) else fail calls.not_found(whereabouts(db, member, id))
  (engineer(db, user, stored.owner, :reports), open_report(member, (part_id, id), stored).report)
}

// Someone who took a moved report for withdrawn might type it in again.
fn whereabouts(db: State, viewer: Viewer, report_id: Str) -> Text {
  (_, now_on) = parts(db, viewer)
      .first_where(((part_id, _)) => db.reports.has((part_id, report_id)))
    else return "That report has been withdrawn."
  "That report has been moved to {now_on.details.title()}."
}

// Returns none if it's no longer in service.
pub fn own_entry(db: State, user: User, part_id: Str, id: Str) -> (Engineer, FoundEntry)? {
  // This comes first, so that a stranger can't tell which entries exist.
  member = viewer(db, user)
  stored = try db.in_service.get((part_id, id))
  (engineer(db, user, stored.owner, :entries), open_entry(member, (part_id, id), stored))
}
