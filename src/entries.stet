// The parts that are in service. Everyone in the fleet reads them, and only a ship's own engineers
// alter its entries.
import calls { Edit, Seen }
import time
import server/backend { Tx, User }
import server/private_rows { Private }
import ../share/fleet { Label }
import ../share/removal { has_begun_somewhere, Note, Removal, RemovalDate }
import ../share/replay { Condition, Hours, Interval }
import ../share/service { advice_if_marked, Flaw, Meter, Reading, Service }
import ../share/titles { entry_title }
import ./access { Engineer, FoundEntry }
import ./meaning
import ./reports
import ./state { State }
import ./twins { twins_of }

// `revision` counts its alterations, so that one which has been undone still stops an old screen.
pub data Entry { key id: Text, part_id: Text, revision: Int, service: Service }

// `interval` is the fleet's, and `marked_by` is the earliest report that says it may have been
// changed.
pub data ListedEntry {
  entry: Entry,
  ship: Text,
  part: Text,
  equipment: Text,
  interval: Interval?,
  marked_by: Removal?,
}

export query of_part(user: User, db: State, part_id: Text) -> List<ListedEntry> {
  // The page counts what's overdue from this, so it's each of the part's entries once, and no
  // other.
  claim if succeeds {
    result.map(listed => listed.entry.service)
      == meaning.in_service(db, part_id).map(row => meaning.opened(row.1).service)
  }

  access.entries_of_part(db, access.viewer(db, user), part_id).map(found => listed(db, user, found))
}

// The fewest hours left come first, and those with no interval last.
export query of_ship(user: User, db: State, ship_id: Text) -> List<ListedEntry> {
  aboard = access.entries_of_ship(db, access.viewer(db, user), ship_id)
  aboard.map(found => listed(db, user, found)).sorted_by(it => {
    left = it.interval.map(interval => interval - it.entry.service.hours_run())
    (left is none, left else 0, it.part, it.equipment, it.entry.service.position)
  })
}

fn listed(db: State, user: User, found: FoundEntry) -> ListedEntry {
  viewer = access.viewer(db, user)
  part = access.part(db, viewer, found.part_id).details
  ListedEntry {
    entry: shown(found),
    ship: access.ship(db, viewer, found.ship_id).name,
    part: part.name,
    equipment: part.equipment,
    interval: access.latest_publication(db, viewer, found.part_id).map(((_, it)) => it.interval),
    marked_by: access.marking_report(db, viewer, found.part_id, found.ship_id, found.entry.service),
  }
}

fn shown(found: FoundEntry) -> Entry {
  state.Entry { service, revision } = found.entry
  Entry { id: found.id, part_id: found.part_id, revision, service }
}

// The page names the ship, as it does for a report.
export mutation fit(
  user: User,
  edit db: State,
  edit tx: Tx,
  ship_id: Text,
  part_id: Text,
  position: Label,
  fitted: Reading,
) {
  claim identical(db.reports, (old db).reports)

  engineer = access.engineer(db, user, ship_id, :entries)
  access.check_carries(db, engineer, part_id)
  entry = Entry { id: tx.new_id(), part_id, revision: 0, service: Service { position, fitted } }
  check_service(db, entry, tx.now)
  check_place_is_free(db, engineer, entry)
  db.in_service.insert((part_id, entry.id), stored(engineer, entry))
}

// `entry` is as the screen showed it.
pub data NewReading { entry: Entry, meter: Meter }

// If one is refused, none is saved.
export mutation read_meters(
  user: User,
  edit db: State,
  edit tx: Tx,
  day: RemovalDate,
  readings: List<NewReading>,
) {
  // A reading never adds, ends or moves an entry, takes hours off one, or gives it more than its
  // meter could have run.
  claim every key: state.EntryKey { has_only_been_read(old db, db, key) }
  claim identical(db.reports, (old db).reports)

  _ = access.viewer(db, user)
  if readings.is_empty() { fail calls.invalid("Enter at least one reading.") }
  spec last_day = time.date(tx.now + 14h)
  for reading in readings {
    invariant every key: state.EntryKey { has_only_been_read(old db, db, key) }

    // For the rules.
    invariant tx.now == (old tx).now
    invariant every key: state.EntryKey {
      identical(db.in_service.row(key), (old db).in_service.row(key))
        or ((old db).in_service.row(key) is some(was)
          and db.in_service.row(key) is some(now)
          and meaning.opened(now).revision > meaning.opened(was).revision
          and meaning.opened(now).service.flaw() is none
          and meaning.opened(now).service.last_reading().day <= last_day)
    }

    (engineer, saved) = unchanged_entry(db, user, Seen.of(reading.entry))
    service = read_again(db, saved, Reading { day, meter: reading.meter }, tx.now)
    _ = alter(edit db, engineer, saved, service)
  }
}

spec fn has_only_been_read(before: State, after: State, key: state.EntryKey) -> Bool {
  was = before.in_service.row(key) else return after.in_service.row(key) is none
  row = after.in_service.row(key) else return false
  now = meaning.opened(row)
  state.Entry { service, revision } = meaning.opened(was)
  meaning.has_only_run_on(service, now.service)
    and meaning.could_have_run(service, now.service.last_reading(), now.revision - revision)
}

// Only its `service` is taken from the form.
export mutation correct(
  user: User,
  edit db: State,
  edit tx: Tx,
  part_id: Text,
  id: Text,
  change: Edit<Entry>,
) -> Entry {
  claim identical(db.reports, (old db).reports)

  (engineer, found) = access.own_entry(db, user, part_id, id) else fail calls.not_found(gone)
  saved = shown(found)
  corrected = Entry { ..saved, service: change.over(saved).service }
  check_service(db, corrected, tx.now)

  // Two that an earlier release saved in one place can still be corrected there.
  if corrected.service.position != saved.service.position {
    check_place_is_free(db, engineer, corrected)
  }

  alter(edit db, engineer, saved, corrected.service)
}

export mutation discard(user: User, edit db: State, seen: Seen<Entry>) {
  claim if succeeds { is_current(old db, seen.value) }
  claim identical(db.reports, (old db).reports)

  (_, saved) = unchanged_entry(db, user, seen)
  db.in_service.remove((saved.part_id, saved.id))
}

// What an engineer says when a part comes out. `last` is its last reading.
pub data Changeover {
  last: Reading,
  condition: Condition,
  note: Note = "",
  none_fitted: Bool = false,
}

// Returns whether a report was saved, which it isn't if the ship had one of that removal.
export mutation change(
  user: User,
  edit db: State,
  edit tx: Tx,
  seen: Seen<Entry>,
  changeover: Changeover,
) -> Bool {
  // Only an entry that's still as they saw it is changed, and that ends it, so it's changed once.
  spec worn_key = (seen.value.part_id, seen.value.id)
  claim if succeeds {
    is_current(old db, seen.value) and db.in_service.row(worn_key) is none
  }

  // Its meter could have got to that reading since the one before.
  claim if succeeds and (old db).in_service.row(worn_key) is some(worn) {
    meaning.could_have_run(meaning.opened(worn).service, changeover.last, 1)
  }

  // Its ship then has a report of the hours that its meter ran.
  claim if succeeds and (old db).in_service.row(worn_key) is some(worn) {
    any id: Text {
      db.reports.row((worn_key.0, id)) is some(row)
        and meaning.is_life_of(row, worn, changeover.last, changeover.condition)
    }
  }

  // No other life is added, and none is altered or lost.
  claim if succeeds {
    db.reports.size() == (old db).reports.size() + if result { 1 } else { 0 }
  }

  claim if succeeds and (old db).in_service.row(worn_key) is some(worn) {
    every key: state.ReportKey {
      identical(db.reports.row(key), (old db).reports.row(key))
        or ((old db).reports.row(key) is none
          and key.0 == worn_key.0
          and db.reports.row(key) is some(row)
          and meaning.is_life_of(row, worn, changeover.last, changeover.condition))
    }
  }

  // The next part starts from that reading, so no hour is counted for both.
  claim if succeeds and (old db).in_service.row(worn_key) is some(worn) {
    every key: state.EntryKey {
      key == worn_key
        or identical(db.in_service.row(key), (old db).in_service.row(key))
        or (not changeover.none_fitted
          and (old db).in_service.row(key) is none
          and key.0 == worn_key.0
          and db.in_service.row(key) is some(next)
          and meaning.opened(next).service
            == Service { position: meaning.opened(worn).service.position, fitted: changeover.last })
    }
  }

  (engineer, saved) = unchanged_entry(db, user, seen)
  (part_id, last) = (saved.part_id, changeover.last)
  access.check_carries(db, engineer, part_id)
  ended = read_again(db, saved, last, tx.now)
  removal = Removal {
    hours: Hours.of(ended.hours_run()) else panic("that would have been a flaw"),
    condition: changeover.condition,
    removed_on: last.day,
    position: ended.position,
    note: changeover.note,
  }

  viewer = access.viewer(db, user)
  if access.marking_report(db, viewer, part_id, engineer.ship_id, saved.service) is some(mark)
      and twins_of(db, engineer, part_id, removal).is_empty() {
    fail refusal(db, saved, may_count_twice(saved.service, mark))
  }

  is_new = reports.add_once(user, edit db, edit tx, engineer, part_id, removal)
  if not changeover.none_fitted {
    service = Service { position: ended.position, fitted: last }
    next = Entry { id: tx.new_id(), part_id, revision: 0, service }
    db.in_service.insert((part_id, next.id), stored(engineer, next))
  }

  db.in_service.remove((part_id, saved.id))
  is_new
}

const gone = "That one has been changed or discarded, and is no longer in service."

spec fn is_current(db: State, entry: Entry) -> Bool {
  db.in_service.row((entry.part_id, entry.id)) is some(row)
    and meaning.opened(row).revision == entry.revision
    and meaning.opened(row).service == entry.service
}

// The saved entry, if this user may alter it and it's still as they saw it.
fn unchanged_entry(db: State, user: User, seen: Seen<Entry>) -> (Engineer, Entry) {
  claim if succeeds { is_current(db, result.1) }

  (engineer, found) = access.own_entry(db, user, seen.value.part_id, seen.value.id)
    else fail calls.not_found(about(db, seen.value, gone))
  saved = shown(found)
  stale = about(db, saved, "It has been read or corrected since you saw it. Look again first.")
  seen.check_unchanged(saved, message: stale)
  (engineer, saved)
}

// What the entry would say after this reading.
fn read_again(db: State, entry: Entry, reading: Reading, now: Moment) -> Service {
  claim if succeeds {
    result.latest == reading
      and meaning.has_only_run_on(entry.service, result)
      and meaning.could_have_run(entry.service, reading, 1)
  }

  last = entry.service.last_reading()
  if reading.day < last.day {
    fail refusal(db, entry, "A reading can't be earlier than the last, on {last.day}.")
  }

  if reading.meter < last.meter {
    fail refusal(db, entry, "A reading can't be lower than the last, {last.meter.with_commas()}.")
  }

  (gain, days) = (reading.meter - last.meter, last.days_through(reading))
  if gain > days * 24 {
    fail refusal(
      db,
      entry,
      "That's {gain.with_commas()} h more than the last reading, {last.meter.with_commas()} on {last.day}, and {allowance(days)}. If that reading is wrong, correct this entry first.",
    )
  }

  service = Service { ..entry.service, latest: reading }
  check_service(db, Entry { ..entry, service }, now)
  service
}

fn alter(edit db: State, engineer: Engineer, saved: Entry, service: Service) -> Entry {
  // For the rules: it saves just the service that its caller has checked, under the next revision.
  claim every key: state.EntryKey {
    identical(db.in_service.row(key), (old db).in_service.row(key))
      or (key == (saved.part_id, saved.id)
        and db.in_service.row(key) is some(row)
        and identical(meaning.opened(row).service, service)
        and meaning.opened(row).revision == saved.revision + 1)
  }

  if service == saved.service { return saved }
  altered = Entry { ..saved, revision: saved.revision + 1, service }
  db.in_service.put((saved.part_id, saved.id), stored(engineer, altered))
  altered
}

fn stored(engineer: Engineer, entry: Entry) -> Private<state.Entry> {
  Private(engineer.ship_id, state.Entry { service: entry.service, revision: entry.revision })
}

fn check_service(db: State, entry: Entry, now: Moment) {
  claim succeeds
    == (entry.service.flaw() is none and has_begun_somewhere(entry.service.last_reading().day, now))

  service = entry.service
  day = service.last_reading().day
  if not has_begun_somewhere(day, now) { fail refusal(db, entry, "{day} hasn't come yet.") }
  if service.flaw() is some(flaw) { fail refusal(db, entry, explanation(service, flaw)) }
}

fn explanation(service: Service, flaw: Flaw) -> Text {
  run = "That makes {service.hours_run().with_commas()} h run"
  match flaw {
    :before_fitting => "A reading can't be earlier than the fitting, on {service.fitted.day}."
    :below_fitting =>
      "A reading can't be lower than the one at fitting, {service.fitted.meter.with_commas()}."
    :too_long => "{run}, and the most is 300,000 h."
    :too_fast(days) => "{run}, and {allowance(days)}."
  }
}

fn allowance(days: Int) -> Text {
  "{days.with_noun("day allows", "days allow")} {(days * 24).with_commas()} h"
}

fn may_count_twice(service: Service, mark: Removal) -> Text {
  meter = service.fitted.meter + mark.hours
  "Your ship has already reported the {reports.in_words(mark)}, as {mark.condition.name}, so this could count one part twice. If it's this part, enter that day and {meter.with_commas()}. {advice_if_marked}"
}

fn check_place_is_free(db: State, engineer: Engineer, entry: Entry) {
  place = state.place_key(entry.part_id, engineer.ship_id, entry.service.position)
  if db.in_service.all_with_key(it => it.place, place).keys().any(key => key.1 != entry.id) {
    fail refusal(db, entry, "Your ship already has one there. Give each its own position.")
  }
}

fn refusal(db: State, entry: Entry, reason: Str) -> calls.CallError {
  calls.invalid(about(db, entry, reason))
}

// This names the entry, since a form of readings has several.
fn about(db: State, entry: Entry, reason: Str) -> Text {
  details = db.parts.get(entry.part_id)?.details
  title = entry_title(details?.name else "", details?.equipment else "", entry.service.position)
  "{title}: {reason}"
}
