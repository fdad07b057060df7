// The lives that engineers report. Everyone in the fleet reads all of them, and only a ship's own
// engineers change its reports. paste.stet adds many at once.
import calls { Edit, Seen }
import time
import server/backend { Tx, User }
import server/private_rows { Private }
import ../share/removal { has_begun_somewhere, Removal, Removals }
import ../share/replay { Condition }
import ./access { Engineer, FoundReport, Viewer }
import ./meaning
import ./state { Move, State }
import ./twins {
  has_current_loose_twin, has_moved_loose_twin, has_retracted_loose_twin, reported_as, twins_of,
  was_reported_as,
}

part paste

pub data Report { key id: Text, part_id: Text, removal: Removal }

pub data ListedReport {
  report: Report,
  ship_id: Text,
  ship: Text,
  part: Text,
  equipment: Text,
  author: Text,
  corrector: Text?,
  may_change: Bool,
}

export query of_part(user: User, db: State, part_id: Text) -> List<ListedReport> {
  // The page replays what this sends, so it's every one of the part's reports, once, and no other.
  claim if succeeds {
    result.map(listed => listed.report) == meaning.pool(db, part_id).map(((key, stored)) => Report {
      id: key.1,
      part_id,
      removal: meaning.opened(stored).removal,
    })
  }

  access.reports_of_part(db, access.viewer(db, user), part_id).map(found => listed(db, user, found))
}

export query of_ship(user: User, db: State, ship_id: Text) -> List<ListedReport> {
  access.reports_of_ship(db, access.viewer(db, user), ship_id).map(found => listed(db, user, found))
}

fn listed(db: State, user: User, found: FoundReport) -> ListedReport {
  viewer = access.viewer(db, user)
  part = access.part(db, viewer, found.part_id).details
  ListedReport {
    report: Report { id: found.id, part_id: found.part_id, removal: found.report.removal },
    ship_id: found.ship_id,
    ship: access.ship(db, viewer, found.ship_id).name,
    part: part.name,
    equipment: part.equipment,
    author: db.name_of(found.report.author_id),
    corrector: found.report.corrector_id.map(id => db.name_of(id)),
    may_change: access.own_ship(db, user) == found.ship_id,
  }
}

// The page names the ship, so that a form which was open during a transfer isn't filed under the
// engineer's new one.
export mutation add(
  user: User,
  edit db: State,
  edit tx: Tx,
  ship_id: Text,
  part_id: Text,
  removal: Removal,
) {
  // A breakdown that gets past the fleet's interval never goes unflagged, whatever the clock says.
  claim if succeeds and meaning.gets_past(db, part_id, removal) { meaning.missed(db, part_id) > 0 }

  engineer = access.engineer(db, user, ship_id, :reports)
  access.check_carries(db, engineer, part_id)
  check_date(removal, tx.now, field: "removed_on")
  if not twins_of(db, engineer, part_id, removal).is_empty() { fail reported_already() }
  insert(edit db, edit tx, engineer, part_id, removal)
}

// Reports a part that's being changed, and returns false if its ship has done so already.
pub fn add_once(
  user: User,
  edit db: State,
  edit tx: Tx,
  engineer: Engineer,
  part_id: Str,
  removal: Removal,
) -> Bool {
  // A breakdown that's reported this way flags the part too.
  claim if succeeds and result and meaning.gets_past(db, part_id, removal) {
    meaning.missed(db, part_id) > 0
  }

  // Either way, its ship then has a report of that removal, with that condition.
  claim if succeeds {
    any id: Text {
      db.reports.row((part_id, id)) is some(stored)
        and stored.owner == engineer.ship_id
        and meaning.are_same_removal(meaning.opened(stored).removal, removal)
        and meaning.opened(stored).removal.condition == removal.condition
    }
  }

  // It never counts a removal twice because just one of its two reports has a position.
  claim if succeeds and result {
    not meaning.has_current_loose_twin(old db, part_id, engineer.ship_id, removal)
  }

  twins = reported_as(db, user, twins_of(db, engineer, part_id, removal))
  if twins.any(saved => saved.condition == removal.condition) { return false }
  if twins.first() is some(saved) {
    fail calls.invalid(
      "The {in_words(removal)} is already reported as {saved.condition.name}. Choose the same, or correct that report first."
    )
  }

  if has_current_loose_twin(db, engineer, part_id, removal) {
    fail calls.invalid(
      if removal.has_position() {
        "The {in_words(removal)} is already reported with no position. Correct that report to give its position first."
      } else {
        "The {in_words(removal)} is already reported with a position. Correct this entry to give its position first."
      }
    )
  }

  insert(edit db, edit tx, engineer, part_id, removal)
  true
}

fn insert(edit db: State, edit tx: Tx, engineer: Engineer, part_id: Str, removal: Removal) {
  claim if meaning.gets_past(db, part_id, removal) { meaning.missed(db, part_id) > 0 }
  claim every key: state.ReportKey {
    identical(db.reports.row(key), (old db).reports.row(key))
      or ((old db).reports.row(key) is none
        and key.0 == part_id
        and db.reports.row(key) is some(stored)
        and stored.owner == engineer.ship_id
        and identical(meaning.opened(stored).removal, removal)
        and meaning.opened(stored).editions_before == meaning.editions(db, part_id))
  }

  report = state.Report {
    removal,
    author_id: tx.user_id,
    life_saved_at: tx.now,
    editions_before: db.publications.count_under(part_id),
  }

  id = tx.new_id()
  spec new_key = (Text(part_id), id)
  db.reports.insert((part_id, id), Private(engineer.ship_id, report))
  proof meaning.one_is_enough(db, new_key)
}

// If the form gives another part, the report is moved there, and keeps its id.
export mutation correct(
  user: User,
  edit db: State,
  edit tx: Tx,
  part_id: Text,
  id: Text,
  change: Edit<Report>,
) -> Report {
  // The report isn't lost. It's on the part that the reply gives, with its ship and its author.
  claim if succeeds {
    (old db).reports.row((part_id, id)) is some(was)
      and db.reports.row((result.part_id, id)) is some(now)
      and now.owner == was.owner
      and meaning.opened(now).author_id == meaning.opened(was).author_id
      and meaning.opened(now).removal == result.removal
  }

  // A move leaves no copy behind, takes no other report's place, and shows who made it.
  claim if succeeds and result.part_id != part_id {
    db.reports.row((part_id, id)) is none
      and (old db).reports.row((result.part_id, id)) is none
      and db.reports.row((result.part_id, id)) is some(now)
      and meaning.opened(now).corrector_id == tx.user_id
  }

  // No other report is altered, and no entry or interval.
  claim if succeeds {
    every key: state.ReportKey {
      key == (part_id, id)
        or key == (result.part_id, id)
        or identical(db.reports.row(key), (old db).reports.row(key))
    }
  }

  claim identical(db.in_service, (old db).in_service)
  claim identical(db.publications, (old db).publications)

  // A life that's moved or corrected into a breakdown which gets past the fleet's interval is
  // flagged too.
  claim if succeeds
      and (old db).reports.row((part_id, id)) is some(stored)
      and (result.part_id != part_id or meaning.life_in(stored) != result.removal.life())
      and meaning.gets_past(db, result.part_id, result.removal) {
    meaning.missed(db, result.part_id) > 0
  }

  (engineer, saved) = access.own_report(db, user, part_id, id)
  before = Report { id, part_id, removal: saved.removal }
  after = Report { ..change.over(before), id }
  if after == before { return after }
  is_move = after.part_id != part_id
  if is_move { access.check_carries(db, engineer, after.part_id) }
  check_date(after.removal, tx.now, field: "removal.removed_on")

  // Twins in older data can still have a note or a condition corrected.
  is_only_note_or_condition = not is_move
    and after.removal
      == Removal { ..saved.removal, condition: after.removal.condition, note: after.removal.note }

  if not is_only_note_or_condition
      and twins_of(db, engineer, after.part_id, after.removal).any(twin => twin != (part_id, id)) {
    fail reported_already()
  }

  var report = state.Report { ..saved, removal: after.removal, corrector_id: tx.user_id }
  if is_move or after.removal.life() != saved.removal.life() {
    report.life_saved_at = tx.now
    report.editions_before = db.publications.count_under(after.part_id)
  }

  // For the rules.
  prove if meaning.is_in_order(db) {
    report.editions_before <= meaning.editions(db, after.part_id)
  }

  if is_move {
    arrival = Report { ..before, part_id: after.part_id }
    keep_record(edit db, tx, engineer, before, after.removal, move: :to(after.part_id))
    keep_record(edit db, tx, engineer, arrival, after.removal, move: :from(part_id))
    db.reports.remove((part_id, id))
    db.reports.insert((after.part_id, id), Private(engineer.ship_id, report))
  } else {
    keep_record(edit db, tx, engineer, before, after.removal)
    db.reports.put((part_id, id), Private(engineer.ship_id, report))
  }

  // For the rules: a life that's unchanged keeps its place among the intervals.
  prove every key: state.ReportKey {
    if db.reports.row(key) is some(now) {
      if (old db).reports.row(key) is some(was) and meaning.life_in(was) == meaning.life_in(now) {
        meaning.opened(now).editions_before == meaning.opened(was).editions_before
          and meaning.opened(now).life_saved_at == meaning.opened(was).life_saved_at
      } else {
        meaning.opened(now).editions_before == db.publications.count_under(key.0)
      }
    }
  }

  proof meaning.one_is_enough(db, (after.part_id, id))
  after
}

export mutation withdraw(user: User, edit db: State, edit tx: Tx, seen: Seen<Report>) {
  Report { id, part_id, .. } = seen.value
  (engineer, saved) = access.own_report(db, user, part_id, id)
  report = Report { id, part_id, removal: saved.removal }
  seen.check_unchanged(report)
  keep_record(edit db, tx, engineer, report, none)
  db.reports.remove((part_id, id))
}

// `after` is what the report will say, or none if it's being withdrawn.
fn keep_record(
  edit db: State,
  tx: Tx,
  engineer: Engineer,
  report: Report,
  after: Removal?,
  move: Move? = none,
) {
  if not db.parts.has(report.part_id) { panic("a part that has reports is never removed") }
  record = state.Record {
    report_id: report.id,
    before: report.removal,
    after,
    author_id: tx.user_id,
    author_name: db.name_of(tx.user_id),
    saved_at: tx.now,
    move,
  }

  number = db.records.count_under(report.part_id) + 1
  db.records.insert((report.part_id, number), Private(engineer.ship_id, record))
}

// `field` is what the form calls the date.
fn check_date(removal: Removal, now: Moment, field: Str) {
  if not has_begun_somewhere(removal.removed_on, now) {
    fail calls.invalid("That day hasn't come yet. Report a part once it's out.", field: field)
  }
}

pub fn in_words(removal: Removal) -> Text {
  "removal on {removal.removed_on} at {removal.hours.with_commas()} h"
}

fn reported_already() -> calls.CallError {
  calls.invalid(
    "Your ship has already reported that removal. If two came out together, give each its position."
  )
}
