// Data from when a position's spaces still counted may have a removal or an entry twice, at "No. 2"
// and "No.2". No call can save those now, so these tests put the rows in a State, and call the
// exports on that.
import calls { Edit, Seen }
import server/backend { Tx, User }
import server/private_rows { Private }
import server/saved_state
import ../share/fleet { Label }
import ../share/removal { Removal }
import ../share/replay { Condition }
import ../share/service { Service }
import ./entries { Changeover, Entry, ListedEntry, NewReading }
import ./fleet_fixture { day, reading, row, seal_on }
import ./reports { Receipt, Report }
import ./state { State }

fn removal_at(position: Label, condition: Condition = :failed) -> Removal {
  row("2026-09-15", 4_200, condition, position: position)
}

// The report at "No. 2" says that it failed.
fn with_twins(other_condition: Condition) -> State {
  var db = State {}
  db.ships.insert("tern", state.Ship { name: "Tern" })
  db.postings.insert("ann", :aboard("tern"))
  db.parts.insert("seal", state.Part { details: seal_on(["tern"]) })
  for i, removal in [removal_at("No. 2"), removal_at("No.2", condition: other_condition)] {
    report = state.Report { removal, author_id: "ann", life_saved_at: Moment.epoch() }
    entry = state.Entry {
      service: Service { position: removal.position, fitted: reading("2026-01-01", 0) },
      revision: 0,
    }

    // The store wouldn't start on rows that shared a unique key.
    key: (Text, Text) = ("seal", "{i}")
    (report_row, entry_row) = (Private("tern", report), Private("tern", entry))
    expect not db.reports.has_conflict(key, report_row)
    expect not db.in_service.has_conflict(key, entry_row)
    db.reports.insert(key, report_row)
    db.in_service.insert(key, entry_row)
  }

  db
}

// Ann makes one change, which is undone if it's refused, and otherwise has to pass the rules.
fn as_ann<T: Owned, E>(edit db: State, change: fn(User, edit State, edit Tx) -> T fails E) -> T
    fails E {
  var after = copy db, tx = saved_state.fake_tx("ann", day("2027-03-01").start_of_day())
  answer = change(backend.fake_user("ann"), edit after, edit tx)
  saved_state.run_rules(db, after, edit tx)
  expect tx.broken_rule is none
  db = after
  answer
}

fn pool(db: State) -> List<Report> {
  reports.of_part(backend.fake_user("ann"), db, "seal").map(it => it.report)
}

fn in_service(db: State) -> List<ListedEntry> {
  entries.of_part(backend.fake_user("ann"), db, "seal")
}

// Those of the reports, and those of the entries.
fn positions(db: State) -> (List<Label>, List<Label>) {
  (pool(db).map(it => it.removal.position), in_service(db).map(it => it.entry.service.position))
}

fn paste(edit saved: State, removal: Removal) -> Receipt {
  as_ann(edit saved, (ann, db, tx) => reports.add_many(ann, edit db, edit tx, "tern", "seal", [
    removal,
  ]))
}

fn correct_first_report(edit saved: State, removal: Removal) {
  shown = copy pool(saved)[0]
  change = Edit.of(shown, Report { ..shown, removal })
  _ = as_ann(
    edit saved,
    (ann, db, tx) => reports.correct(ann, edit db, edit tx, "seal", shown.id, change),
  )
}

fn correct_first_entry(edit saved: State, position: Label) {
  shown = copy in_service(saved)[0].entry
  change =
    Edit.of(shown, Entry { ..shown, service: Service { position, fitted: shown.service.fitted } })
  _ = as_ann(
    edit saved,
    (ann, db, tx) => entries.correct(ann, edit db, edit tx, "seal", shown.id, change),
  )
}

// Returns whether that added a life.
fn change_first_entry(edit saved: State, condition: Condition) -> Bool {
  seen = Seen.of(in_service(saved)[0].entry)
  changeover = Changeover { last: reading("2026-09-15", 4_200), condition }
  as_ann(edit saved, (ann, db, tx) => entries.change(ann, edit db, edit tx, seen, changeover))
}

test "saved twins gain no third, and stay until the ship withdraws one and discards one" {
  var saved = with_twins(:failed)
  expect paste(edit saved, removal_at("No.  2")) == Receipt { already_there: 1 }
  expect positions(saved) == (["No. 2", "No.2"], ["No. 2", "No.2"])

  (report, entry) = (Seen.of(pool(saved)[each(0, 1)]), Seen.of(in_service(saved)[each(0, 1)].entry))
  as_ann(edit saved, (ann, db, tx) => reports.withdraw(ann, edit db, edit tx, report))
  as_ann(edit saved, (ann, db, _) => entries.discard(ann, edit db, entry))
  expect in_service(saved).map(it => it.marked_by) == pool(saved).map(it => some(it.removal))
  expect not change_first_entry(edit saved, :failed)
  expect pool(saved).size == 1 and in_service(saved).size == 1
}

test "meanwhile a row or a change may agree with either report" {
  var saved = with_twins(:sound)
  condition = each(Condition.failed, Condition.sound)
  expect paste(edit saved, removal_at("no.2", condition: condition)) == Receipt { already_there: 1 }
  expect not change_first_entry(edit saved, condition)
  expect pool(saved).size == 2 and in_service(saved).size == 2
}

test "and each can be read, corrected where it is, or given a position of its own" {
  var saved = with_twins(:failed)
  readings = in_service(saved).map(it => NewReading { entry: it.entry, meter: 500 })
  as_ann(
    edit saved,
    (ann, db, tx) => entries.read_meters(ann, edit db, edit tx, day("2026-02-01"), readings),
  )
  correct_first_report(edit saved, Removal {
    ..removal_at("No. 2", condition: :sound),
    note: "Worn",
  })

  correct_first_entry(edit saved, "No. 2")

  expect correct_first_report(edit saved, removal_at("No.2")) fails calls.CallError(e)
    and e.message.contains("already reported")
  expect correct_first_entry(edit saved, "No.2") fails calls.CallError(e)
    and e.message.contains("already has one")

  correct_first_report(edit saved, removal_at("No. 3"))
  correct_first_entry(edit saved, "No. 3")
  expect positions(saved) == (["No. 3", "No.2"], ["No. 3", "No.2"])
}
