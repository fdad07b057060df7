// These tests break each rule on purpose. The mutations never do, so nothing else would notice if
// one were weakened.
import ../share/service { Reading }

const today = time.date(Moment.epoch())

// Ann is aboard the Tern, Bo is aboard the Gull, and Cy is ashore. The Petrel has only a report.
fn sample_state() -> State {
  var sample = State {}
  sample.names.insert("ann", "Ann")
  sample.names.insert("sam", "Sam")
  sample.ships.insert("tern", Ship { name: "Tern" })
  sample.ships.insert("skua", Ship { name: "Skua" })
  sample.postings.insert("ann", :aboard("tern"))
  sample.postings.insert("cy", :ashore)
  sample.ships.insert("gull", Ship { name: "Gull" })
  sample.parts.insert("seal", part_on("Seal", "tern"))
  sample.parts.insert("liner", part_on("Liner", "gull"))
  sample.postings.insert("bo", :aboard("gull"))
  sample.postings.insert("sam", :aboard("tern"))  // A bug would have to have left this.
  sample.ships.insert("petrel", Ship { name: "Petrel" })
  sample.reports.insert(("seal", "1"), report_from("tern", 100))
  sample.reports.insert(("seal", "2"), report_from("petrel", 100))
  sample.parts.insert("belt", part_on("Belt", "tern"))
  sample.publications.insert(("belt", 1), published_by("sam", 4_000))

  // The pump was reported on before its interval was published.
  sample.parts.insert("pump", part_on("Pump", "tern"))
  sample.reports.insert(("pump", "1"), report_from("tern", 100))
  sample.publications.insert(("pump", 1), published_by("sam", 4_000))

  // The Fulmar and the anode have only a record.
  sample.ships.insert("fulmar", Ship { name: "Fulmar" })
  sample.parts.insert("anode", part_on("Anode", "tern"))
  sample.records.insert(("anode", 1), Private("fulmar", record_by_ann(none)))

  // The hose has only an entry.
  sample.parts.insert("hose", part_on("Hose", "tern"))
  sample.in_service.insert(("hose", "1"), entry_on("tern", unread, revision: 0))
  sample
}

const unread = Service { position: "No. 1", fitted: Reading { day: today, meter: 100 } }

fn entry_on(ship_id: Str, service: Service, revision: Int = 1) -> Private<Entry> {
  Private(ship_id, Entry { service, revision })
}

fn published_by(
  publisher_id: Str,
  interval: Interval,
  result: Replay = Replay {},
  part: Str = "Belt",
) -> Publication {
  Publication {
    interval,
    reason: "",
    publisher_id,
    published_at: Moment.epoch(),
    result,
    names_then: NamesThen { part, equipment: "", publisher: "Sam" },
  }
}

fn report_from(ship_id: Str, hours: Int, removed_on: time.Date = today) -> Private<Report> {
  saved_by(ship_id, Removal { hours, condition: :failed, removed_on })
}

fn saved_by(ship_id: Str, removal: Removal, editions_before: Int = 0) -> Private<Report> {
  Private(ship_id, Report {
    removal,
    author_id: "ann",
    life_saved_at: Moment.epoch(),
    editions_before,
  })
}

// What the sample's reports say.
const at_100 = Removal { hours: 100, condition: :failed, removed_on: today }

fn record_by_ann(after: Removal?) -> Record {
  Record {
    report_id: "1",
    before: at_100,
    after,
    author_id: "ann",
    author_name: "Ann",
    saved_at: Moment.epoch(),
  }
}

// Saves or withdraws one of the Tern's reports, with Ann's record of that if it was there before.
fn change_report(edit db: State, key: ReportKey, new_row: Private<Report>?) {
  if db.reports.has(key) {
    record = record_by_ann(new_row.map(row => report_in(row).removal))
    db.records.insert((key.0, 1), Private("tern", record))
  }

  if new_row is some(row) { db.reports.put(key, row) } else { db.reports.remove(key) }
}

fn part_on(name: Name, ship_id: Str) -> Part {
  ship_ids: List<Text> = [ship_id]
  Part {
    details: PartDetails { name, equipment: "", part_number: "", makers_interval: none, ship_ids },
  }
}

// Sam is the superintendent, and everyone else is an engineer.
fn rule_broken_by(
  user_id: Str,
  make_edit: fn(edit State),
  before: State = sample_state(),
) -> Text? {
  role: Role = if user_id == "sam" { :superintendent } else { :engineer }
  var after = copy before, tx = saved_state.fake_tx(user_id, Moment.epoch(), role.rank())
  make_edit(edit after)
  saved_state.run_rules(before, after, edit tx)
  tx.broken_rule.map(broken => "{broken.text()}")
}

fn is_allowed(user_id: Str, make_edit: fn(edit State)) -> Bool {
  rule_broken_by(user_id, make_edit) is none
}

test "only a superintendent sets someone else's name" {
  expect is_allowed(each("ann", "sam"), db => db.names.put("ann", "Anna"))
  expect not is_allowed("bo", db => db.names.put("ann", "Anna"))
}

test "only a superintendent adds, renames or removes a ship" {
  user = each("sam", "ann")
  expect is_allowed(user, db => db.ships.put(each("tern", "new"), Ship { name: "Auk" }))
    == (user == "sam")
  expect is_allowed(user, db => db.ships.remove("skua")) == (user == "sam")
}

test "only a superintendent lets someone in or moves them" {
  expect is_allowed("sam", db => db.postings.put(each("ann", "mal"), :aboard("skua")))
  expect not is_allowed("ann", db => db.postings.put("ann", :aboard("skua")))
  expect not is_allowed("mal", db => db.postings.put("mal", :ashore))
  expect not is_allowed("ann", db => db.revisions.put("ann", 1))
}

test "only a superintendent says who sent an invitation" {
  expect rule_broken_by("ann", db => db.invitations.put("cy", Invitation { sender_id: "sam" }))
    == "only a superintendent changes the fleet"
}

test "an invitation needs a sender who may invite, and keeps one until it's accepted or withdrawn" {
  var tx = saved_state.fake_tx("sam", Moment.epoch(), Role.superintendent.rank())
  [eve, cy] = ["eve@example.com", "cy@example.com"].map(
    name => members.add_account(edit tx, name, members.no_password(), database).id
  ) else never
  (role, is_disabled, is_forgotten) =
    (each(Role.superintendent, Role.engineer), each(false, true), each(false, true))
  members.set_role(edit tx, eve, role.rank(), members.allowed_by_app(), database)
  if is_disabled {
    members.disable(edit tx, eve, members.allowed_by_app(), database)
  }

  var before = sample_state()
  before.invitations.insert(cy, Invitation { sender_id: eve })
  var after = copy before
  if is_forgotten { after.invitations.remove(cy) }
  saved_state.run_rules(before, after, edit tx)
  is_fair = role is :superintendent and not is_disabled and not is_forgotten
  expect tx.broken_rule.map(broken => "{broken.text()}")
    == if is_fair { none } else { some("no invitation outlasts its sender's right to send it") }
}

test "nobody is left aboard a ship that doesn't exist" {
  expect not is_allowed("sam", db => db.postings.put("ann", :aboard("auk")))
  expect not is_allowed("sam", db => {
    db.parts.remove("liner")
    db.ships.remove("gull")
  })
}

test "only a superintendent lists or removes a part" {
  user = each("sam", "ann")
  expect is_allowed(user, db => db.parts.put("valve", part_on("Valve", "skua"))) == (user == "sam")
  expect is_allowed(user, db => db.parts.remove("liner")) == (user == "sam")
}

test "a part lists only ships that exist" {
  expect not is_allowed("sam", db => db.parts.put("valve", part_on("Valve", "auk")))
  expect not is_allowed("sam", db => {
    db.postings.put("bo", :ashore)
    db.ships.remove("gull")
  })
}

const not_its_ship = "only a ship's own engineers change its reports"

test "only a ship's own engineers add, correct or withdraw its reports" {
  user = each("ann", "bo", "cy", "sam", "mal", "")
  key = each(("seal", "1"), ("seal", "new"))
  refusal: Text? = if user == "ann" { none } else { not_its_ship }
  expect rule_broken_by(user, db => change_report(edit db, key, report_from("tern", 200)))
    == refusal
  expect rule_broken_by(user, db => change_report(edit db, ("seal", "1"), none)) == refusal
}

test "a report can't be handed to another ship, or taken from one" {
  expect rule_broken_by(
    each("ann", "bo"),
    db => db.reports.put(("seal", "1"), report_from("gull", 100)),
  ) == not_its_ship
}

test "a ship reports only the parts that it carries" {
  expect not is_allowed(
    "ann",
    db => db.reports.put((each("liner", "gone"), "3"), report_from("tern", 9)),
  )
}

test "no removal is dated in the future" {
  early = report_from("tern", 100, removed_on: today.plus_days(1) else never)
  expect not is_allowed("ann", db => change_report(edit db, ("seal", each("1", "3")), early))
}

test "a note doesn't move a life's time, which an older release's interval goes by" {
  expect rule_broken_by("ann", db => {
    report = report_in(report_from("tern", 100))
    db.reports.put(("pump", "1"), Private("tern", Report {
      ..report,
      life_saved_at: Moment.epoch() + 1h,
    }))
  }) == "a new life comes after its part's intervals"
}

test "a removal isn't reported again, even with another condition or note" {
  twin = each(at_100, Removal { ..at_100, condition: :sound, note: "Worn", position: " \u{200e}" })
  expect rule_broken_by("ann", db => db.reports.insert(("seal", "3"), saved_by("tern", twin)))
    == "a removal isn't reported again"

  (user, ship_id, part_id, other) = each(
    ("ann", "tern", "hose", at_100),
    ("bo", "gull", "seal", at_100),
    ("ann", "tern", "seal", Removal { ..at_100, hours: 101 }),
    ("ann", "tern", "seal", Removal { ..at_100, removed_on: today.plus_days(-1) else never }),
    ("ann", "tern", "seal", Removal { ..at_100, position: "No. 2" }),
  )
  var before = sample_state()
  before.parts.put("seal", part_on("Seal", ship_id))
  expect rule_broken_by(
    user,
    before: before,
    db => db.reports.insert((part_id, "3"), saved_by(ship_id, other)),
  ) is none
}

test "twins that are already saved can be corrected or withdrawn, and not joined by a third" {
  var before = sample_state()
  before.reports.insert(("seal", "3"), saved_by("tern", Removal { ..at_100, position: "\u{200e}" }))
  worn = saved_by("tern", Removal { ..at_100, note: "Worn" })
  expect rule_broken_by(
    "ann",
    before: before,
    db => change_report(edit db, ("seal", "1"), each(some(worn), none)),
  ) is none
  expect rule_broken_by("ann", before: before, db => db.reports.insert(("seal", "4"), worn))
    == "a removal isn't reported again"
}

test "a life that's new or corrected comes after its part's intervals, and a note moves nothing" {
  first = Removal { hours: 100, condition: :failed, removed_on: today }
  (id, removal, right) = each(
    ("new", Removal { ..first, hours: 7 }, 1),
    ("1", Removal { ..first, hours: 7 }, 1),
    ("1", Removal { ..first, condition: :sound }, 1),
    ("1", Removal { ..first, note: "Worn" }, 0),
  )
  count = each(0..=2)
  saved = saved_by("tern", removal, editions_before: count)
  expect rule_broken_by("ann", db => change_report(edit db, ("pump", id), saved))
    == if count == right { none } else { "a new life comes after its part's intervals" }
}

test "no report is lost with its ship or its part" {
  expect not is_allowed("sam", db => db.ships.remove("petrel"))
  expect not is_allowed("sam", db => db.parts.remove("seal"))
}

test "no report is changed or withdrawn without a record of its own" {
  unrecorded = "a change to a report leaves a record"
  expect rule_broken_by("ann", db => db.reports.remove(("seal", "1"))) == unrecorded
  expect rule_broken_by("ann", db => db.reports.put(("seal", "1"), report_from("tern", 200)))
    == unrecorded

  expect rule_broken_by("ann", db => {
    db.reports.remove(("seal", "1"))
    db.records.insert(("seal", 1), Private("tern", Record {
      ..record_by_ann(none),
      report_id: "2",
    }))
  }) == unrecorded
}

const untrue = "a record says what really happened"

test "a record has the true ship, author, time and both versions" {
  at_200 = Removal { ..at_100, hours: 200 }
  right = record_by_ann(at_200)
  (ship_id, record) = each(
    ("gull", right),
    ("tern", Record { ..right, before: Removal { ..at_100, note: "Worn" } }),
    ("tern", Record { ..right, after: Removal { ..at_200, condition: :sound } }),
    ("tern", Record { ..right, after: none }),
    ("tern", Record { ..right, author_id: "bo" }),
    ("tern", Record { ..right, author_name: "Bo" }),
    ("tern", Record { ..right, saved_at: Moment.epoch() - 1h }),
  )
  expect rule_broken_by("ann", db => {
    db.reports.put(("seal", "1"), saved_by("tern", at_200))
    db.records.insert(("seal", 1), Private(ship_id, record))
  }) == untrue
}

test "a record isn't made up, or saved twice" {
  made_up = each(record_by_ann(none), record_by_ann(at_100), Record {
    ..record_by_ann(none),
    report_id: "gone",
  })

  expect rule_broken_by("ann", db => db.records.insert(("seal", 1), Private("tern", made_up)))
    == untrue

  expect rule_broken_by("ann", db => {
    change_report(edit db, ("seal", "1"), none)
    db.records.insert(("seal", 2), Private("tern", record_by_ann(none)))
  }) == untrue
}

// What a move of the Tern's seal report to the belt saves. Each test spoils one thing in it.
data Moving {
  report: Report? = Report {
    removal: at_100,
    author_id: "ann",
    corrector_id: "ann",
    life_saved_at: Moment.epoch(),
    editions_before: 1,
  },
  left: Record? = Record { ..record_by_ann(at_100), move: :to("belt") },
  came: Record? = Record { ..record_by_ann(at_100), move: :from("seal") },
  stays_too: Bool = false,
}

fn Moving.save(self, edit db: State) {
  if not @stays_too { db.reports.remove(("seal", "1")) }
  if @report is some(report) { db.reports.put(("belt", "1"), Private("tern", report)) }
  if @left is some(record) { db.records.insert(("seal", 1), Private("tern", record)) }
  if @came is some(record) { db.records.insert(("belt", 1), Private("tern", record)) }
}

test "only a ship's own engineers move its reports, and only to a part that it carries" {
  user = each("ann", "bo", "cy", "sam", "mal", "")
  expect rule_broken_by(user, db => Moving {}.save(edit db))
    == if user == "ann" { none } else { some(not_its_ship) }

  var before = sample_state()
  before.parts.put("belt", part_on("Belt", "gull"))
  expect rule_broken_by("ann", before: before, db => Moving {}.save(edit db))
    == "a ship reports only the parts that it carries"
}

test "a move keeps its report and who reported it, and has a true record on each part" {
  Moving { report: some(report), left: some(left), came: some(came), .. } = Moving {} else never
  (whole, paired) = ("a report is moved whole", "a move leaves a record on both parts")
  (moving, rule) = each(
    (Moving { stays_too: true }, whole),
    (Moving { report: none }, untrue),
    (Moving { report: none, left: Record { ..left, after: none }, came: none }, whole),
    (Moving { report: Report { ..report, author_id: "bo" } }, whole),
    (Moving { report: Report { ..report, corrector_id: none } }, whole),
    (Moving { left: none }, "a change to a report leaves a record"),
    (Moving { came: none }, paired),
    (Moving { left: record_by_ann(none) }, paired),
    (Moving { left: Record { ..left, move: :to("pump") } }, whole),
    (Moving { came: Record { ..came, move: :from("pump") } }, whole),
    (Moving { came: Record { ..came, move: :to("seal") } }, untrue),
    (Moving { came: Record { ..came, before: Removal { ..at_100, hours: 7 } } }, untrue),
    (Moving { left: Record { ..left, after: Removal { ..at_100, hours: 7 } } }, untrue),
    (
      Moving { report: Report { ..report, editions_before: 0 } },
      "a new life comes after its part's intervals",
    ),
  )
  expect rule_broken_by("ann", db => moving.save(edit db)) == rule
}

test "a move never takes another report's place" {
  var before = sample_state()
  before.reports.insert(("belt", "1"), report_from("tern", 7))
  expect rule_broken_by("ann", before: before, db => Moving {}.save(edit db))
    == "a report is moved whole"
}

test "a record is never changed or removed, and keeps its ship and its part" {
  (user, other) = (each("ann", "sam"), Private("fulmar", record_by_ann(at_100)))
  fixed = "a record is never changed"
  expect rule_broken_by(user, db => db.records.put(("anode", 1), other)) == fixed
  expect rule_broken_by(user, db => db.records.remove(("anode", 1))) == fixed
  expect not is_allowed("sam", db => db.ships.remove("fulmar"))
  expect not is_allowed("sam", db => db.parts.remove("anode"))
}

test "only a superintendent publishes, in their own name" {
  (user, named) = (each("sam", "ann"), each("sam", "ann"))
  expect is_allowed(user, db => db.publications.put(("belt", 2), published_by(named, 3_000)))
    == (user == "sam" and named == "sam")
}

test "a published interval is never changed, and has a part" {
  expect rule_broken_by("sam", db => db.publications.put(("belt", 1), published_by("sam", 3_000)))
    == "a published interval is never changed"
  expect not is_allowed("sam", db => db.publications.remove(("belt", 1)))
  expect not is_allowed("sam", db => db.parts.remove("belt"))
  expect not is_allowed("sam", db => db.publications.put(("gone", 1), published_by("sam", 3_000)))
}

// The seal has failed twice, each time at 100 hours.
const seal_at_60 = Replay { prevented: 2, hours_used: 120, hours_thrown_away: 80 }

test "an interval is published with the replay of all its part's reports, and no others" {
  expect is_allowed(
    "sam",
    db => db.publications.put(
      ("seal", 1),
      published_by("sam", 60, result: seal_at_60, part: "Seal"),
    ),
  )

  one_left_out = Replay { prevented: 1, hours_used: 60, hours_thrown_away: 40 }
  (part_id, interval, result) = each(
    ("seal", 60, one_left_out),
    ("seal", 60, Replay {}),
    ("seal", 61, seal_at_60),
    ("liner", 60, seal_at_60),
  )
  publication = published_by("sam", interval, result: result)
  expect rule_broken_by("sam", db => db.publications.put((part_id, 1), publication))
    == "an interval has its part's true figures"
}

test "an interval takes its own part's next edition" {
  key = each(("belt", 0), ("belt", 3), ("liner", 2), ("liner", -1))
  expect rule_broken_by("sam", db => db.publications.put(key, published_by("sam", 3_000)))
    == "an interval takes its part's next edition"
}

test "an interval keeps its part's name and equipment, and its publisher's name" {
  right = NamesThen { part: "Belt", equipment: "", publisher: "Sam" }
  names_then: NamesThen? = each(
    none,
    some(NamesThen { ..right, part: "Seal" }),
    some(NamesThen { ..right, equipment: "Fire pump" }),
    some(NamesThen { ..right, publisher: "Ann" }),
  )
  publication = Publication { ..published_by("sam", 3_000), names_then }
  expect rule_broken_by("sam", db => db.publications.put(("belt", 2), publication))
    == "an interval keeps the names of its day"
}

test "only a ship's own engineers add, alter or discard its entries" {
  user = each("ann", "bo", "cy", "sam", "mal", "")
  key = each(("hose", "1"), ("seal", "new"))
  not_its_own = "only a ship's own engineers alter its entries"
  refusal: Text? = if user == "ann" { none } else { not_its_own }
  expect rule_broken_by(user, db => db.in_service.put(key, entry_on("tern", unread))) == refusal
  expect rule_broken_by(user, db => db.in_service.remove(("hose", "1"))) == refusal
  expect rule_broken_by(user, db => db.in_service.put(("hose", "1"), entry_on("gull", unread)))
    == not_its_own
}

test "no entry has a reading that a meter couldn't give, or a day in the future" {
  tomorrow = Reading { day: today.plus_days(1) else never, meter: 100 }
  service = each(
    Service { fitted: tomorrow },
    Service { ..unread, latest: tomorrow },
    Service { fitted: tomorrow, latest: unread.fitted },
    Service { ..unread, latest: Reading { day: today, meter: 99 } },
    Service { ..unread, latest: Reading { day: today, meter: 125 } },
  )
  expect rule_broken_by("ann", db => db.in_service.put(("hose", "1"), entry_on("tern", service)))
    == "a meter could really have read so"
}

test "an entry isn't altered under its old revision" {
  moved = entry_on("tern", Service { ..unread, position: "Aft" }, revision: 0)
  expect rule_broken_by("ann", db => db.in_service.put(("hose", "1"), moved))
    == "an altered entry has a new revision"
}

test "a ship carries the parts that it has in service" {
  uncarried = "a ship carries the parts that it has in service"
  key = (each("liner", "gone"), "2")
  expect rule_broken_by("ann", db => db.in_service.put(key, entry_on("tern", unread))) == uncarried
  expect rule_broken_by("sam", db => db.parts.put("hose", part_on("Hose", "gull"))) == uncarried
  expect not is_allowed("sam", db => db.parts.remove("hose"))
}

test "an entry doesn't join another in its place, or a pair that's already saved there" {
  (user, ship_id, part_id, position, is_taken) = each(
    ("ann", "tern", "hose", "no.1 ", true),
    ("ann", "tern", "hose", "", false),
    ("bo", "gull", "hose", "No. 1", false),
    ("ann", "tern", "seal", "No. 1", false),
  )
  var before = sample_state()
  _ = before.parts.update("hose", part => { part.details.ship_ids = ["tern", "gull"] })
  if each(false, true) {
    before.in_service.insert(("hose", "2"), entry_on("tern", Service {
      ..unread,
      position: "No.1",
    }))
  }

  other = entry_on(ship_id, Service { ..unread, position })
  expect rule_broken_by(user, before: before, db => db.in_service.insert((part_id, "3"), other))
    == if is_taken { some("an entry doesn't join another in its place") } else { none }
}

test "no report is added as an entry ends, if its ship has one of that place since its fitting" {
  (part_id, ship_id, position, days_later, is_marked) = each(
    ("hose", "tern", "no. 1 ", 1, true),
    ("hose", "tern", "No. 1", 0, false),
    ("hose", "tern", "", 1, false),
    ("hose", "gull", "No. 1", 1, false),
    ("seal", "tern", "No. 1", 1, false),
  )
  removed_on = today.plus_days(days_later) else never
  var before = sample_state()
  before.reports.insert((part_id, "8"), saved_by(ship_id, Removal {
    ..at_100,
    removed_on,
    position,
  }))

  (ends_entry, adds_report) = (each(true, false), each(true, false))
  broken = rule_broken_by("ann", before: before, db => {
    if ends_entry { db.in_service.remove(("hose", "1")) }
    if adds_report { db.reports.insert(("hose", "9"), report_from("tern", 7)) }
  })

  twice = "no report is added as a marked entry ends"
  expect broken == if is_marked and ends_entry and adds_report { some(twice) } else { none }
}
