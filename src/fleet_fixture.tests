// The small fleet that most scenes start from, and the helpers that they share.
import calls { Edit, ExportCall, Seen }
import time
import server/scenarios { TestClient }
import ../share/fleet { Label, PartDetails }
import ../share/removal { Removal, RemovalDate, Removals }
import ../share/replay { Condition, Hours, Interval, replay }
import ../share/service { backlog, Meter, Reading, Service }
import ./account { superintendent }
import ./entries { Changeover, Entry, ListedEntry, NewReading }
import ./intervals { InForce, Proposal }
import ./parts
import ./people { invited }
import ./records { ListedRecord }
import ./reports { ListedReport, Receipt, Report }
import ./ships

// ## Values

pub fn day(text: Str) -> RemovalDate { time.Date.parse(text) else panic("that isn't a date") }

pub fn row(date: Str, hours: Hours, condition: Condition, position: Label = "") -> Removal {
  Removal { hours, condition, removed_on: day(date), position }
}

pub fn failed(hours: Hours) -> Removal {
  Removal { hours, condition: :failed, removed_on: day("2027-02-10") }
}

pub fn sound(hours: Hours) -> Removal { Removal { ..failed(hours), condition: :sound } }

pub fn cracked_seal() -> Removal {
  Removal { ..row("2025-12-01", 2_900, :failed, position: "No. 2"), note: "Face cracked" }
}

// The Tern's own spreadsheet, which nobody corrects.
fn sheet() -> List<Removal> {
  [
    row("2026-03-01", 41_000, :failed, position: "No. 1"),
    row("2026-05-10", 3_000, :failed, position: "No. 2"),
    row("2026-08-20", 5_200, :sound, position: "No. 1"),
  ]
}

pub fn reading(date: Str, meter: Meter) -> Reading { Reading { day: day(date), meter } }

pub fn seal_on(ship_ids: List<Text>) -> PartDetails {
  PartDetails {
    name: "Pump seal",
    equipment: "Ballast pump",
    part_number: "",
    makers_interval: 8_000,
    ship_ids,
  }
}

// ## Calls
// Each is what a page that's up to date would send, for a scene to send as whoever it likes.

pub fn correcting(report: Report, removal: Removal) -> ExportCall<Report> {
  moving(report, report.part_id, removal)
}

pub fn moving(report: Report, part_id: Str, removal: Removal) -> ExportCall<Report> {
  change = Edit.of(report, Report { ..report, part_id, removal })
  Server.reports.correct(report.part_id, report.id, change)
}

pub fn publishing(reader: TestClient, part_id: Str, interval: Interval) -> ExportCall<()> {
  lives = reader.send(Server.reports.of_part(part_id)).map(it => it.report.removal.life())
  earlier_editions = reader.send(Server.intervals.history(part_id)).size
  in_service = reader.send(Server.entries.of_part(part_id)).map(it => it.entry.service)
  overdue = backlog(in_service, interval).overdue
  proposal = Proposal {
    part_id,
    interval,
    result: replay(lives, interval),
    overdue,
    earlier_editions,
  }

  Server.intervals.publish(Seen.of(proposal), "")
}

pub fn reading_meters(date: Str, meters: [(Entry, Meter)]) -> ExportCall<()> {
  Server.entries.read_meters(day(date), meters.map(((entry, meter)) => NewReading { entry, meter }))
}

pub fn correcting_entry(entry: Entry, change: fn(edit Service)) -> ExportCall<Entry> {
  var corrected = copy entry
  change(edit corrected.service)
  Server.entries.correct(entry.part_id, entry.id, Edit.of(entry, corrected))
}

pub fn changing(
  entry: Entry,
  last: Reading,
  condition: Condition,
  none_fitted: Bool = false,
) -> ExportCall<Bool> {
  Server.entries.change(Seen.of(entry), Changeover { last, condition, none_fitted })
}

// ## The fleet, and what its people do

// Sam is the superintendent. Ann is aboard the Tern and Bo is aboard the Skua, and both ships carry
// the seal. The texts are ids.
pub data Fleet {
  sam: TestClient,
  ann: TestClient,
  bo: TestClient,
  tern: Text,
  skua: Text,
  seal: Text,
}

pub fn rename(person: TestClient, name: Str) {
  _ = person.send(Server.account.rename(Edit.of(person.send(Server.account.me()).name, name)))
}

pub fn publish_seal(fleet: Fleet, interval: Interval) {
  fleet.sam.send(publishing(fleet.sam, fleet.seal, interval))
}

pub fn Fleet.report_from_tern(self, removal: Removal) {
  @ann.send(Server.reports.add(@tern, @seal, removal))
}

pub fn Fleet.report_from_skua(self, removal: Removal) {
  @bo.send(Server.reports.add(@skua, @seal, removal))
}

// Ann pastes these on the ballast seal, unless she's given another part.
pub fn Fleet.paste_from_tern(self, rows: Removals, part_id: Text? = none) -> Receipt {
  @ann.send(Server.reports.add_many(@tern, part_id else @seal, rows))
}

// Ann corrects the report that has these hours.
pub fn Fleet.correct(self, hours: Hours, change: fn(edit Removal)) {
  report = @report_of(hours)
  var removal = copy report.removal
  change(edit removal)
  _ = @ann.send(correcting(report, removal))
}

// Ann moves the Tern's report that has these hours, from whichever part it's on.
pub fn Fleet.move_report(self, hours: Hours, part_id: Str) {
  terns = @ann.send(Server.reports.of_ship(@tern))
  report = terns.first_where(it => it.report.removal.hours == hours)?.report else panic("no such")
  _ = @ann.send(moving(report, part_id, report.removal))
}

pub fn Fleet.withdraw(self, hours: Hours) {
  @ann.send(Server.reports.withdraw(Seen.of(@report_of(hours))))
}

pub fn Fleet.fit_on_tern(self, position: Label, fitted: Reading) {
  @ann.send(Server.entries.fit(@tern, @seal, position, fitted))
}

// Ann reads the seals at these positions.
pub fn Fleet.read_meters(self, date: Str, meters: [(Str, Meter)]) {
  @ann.send(reading_meters(date, meters.map(((position, meter)) => (@seal_at(position), meter))))
}

// ## What the server has

pub fn Fleet.pool(self) -> List<ListedReport> { @sam.send(Server.reports.of_part(@seal)) }

pub fn Fleet.report_of(self, hours: Hours) -> Report {
  @pool().first_where(it => it.report.removal.hours == hours)?.report else panic("not in the pool")
}

pub fn Fleet.records(self) -> List<ListedRecord> { @sam.send(Server.records.of_part(@seal)) }

pub fn Fleet.seals_in_service(self) -> List<ListedEntry> {
  @sam.send(Server.entries.of_part(@seal))
}

// The Skua's seal is the one with no position.
pub fn Fleet.seal_at(self, position: Str) -> Entry {
  @seals_in_service().first_where(it => it.entry.service.position == position)?.entry
    else panic("not in service")
}

pub fn in_force(fleet: Fleet) -> InForce {
  fleet.ann.send(Server.intervals.standing(fleet.seal)).in_force else panic("none is published")
}

// A part's lives, what its interval prevents and throws away, its flag and its records.
pub fn summary(fleet: Fleet, part_id: Str) -> Text {
  standing = fleet.sam.send(Server.intervals.standing(part_id))
  in_force = standing.in_force else panic("none is published")
  replayed =
    "{in_force.result.prevented} of {standing.failures}, {in_force.result.hours_thrown_away} h"
  flag = if in_force.missed_since > 0 { "flagged" } else { "clear" }
  kept = fleet.sam.send(Server.records.of_part(part_id)).size
  "{standing.lives.with_noun("life", "lives")}, {replayed}, {flag}, {kept.with_noun("record", "records")}"
}

// ## Where scenes start

pub fn set_up_fleet() -> Fleet {
  sam = superintendent()
  (tern, skua) = (sam.send(Server.ships.add("Tern")), sam.send(Server.ships.add("Skua")))
  seal = sam.send(Server.parts.add(seal_on([tern, skua])))
  ((ann, _), (bo, _)) = (invited("ann", aboard: tern), invited("bo", aboard: skua))
  Fleet { sam, ann, bo, tern, skua, seal }
}

// At 4,000 hours these have every verdict, and a tie of each kind. That prevents 2 of 4 breakdowns,
// leaves 1 life unknown, and throws away 1,200 + 100 + 3,000 hours out of 28,700.
pub fn set_up_pool() -> Fleet {
  fleet = set_up_fleet()
  for removal in [failed(5_200), sound(1_500), failed(2_900), sound(4_000)] {
    fleet.report_from_tern(removal)
  }

  fleet.report_from_skua(Removal { ..sound(7_000), removed_on: day("2026-05-01") })
  fleet.report_from_skua(Removal { ..failed(4_100), removed_on: day("2026-11-20") })
  fleet.report_from_skua(Removal { ..failed(4_000), removed_on: day("2026-08-15") })
  fleet
}

// Ann pastes the sheet, corrects 41,000 hours to 4,100 and withdraws the 3,000. Sam then publishes.
pub fn set_up_corrected_sheet() -> Fleet {
  fleet = set_up_fleet()
  rename(fleet.sam, "Sam")
  rename(fleet.ann, "Ann")
  _ = fleet.paste_from_tern(sheet())
  fleet.correct(41_000, removal => { removal.hours = 4_100 })
  fleet.withdraw(3_000)
  publish_seal(fleet, 4_000)
  fleet
}

// After that, Ann pastes the sheet again with a fourth row.
pub fn set_up_grown_sheet() -> Fleet {
  fleet = set_up_corrected_sheet()
  grown = sheet() + [row("2026-12-01", 6_000, :failed, position: "No. 2")]
  _ = fleet.paste_from_tern(grown)
  fleet
}

// The Tern has reported two lives, and Sam has published 4,000 hours.
pub fn set_up_interval() -> Fleet {
  fleet = set_up_fleet()
  fleet.report_from_tern(row("2025-11-01", 5_200, :failed, position: "No. 1"))
  fleet.report_from_tern(row("2025-12-01", 2_900, :failed, position: "No. 2"))
  publish_seal(fleet, 4_000)
  fleet
}

// After that, the Tern's three seals have run 4,001, 3,600 and 3,599 hours, and the Skua's 4,000.
pub fn set_up_service() -> Fleet {
  fleet = set_up_interval()
  fleet.fit_on_tern("No. 1", reading("2026-01-01", 20_000))
  fleet.fit_on_tern("No. 2", reading("2026-02-01", 11_000))
  fleet.fit_on_tern("No. 3", reading("2026-03-01", 500))
  fleet.bo.send(Server.entries.fit(fleet.skua, fleet.seal, "", reading("2026-01-01", 0)))
  fleet.read_meters("2026-09-01", [("No. 1", 24_001), ("No. 2", 14_600), ("No. 3", 4_099)])
  fleet.bo.send(reading_meters("2026-09-01", [(fleet.seal_at(""), 4_000)]))
  fleet
}

// The Tern has just its No. 1 seal in service, which has run 4,001 hours.
pub fn set_up_one_seal() -> Fleet {
  fleet = set_up_interval()
  fleet.fit_on_tern("No. 1", reading("2026-01-01", 20_000))
  fleet.read_meters("2026-09-01", [("No. 1", 24_001)])
  fleet
}

// After that, Ann pastes its failure at 4,200 hours, which marks it.
pub fn set_up_marked_seal() -> Fleet {
  fleet = set_up_one_seal()
  _ = fleet.paste_from_tern([row("2026-09-15", 4_200, :failed, position: "No. 1")])
  fleet
}

// Both ships also carry a seal for the fire pump, whose id is the second result.
fn set_up_fire_seal() -> (Fleet, Text) {
  fleet = set_up_fleet()
  details = PartDetails { ..seal_on([fleet.tern, fleet.skua]), equipment: "Fire pump" }
  fire = fleet.sam.send(Server.parts.add(details))
  (fleet, fire)
}

// After that, Sam publishes 4,000 hours for the ballast seal, with no reports.
pub fn set_up_bare_seals() -> (Fleet, Text) {
  (fleet, fire) = set_up_fire_seal()
  publish_seal(fleet, 4_000)
  (fleet, fire)
}

// Or else Ann reports 5,200 and 2,900 hours on the ballast seal, and Bo a life on each seal. Sam
// then publishes for both.
pub fn set_up_two_seals() -> (Fleet, Text) {
  (fleet, fire) = set_up_fire_seal()
  rename(fleet.ann, "Ann")
  fleet.report_from_tern(row("2025-11-01", 5_200, :failed, position: "No. 1"))
  fleet.report_from_tern(cracked_seal())
  fleet.report_from_skua(row("2026-01-10", 4_500, :sound))
  fleet.bo.send(Server.reports.add(fleet.skua, fire, row("2026-02-01", 3_600, :failed)))
  publish_seal(fleet, 4_000)
  fleet.sam.send(publishing(fleet.sam, fire, 3_000))
  (fleet, fire)
}

pub fn is_as_set_up(fleet: Fleet, fire: Str) -> Bool {
  summary(fleet, fleet.seal) == "3 lives, 1 of 2, 1700 h, clear, 0 records"
    and summary(fleet, fire) == "1 life, 1 of 1, 600 h, clear, 0 records"
}
