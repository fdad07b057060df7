import calls { Edit, ExportCall, Seen }
import server/scenarios { kill, start, TestClient }
import ../share/fleet { PartDetails }
import ./fleet_fixture {
  changing, correcting_entry, day, Fleet, in_force, reading, reading_meters, row, seal_on,
  set_up_bare_seals, set_up_fleet, set_up_service,
}
import ./account { joined }
import ./people { deciding }
import ./main { play }
import ./parts
import ./intervals
import ./reports

with scenarios

fn hours_run(fleet: Fleet) -> List<Int> {
  fleet.seals_in_service().map(it => it.entry.service.hours_run())
}

test "a ship has one entry for each part and position, and only of the parts that it carries" {
  play(() => {
    fleet = set_up_fleet()
    fitted = reading("2026-01-01", 20_000)
    for position in ["No. 1", ""] { fleet.fit_on_tern(position, fitted) }
    fleet.bo.send(Server.entries.fit(fleet.skua, fleet.seal, "No. 1", fitted))
    for position in ["no. 1", " "] {
      expect fleet.fit_on_tern(position, fitted) fails e and e.message.contains("already has one")
    }

    belt = fleet.sam.send(Server.parts.add(PartDetails { ..seal_on([fleet.skua]), name: "Belt" }))
    expect fleet.ann.send(Server.entries.fit(fleet.tern, belt, "", fitted)) fails e
      and e.message.contains("isn't listed for your ship")
    fleet.bo.send(Server.entries.fit(fleet.skua, belt, "No. 1", fitted))

    expect fleet.seals_in_service().map(it => "{it.ship} {it.entry.service.position}")
      == ["Tern No. 1", "Tern ", "Skua No. 1"]
    expect fleet.ann.send(Server.entries.of_ship(fleet.skua)).map(it => it.part)
      == ["Belt", "Pump seal"]
  })
}

test "a part isn't fitted on a day that hasn't begun anywhere" {
  play(() => {
    fleet = set_up_fleet()
    expect fleet.fit_on_tern("No. 1", reading("2027-03-02", 0)) fails e
      and e.message == "Pump seal · Ballast pump · No. 1: 2027-03-02 hasn't come yet."
    fleet.fit_on_tern("No. 1", reading("2027-03-01", 9_999_999))
  })
}

test "an entry is marked only while its ship has a later report of that part and position" {
  play(() => {
    fleet = set_up_fleet()
    for position in ["No. 1", ""] { fleet.fit_on_tern(position, reading("2026-01-01", 0)) }
    belt = fleet.sam.send(Server.parts.add(PartDetails { ..seal_on([fleet.tern]), name: "Belt" }))
    fleet.ann.send(
      Server.reports.add(fleet.tern, belt, row("2026-06-01", 1, :failed, position: "No. 1"))
    )
    fleet.report_from_skua(row("2026-06-01", 2, :failed, position: "No. 1"))
    fleet.report_from_tern(row("2026-06-01", 3, :failed, position: "No. 10"))
    fleet.report_from_tern(row("2026-01-01", 4, :failed, position: "no. 1"))
    expect marks(fleet) == [false, false]

    fleet.correct(4, removal => { removal.removed_on = day("2026-01-02") })
    expect marks(fleet) == [true, false]
    fleet.withdraw(4)
    _ = fleet.paste_from_tern([row("2026-02-01", 5, :sound)])
    expect marks(fleet) == [false, true]
  })
}

fn marks(fleet: Fleet) -> List<Bool> {
  fleet.seals_in_service().map(it => it.marked_by is not none)
}

fn list_seal_for(fleet: Fleet, ship_ids: List<Text>) {
  saved = fleet.sam.send(Server.intervals.standing(fleet.seal)).part.details
  _ = fleet.sam.send(Server.parts.update(fleet.seal, Edit.of(saved, seal_on(ship_ids))))
}

test "a part in service keeps its ship on that part, and keeps the part" {
  play(() => {
    fleet = set_up_fleet()
    fleet.fit_on_tern("", reading("2026-01-01", 0))
    expect list_seal_for(fleet, [fleet.skua]) fails e
      and e.message == "Tern has one of these in service, so it can't be taken off this part."
    list_seal_for(fleet, [fleet.tern])
    part = fleet.sam.send(Server.intervals.standing(fleet.seal)).part
    expect fleet.sam.send(Server.parts.remove(Seen.of(part))) fails e
      and e.message == "A ship has that part in service, so it has to stay."
  })
}

test "readings are saved whole or not at all, and a refusal names its entry" {
  play(() => {
    fleet = set_up_service()
    expect fleet.read_meters("2026-09-10", [("No. 1", 24_100), ("No. 2", 14_599)]) fails e
      and e.message
        == "Pump seal · Ballast pump · No. 2: A reading can't be lower than the last, 14,600."
    expect fleet.read_meters("2026-08-31", [("No. 1", 24_100)]) fails e
      and e.message.ends_with("No. 1: A reading can't be earlier than the last, on 2026-09-01.")
    expect fleet.read_meters("2026-09-01", [("No. 3", 4_941)]) fails e
      and e.message.contains("No. 3: That's 842 h more than the last reading, 4,099 on 2026-09-01")
    expect fleet.read_meters("2027-03-02", [("No. 3", 4_941)]) fails e
      and e.message.ends_with("No. 3: 2027-03-02 hasn't come yet.")
    expect fleet.read_meters("2026-09-10", [("No. 1", 24_100), ("", 4_001)]) fails e
      and e.kind is :forbidden
    expect fleet.read_meters("2026-09-10", []) fails e and e.kind is :invalid
    expect hours_run(fleet) == [4_001, 3_600, 3_599, 4_000]

    fleet.read_meters("2026-09-01", [("No. 3", 4_123), ("No. 2", 14_600)])
    expect hours_run(fleet) == [4_001, 3_600, 3_623, 4_000]
  })
}

test "readings that are each fair still can't pass 24 hours a day since the fitting" {
  play(() => {
    fleet = set_up_fleet()
    fleet.fit_on_tern("No. 3", reading("2026-03-01", 500))
    for meter in [4_930, 4_940] { fleet.read_meters("2026-09-01", [("No. 3", meter)]) }
    too_fast = "No. 3: That makes 4,441 h run, and 185 days allow 4,440 h."
    expect fleet.read_meters("2026-09-01", [("No. 3", 4_941)]) fails e
      and e.message.ends_with(too_fast)
    expect fleet.ann.send(
      changing(fleet.seal_at("No. 3"), reading("2026-09-01", 4_941), :failed)
    ) fails e and e.message.ends_with(too_fast)
  })
}

test "a correction may lower a reading, but not make it impossible or take another's place" {
  play(() => {
    fleet = set_up_service()
    fleet.read_meters("2026-10-10", [("No. 3", 4_940)])
    _ = fleet.ann.send(correcting_entry(fleet.seal_at("No. 3"), it => {
      it.latest = reading("2026-09-01", 4_200)
    }))

    entry = fleet.seal_at("No. 3")
    for (call, reason) in [
      (correcting_entry(entry, it => { it.position = "no. 1" }), "already has one there"),
      (correcting_entry(entry, it => { it.fitted.meter = 4_201 }), "lower than the one at fitting"),
      (
        correcting_entry(entry, it => { it.fitted.day = day("2026-09-02") }),
        "earlier than the fitting",
      ),
      (correcting_entry(entry, it => { it.fitted.day = day("2026-08-01") }), "32 days allow 768 h"),
      (correcting_entry(entry, it => { it.latest = reading("2027-03-02", 4_200) }), "hasn't come"),
    ] {
      expect fleet.ann.send(call) fails e and e.message.contains(reason)
    }

    _ = fleet.ann.send(correcting_entry(entry, it => { it.position = "no. 3" }))
    expect hours_run(fleet) == [4_001, 3_600, 3_700, 4_000]
    expect fleet.pool().size == 2 and fleet.records().is_empty()
  })
}

// Each way of altering one entry.
fn alter_as(engineer: TestClient, entry: Entry, way: Int) {
  match way {
    0 => engineer.send(reading_meters("2026-09-20", [(entry, 14_900)]))
    1 => _ = engineer.send(correcting_entry(entry, it => { it.position = "Aft" }))
    2 => _ = engineer.send(changing(entry, reading("2026-09-20", 14_900), :failed))
    else => engineer.send(Server.entries.discard(Seen.of(entry)))
  }
}

const ways = 4

test "an old screen alters nothing, even if what it missed has been undone" {
  play(() => {
    fleet = set_up_service()
    seen = fleet.seal_at("No. 2")
    fleet.read_meters("2026-09-02", [("No. 2", 14_610)])
    _ = fleet.ann.send(correcting_entry(fleet.seal_at("No. 2"), it => {
      it.latest = seen.service.latest
    }))

    expect fleet.seal_at("No. 2").service == seen.service
    for way in 0..ways {
      expect alter_as(fleet.ann, seen, way) fails e and e.code == "changed_elsewhere"
    }

    // Nor does it reach another that's entered in the same place.
    fleet.ann.send(Server.entries.discard(Seen.of(fleet.seal_at("No. 2"))))
    fleet.fit_on_tern("No. 2", seen.service.fitted)
    fleet.read_meters("2026-09-01", [("No. 2", 14_600)])
    for way in 0..ways {
      expect alter_as(fleet.ann, seen, way) fails e and e.kind is :not_found
    }

    expect alter_as(fleet.ann, seen, 0) fails e and e.message.contains("No. 2: That one has been")
    expect hours_run(fleet) == [4_001, 3_599, 4_000, 3_600] and fleet.pool().size == 2
  })
}

test "everyone who has been let in reads a ship's entries, and only its engineers alter them" {
  play(() => {
    (fleet, newcomer) = (set_up_service(), joined("mal"))
    (before, entry) = (fleet.seals_in_service(), fleet.seal_at("No. 2"))
    fleet.sam.send(deciding(fleet.sam, "ann", :post(:ashore)))
    fitting = Server.entries.fit(fleet.tern, fleet.seal, "No. 4", reading("2026-01-01", 0))
    refusal = "Only the engineers aboard that ship can change its parts in service."
    for outsider in [copy fleet.bo, copy fleet.sam, copy fleet.ann] {
      expect outsider.send(Server.entries.of_ship(fleet.tern)) == before[..3]
      expect outsider.send(fitting) fails e and e.message == refusal
      for way in 0..ways {
        expect alter_as(outsider, entry, way) fails e and e.message == refusal
      }
    }

    expect newcomer.send(Server.entries.of_ship(fleet.tern)) fails e and e.code == "waiting"
    expect newcomer.send(Server.entries.of_part(fleet.seal)) fails e and e.code == "waiting"
    expect newcomer.send(fitting) fails e and e.code == "waiting"
    for way in 0..ways {
      expect alter_as(newcomer, entry, way) fails e and e.code == "waiting"
    }

    expect fleet.seals_in_service() == before
  })
}

test "a ship can be taken off a part once it discards its entry, which leaves nothing behind" {
  play(() => {
    fleet = set_up_service()
    expect list_seal_for(fleet, [fleet.tern]) fails e and e.message.starts_with("Skua has one")
    fleet.bo.send(Server.entries.discard(Seen.of(fleet.seal_at(""))))
    list_seal_for(fleet, [fleet.tern])
    expect hours_run(fleet) == [4_001, 3_600, 3_599]
    expect fleet.pool().size == 2 and fleet.records().is_empty()
  })
}

test "a change saves one report and starts the next entry, which outlasts that report" {
  play(() => {
    fleet = set_up_service()
    (old_seal, last) = (fleet.seal_at("No. 2"), reading("2026-09-20", 14_900))
    changeover = Changeover { last, condition: :failed, note: "Face cracked" }
    expect fleet.ann.send(Server.entries.change(Seen.of(old_seal), changeover))
    expect fleet.report_of(3_900).removal
      == Removal { ..row("2026-09-20", 3_900, :failed, position: "No. 2"), note: "Face cracked" }
    expect in_force(fleet).missed_since == 1
    expect fleet.seal_at("No. 2").service == Service { position: "No. 2", fitted: last }
    expect not marks(fleet).has(true)

    for meter in [14_900, 14_910] {
      expect fleet.ann.send(changing(old_seal, reading("2026-09-20", meter), :failed)) fails e
        and e.kind is :not_found
    }

    expect fleet.pool().size == 3
    before = fleet.seals_in_service()
    fleet.correct(3_900, removal => { removal.hours = 3_800 })
    fleet.withdraw(3_800)
    expect fleet.records().size == 2 and fleet.seals_in_service() == before
  })
}

test "a change's last reading has a reading's limits" {
  play(() => {
    fleet = set_up_service()
    before = fleet.seals_in_service()
    for (last, reason) in [
      (reading("2026-09-20", 14_599), "lower than the last"),
      (reading("2026-08-31", 14_900), "earlier than the last"),
      (reading("2026-09-01", 16_113), "14,600 on 2026-09-01, and 1 day allows 24 h"),
      (reading("2027-03-02", 14_900), "hasn't come"),
    ] {
      expect fleet.ann.send(changing(fleet.seal_at("No. 2"), last, :failed)) fails e
        and e.message.contains(reason)
    }

    expect fleet.pool().size == 2 and fleet.seals_in_service() == before
  })
}

test "a change that the ship has already reported saves no second report, and has to agree" {
  play(() => {
    fleet = set_up_service()
    fleet.report_from_tern(row("2026-09-15", 4_200, :sound, position: "no. 1"))
    expect marks(fleet) == [true, false, false, false]
    (entry, last, pool) = (fleet.seal_at("No. 1"), reading("2026-09-15", 24_200), fleet.pool())
    expect fleet.ann.send(changing(entry, last, :failed)) fails e
      and e.message.contains("at 4,200 h is already reported as sound")
    expect not fleet.ann.send(changing(entry, last, :sound, none_fitted: true))
    expect fleet.pool() == pool and hours_run(fleet) == [3_600, 3_599, 4_000]
  })
}

test "a marked entry's refusal names its earliest report, and a change may agree with any" {
  play(() => {
    fleet = set_up_service()
    for (date, hours) in [("2026-10-01", 4_100), ("2026-09-15", 4_250), ("2026-09-15", 4_200)] {
      fleet.report_from_tern(row(date, hours, :sound, position: "no. 1"))
    }

    (entry, pool) = (fleet.seal_at("No. 1"), fleet.pool())
    expect fleet.ann.send(changing(entry, reading("2026-10-01", 24_200), :failed)) fails e
      and e.message
        == "Pump seal · Ballast pump · No. 1: Your ship has already reported the removal on 2026-09-15 at 4,200 h, as sound, so this could count one part twice. If it's this part, enter that day and 24,200. If the meter has been read since that removal, correct this entry's fitting to when the next part went in. If the report is of another part, correct its day or position."
    expect not fleet.ann.send(changing(entry, reading("2026-10-01", 24_100), :sound))
    expect fleet.pool() == pool
  })
}

test "two parts that come out of one position on one day, after the same hours, are one life" {
  play(() => {
    fleet = set_up_fleet()
    at_once = reading("2026-01-01", 20_000)
    fleet.fit_on_tern("No. 1", at_once)
    expect fleet.ann.send(changing(fleet.seal_at("No. 1"), at_once, :failed))
    expect not fleet.ann.send(changing(fleet.seal_at("No. 1"), at_once, :failed))
    expect fleet.pool().size == 1
  })
}

test "a change is refused if a report may be the same, but for a missing position" {
  play(() => {
    fleet = set_up_service()
    aft = row("2026-09-15", 4_100, :sound, position: "Aft")
    _ = fleet.bo.send(Server.reports.add_many(fleet.skua, fleet.seal, [aft]))
    expect fleet.bo.send(changing(fleet.seal_at(""), reading("2026-09-15", 4_100), :sound)) fails e
      and e.message.contains("already reported with a position")

    fleet.report_from_tern(row("2026-09-15", 4_200, :sound))
    call = changing(fleet.seal_at("No. 1"), reading("2026-09-15", 24_200), :sound)
    expect fleet.ann.send(call) fails e and e.message.contains("already reported with no position")
    expect fleet.pool().size == 4 and hours_run(fleet) == [4_001, 3_600, 3_599, 4_000]

    // An earlier version doesn't stop it, or the part would have no life at all.
    if each(true, false) {
      fleet.correct(4_200, removal => { removal.position = "No. 1" })
    }

    fleet.withdraw(4_200)
    expect fleet.ann.send(call) and fleet.report_of(4_200).removal.position == "No. 1"
  })
}

test "a change is saved once and whole, even if the server crashes or its disk fails" {
  play(() => {
    fleet = set_up_service()
    same_call = fleet.ann.with_header("idempotency-key", "first-change")
    call = changing(fleet.seal_at("No. 2"), reading("2026-09-20", 14_900), :failed)
    _ = simulate(() => same_call.post_call(call))
    expect same_call.send(call)
    kill()
    start([])
    expect fleet.pool().map(it => Int(it.report.removal.hours)) == [5_200, 2_900, 3_900]
    expect hours_run(fleet) == [4_001, 3_599, 4_000, 0]
  })
}

// The Tern's seal was fitted at 1,000, and read 1,500 on 2027-01-07.
fn set_up_idle_seal() -> Fleet {
  (fleet, _) = set_up_bare_seals()
  fleet.fit_on_tern("No. 1", reading("2026-01-01", 1_000))
  fleet.read_meters("2027-01-07", [("No. 1", 1_500)])
  fleet
}

test "a change can't gain 4,010 hours in a day, unless the last reading is corrected" {
  play(() => {
    fleet = set_up_idle_seal()
    expect fleet.ann.send(
      changing(fleet.seal_at("No. 1"), reading("2027-01-08", 5_510), :failed)
    ) fails e
      and e.message
        == "Pump seal · Ballast pump · No. 1: That's 4,010 h more than the last reading, 1,500 on 2027-01-07, and 2 days allow 48 h. If that reading is wrong, correct this entry first."
    expect fleet.pool().is_empty() and hours_run(fleet) == [500]

    is_mistyped = each(true, false)
    if not is_mistyped {
      _ = fleet.ann.send(correcting_entry(fleet.seal_at("No. 1"), it => {
        it.latest = reading("2027-01-07", 5_500)
      }))
    }

    last = reading("2027-01-08", if is_mistyped { 1_510 } else { 5_510 })
    expect fleet.ann.send(changing(fleet.seal_at("No. 1"), last, :failed))
    expect (fleet.pool().map(it => Int(it.report.removal.hours)), in_force(fleet).missed_since)
      == if is_mistyped { ([510], 1) } else { ([4_510], 0) }
  })
}

test "a reading gains at most 24 hours for each day since the last, counting both" {
  play(() => {
    fleet = set_up_idle_seal()
    fleet.fit_on_tern("No. 2", reading("2027-01-01", 0))
    (date, most) = each(("2027-01-08", 1_548), ("2027-01-07", 1_524))
    expect fleet.read_meters(date, [("No. 2", 100), ("No. 1", most + 1)]) fails e
      and e.message.contains(
        "No. 1: That's {most - 1_499} h more than the last reading, 1,500 on 2027-01-07"
      )
    expect hours_run(fleet) == [500, 0]

    fleet.read_meters(date, [("No. 2", 100), ("No. 1", most)])
    expect hours_run(fleet) == [most - 1_000, 100]
  })
}

test "an earlier reading is refused for that first, and each on one day may gain 24 hours" {
  play(() => {
    fleet = set_up_fleet()
    fleet.fit_on_tern("", reading("2026-01-01", 1_000))
    fleet.read_meters("2027-01-07", [("", 1_500)])
    expect fleet.read_meters("2027-01-06", [("", 1_400)]) fails e
      and e.message.ends_with("A reading can't be earlier than the last, on 2027-01-07.")

    fleet.read_meters("2027-01-07", [("", 1_524)])
    fleet.read_meters("2027-01-07", [("", 1_548)])
    expect fleet.read_meters("2027-01-07", [("", 1_573)]) fails e
      and e.message.contains("the last reading, 1,548 on 2027-01-07")
    expect hours_run(fleet) == [548]
  })
}
