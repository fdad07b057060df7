import calls { Edit, Seen }
import server/scenarios
import ../share/fleet { PartDetails }
import ./fleet_fixture { day, Fleet, reading, row, seal_on, set_up_fleet }
import ./main { play }
import ./parts
import ./intervals
import ./reports

with scenarios

test "a ship has one entry for each part and position, and only of the parts that it carries" {
  play(() => {
    fleet = set_up_fleet()
    fitted = reading("2026-01-01", 20_000)
    for position in ["No. 1", ""] { fleet.fit_on_tern(position, fitted) }
    fleet.bo.send(Server.entries.fit(fleet.skua, fleet.seal, "No. 1", fitted))
    for position in ["no. 1", " "] {
      expect fleet.fit_on_tern(position, fitted) fails e and e.message.contains("already has one")
    }

    belt = fleet.sam.send(Server.parts.add(PartDetails { ..seal_on([fleet.skua]), name: "Belt" }))
    expect fleet.ann.send(Server.entries.fit(fleet.tern, belt, "", fitted)) fails e
      and e.message.contains("isn't listed for your ship")
    fleet.bo.send(Server.entries.fit(fleet.skua, belt, "No. 1", fitted))

    expect fleet.seals_in_service().map(it => "{it.ship} {it.entry.service.position}")
      == ["Tern No. 1", "Tern ", "Skua No. 1"]
    expect fleet.ann.send(Server.entries.of_ship(fleet.skua)).map(it => it.part)
      == ["Belt", "Pump seal"]
  })
}

test "a part isn't fitted on a day that hasn't begun anywhere" {
  play(() => {
    fleet = set_up_fleet()
    expect fleet.fit_on_tern("No. 1", reading("2027-03-02", 0)) fails e
      and e.message == "Pump seal · Ballast pump · No. 1: 2027-03-02 hasn't come yet."
    fleet.fit_on_tern("No. 1", reading("2027-03-01", 9_999_999))
  })
}

test "an entry is marked only while its ship has a later report of that part and position" {
  play(() => {
    fleet = set_up_fleet()
    for position in ["No. 1", ""] { fleet.fit_on_tern(position, reading("2026-01-01", 0)) }
    belt = fleet.sam.send(Server.parts.add(PartDetails { ..seal_on([fleet.tern]), name: "Belt" }))
    fleet.ann.send(
      Server.reports.add(fleet.tern, belt, row("2026-06-01", 1, :failed, position: "No. 1"))
    )
    fleet.report_from_skua(row("2026-06-01", 2, :failed, position: "No. 1"))
    fleet.report_from_tern(row("2026-06-01", 3, :failed, position: "No. 10"))
    fleet.report_from_tern(row("2026-01-01", 4, :failed, position: "no. 1"))
    expect marks(fleet) == [false, false]

    fleet.correct(4, removal => { removal.removed_on = day("2026-01-02") })
    expect marks(fleet) == [true, false]
    fleet.withdraw(4)
    _ = fleet.ann.send(Server.reports.add_many(fleet.tern, fleet.seal, [
      row("2026-02-01", 5, :sound),
    ]))
    expect marks(fleet) == [false, true]
  })
}

fn marks(fleet: Fleet) -> List<Bool> {
  fleet.seals_in_service().map(it => it.may_have_been_changed)
}

fn list_seal_for(fleet: Fleet, ship_ids: List<Text>) {
  saved = fleet.sam.send(Server.intervals.standing(fleet.seal)).part.details
  _ = fleet.sam.send(Server.parts.update(fleet.seal, Edit.of(saved, seal_on(ship_ids))))
}

test "a part in service keeps its ship on that part, and keeps the part" {
  play(() => {
    fleet = set_up_fleet()
    fleet.fit_on_tern("", reading("2026-01-01", 0))
    expect list_seal_for(fleet, [fleet.skua]) fails e
      and e.message == "Tern has one of these in service, so it can't be taken off this part."
    list_seal_for(fleet, [fleet.tern])
    part = fleet.sam.send(Server.intervals.standing(fleet.seal)).part
    expect fleet.sam.send(Server.parts.remove(Seen.of(part))) fails e
      and e.message == "A ship has that part in service, so it has to stay."
  })
}
