// A report is moved to another part.
import calls { Edit, Seen }
import server/scenarios { anonymous, kill, move_clock, start }
import ../share/fleet { PartDetails }
import ../share/removal { Removal, Removals }
import ./account { joined }
import ./fleet_fixture {
  correcting, cracked_seal, day, Fleet, is_as_set_up, moving, row, seal_on, set_up_bare_seals,
  set_up_two_seals, summary,
}
import ./main { play }
import ./parts
import ./people { invited }
import ./reports { Receipt, Report }

with scenarios

test "a moved report counts as new on its part, even when it's moved back, whatever the clock says" {
  play(() => {
    (fleet, fire) = set_up_two_seals()
    expect is_as_set_up(fleet, fire)
    move_clock(each(0m, -5m))
    fleet.move_report(2_900, fire)
    expect summary(fleet, fleet.seal) == "2 lives, 1 of 1, 1700 h, clear, 1 record"
    expect summary(fleet, fire) == "2 lives, 1 of 2, 600 h, flagged, 1 record"

    fleet.move_report(2_900, fleet.seal)
    expect summary(fleet, fleet.seal) == "3 lives, 1 of 2, 1700 h, flagged, 2 records"
    expect summary(fleet, fire) == "1 life, 1 of 1, 600 h, clear, 2 records"
    expect fleet.report_of(2_900).removal == cracked_seal()
  })
}

test "nobody but a ship's own engineers moves its reports" {
  play(() => {
    (fleet, fire) = set_up_two_seals()
    call = moving(fleet.report_of(2_900), fire, cracked_seal())
    for outsider in [copy fleet.bo, copy fleet.sam, invited("cy").0, joined("mal")] {
      expect outsider.send(call) fails e and e.kind is :forbidden
    }

    expect anonymous().send(call) fails e and e.kind is :signed_out
    expect is_as_set_up(fleet, fire)
  })
}

test "a move is refused whole for a day in the future, or a part that its ship doesn't carry" {
  play(() => {
    (fleet, fire) = set_up_two_seals()
    belt = fleet.sam.send(Server.parts.add(PartDetails { ..seal_on([fleet.skua]), name: "Belt" }))
    report = fleet.report_of(2_900)
    early = Removal { ..cracked_seal(), removed_on: day("2099-01-01") }
    expect fleet.ann.send(moving(report, fire, early)) fails e
      and e.message.contains("hasn't come yet")

    for part_id in [belt, Text("unknown"), Text("")] {
      expect fleet.ann.send(moving(report, part_id, cracked_seal())) fails e
        and e.message.contains("isn't listed for your ship")
    }

    expect is_as_set_up(fleet, fire) and fleet.report_of(2_900) == report
  })
}

test "a report isn't moved on to its twin, though it may be corrected clear of it" {
  play(() => {
    (fleet, fire) = set_up_two_seals()
    twin = Removal { ..cracked_seal(), condition: :sound, position: "no. 2 ", note: "" }
    fleet.ann.send(Server.reports.add(fleet.tern, fire, twin))
    before = fleet.ann.send(Server.reports.of_ship(fleet.tern))
    expect fleet.move_report(2_900, fire) fails e and e.message.contains("already reported")
    expect fleet.ann.send(Server.reports.of_ship(fleet.tern)) == before
    expect fleet.records().is_empty()

    other = Removal { ..cracked_seal(), position: "No. 3" }
    _ = fleet.ann.send(moving(fleet.report_of(2_900), fire, other))
    expect fleet.ann.send(Server.reports.of_part(fire)).map(it => it.report.removal).has(twin)
    expect summary(fleet, fire) == "3 lives, 1 of 2, 600 h, flagged, 1 record"
  })
}

test "a report can leave a part that its ship no longer carries, and can't come back" {
  play(() => {
    (fleet, fire) = set_up_two_seals()
    change = Edit.of(seal_on([fleet.tern, fleet.skua]), seal_on([fleet.skua]))
    _ = fleet.sam.send(Server.parts.update(fleet.seal, change))
    fleet.move_report(2_900, fire)
    expect fleet.move_report(2_900, fleet.seal) fails e and e.message.contains("isn't listed for")
  })
}

test "a move from an old screen is refused, and so is anything from a screen before a move" {
  play(() => {
    (fleet, fire) = set_up_two_seals()
    stale = fleet.report_of(2_900)
    fleet.correct(2_900, removal => { removal.note = "Face worn" })
    expect fleet.ann.send(moving(stale, fire, stale.removal)) fails e
      and e.code == "changed_elsewhere"

    shown = fleet.report_of(2_900)
    fleet.move_report(2_900, fire)
    gone = "That report has been moved to Pump seal · Fire pump."
    expect fleet.ann.send(correcting(shown, cracked_seal())) fails e and e.message == gone
    expect fleet.ann.send(moving(shown, fire, shown.removal)) fails e and e.message == gone
    expect fleet.ann.send(Server.reports.withdraw(Seen.of(shown))) fails e and e.message == gone
    expect summary(fleet, fire) == "2 lives, 1 of 2, 600 h, flagged, 1 record"
  })
}

test "a sheet that's pasted again doesn't bring a moved report back, with or without its position" {
  play(() => {
    (fleet, fire) = set_up_two_seals()
    fleet.move_report(2_900, fire)
    for (part_id, receipt) in [
      (copy fleet.seal, Receipt { passed_over: 1 }),
      (copy fire, Receipt { already_there: 1 }),
    ] {
      expect fleet.paste_from_tern([cracked_seal()], part_id: part_id) == receipt
    }

    expect fleet.paste_from_tern([Removal { ..cracked_seal(), position: "" }]) fails e
      and e.message.contains("and then corrected, moved or withdrawn")
    expect fleet.pool().size == 2
  })
}

test "what a move corrected isn't pasted on to the new part either" {
  play(() => {
    (fleet, fire) = set_up_two_seals()
    _ = fleet.ann.send(moving(fleet.report_of(2_900), fire, Removal {
      ..cracked_seal(),
      hours: 290,
    }))

    expect fleet.paste_from_tern([cracked_seal()], part_id: fire) == Receipt { passed_over: 1 }
  })
}

test "a form can't give its report another's id" {
  play(() => {
    (fleet, fire) = set_up_two_seals()
    (report, skuas) = (fleet.report_of(2_900), fleet.bo.send(Server.reports.of_part(fire)))
    forged = Edit.of(report, Report { ..report, id: skuas[0].report.id, part_id: fire })
    expect fleet.ann.send(Server.reports.correct(fleet.seal, report.id, forged)).id == report.id
    expect fleet.bo.send(Server.reports.of_part(fire)).has(skuas[0])
  })
}

test "a move is saved whole and once, even if the server crashes or its disk fails" {
  play(() => {
    (fleet, fire) = set_up_two_seals()
    same_call = fleet.ann.with_header("idempotency-key", "first-move")
    call = moving(fleet.report_of(2_900), fire, cracked_seal())
    _ = simulate(() => same_call.post_call(call))
    _ = same_call.send(call)
    kill()
    start([])
    expect summary(fleet, fleet.seal) == "2 lives, 1 of 1, 1700 h, clear, 1 record"
    expect summary(fleet, fire) == "2 lives, 1 of 2, 600 h, flagged, 1 record"
  })
}

test "what a move corrected a report to isn't pasted on to its old part" {
  play(() => {
    (fleet, fire) = set_up_bare_seals()
    fleet.report_from_tern(row("2025-11-01", 5_200, :failed, position: "No. 1"))
    corrected = row("2025-11-01", 3_200, :failed, position: "No. 1")
    _ = fleet.ann.send(moving(fleet.report_of(5_200), fire, corrected))

    expect fleet.paste_from_tern([corrected]) == Receipt { passed_over: 1 }
    unplaced = Removal { ..corrected, position: "" }
    expect fleet.paste_from_tern([unplaced]) fails e
      and e.message.contains("and then corrected, moved or withdrawn")
    expect summary(fleet, fleet.seal) == "0 lives, 0 of 0, 0 h, clear, 1 record"

    fleet.report_from_tern(each(corrected, unplaced))
    expect fleet.pool().size == 1
  })
}

test "all that a report has said is passed over on every part that it has been on" {
  play(() => {
    (fleet, fire) = set_up_bare_seals()
    rows = [41_000, 4_100, 4_150].map(hours => row("2026-03-01", hours, :failed, position: "No. 1"))
    fleet.report_from_tern(rows[0])
    corrected = fleet.ann.send(correcting(fleet.report_of(41_000), rows[1]))
    moved = fleet.ann.send(moving(corrected, fire, rows[1]))
    _ = fleet.ann.send(correcting(moved, rows[2]))
    kill()
    start([])

    expect fleet.paste_from_tern(rows, part_id: fire)
      == Receipt { already_there: 1, passed_over: 2 }
    expect fleet.paste_from_tern(rows) == Receipt { passed_over: 3 }

    // Nothing is passed over for another ship, or on a part that the report was never on.
    for part_id in [copy fleet.seal, copy fire] {
      expect fleet.bo.send(Server.reports.add_many(fleet.skua, part_id, rows))
        == Receipt { added: 3 }
    }

    belt = fleet.sam.send(Server.parts.add(PartDetails { ..seal_on([fleet.tern]), name: "Belt" }))
    expect fleet.paste_from_tern(rows, part_id: belt) == Receipt { added: 3 }
  })
}

test "a missing position goes by versions from other parts, unless the report was just given one" {
  play(() => {
    (fleet, fire) = set_up_bare_seals()
    fleet.report_from_tern(row("2026-03-01", 41_000, :failed))
    fleet.correct(41_000, removal => { removal.hours = 4_100 })
    fleet.correct(4_100, removal => { removal.position = "No. 1" })
    fleet.move_report(4_100, fire)
    for part_id in [copy fleet.seal, copy fire] {
      expect fleet.paste_from_tern(
        [row("2026-03-01", 41_000, :failed, position: "No. 2")],
        part_id: part_id,
      ) fails e and e.message.contains("with no position, and then corrected, moved or withdrawn")
      expect fleet.paste_from_tern(
        [row("2026-03-01", 4_100, :failed, position: "No. 2")],
        part_id: part_id,
      ) == Receipt { added: 1 }
    }
  })
}
