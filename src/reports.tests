import server/scenarios { anonymous, kill, start, wait }
import ../share/fleet { PartDetails }
import ../share/removal { max_at_once }
import ./account { joined }
import ./fleet_fixture { correcting, day, failed, Fleet, seal_on, set_up_fleet, sound }
import ./main { play }
import ./people { invited, move }
import ./ships { Ship }
import ./parts
import ./intervals

with scenarios

test "ships pool their reports, and each ship's list has only its own" {
  play(() => {
    fleet = set_up_fleet()
    fleet.report_from_tern(failed(4_100))
    fleet.report_from_skua(sound(6_000))
    pool = fleet.bo.send(Server.reports.of_part(fleet.seal))
    expect pool.map(it => "{it.ship} {it.author} {it.report.removal.hours} {it.may_change}")
      == ["Tern ann 4100 false", "Skua bo 6000 true"]
    expect fleet.bo.send(Server.reports.of_ship(fleet.tern)) == pool[..1]
  })
}

test "a part's pool has none of another part's lives" {
  play(() => {
    fleet = set_up_fleet()
    liner = fleet.sam.send(Server.parts.add(PartDetails { ..seal_on([fleet.tern]), name: "Liner" }))
    fleet.report_from_tern(failed(4_100))
    fleet.ann.send(Server.reports.add(fleet.tern, liner, failed(4_100)))
    fleet.ann.send(Server.reports.add(fleet.tern, liner, sound(900)))
    expect fleet.pool().map(it => it.report.removal) == [failed(4_100)]
    standings = fleet.bo.send(Server.intervals.standings())
    expect standings.map(it => "{it.part.details.name}: {it.failures} of {it.lives}")
      == ["Liner: 1 of 2", "Pump seal: 1 of 1"]
  })
}

test "nobody but a ship's own engineers adds, corrects or withdraws its reports" {
  play(() => {
    fleet = set_up_fleet()
    fleet.report_from_tern(failed(4_100))
    before = fleet.pool()
    report = before[0].report
    for outsider in [copy fleet.bo, copy fleet.sam, invited("cy").0, joined("mal")] {
      adding = Server.reports.add(fleet.tern, fleet.seal, sound(9_000))
      expect outsider.send(adding) fails e and e.kind is :forbidden
      pasting = Server.reports.add_many(fleet.tern, fleet.seal, [sound(9_000)])
      expect outsider.send(pasting) fails e and e.kind is :forbidden
      expect outsider.send(correcting(report, sound(4_100))) fails e and e.kind is :forbidden
      expect outsider.send(Server.reports.withdraw(Seen.of(report))) fails e
        and e.kind is :forbidden
    }

    expect anonymous().send(Server.reports.of_part(fleet.seal)) fails e and e.kind is :signed_out
    expect fleet.pool() == before
  })
}

test "reports stay with the ship when its engineers change" {
  play(() => {
    fleet = set_up_fleet()
    fleet.report_from_tern(failed(4_100))
    report = copy fleet.pool()[0].report
    move("ann", :aboard(fleet.skua))
    move("bo", :aboard(fleet.tern))

    expect fleet.report_from_tern(failed(900)) fails e
      and e.message == "Only the engineers aboard that ship can change its reports."
    expect fleet.ann.send(correcting(report, failed(1))) fails e and e.kind is :forbidden
    _ = fleet.bo.send(correcting(report, failed(4_200)))
    expect fleet.pool().map(it => "{it.ship} {it.author} {it.corrector else ""}") == ["Tern ann bo"]
  })
}

test "a report that has been corrected isn't overwritten or withdrawn from an old screen" {
  play(() => {
    fleet = set_up_fleet()
    fleet.report_from_tern(failed(4_100))
    (stale, (cy, _)) = (copy fleet.pool()[0].report, invited("cy", aboard: fleet.tern))
    _ = cy.send(correcting(stale, failed(4_200)))
    expect fleet.ann.send(correcting(stale, failed(4_300))) fails _
    expect fleet.ann.send(Server.reports.withdraw(Seen.of(stale))) fails e
      and e.code == "changed_elsewhere"

    current = copy fleet.pool()[0].report
    expect current.removal.hours == 4_200
    fleet.ann.send(Server.reports.withdraw(Seen.of(current)))
    expect cy.send(correcting(current, failed(1))) fails e
      and e.message == "That report has been withdrawn."
  })
}

test "removals that differ in ship or position both count, and can't be corrected into one" {
  play(() => {
    fleet = set_up_fleet()
    fleet.report_from_tern(Removal { ..failed(4_100), position: "No. 1" })
    fleet.report_from_tern(Removal { ..failed(4_100), position: "No. 2" })
    fleet.report_from_skua(Removal { ..failed(4_100), position: "No. 1" })
    second = copy fleet.pool()[1].report
    expect fleet.ann.send(correcting(second, Removal {
      ..sound(4_100),
      position: "no. 1 ",
    })) fails e and e.message.contains("already reported")

    _ = fleet.ann.send(correcting(second, Removal { ..second.removal, note: "Face cracked" }))
    expect fleet.pool().size == 3
  })
}

// A scene starts at 09:00 UTC on March 1, when it's 23:00 in the furthest zone.
test "a removal can't be dated before that day has begun somewhere" {
  play(() => {
    fleet = set_up_fleet()
    tomorrow = Removal { ..failed(4_100), removed_on: day("2027-03-02") }
    expect fleet.report_from_tern(tomorrow) fails e and e.message.contains("hasn't come yet")
    wait(1h)
    fleet.report_from_tern(tomorrow)
    far_off = Removal { ..tomorrow, removed_on: day("9999-12-31") }
    expect fleet.ann.send(correcting(fleet.pool()[0].report, far_off)) fails e
      and e.message.contains("hasn't come yet")
  })
}

test "a ship that stops carrying a part keeps its reports, and can't add more or be removed" {
  play(() => {
    fleet = set_up_fleet()
    fleet.report_from_tern(failed(4_100))
    change = Edit.of(seal_on([fleet.tern, fleet.skua]), seal_on([fleet.skua]))
    _ = fleet.sam.send(Server.parts.update(fleet.seal, change))
    expect fleet.report_from_tern(failed(900)) fails e and e.message.contains("isn't listed for")
    _ = fleet.ann.send(correcting(fleet.pool()[0].report, failed(4_200)))

    move("ann", :ashore)
    expect fleet.sam.send(Server.ships.remove(Seen.of(Ship {
      id: fleet.tern,
      name: "Tern",
    }))) fails e and e.message.contains("has reports")

    part = fleet.sam.send(Server.intervals.standing(fleet.seal)).part
    expect fleet.sam.send(Server.parts.remove(Seen.of(part))) fails e
      and e.message.contains("has reports")
  })
}

test "a report is saved once, even if the server crashes or its disk fails" {
  play(() => {
    fleet = set_up_fleet()
    same_call = fleet.ann.with_header("idempotency-key", "first-report")
    adding = Server.reports.add(fleet.tern, fleet.seal, failed(4_100))
    _ = simulate(() => same_call.post_call(adding))
    same_call.send(adding)
    kill()
    start([])
    expect fleet.pool().map(it => it.report.removal) == [failed(4_100)]
  })
}

test "a history can be pasted again, and is saved whole or not at all" {
  play(() => {
    fleet = set_up_fleet()
    pasting = Server.reports.add_many(fleet.tern, fleet.seal, [failed(4_100), sound(900)])
    expect fleet.ann.send(pasting) == Receipt { added: 2 }
    expect fleet.ann.send(pasting) == Receipt { already_there: 2 }

    early = Removal { ..failed(1), removed_on: day("2027-06-01") }
    (bad, reason) = each((early, "hasn't come yet"), (sound(4_100), "already reported as failed"))
    expect fleet.paste_from_tern([failed(50), bad]) fails e and e.message.contains(reason)
    expect fleet.pool().map(it => it.report.removal) == [failed(4_100), sound(900)]
  })
}

test "a missing position stops only a paste, and only for one ship, part, day and hours" {
  play(() => {
    fleet = set_up_fleet()
    liner = fleet.sam.send(Server.parts.add(PartDetails { ..seal_on([fleet.tern]), name: "Liner" }))
    fleet.report_from_tern(failed(4_100))
    placed = Removal { ..failed(4_100), position: "No. 1" }
    others = [
      Removal { ..placed, hours: 4_101 },
      Removal { ..placed, removed_on: day("2027-02-11") },
    ]
    expect fleet.paste_from_tern(others).added == 2
    expect fleet.paste_from_tern([placed], part_id: liner).added == 1
    expect fleet.bo.send(Server.reports.add_many(fleet.skua, fleet.seal, [placed])).added == 1

    fleet.report_from_tern(placed)
    expect fleet.paste_from_tern([failed(4_100), placed]) == Receipt { already_there: 2 }
  })
}

test "the largest paste is accepted" {
  play(() => {
    fleet = set_up_fleet()
    (position, note) = ("🔧".repeat(80), "🔧".repeat(500))
    removals = List.filled_by(max_at_once, hours => Removal { ..failed(hours), position, note })
    expect fleet.paste_from_tern(removals) == Receipt { added: 300 }
  })
}
