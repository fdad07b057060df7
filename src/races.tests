// People act at the same time. Each seed starts their calls at other moments and runs the server's
// tasks in another order, and `stet test --thorough` tries 128 seeds.
import calls { Edit, Seen }
import sim { Seed }
import tasks
import server/scenarios { Reply, wait }
import ../share/removal { Removal }
import ../share/replay { Replay }
import ./account { superintendent }
import ./entries
import ./fleet_fixture {
  changing, correcting, cracked_seal, failed, in_force, is_as_set_up, moving, publishing, reading,
  reading_meters, row, seal_on, set_up_fleet, set_up_service, set_up_two_seals, summary,
}
import ./intervals
import ./main { play }
import ./parts
import ./people { deciding, Decision, invited, link_works, send_invitation }
import ./reports

with scenarios

// Half of the callers start together, and the rest are up to 3 ms late.
fn race<T: Owned>(callers: Int, act: concurrent fn(Int) -> T) -> List<T> {
  delays = List.filled_by(callers, _ => sim.one_of([0ms, 0ms, 0ms, 1ms, 2ms, 3ms]))
  simulate(only: [], () => tasks.map_index(callers, i => {
    if delays[i] > 0ms { wait(delays[i]) }
    act(i)
  }))
}

fn counts(receipt: Reply) -> List<Int> {
  ["added", "already_there", "passed_over"].map(field => receipt.int_at(field))
}

test "two superintendents publish at once, and only one is heard" (_seed: Seed) {
  play(() => {
    fleet = set_up_fleet()
    both = [copy fleet.sam, invited("sue", :superintendent).0]
    calls = [publishing(fleet.sam, fleet.seal, 3_000), publishing(fleet.sam, fleet.seal, 5_000)]
    replies = race(2, i => both[i].post_call(calls[i]))
    if replies[0].status() == 200 {
      expect replies[1].contains("changed_elsewhere")
        and in_force(fleet).published.interval == 3_000
    } else {
      expect replies[0].contains("changed_elsewhere") and replies[1].status() == 200
      expect in_force(fleet).published.interval == 5_000
    }

    expect in_force(fleet).published.edition == 1
  })
}

test "three shipmates report one removal at once, and it's counted once" (_seed: Seed) {
  play(() => {
    fleet = set_up_fleet()
    crew = [
      copy fleet.ann,
      invited("cy", aboard: fleet.tern).0,
      invited("di", aboard: fleet.tern).0,
    ]
    adding = Server.reports.add(fleet.tern, fleet.seal, failed(4_100))
    replies = race(3, i => crew[i].post_call(adding))
    expect replies.count(reply => reply.status() == 200) == 1
    expect replies.count(reply => reply.contains("already reported")) == 2
    expect fleet.pool().size == 1
  })
}

test "a correction races a paste to make the same removal, and it's counted once" (_seed: Seed) {
  play(() => {
    fleet = set_up_fleet()
    fleet.report_from_tern(failed(410))
    (cy, _) = invited("cy", aboard: fleet.tern)
    correction = correcting(fleet.pool()[0].report, failed(4_100))
    paste = Server.reports.add_many(fleet.tern, fleet.seal, [failed(4_100), failed(900)])
    replies =
      race(2, i => if i == 0 { cy.post_call(correction) } else { fleet.ann.post_call(paste) })
    hours = fleet.pool().map(it => Int(it.report.removal.hours))
    if replies[0].status() == 200 {
      expect counts(replies[1]) == [1, 1, 0] and hours == [4_100, 900]
    } else {
      expect replies[0].contains("already reported")
      expect counts(replies[1]) == [2, 0, 0] and hours == [410, 4_100, 900]
    }
  })
}

test "a paste that races a correction and a withdrawal brings neither back" (_seed: Seed) {
  play(() => {
    fleet = set_up_fleet()
    paste = Server.reports.add_many(fleet.tern, fleet.seal, [failed(41_000), failed(3_000)])
    _ = fleet.ann.send(paste)
    (cy, _) = invited("cy", aboard: fleet.tern)
    correction = correcting(fleet.report_of(41_000), failed(4_100))
    withdrawal = Server.reports.withdraw(Seen.of(fleet.report_of(3_000)))
    replies = race(3, i => match i {
      0 => fleet.ann.post_call(paste)
      1 => cy.post_call(correction)
      else => cy.post_call(withdrawal)
    })

    expect replies.all(reply => reply.status() == 200)
    expect counts(replies[0])[0] == 0 and counts(replies[0]).sum() == 2
    expect fleet.pool().map(it => it.report.removal) == [failed(4_100)]
  })
}

test "a correction races a withdrawal, and only the one that's saved has a record" (_seed: Seed) {
  play(() => {
    fleet = set_up_fleet()
    fleet.report_from_tern(failed(410))
    fleet.report_from_skua(failed(900))
    (cy, _) = invited("cy", aboard: fleet.tern)
    (disputed, skuas) = (fleet.report_of(410), fleet.report_of(900))
    replies = race(3, i => match i {
      0 => fleet.ann.post_call(correcting(disputed, failed(4_100)))
      1 => cy.post_call(Server.reports.withdraw(Seen.of(disputed)))
      else => fleet.bo.post_call(Server.reports.withdraw(Seen.of(skuas)))
    })

    expect replies[2].status() == 200
    changes =
      fleet.records().map(it => "{it.author}: {it.before.hours} to {it.after?.hours else 0}")
    if replies[0].status() == 200 {
      expect replies[1].contains("changed_elsewhere") and fleet.pool().size == 1
      expect changes.sorted() == ["ann: 410 to 4100", "bo: 900 to 0"]
    } else {
      expect replies[0].contains("has been withdrawn") and fleet.pool().is_empty()
      expect changes.sorted() == ["bo: 900 to 0", "cy: 410 to 0"]
    }
  })
}

test "a breakdown that races a publication either stops it or flags it" (_seed: Seed) {
  play(() => {
    fleet = set_up_fleet()
    fleet.report_from_tern(failed(5_000))
    publication = publishing(fleet.sam, fleet.seal, 4_000)
    is_correction = sim.one_of([true, false])
    correction = correcting(fleet.pool()[0].report, failed(500))
    adding = Server.reports.add(fleet.tern, fleet.seal, failed(500))
    replies = race(2, i => match i {
      0 => fleet.sam.post_call(publication)
      else => if is_correction {
        fleet.ann.post_call(correction)
      } else {
        fleet.ann.post_call(adding)
      }
    })

    expect replies[1].status() == 200
    if replies[0].status() == 200 {
      now = in_force(fleet)
      expect now.published.result
        == Replay { prevented: 1, hours_used: 4_000, hours_thrown_away: 1_000 }
      expect now.missed_since == 1 and now.result.not_prevented == 1
    } else {
      expect replies[0].contains("changed_elsewhere")
      expect fleet.sam.send(Server.intervals.history(fleet.seal)).is_empty()
    }
  })
}

test "a report that races its engineer's leaving is saved before that, or not at all" (
  _seed: Seed,
) {
  play(() => {
    fleet = set_up_fleet()
    (leaving, refusal) = sim.one_of([
      (deciding(fleet.sam, "ann", :post(:aboard(fleet.skua))), 403),
      (deciding(fleet.sam, "ann", :post(:ashore)), 403),
      (deciding(fleet.sam, "ann", :give(:superintendent)), 403),
      (deciding(fleet.sam, "ann", :disable), 401),
    ])

    adding = Server.reports.add(fleet.tern, fleet.seal, failed(4_100))
    seen = race(2, i => {
      if i == 0 { return fleet.ann.post_call(adding).status() }
      expect fleet.sam.post_call(leaving).status() == 200
      fleet.sam.post_call(Server.reports.of_part(fleet.seal)).int_at("size")
    })

    (status, lives_once_gone) = (seen[0], seen[1])
    if status == 200 {
      expect lives_once_gone == 1 and fleet.pool().map(it => it.ship) == ["Tern"]
    } else {
      expect status == refusal and fleet.pool().is_empty()
    }
  })
}

test "an interval that races its publisher's demotion is saved before that, or not at all" (
  _seed: Seed,
) {
  play(() => {
    fleet = set_up_fleet()
    (sue, _) = invited("sue", :superintendent)
    demotion = deciding(fleet.sam, "sue", :give(:engineer))
    publication = publishing(fleet.sam, fleet.seal, 4_000)
    seen = race(2, i => {
      if i == 0 { return sue.post_call(publication).status() }
      expect fleet.sam.post_call(demotion).status() == 200
      fleet.sam.post_call(Server.intervals.history(fleet.seal)).int_at("size")
    })

    (status, editions_once_demoted) = (seen[0], seen[1])
    if status == 200 {
      expect editions_once_demoted == 1
    } else {
      expect status == 403 and fleet.sam.send(Server.intervals.history(fleet.seal)).is_empty()
    }
  })
}

test "an invitation that races its sender's removal is accepted before that, or ended by it" (
  _seed: Seed,
) {
  play(() => {
    (sam, (eve, _)) = (superintendent(), invited("eve", :superintendent))
    code = send_invitation(eve, "cy", :superintendent)
    removal = deciding(sam, "eve", sim.one_of([Decision.disable, Decision.give(:engineer)]))
    inviting = Server.people.invite("dee", "dee@example.com", :superintendent, none)
    worked = race(3, i => match i {
      0 => sam.post_call(removal).status() == 200
      1 => eve.post_call(inviting).status() == 200
      else => link_works(code)
    })

    everyone = sam.send(Server.people.list())
    expect worked[0] and not everyone.any(it => it.is_invited)
    expect everyone.any(it => it.name == "cy") == worked[2]
  })
}

test "a part's first report races its removal, and isn't lost" (_seed: Seed) {
  play(() => {
    fleet = set_up_fleet()
    part = fleet.sam.send(Server.intervals.standing(fleet.seal)).part
    adding = Server.reports.add(fleet.tern, fleet.seal, failed(4_100))
    replies = race(2, i => match i {
      0 => fleet.ann.post_call(adding)
      else => fleet.sam.post_call(Server.parts.remove(Seen.of(part)))
    })

    if replies[0].status() == 200 {
      expect replies[1].contains("has to stay") and fleet.pool().size == 1
    } else {
      expect replies[0].contains("isn't listed") and replies[1].status() == 200
      expect fleet.ann.send(Server.reports.of_ship(fleet.tern)).is_empty()
    }
  })
}

test "two superintendents decide about one person at once, and only one is heard" (_seed: Seed) {
  play(() => {
    fleet = set_up_fleet()
    both = [copy fleet.sam, invited("sue", :superintendent).0]
    calls = [
      deciding(fleet.sam, "ann", :disable),
      deciding(fleet.sam, "ann", :give(:superintendent)),
    ]
    replies = race(2, i => both[i].post_call(calls[i]))
    expect replies.count(reply => reply.contains("changed_elsewhere")) == 1
    ann = fleet.sam.send(Server.people.list()).first_where(it => it.name == "ann") else never
    expect ann.is_disabled == (replies[0].status() == 200)
    expect (ann.role is :superintendent) == (replies[1].status() == 200)
  })
}

test "two superintendents remove each other at once, and one is left" (_seed: Seed) {
  play(() => {
    both = [superintendent(), invited("sue", :superintendent).0]
    removal = sim.one_of([Decision.disable, Decision.give(:engineer)])
    calls = [deciding(both[0], "sue", removal), deciding(both[1], "admin", removal)]
    replies = race(2, i => both[i].post_call(calls[i]))
    expect replies.count(reply => reply.status() == 200) == 1
    expect both.count(client => client.post_call(Server.people.list()).status() == 200) == 1
  })
}

test "three shipmates change one part at once, and it becomes one life" (_seed: Seed) {
  play(() => {
    fleet = set_up_service()
    crew = [
      copy fleet.ann,
      invited("cy", aboard: fleet.tern).0,
      invited("di", aboard: fleet.tern).0,
    ]
    worn = fleet.seal_at("No. 2")
    calls = List.filled_by(3, i => changing(worn, reading("2026-09-20", 14_900 + i), :failed))
    replies = race(3, i => crew[i].post_call(calls[i]))
    expect replies.count(reply => reply.contains("no longer in service")) == 2
    winner = replies.find_where(reply => reply.status() == 200) else panic("one is saved")
    expect fleet.pool().map(it => Int(it.report.removal.hours)) == [5_200, 2_900, 3_900 + winner]
    expect fleet.seal_at("No. 2").service.fitted.meter == 14_900 + winner
  })
}

test "a change races a report and a paste of that removal, and it's one life" (_seed: Seed) {
  play(() => {
    fleet = set_up_service()
    (cy, _) = invited("cy", aboard: fleet.tern)
    removal = row("2026-09-20", 3_900, :failed, position: "No. 2")
    change = changing(fleet.seal_at("No. 2"), reading("2026-09-20", 14_900), :failed)
    replies = race(3, i => match i {
      0 => fleet.ann.post_call(change)
      1 => cy.post_call(Server.reports.add(fleet.tern, fleet.seal, removal))
      else => cy.post_call(Server.reports.add_many(fleet.tern, fleet.seal, [removal]))
    })

    expect replies[0].status() == 200 and replies[2].status() == 200
    expect fleet.pool()[2..].map(it => it.report.removal) == [removal]
    expect fleet.seal_at("No. 2").service.hours_run() == 0
  })
}

test "a change that races a paste of another day is saved before that, or not at all" (
  _seed: Seed,
) {
  play(() => {
    fleet = set_up_service()
    (cy, _) = invited("cy", aboard: fleet.tern)
    pasted = row("2026-09-15", 3_800, :failed, position: "No. 2")
    change = changing(fleet.seal_at("No. 2"), reading("2026-09-20", 14_900), :failed)
    replies = race(2, i => match i {
      0 => fleet.ann.post_call(change)
      else => cy.post_call(Server.reports.add_many(fleet.tern, fleet.seal, [pasted]))
    })

    expect replies[1].status() == 200
    added = fleet.pool()[2..].map(it => Int(it.report.removal.hours))
    if replies[0].status() == 200 {
      expect added == [3_900, 3_800]
    } else {
      expect replies[0].contains("removal on 2026-09-15 at 3,800 h") and added == [3_800]
      expect fleet.seal_at("No. 2").service.hours_run() == 3_600
    }
  })
}

test "a change races readings and a discard, and only one is heard" (_seed: Seed) {
  play(() => {
    fleet = set_up_service()
    (cy, _) = invited("cy", aboard: fleet.tern)
    (other, worn) = (fleet.seal_at("No. 1"), fleet.seal_at("No. 2"))
    change = changing(worn, reading("2026-09-20", 14_900), :failed)
    readings = reading_meters("2026-09-21", [(other, 24_100), (worn, 14_950)])
    replies = race(3, i => match i {
      0 => fleet.ann.post_call(change)
      1 => cy.post_call(readings)
      else => cy.post_call(Server.entries.discard(Seen.of(worn)))
    })

    expect replies.count(reply => reply.status() == 200) == 1
    hours = fleet.seals_in_service().map(it => it.entry.service.hours_run())
    expect (fleet.pool().size, hours) == match replies.find_where(reply => reply.status() == 200) {
      some(0) => (3, [4_001, 3_599, 4_000, 0])
      some(1) => (2, [4_100, 3_950, 3_599, 4_000])
      else => (2, [4_001, 3_599, 4_000])
    }
  })
}

test "two fittings in one place race their ship's being taken off the part" (_seed: Seed) {
  play(() => {
    fleet = set_up_fleet()
    (cy, _) = invited("cy", aboard: fleet.tern)
    fitting = Server.entries.fit(fleet.tern, fleet.seal, "No. 1", reading("2026-01-01", 0))
    unlisting = Edit.of(seal_on([fleet.tern, fleet.skua]), seal_on([fleet.skua]))
    replies = race(3, i => match i {
      0 => fleet.sam.post_call(Server.parts.update(fleet.seal, unlisting))
      1 => fleet.ann.post_call(fitting)
      else => cy.post_call(fitting)
    })

    if replies[0].status() == 200 {
      expect replies.count(reply => reply.contains("isn't listed")) == 2
      expect fleet.seals_in_service().is_empty()
    } else {
      expect replies[0].contains("has one of these in service")
      expect replies.count(reply => reply.contains("already has one there")) == 1
      expect fleet.seals_in_service().size == 1
    }
  })
}

test "a move races a correction and a withdrawal, and only one is heard" (_seed: Seed) {
  play(() => {
    (fleet, fire) = set_up_two_seals()
    (cy, _) = invited("cy", aboard: fleet.tern)
    disputed = fleet.report_of(2_900)
    replies = race(3, i => match i {
      0 => fleet.ann.post_call(moving(disputed, fire, cracked_seal()))
      1 => cy.post_call(correcting(disputed, Removal { ..cracked_seal(), hours: 2_950 }))
      else => cy.post_call(Server.reports.withdraw(Seen.of(disputed)))
    })

    expect replies.count(reply => reply.status() == 200) == 1
    hours = [copy fleet.seal, copy fire].map(part_id => {
      fleet.bo.send(Server.reports.of_part(part_id))
        .map(it => "{it.report.removal.hours}")
        .join(" ")
    })

    expect hours.join(" and ") == match replies.find_where(reply => reply.status() == 200) {
      some(0) => "5200 4500 and 2900 3600"
      some(1) => "5200 2950 4500 and 3600"
      else => "5200 4500 and 3600"
    }

    expect fleet.records().size == 1
    expect summary(fleet, fire).ends_with("1 record") == (replies[0].status() == 200)
  })
}

test "a move races a paste of its removal on each part, and each has it at most once" (
  _seed: Seed,
) {
  play(() => {
    (fleet, fire) = set_up_two_seals()
    (cy, _) = invited("cy", aboard: fleet.tern)
    call = moving(fleet.report_of(2_900), fire, cracked_seal())
    replies = race(3, i => match i {
      0 => fleet.ann.post_call(call)
      1 => cy.post_call(Server.reports.add_many(fleet.tern, fire, [cracked_seal()]))
      else => cy.post_call(Server.reports.add_many(fleet.tern, fleet.seal, [cracked_seal()]))
    })

    expect counts(replies[2])[0] == 0
    if replies[0].status() == 200 {
      expect counts(replies[1]) == [0, 1, 0] and fleet.pool().size == 2
      expect summary(fleet, fire) == "2 lives, 1 of 2, 600 h, flagged, 1 record"
    } else {
      expect replies[0].contains("already reported") and fleet.pool().size == 3
      expect summary(fleet, fire) == "2 lives, 1 of 2, 600 h, flagged, 0 records"
    }
  })
}

test "a move that races its new part's publication either stops it or flags it" (_seed: Seed) {
  play(() => {
    (fleet, fire) = set_up_two_seals()
    (publication, call) =
      (publishing(fleet.sam, fire, 3_000), moving(fleet.report_of(2_900), fire, cracked_seal()))
    replies = race(2, i => if i == 0 {
      fleet.sam.post_call(publication)
    } else {
      fleet.ann.post_call(call)
    })

    expect replies[0].status() == 200 or replies[0].contains("changed_elsewhere")
    expect summary(fleet, fire) == "2 lives, 1 of 2, 600 h, flagged, 1 record"
  })
}

test "a move that races its engineer's leaving is saved before that, or not at all" (_seed: Seed) {
  play(() => {
    (fleet, fire) = set_up_two_seals()
    leaving = deciding(fleet.sam, "ann", :post(:ashore))
    call = moving(fleet.report_of(2_900), fire, cracked_seal())
    seen = race(2, i => {
      if i == 0 { return fleet.ann.post_call(call).status() }
      expect fleet.sam.post_call(leaving).status() == 200
      fleet.sam.post_call(Server.reports.of_part(fire)).int_at("size")
    })

    (status, lives_once_gone) = (seen[0], seen[1])
    if status == 200 {
      expect lives_once_gone == 2
    } else {
      expect status == 403 and is_as_set_up(fleet, fire)
    }
  })
}
