import calls { Edit, ExportCall }
import server/scenarios { anonymous, kill, move_clock, start, TestClient }
import ./account { joined }
import ./fleet_fixture {
  failed, Fleet, in_force, publish_seal, publishing, seal_on, set_up_fleet, set_up_pool, sound,
}
import ./main { play }
import ./people { invited }

with scenarios

test "only a superintendent publishes" {
  play(() => {
    fleet = set_up_pool()
    call = publishing(fleet.sam, fleet.seal, 4_000)
    for outsider in [copy fleet.ann, invited("cy").0, joined("mal")] {
      expect outsider.send(call) fails e and e.kind is :forbidden
    }

    expect anonymous().send(call) fails e and e.kind is :signed_out
    fleet.sam.send(call)
    expect in_force(fleet).published.interval == 4_000
  })
}

test "the newest interval is in force, and each keeps its own figures through a restart" {
  play(() => {
    fleet = set_up_pool()
    publish_seal(fleet, 4_000)
    fleet.report_from_tern(failed(6_000))
    publish_seal(fleet, 2_500)
    fleet.report_from_tern(failed(6_100))
    kill()
    start([])
    history = fleet.bo.send(Server.intervals.history(fleet.seal))
    expect history.map(it => (it.edition, Int(it.interval), it.result.prevented))
      == [(2, 2_500, 5), (1, 4_000, 2)]
    expect in_force(fleet).published.interval == 2_500 and in_force(fleet).result.prevented == 6
  })
}

test "nothing is published on figures that have changed, or were made up" {
  play(() => {
    fleet = set_up_pool()
    call = publishing(fleet.sam, fleet.seal, 4_000)
    match each(0..3) {
      0 => fleet.report_from_skua(failed(300))
      1 => fleet.correct(1_500, removal => { removal.condition = :failed })
      else => fleet.correct(2_900, removal => { removal.hours = 290 })
    }

    expect fleet.sam.send(call) fails e and e.code == "changed_elsewhere"
    flattering = Replay { prevented: 7 }
    made_up = Proposal {
      part_id: fleet.seal,
      interval: 4_000,
      result: flattering,
      overdue: 0,
      earlier_editions: 0,
    }

    expect fleet.sam.send(Server.intervals.publish(Seen.of(made_up), "")) fails _
    expect fleet.sam.send(Server.intervals.history(fleet.seal)).is_empty()
  })
}

test "an interval is flagged by new breakdowns that it doesn't prevent, until it's published again" {
  play(() => {
    fleet = set_up_pool()
    publish_seal(fleet, 4_000)
    fleet.report_from_tern(failed(4_001))
    fleet.report_from_tern(sound(300))
    fleet.correct(2_900, removal => { removal.note = "Face cracked" })
    expect in_force(fleet).missed_since == 0

    fleet.report_from_skua(failed(4_000))
    fleet.correct(1_500, removal => { removal.condition = :failed })
    expect in_force(fleet).missed_since == 2
    publish_seal(fleet, 4_000)
    expect in_force(fleet).missed_since == 0
  })
}

// The store's time stands still through a step back of up to a minute, so the report and the
// publication then have the same moment. It follows a longer step.
test "a breakdown that's reported after the clock is set back still flags the interval" {
  play(() => {
    fleet = set_up_pool()
    publish_seal(fleet, 4_000)
    move_clock(each(-30s, -2h))
    fleet.report_from_skua(failed(300))
    fleet.correct(5_200, removal => { removal.hours = 520 })
    expect in_force(fleet).missed_since == 2
  })
}

test "an interval that's published after the clock is set back isn't flagged by what it knew of" {
  play(() => {
    fleet = set_up_pool()
    publish_seal(fleet, 4_000)
    fleet.report_from_skua(failed(300))
    move_clock(each(-30s, -2h))
    publish_seal(fleet, 4_000)
    expect in_force(fleet).missed_since == 0
  })
}

test "an interval from before editions were counted is flagged by the clock, or by the count" {
  at = Moment.epoch() + 24h
  older = Publication {
    interval: 4_000,
    reason: "",
    publisher_id: "sam",
    published_at: at,
    result: Replay {},
  }

  known = state.Report { removal: failed(100), author_id: "ann", life_saved_at: at - 1h }
  pool = [
    known,
    state.Report { ..known, life_saved_at: at + 1h },
    state.Report { ..known, editions_before: 1 },
  ]
  seal = seal_on(["tern"])
  expect InForce(State {}, seal, 1, older, pool).missed_since == 2
  expect InForce(
    State {},
    seal,
    2,
    Publication { ..older, goes_by_clock: false },
    pool,
  ).missed_since == 0
}

test "an interval from before names were kept shows current names alone" {
  var db = State {}
  db.names.insert("sam", "Bo")
  older = Publication {
    interval: 4_000,
    reason: "",
    publisher_id: "sam",
    published_at: Moment.epoch(),
    result: Replay {},
  }

  shown = Published(db, seal_on(["tern"]), 1, older)
  expect shown.publisher == "Bo" and shown.part_then is none
}

test "a part that has an interval isn't removed, and one that's been removed gets none" {
  play(() => {
    fleet = set_up_fleet()
    removing =
      Server.parts.remove(Seen.of(fleet.sam.send(Server.intervals.standing(fleet.seal)).part))
    call = publishing(fleet.sam, fleet.seal, 4_000)
    if each(true, false) {
      fleet.sam.send(call)
      expect fleet.sam.send(removing) fails e and e.message.contains("has to stay")
    } else {
      fleet.sam.send(removing)
      expect fleet.sam.send(call) fails e and e.message == "That part isn't listed."
    }
  })
}
