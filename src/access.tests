import calls { Seen }
import test_tabs { css }
import server/access_test { Customer }
import server/scenarios { anonymous, becomes_true, wait }
import server/two_worlds
import ../share/fleet { PartDetails }
import ../share/removal { Removal }
import ./account { joined, superintendent }
import ./fleet_fixture {
  changing, correcting, correcting_entry, failed, publish_seal, publishing, reading, reading_meters,
  seal_on, set_up_fleet, sound,
}
import ./entries
import ./intervals
import ./main { play }
import ./people { deciding, Decision, invited }
import ./ships
import ./parts
import ./reports

// This finds each export by itself, and fails if a user can see or change what's another's, or use
// what's only for a superintendent.
test "each route keeps users apart" with scenarios {
  set_time_limit(5m)
  access_test.run(play, set_up_users, [
    :shared("/_calls/account/join"),
    :shared("/_calls/reset/*"),
    :shared("/_calls/ships/list /_calls/ships/one"),
    :shared("/_calls/reports/of_part /_calls/reports/of_ship /_calls/records/of_part"),
    :shared("/_calls/intervals/standings /_calls/intervals/standing /_calls/intervals/history"),
    :shared("/_calls/entries/of_part /_calls/entries/of_ship"),
    :shared_input("/_calls/reports/add /_calls/reports/add_many /_calls/entries/fit", "part_id"),
  ])
}

// A decision about a person only works once, so the test above can't try them all in every role.
test "nobody but a superintendent decides about a person" with scenarios {
  play(() => {
    fleet = set_up_fleet()
    signed_out = [
      invited("left", :superintendent).0,
      invited("mate", aboard: fleet.tern).0,
      anonymous(),
    ]

    for gone in ["left", "mate"] { fleet.sam.send(deciding(fleet.sam, gone, :disable)) }
    fleet.sam.send(Server.people.invite("cy", "cy@example.com", :engineer, fleet.skua))
    decisions: List<Decision> = [
      :post(:aboard(fleet.tern)),
      :post(:ashore),
      :give(:superintendent),
      :disable,
      :enable,
      :withdraw,
    ]

    newcomer = joined("mal")
    for decision in decisions {
      call = deciding(fleet.sam, "cy", decision)
      for outsider in [copy fleet.ann, copy newcomer] {
        expect outsider.send(call) fails e and e.kind is :forbidden
      }

      for outsider in signed_out { expect outsider.send(call) fails e and e.kind is :signed_out }

      fleet.sam.send(call)
    }
  })
}

// This plays a scene twice, changing only a secret, and fails if any route then sends an outsider
// something different.
test "only a superintendent can tell what someone's email address is" with scenarios {
  set_time_limit(5m)
  two_worlds.run(play, worlds => {
    (sam, (bo, _)) = (superintendent(), invited("bo"))
    _ = worlds.secretly_either(
      owner: sam,
      outsiders: [bo, anonymous()],
      () => sam.post_call(Server.people.invite("Ann", "ann@example.com", :engineer, none)),
      () => sam.post_call(Server.people.invite("Ann", "amy@example.com", :engineer, none)),
    )
  })
}

test "someone who hasn't been let in can't tell that anything has been saved" with scenarios {
  set_time_limit(5m)
  two_worlds.run(play, worlds => {
    (fleet, stranger) = (set_up_fleet(), joined("mal"))
    _ = worlds.secretly(owner: fleet.sam, outsiders: [stranger, anonymous()], () => {
      fleet.report_from_tern(failed(4_100))
      fleet.correct(4_100, removal => { removal.hours = 4_200 })
      fleet.report_from_tern(failed(900))
      fleet.withdraw(900)
      fleet.fit_on_tern("No. 1", reading("2026-01-01", 20_000))
      publish_seal(fleet, 4_000)
      auk = fleet.sam.send(Server.ships.add("Auk"))
      fleet.sam.post_call(Server.parts.add(PartDetails { ..seal_on([auk]), name: "Impeller" }))
    })
  })
}

test "a screen that's left open gets nothing more once its account is disabled"
    with scenarios, test_tabs {
  play(() => {
    fleet = set_up_fleet()
    (leaver, _) = invited("cy", each(:engineer, :superintendent))
    tab = leaver.open_tab("/ships")
    _ = fleet.sam.send(Server.ships.add("Auk"))
    expect becomes_true(15s, () => tab.has_text(css("body"), "Auk"))

    fleet.sam.send(deciding(fleet.sam, "cy", :disable))
    _ = fleet.sam.send(Server.ships.add("Petrel"))
    wait(90s)
    expect not tab.texts(css("body")).any(text => text.contains("Petrel"))
  })
}

// What an engineer may use follows `except`, so that a route that's added later is refused too.
const only_for_superintendents = """
  /_calls/people/* /_calls/ships/* /_calls/parts/* /_calls/intervals/publish
  except /_calls/ships/list /_calls/ships/one
  """

const all_but_own_account = """
  /_calls/* except /_calls/account/* /_calls/reset/* /_calls/session /_calls/sign_out /_calls/live
  """

// This is called for each of two ships, on one server. Its calls are the test's examples.
fn set_up_users(name: Str) -> Customer {
  (signed_out, newcomer, sam) = (joined("old-{name}"), joined("new-{name}"), superintendent())
  expect signed_out.post("/_calls/sign_out", "").status() == 204
  ship_ids = ["MV {name}", "MV {name} II"].map(ship => sam.send(Server.ships.add(ship)))
  part_id = sam.send(Server.parts.add(PartDetails { ..seal_on(ship_ids), name }))
  spare_id = sam.send(Server.parts.add(PartDetails { ..seal_on(ship_ids), name: "{name} spare" }))

  // Everyone shares the fleet's reads, so people who have left are listed as `refused`, which tries
  // every route, and not as `leavers`, which would have nothing to try.
  (leaver, _) = invited("left-{name}", :superintendent)
  (shipmate, _) = invited("mate-{name}", aboard: ship_ids[0])
  shipmate.send(Server.reports.add(ship_ids[0], part_id, Removal { ..sound(50), position: name }))
  for gone in ["left-{name}", "mate-{name}"] { sam.send(deciding(sam, gone, :disable)) }

  // The test repeats a call that was accepted with another text. A new note alone would make that a
  // second report of one removal, so `add`, which refuses those, has the name in its position.
  (engineer, _) = invited(name, aboard: ship_ids[0])
  engineer.send(Server.reports.add(ship_ids[0], part_id, Removal { ..sound(900), position: name }))
  _ = engineer.send(Server.reports.add_many(ship_ids[0], part_id, [
    Removal { ..failed(70), note: name },
    sound(80),
  ]))
  report = copy engineer.send(Server.reports.of_part(part_id))[0].report
  _ = engineer.send(correcting(report, Removal { ..report.removal, hours: 4_200 }))

  // The reports above would mark an entry at their position, and its change would be refused.
  engineer.send(Server.entries.fit(ship_ids[0], part_id, "{name} aft", reading("2026-01-01", 100)))
  fitted = copy engineer.send(Server.entries.of_part(part_id))[0].entry
  corrected = engineer.send(correcting_entry(fitted, service => { service.fitted.meter = 200 }))
  engineer.send(reading_meters("2026-02-01", [(corrected, 300)]))
  worn = copy engineer.send(Server.entries.of_part(part_id))[0].entry
  _ = engineer.send(changing(worn, reading("2026-03-01", 400), :failed))

  sam.send(publishing(sam, part_id, 4_000))
  sam.send(Server.parts.remove(Seen.of(sam.send(Server.intervals.standing(spare_id)).part)))
  Customer {
    people: [engineer],
    staff: [copy sam],
    staff_only: [only_for_superintendents],
    refused: [
      (signed_out, "/_calls/account/me"),
      (newcomer, all_but_own_account),
      (leaver, all_but_own_account),
      (shipmate, all_but_own_account),
    ],
  }
}
