import calls { Edit, Seen }
import server/access_test { Customer }
import server/scenarios { anonymous }
import server/two_worlds
import ../share/fleet { PartDetails }
import ../share/removal { Removal }
import ./account { joined, superintendent }
import ./fleet_fixture { failed, seal_on, set_up_fleet, sound }
import ./intervals { publish_seal, publishing }
import ./main { play }
import ./people { invited }
import ./ships
import ./parts
import ./reports

// This finds each export by itself, and fails if a user can see or change what's another's, or use
// what's only for a superintendent.
test "each route keeps users apart" with scenarios {
  set_time_limit(5m)
  access_test.run(play, set_up_users, [
    :shared("/_calls/account/join"),
    :shared("/_calls/reset/*"),
    :shared("/_calls/ships/list /_calls/ships/one"),
    :shared("/_calls/reports/of_part /_calls/reports/of_ship"),
    :shared("/_calls/intervals/standings /_calls/intervals/standing /_calls/intervals/history"),
    :shared_input("/_calls/reports/add /_calls/reports/add_many", "part_id"),
  ])
}

// This plays a scene twice, changing only a secret, and fails if any route then sends an outsider
// something different.
test "only a superintendent can tell what someone's email address is" with scenarios {
  set_time_limit(5m)
  two_worlds.run(play, worlds => {
    (sam, (bo, _)) = (superintendent(), invited("bo"))
    _ = worlds.secretly_either(
      owner: sam,
      outsiders: [bo, anonymous()],
      () => sam.post_call(Server.people.invite("Ann", "ann@example.com", :engineer, none)),
      () => sam.post_call(Server.people.invite("Ann", "amy@example.com", :engineer, none)),
    )
  })
}

test "someone who hasn't been let in can't tell that anything has been saved" with scenarios {
  set_time_limit(5m)
  two_worlds.run(play, worlds => {
    (fleet, stranger) = (set_up_fleet(), joined("mal"))
    _ = worlds.secretly(owner: fleet.sam, outsiders: [stranger, anonymous()], () => {
      fleet.report_from_tern(failed(4_100))
      publish_seal(fleet, 4_000)
      auk = fleet.sam.send(Server.ships.add("Auk"))
      fleet.sam.post_call(Server.parts.add(PartDetails { ..seal_on([auk]), name: "Impeller" }))
    })
  })
}

// What an engineer may use follows `except`, so that a route that's added later is refused too.
const only_for_superintendents = """
  /_calls/people/* /_calls/ships/* /_calls/parts/* /_calls/intervals/publish
  except /_calls/ships/list /_calls/ships/one
  """

// This is called for each of two ships, on one server. Its calls are the test's examples.
fn set_up_users(name: Str) -> Customer {
  (signed_out, sam) = (joined("old-{name}"), superintendent())
  expect signed_out.post("/_calls/sign_out", "").status() == 204
  ship_ids = ["MV {name}", "MV {name} II"].map(ship => sam.send(Server.ships.add(ship)))
  part_id = sam.send(Server.parts.add(PartDetails { ..seal_on(ship_ids), name }))
  spare_id = sam.send(Server.parts.add(PartDetails { ..seal_on(ship_ids), name: "{name} spare" }))

  (leaver, leaver_id) = invited("left-{name}", :superintendent)
  (engineer, _) = invited(name, aboard: ship_ids[0])
  engineer.send(Server.reports.add(ship_ids[0], part_id, Removal { ..failed(4_100), note: name }))
  engineer.send(Server.reports.add(ship_ids[0], part_id, Removal { ..sound(900), position: name }))
  _ = engineer.send(Server.reports.add_many(ship_ids[0], part_id, [failed(70), sound(80)]))
  report = copy engineer.send(Server.reports.of_part(part_id))[0].report
  correction = Edit.of(report.removal, Removal { ..report.removal, hours: 4_200 })
  _ = engineer.send(Server.reports.correct(part_id, report.id, correction))

  sam.send(publishing(sam, part_id, 4_000))
  sam.send(Server.parts.remove(Seen.of(sam.send(Server.intervals.standing(spare_id)).part)))
  Customer {
    people: [engineer],
    staff: [copy sam],
    staff_only: [only_for_superintendents],
    refused: [(signed_out, "/_calls/account/me")],
    leavers: [(leaver, sam.new_call(Server.people.set_disabled(leaver_id, true)))],
  }
}
