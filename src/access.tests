import server/access_test { Customer }
import server/scenarios { anonymous }
import server/two_worlds
import ../share/fleet { PartDetails }
import ./account { joined, superintendent }
import ./fleet_fixture { seal_on }
import ./main { play }
import ./people { invited }
import ./ships
import ./parts

// This finds each export by itself, and fails if a user can see or change what's another's, or use
// what's only for a superintendent.
test "each route keeps users apart" with scenarios {
  set_time_limit(5m)
  access_test.run(play, set_up_users, [
    :shared("/_calls/account/join"),
    :shared("/_calls/reset/*"),
    :shared("/_calls/ships/list /_calls/parts/list /_calls/parts/one"),
  ])
}

// This plays a scene twice, changing only a secret, and fails if any route then sends an outsider
// something different.
test "only a superintendent can tell what someone's email address is" with scenarios {
  set_time_limit(5m)
  two_worlds.run(play, worlds => {
    (sam, (bo, _)) = (superintendent(), invited("bo"))
    _ = worlds.secretly_either(
      owner: sam,
      outsiders: [bo, anonymous()],
      () => sam.post_call(Server.people.invite("Ann", "ann@example.com", :engineer, none)),
      () => sam.post_call(Server.people.invite("Ann", "amy@example.com", :engineer, none)),
    )
  })
}

// What an engineer may use follows `except`, so that a route that's added later is refused too.
const only_for_superintendents = """
  /_calls/people/* /_calls/ships/* /_calls/parts/*
  except /_calls/ships/list /_calls/parts/list /_calls/parts/one
  """

// This is called for each of two users, on one server.
fn set_up_users(name: Str) -> Customer {
  (signed_out, sam) = (joined("old-{name}"), superintendent())
  expect signed_out.post("/_calls/sign_out", "").status() == 204
  ship_id = sam.send(Server.ships.add("MV {name}"))
  sister_id = sam.send(Server.ships.add("MV {name} II"))
  _ = sam.send(Server.parts.add(PartDetails { ..seal_on([ship_id, sister_id]), name }))
  (user, _) = invited(name, aboard: ship_id)
  (leaver, leaver_id) = invited("left-{name}", :superintendent)
  Customer {
    people: [user],
    staff: [copy sam],
    staff_only: [only_for_superintendents],
    refused: [(signed_out, "/_calls/account/me")],
    leavers: [(leaver, sam.new_call(Server.people.set_disabled(leaver_id, true)))],
  }
}
