import calls { Seen }
import server/scenarios { kill, move_clock, start, wait }
import ./fleet_fixture { failed, set_up_fleet }
import ./main { play }
import ./people { invited }
import ./reports

with scenarios

test "a record names whoever made the change, and not whoever made the report" {
  play(() => {
    fleet = set_up_fleet()
    fleet.report_from_tern(failed(4_100))
    (second_account, _) = invited("mal", aboard: fleet.tern)
    second_account.send(Server.reports.withdraw(Seen.of(fleet.report_of(4_100))))
    for reader in [copy fleet.ann, copy fleet.bo, copy fleet.sam, invited("cy").0] {
      listed = reader.send(Server.records.of_part(fleet.seal))
      expect listed.map(it => ("{it.ship} {it.author}", it.before, it.after))
        == [("Tern mal", failed(4_100), none)]
    }
  })
}

test "the record that was saved last is first, even if the clock was set back" {
  play(() => {
    fleet = set_up_fleet()
    fleet.report_from_tern(failed(4_100))
    wait(3h)
    fleet.correct(4_100, removal => { removal.hours = 4_200 })
    move_clock(-2h)
    kill()
    start([])
    fleet.withdraw(4_200)
    expect fleet.records().map(it => (Int(it.before.hours), Text("{it.saved_at}".first_bytes(13))))
      == [(4_200, "2027-03-01T10"), (4_100, "2027-03-01T12")]
  })
}

test "a withdrawal is saved with one record, even if the server crashes or its disk fails" {
  play(() => {
    fleet = set_up_fleet()
    fleet.report_from_tern(failed(4_100))
    same_call = fleet.ann.with_header("idempotency-key", "first-withdrawal")
    withdrawing = Server.reports.withdraw(Seen.of(fleet.report_of(4_100)))
    _ = simulate(() => same_call.post_call(withdrawing))
    same_call.send(withdrawing)
    kill()
    start([])
    expect fleet.pool().is_empty() and fleet.records().map(it => it.before) == [failed(4_100)]
  })
}
