// Positions that are typed differently, and look alike.
import server/scenarios
import ../share/removal { Removal }
import ./fleet_fixture { Fleet, reading, row, set_up_fleet }
import ./main { play }
import ./reports { Receipt }

with scenarios

fn failure_at(position: Str) -> Removal { row("2026-09-15", 4_200, :failed, position: position) }

test "a position is the same however it's spaced, and is shown as it was typed" {
  play(() => {
    (fleet, fitted) = (set_up_fleet(), reading("2026-01-01", 0))
    fleet.fit_on_tern("no.2", fitted)
    fleet.report_from_tern(failure_at("No. 2"))
    for position in ["No.2", "No.  2", "No.\u{a0}2", "No. 2\u{200b}"] {
      expect fleet.paste_from_tern([failure_at(position)]) == Receipt { already_there: 1 }
      expect fleet.report_from_tern(failure_at(position)) fails e
        and e.message.contains("already reported")
    }

    expect fleet.fit_on_tern("No. 2", fitted) fails e and e.message.contains("already has one")
    expect fleet.seals_in_service().map(it => (it.entry.service.position, it.marked_by))
      == [("no.2", failure_at("No. 2"))]
    for position in ["No. 21", "No 2"] {
      expect fleet.paste_from_tern([failure_at(position)]) == Receipt { added: 1 }
    }
  })
}
