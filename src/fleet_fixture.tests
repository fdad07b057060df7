// The small fleet that most scenes start from.
import time
import server/scenarios { TestClient }
import ../share/fleet { PartDetails }
import ../share/removal { Removal, RemovalDate }
import ../share/replay { Hours }
import ./account { superintendent }
import ./parts
import ./people { invited }
import ./reports { ListedReport }
import ./ships

// Sam is the superintendent. Ann is aboard the Tern and Bo is aboard the Skua, and both ships carry
// the seal. The texts are ids.
pub data Fleet {
  sam: TestClient,
  ann: TestClient,
  bo: TestClient,
  tern: Text,
  skua: Text,
  seal: Text,
}

pub fn set_up_fleet() -> Fleet {
  sam = superintendent()
  (tern, skua) = (sam.send(Server.ships.add("Tern")), sam.send(Server.ships.add("Skua")))
  seal = sam.send(Server.parts.add(seal_on([tern, skua])))
  ((ann, _), (bo, _)) = (invited("ann", aboard: tern), invited("bo", aboard: skua))
  Fleet { sam, ann, bo, tern, skua, seal }
}

pub fn seal_on(ship_ids: List<Text>) -> PartDetails {
  PartDetails {
    name: "Pump seal",
    equipment: "Ballast pump",
    part_number: "",
    makers_interval: 8_000,
    ship_ids,
  }
}

pub fn Fleet.report_from_tern(self, removal: Removal) {
  @ann.send(Server.reports.add(@tern, @seal, removal))
}

pub fn Fleet.report_from_skua(self, removal: Removal) {
  @bo.send(Server.reports.add(@skua, @seal, removal))
}

pub fn Fleet.pool(self) -> List<ListedReport> { @sam.send(Server.reports.of_part(@seal)) }

pub fn day(text: Str) -> RemovalDate { time.Date.parse(text) else panic("that isn't a date") }

pub fn failed(hours: Hours) -> Removal {
  Removal { hours, condition: :failed, removed_on: day("2027-02-10") }
}

pub fn sound(hours: Hours) -> Removal { Removal { ..failed(hours), condition: :sound } }

// At 4,000 hours these have every verdict, and a tie of each kind. That prevents 2 of 4 breakdowns,
// leaves 1 life unknown, and throws away 1,200 + 100 + 3,000 hours out of 28,700.
pub fn set_up_pool() -> Fleet {
  fleet = set_up_fleet()
  for removal in [failed(5_200), sound(1_500), failed(2_900), sound(4_000)] {
    fleet.report_from_tern(removal)
  }

  fleet.report_from_skua(Removal { ..sound(7_000), removed_on: day("2026-05-01") })
  fleet.report_from_skua(Removal { ..failed(4_100), removed_on: day("2026-11-20") })
  fleet.report_from_skua(Removal { ..failed(4_000), removed_on: day("2026-08-15") })
  fleet
}
