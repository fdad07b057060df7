// The small fleet that most scenes start from.
import server/scenarios { TestClient }
import ../share/fleet { PartDetails }
import ./account { superintendent }
import ./parts
import ./people { invited }
import ./ships

// Sam is the superintendent. Ann is aboard the Tern and Bo is aboard the Skua, and both ships carry
// the seal. The texts are ids.
pub data Fleet {
  sam: TestClient,
  ann: TestClient,
  bo: TestClient,
  tern: Text,
  skua: Text,
  seal: Text,
}

pub fn set_up_fleet() -> Fleet {
  sam = superintendent()
  (tern, skua) = (sam.send(Server.ships.add("Tern")), sam.send(Server.ships.add("Skua")))
  seal = sam.send(Server.parts.add(seal_on([tern, skua])))
  ((ann, _), (bo, _)) = (invited("ann", aboard: tern), invited("bo", aboard: skua))
  Fleet { sam, ann, bo, tern, skua, seal }
}

pub fn seal_on(ship_ids: List<Text>) -> PartDetails {
  PartDetails {
    name: "Pump seal",
    equipment: "Ballast pump",
    part_number: "",
    makers_interval: 8_000,
    ship_ids,
  }
}
