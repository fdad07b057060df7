// What a ship corrected or withdrew stays on its part's screen.
import calls { Edit, Seen }
import test_tabs { BrowserTab, css }
import server/scenarios { becomes_true, TestClient }
import ../share/fleet { PartDetails }
import ./fleet_fixture { failed, seal_on, set_up_corrected_sheet }
import ./main { play }
import ./parts
import ./people { move }
import ./reports { correcting }
import ./ships { Ship }
import ./intervals

with scenarios, test_tabs

pub fn open_records(reader: TestClient, part_id: Str) -> BrowserTab {
  tab = reader.open_tab("/parts/{part_id}")
  tab.click(css("[role=tab]:last-of-type"))
  tab
}

fn changes(tab: BrowserTab) -> List<Text> { tab.texts(css(".record-table tbody .badge")) }

test "another ship reads a withdrawal and a correction, and only real changes add to them" {
  play(() => {
    fleet = set_up_corrected_sheet()
    tab = open_records(fleet.bo, fleet.seal)
    expect changes(tab) == ["Withdrawn", "Corrected"]

    fleet.correct(4_100, _ => {})
    expect fleet.bo.send(correcting(fleet.report_of(4_100), failed(1))) fails e
      and e.kind is :forbidden
    tab.reload()
    tab.click("Corrected or withdrawn (2)")
    expect changes(tab) == ["Withdrawn", "Corrected"]

    fleet.correct(4_100, removal => { removal.note = "Face cracked" })
    expect becomes_true(15s, () => changes(tab) == ["Corrected", "Withdrawn", "Corrected"])
  })
}

test "a part and a ship stay once their only report has been withdrawn" {
  play(() => {
    fleet = set_up_corrected_sheet()
    auk = fleet.sam.send(Server.ships.add("Auk"))
    details = PartDetails { ..seal_on([auk]), name: "Belt" }
    belt = fleet.sam.send(Server.parts.add(details))
    move("bo", :aboard(auk))
    fleet.bo.send(Server.reports.add(auk, belt, failed(700)))
    report = copy fleet.bo.send(Server.reports.of_part(belt))[0].report
    fleet.bo.send(Server.reports.withdraw(Seen.of(report)))

    standing = fleet.sam.send(Server.intervals.standing(belt))
    expect standing.lives == 0
    expect fleet.sam.send(Server.parts.remove(Seen.of(standing.part))) fails e
      and e.message == "That part has records of corrections or withdrawals, so it has to stay."

    moved = PartDetails { ..seal_on([fleet.tern]), name: "Belt" }
    _ = fleet.sam.send(Server.parts.update(belt, Edit.of(details, moved)))
    move("bo", :ashore)
    expect fleet.sam.send(Server.ships.remove(Seen.of(Ship { id: auk, name: "Auk" }))) fails e
      and e.message == "Auk has records of corrections or withdrawals, so it has to stay."

    tab = open_records(fleet.sam, belt)
    expect changes(tab) == ["Withdrawn"]
    expect tab.is_visible("Edit part") and not tab.is_visible("Remove part")
  })
}
