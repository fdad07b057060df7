// What a ship corrected or withdrew stays on its part's screen.
import calls { Edit, Seen }
import csv
import test_tabs { BrowserTab, css }
import server/scenarios { becomes_true, TestClient, wait }
import ../share/fleet { PartDetails }
import ../share/removal { Removal }
import ./fleet_fixture {
  correcting, day, failed, seal_on, set_up_fleet, set_up_grown_sheet, set_up_two_seals,
}
import ./main { play }
import ./page_fixture { cells, open_records }
import ./parts
import ./people { move }
import ./reports
import ./ships { Ship }
import ./intervals

with scenarios, test_tabs

fn changes(tab: BrowserTab) -> List<Text> { tab.texts(css(".record-table tbody .badge")) }

test "another ship reads a withdrawal and a correction, and only real changes add to them" {
  play(() => {
    fleet = set_up_grown_sheet()
    tab = open_records(fleet.bo, fleet.seal)
    by_ann = "Ann Mar 1, 2027, 9:00 AM"
    expect cells(tab, 1)
      == ["Tern", "Withdrawn", "May 10, 2026", "3,000 h", "Failed", "No. 2", "", by_ann]
    expect cells(tab, 2)
      == ["Tern", "Corrected", "Mar 1, 2026", "41,000 h → 4,100 h", "Failed", "No. 1", "", by_ann]

    fleet.correct(4_100, _ => {})
    expect fleet.bo.send(correcting(fleet.report_of(4_100), failed(1))) fails e
      and e.kind is :forbidden
    tab.reload()
    tab.click("Corrected or withdrawn (2)")
    expect changes(tab) == ["Withdrawn", "Corrected"]

    fleet.correct(4_100, removal => { removal.note = "Face cracked" })
    expect becomes_true(15s, () => changes(tab) == ["Corrected", "Withdrawn", "Corrected"])
  })
}

test "each thing that a correction changed is marked, and nothing else" {
  play(() => {
    fleet = set_up_fleet()
    tab = open_records(fleet.sam, fleet.seal)
    expect tab.is_visible("There's no record of a correction or a withdrawal.")

    fleet.report_from_tern(Removal { ..failed(4_100), note: "The face was badly cracked" })
    fleet.correct(4_100, removal => {
      removal.removed_on = day("2027-02-11")
      removal.condition = :sound
      removal.position = "No. 2"
      removal.note = "The face was barely cracked"
    })

    expect becomes_true(15s, () => changes(tab) == ["Corrected"])
    expect tab.texts(css(".record-table del")) == ["Feb 10, 2027", "Failed", "(none)", "badly"]
    expect tab.texts(css(".record-table ins")) == ["Feb 11, 2027", "Still sound", "No. 2", "barely"]
  })
}

test "a withdrawn report's note can be read and searched for, and isn't downloaded" {
  play(() => {
    fleet = set_up_grown_sheet()
    fleet.report_from_tern(Removal { ..failed(700), note: "Spring snapped" })
    fleet.withdraw(700)
    tab = open_records(fleet.bo, fleet.seal)
    tab.type("Search", each("snapped", "700"))
    wait(1s)
    expect changes(tab) == ["Withdrawn"] and cells(tab, 1)[6] == "Spring snapped"

    tab.click("Reports")
    tab.click("Download")
    rows = csv.rows(tab.downloads()[0].text(), ',')
    expect rows[1..].map(row => row[1]) == ["6000", "5200", "4100"]
  })
}

test "the records fit a phone, even with the longest words" {
  play(() => {
    fleet = set_up_grown_sheet()
    fleet.correct(4_100, removal => {
      (removal.position, removal.note) = ("W".repeat(80), "W".repeat(500))
    })

    tab = open_records(fleet.bo, fleet.seal)
    tab.resize(360, 800)
    for area in ["html", "[role=tablist]", ".record-table"] {
      expect not tab.overflows_horizontally(css(area))
    }

    expect tab.is_visible(css("del", text: "41,000 h"))
      and tab.is_visible(css("ins", text: "4,100 h"))
  })
}

test "a part and a ship stay once their only report has been withdrawn" {
  play(() => {
    fleet = set_up_grown_sheet()
    auk = fleet.sam.send(Server.ships.add("Auk"))
    details = PartDetails { ..seal_on([auk]), name: "Belt" }
    belt = fleet.sam.send(Server.parts.add(details))
    move("bo", :aboard(auk))
    fleet.bo.send(Server.reports.add(auk, belt, failed(700)))
    report = copy fleet.bo.send(Server.reports.of_part(belt))[0].report
    fleet.bo.send(Server.reports.withdraw(Seen.of(report)))

    standing = fleet.sam.send(Server.intervals.standing(belt))
    expect standing.lives == 0
    expect fleet.sam.send(Server.parts.remove(Seen.of(standing.part))) fails e
      and e.message == "That part has records of corrections or withdrawals, so it has to stay."

    moved = PartDetails { ..seal_on([fleet.tern]), name: "Belt" }
    _ = fleet.sam.send(Server.parts.update(belt, Edit.of(details, moved)))
    move("bo", :ashore)
    expect fleet.sam.send(Server.ships.remove(Seen.of(Ship { id: auk, name: "Auk" }))) fails e
      and e.message == "Auk has records of corrections or withdrawals, so it has to stay."

    tab = open_records(fleet.sam, belt)
    expect changes(tab) == ["Withdrawn"]
    expect tab.is_visible("Edit part") and not tab.is_visible("Remove part")
  })
}

test "each part's record of a move gives the other's current name, and can be searched for by it" {
  play(() => {
    (fleet, fire) = set_up_two_seals()
    fleet.move_report(2_900, fire)
    said: List<Text> = [
      "Dec 1, 2025",
      "2,900 h",
      "Failed",
      "No. 2",
      "Face cracked",
      "Ann Mar 1, 2027, 9:00 AM",
    ]
    (left, came) = (open_records(fleet.bo, fleet.seal), open_records(fleet.bo, fire))
    expect changes(left) == ["Moved to"] and changes(came) == ["Moved from"]
    expect cells(left, 1) == ["Tern", "Moved to Pump seal · Fire pump"] + said
    expect cells(came, 1) == ["Tern", "Moved from Pump seal · Ballast pump"] + said

    details = fleet.sam.send(Server.intervals.standing(fire)).part.details
    renamed = PartDetails { ..details, equipment: "Emergency fire pump" }
    _ = fleet.sam.send(Server.parts.update(fire, Edit.of(details, renamed)))
    expect becomes_true(15s, () => cells(left, 1)[1] == "Moved to Pump seal · Emergency fire pump")

    fleet.withdraw(5_200)
    expect becomes_true(15s, () => changes(left) == ["Withdrawn", "Moved to"])
    left.type("Search", "emergency")
    expect becomes_true(1s, () => changes(left) == ["Moved to"])
  })
}

test "a record of a move fits a phone, even with the longest names" {
  play(() => {
    (fleet, _) = set_up_two_seals()
    details = PartDetails {
      ..seal_on([fleet.tern]),
      name: "W".repeat(80),
      equipment: "W".repeat(80),
    }

    fleet.move_report(2_900, fleet.sam.send(Server.parts.add(details)))
    tab = open_records(fleet.bo, fleet.seal)
    tab.resize(360, 800)
    for area in ["html", ".record-table"] { expect not tab.overflows_horizontally(css(area)) }
  })
}
