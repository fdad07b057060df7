// An engineer moves a report from "Correct this report".
import calls { Edit }
import csv
import test_tabs { BrowserTab, css }
import server/scenarios { becomes_true, TestClient, wait }
import ../share/fleet { PartDetails }
import ../share/removal { Removal }
import ./entries
import ./fleet_fixture {
  correcting, cracked_seal, Fleet, is_as_set_up, reading, seal_on, set_up_two_seals, summary,
}
import ./main { play }
import ./page_fixture { cells, listed, open_records, own_ship, refusal, replayed }
import ./parts
import ./people { invited, move }
import ./intervals

with scenarios, test_tabs

const ballast_seal = "Pump seal · Ballast pump"
const fire_seal = "Pump seal · Fire pump"
const cracked = "Correct 2,900 h on Dec 1, 2025"
const hours_field = "Hours that this part ran"

// A report is corrected from its ship's screen or its part's.
type Screen = ship | part

fn open_screen(engineer: TestClient, fleet: Fleet, screen: Screen) -> BrowserTab {
  engineer.open_tab(if screen is :ship { "/ships/{fleet.tern}" } else { "/parts/{fleet.seal}" })
}

fn choose_fire_seal(tab: BrowserTab, report: Str = cracked) {
  tab.click(report)
  tab.type("Part", fire_seal)
}

fn downloaded_hours(tab: BrowserTab) -> List<Text> {
  tab.click("Download")
  sheet = tab.downloads().last() else panic("nothing was downloaded")
  csv.rows(sheet.text(), ',')[1..].map(row => row[1])
}

test "on a phone, a report is moved to the fire seal, and the intervals keep their figures" {
  play(() => {
    (fleet, fire) = set_up_two_seals()
    tab = open_screen(fleet.ann, fleet, each(:ship, :part))
    tab.resize(380, 800)
    choose_fire_seal(tab)
    expect not tab.overflows_horizontally(css("dialog"))
    tab.click("Save")
    expect not tab.is_visible("Correct this report")
    expect replayed(fleet, fleet.seal) == "2 lives: 5,200 4,500 | 1 of 1 | 1,700 h | 0 | 0 | clear"
    expect replayed(fleet, fire) == "2 lives: 3,600 2,900 | 1 of 2 | 600 h | 1 | 0 | flagged"

    ship = own_ship(fleet.ann)
    expect ship.count(css(".reports tbody tr")) == 2
    expect ship.texts(css(".reports tbody td"))[..6] == [
      "{fire_seal} No. 2",
      "Dec 1, 2025",
      "2,900 h",
      "Failed",
      "Face cracked",
      "Ann Corrected by Ann",
    ]

    for (part_id, published) in [(copy fleet.seal, "1 of 2"), (copy fire, "1 of 1")] {
      ship.visit("/parts/{part_id}")
      ship.click("Published intervals")
      expect ship.has_text(css(".history"), ": {published} breakdown")
    }
  })
}

test "a moved report is in its new part's download, and not its old one's" {
  play(() => {
    (fleet, fire) = set_up_two_seals()
    fleet.move_report(2_900, fire)
    expect downloaded_hours(fleet.bo.open_tab("/parts/{fleet.seal}")) == ["4500", "5200"]
    expect downloaded_hours(fleet.bo.open_tab("/parts/{fire}")) == ["3600", "2900"]
  })
}

test "a shipmate moves a report and corrects it in one save, or else does neither" {
  play(() => {
    (fleet, fire) = set_up_two_seals()
    tab = own_ship(invited("cy", aboard: fleet.tern).0)
    choose_fire_seal(tab, report: "Correct 5,200 h on Nov 1, 2025")
    tab.type(hours_field, "3200")
    tab.type("Date removed", "2099-11-01")
    tab.click("Save")
    expect tab.texts(css("dialog .field-pair .field-error"))
      == ["That day hasn't come yet. Report a part once it's out."]
    expect tab.value("Part") == fire and tab.value(hours_field) == "3200"
    expect is_as_set_up(fleet, fire)

    tab.type("Date removed", "2025-11-01")
    tab.click("Save")
    expect replayed(fleet, fleet.seal) == "2 lives: 4,500 2,900 | 0 of 1 | 500 h | 1 | 0 | clear"
    expect replayed(fleet, fire) == "2 lives: 3,600 3,200 | 2 of 2 | 800 h | 0 | 0 | clear"
    expect tab.texts(css(".reports tbody td:nth-child(6)")) == ["Ann", "Ann Corrected by cy"]
    for part_id in [copy fleet.seal, copy fire] {
      records = open_records(fleet.bo, part_id)
      expect records.is_visible("Corrected or withdrawn (1)")
      expect records.texts(css(".record-table del, .record-table ins")) == ["5,200 h", "3,200 h"]
      expect cells(records, 1)[7].starts_with("cy ")
    }
  })
}

test "the choice opens on the report's part, carried or not, and has just its ship's others" {
  play(() => {
    (fleet, _) = set_up_two_seals()
    liner = PartDetails { ..seal_on([fleet.tern]), name: "Liner", equipment: "" }
    for details in [liner, PartDetails { ..seal_on([fleet.skua]), name: "Belt" }] {
      _ = fleet.sam.send(Server.parts.add(details))
    }

    if each(false, true) {
      change = Edit.of(seal_on([fleet.tern, fleet.skua]), seal_on([fleet.skua]))
      _ = fleet.sam.send(Server.parts.update(fleet.seal, change))
    }

    tab = open_screen(fleet.ann, fleet, each(:ship, :part))
    tab.click(cracked)
    expect tab.value("Part") == fleet.seal and tab.is_focused(hours_field)
    expect tab.texts(css("dialog option")) == [ballast_seal, "Liner", fire_seal]
    tab.type(hours_field, "2950")
    tab.click("Save")
    expect fleet.records().map(it => (it.after?.hours, it.move)) == [(some(2_950), none)]
  })
}

test "a move takes the mark to the other part's entry, and alters neither" {
  play(() => {
    (fleet, fire) = set_up_two_seals()
    fleet.fit_on_tern("No. 2", reading("2025-07-01", 0))
    fleet.ann.send(Server.entries.fit(fleet.tern, fire, "No. 2", reading("2025-06-01", 10_000)))
    before = fleet.ann.send(Server.entries.of_ship(fleet.tern)).map(it => it.entry)
    tab = own_ship(fleet.ann)
    (on_fire, on_ballast) =
      ("No. 2 | 0 h | 3,000 h left | Jun 1, 2025", "No. 2 | 0 h | 4,000 h left | Jul 1, 2025")
    expect listed(tab) == [on_fire, "{on_ballast} | May have been changed"]

    choose_fire_seal(tab)
    tab.click("Save")
    expect listed(tab) == ["{on_fire} | May have been changed", on_ballast]
    expect fleet.ann.send(Server.entries.of_ship(fleet.tern)).map(it => it.entry) == before
    tab.click("Change {fire_seal} · No. 2")
    expect tab.value("Date removed") == "2025-12-01" and tab.is_checked("It had failed")
    expect tab.value("Hour meter as it came out") == "12900"
  })
}

test "a report is moved once, whatever the satellite link does" {
  play(() => {
    (fleet, fire) = set_up_two_seals()
    tab = open_screen(fleet.ann, fleet, each(:ship, :part))
    choose_fire_seal(tab)
    tab.set_network(each(:lost_request(1), :lost_reply(1), :repeat(5s)))
    tab.click("Save")
    wait(45s)
    expect not tab.is_visible("Correct this report")
    expect summary(fleet, fire) == "2 lives, 1 of 2, 600 h, flagged, 1 record"
  })
}

test "a form that's opened with no link says so, and offers the other parts once it's back" {
  play(() => {
    (fleet, _) = set_up_two_seals()
    tab = open_screen(fleet.ann, fleet, :part)
    tab.set_network(:offline)
    tab.click(cracked)
    tab.type(hours_field, "2950")
    expect becomes_true(1m, () => tab.is_visible("The ship's other parts couldn't be loaded."))
    tab.set_network(:ok)
    expect becomes_true(1m, () => tab.texts(css("dialog option")) == [ballast_seal, fire_seal])
    expect tab.value(hours_field) == "2950"
  })
}

// The other person acts either well before Save is pressed, or while its request is on the way.
// The page can only refuse by itself if it has heard.
fn save_after(tab: BrowserTab, has_heard: Bool, others_act: fn()) {
  if has_heard {
    others_act()
    wait(15s)
    tab.click("Save")
  } else {
    tab.set_network(:late_request(5s))
    tab.click("Save")
    others_act()
    tab.set_network(:ok)
  }

  wait(15s)
}

test "a move is refused once a shipmate has corrected its report, and the choice stays" {
  play(() => {
    (fleet, fire) = set_up_two_seals()
    (cy, _) = invited("cy", aboard: fleet.tern)
    tab = open_screen(fleet.ann, fleet, each(:ship, :part))
    choose_fire_seal(tab)
    correction = correcting(fleet.report_of(2_900), Removal { ..cracked_seal(), hours: 2_950 })
    save_after(tab, each(true, false), () => { _ = cy.send(correction) })
    expect refusal(tab).contains("because this has changed since you")
    expect tab.value("Part") == fire and tab.value(hours_field) == "2950"
    expect summary(fleet, fire) == "1 life, 1 of 1, 600 h, clear, 0 records"

    tab.click("Save")
    expect replayed(fleet, fire) == "2 lives: 3,600 2,950 | 1 of 2 | 600 h | 1 | 0 | flagged"
  })
}

test "a correction is refused once a shipmate has moved its report, and what was typed stays" {
  play(() => {
    (fleet, fire) = set_up_two_seals()
    screen: Screen = each(:ship, :part)
    tab = open_screen(invited("cy", aboard: fleet.tern).0, fleet, screen)
    tab.click(cracked)
    tab.type(hours_field, "2950")
    has_heard = each(true, false)
    save_after(tab, has_heard, () => fleet.move_report(2_900, fire))
    if screen is :ship and has_heard {
      expect refusal(tab).contains("because this has changed since you opened it")
      expect tab.value("Part") == fire
    } else {
      expect refusal(tab) == "That report has been moved to {fire_seal}."
    }

    expect tab.value(hours_field) == "2950"
    expect replayed(fleet, fire) == "2 lives: 3,600 2,900 | 1 of 2 | 600 h | 1 | 0 | flagged"
  })
}

test "a move of a report that has been corrected and withdrawn is refused, and its form stays" {
  play(() => {
    (fleet, fire) = set_up_two_seals()
    tab = open_screen(invited("cy", aboard: fleet.tern).0, fleet, each(:ship, :part))
    tab.click(cracked)
    fleet.correct(2_900, removal => { removal.hours = 2_950 })
    expect becomes_true(15s, () => tab.value(hours_field) == "2950")
    tab.type("Part", fire_seal)
    save_after(tab, each(true, false), () => fleet.withdraw(2_950))
    expect refusal(tab) == "That report has been withdrawn."
    expect tab.value("Part") == fire and tab.value(hours_field) == "2950"
    expect summary(fleet, fire) == "1 life, 1 of 1, 600 h, clear, 0 records"
    tab.click("Cancel")
    expect not tab.is_visible("Correct this report")
  })
}

test "a move is refused if its engineer leaves the ship while the form is open" {
  play(() => {
    (fleet, fire) = set_up_two_seals()
    tab = open_screen(fleet.ann, fleet, each(:ship, :part))
    choose_fire_seal(tab)
    save_after(tab, each(true, false), () => move("ann", each(:ashore, :aboard(fleet.skua))))
    expect refusal(tab) == "Only the engineers aboard that ship can change its reports."
    expect tab.value("Part") == fire and is_as_set_up(fleet, fire)
  })
}

test "a move is refused if its ship is taken off the chosen part while the form is open" {
  play(() => {
    (fleet, fire) = set_up_two_seals()
    tab = own_ship(fleet.ann)
    choose_fire_seal(tab)
    tab.type(hours_field, "2950")
    details = fleet.sam.send(Server.intervals.standing(fire)).part.details
    change = Edit.of(details, PartDetails { ..details, ship_ids: [fleet.skua] })
    has_heard = each(true, false)
    save_after(tab, has_heard, () => { _ = fleet.sam.send(Server.parts.update(fire, change)) })
    expect refusal(tab)
      .starts_with(if has_heard { "Choose one of" } else { "That part isn't listed" })
    expect tab.value(hours_field) == "2950" and is_as_set_up(fleet, fire)
  })
}
