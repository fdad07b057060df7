// A ship's screen lists what it has in service, and its engineers keep that up to date.
import test_tabs { BrowserTab, css }
import server/scenarios { kill, start, TestClient, wait }
import ../share/fleet { PartDetails }
import ./entries
import ./fleet_fixture {
  changing, Fleet, publish_seal, reading, reading_meters, row, seal_on, set_up_fleet,
  set_up_interval, set_up_service,
}
import ./main { play }
import ./page_fixture { figures, fill_in_change, listed, open_records, own_ship, refusal, seal }
import ./parts
import ./people { invited }

with scenarios, test_tabs

const terns_seals: List<Text> = [
  "No. 1 | 4,001 h | 1 h over | Sep 1, 2026 | Overdue",
  "No. 2 | 3,600 h | 400 h left | Sep 1, 2026 | Due soon",
  "No. 3 | 3,599 h | 401 h left | Sep 1, 2026",
]

fn enter(tab: BrowserTab, position: Str, day: Str, meter: Str, part: Str = "Pump seal") {
  tab.click("Enter a part")
  tab.type("Which part", "{part} · Ballast pump")
  tab.type("Position", position)
  tab.type("Date fitted", day)
  tab.type("Hour meter then", meter)
  tab.click("Save")
}

fn type_readings(tab: BrowserTab, day: Str, meters: [(Str, Str)]) {
  tab.type("Date read", day)
  for (position, meter) in meters { tab.type(seal(position), meter) }
}

test "a ship's entries are listed by the hours left, and are the same after a restart" {
  play(() => {
    fleet = set_up_interval()
    tab = own_ship(fleet.ann)
    expect tab.is_visible("No parts have been entered as in service.")
    enter(tab, "No. 3", "2026-03-01", "500")
    expect listed(tab) == ["No. 3 | 0 h | 4,000 h left | Mar 1, 2026"]
    enter(tab, "No. 1", "2026-01-01", "20000")
    enter(tab, "No. 2", "2026-02-01", "11000")
    tab.click("Read meters")
    expect tab.value("Date read") == "2027-03-01"
    type_readings(tab, "2026-09-01", [("No. 1", "24001"), ("No. 2", "14600"), ("No. 3", "4099")])
    tab.click("Save readings")
    expect listed(tab) == terns_seals
    kill()
    start([])
    tab.reload()
    expect listed(tab) == terns_seals

    enter(tab, "no. 1", "2026-09-01", "0")
    expect refusal(tab).contains("no. 1: Your ship already has one there.")
  })
}

test "the rest of the fleet reads a ship's entries, and has no buttons for them" {
  play(() => {
    fleet = set_up_service()
    for reader in [copy fleet.bo, copy fleet.sam] {
      tab = reader.open_tab("/ships/{fleet.tern}")
      expect listed(tab) == terns_seals
      expect tab.count(css(".in-service > header button, .entry-table tbody button")) == 0
    }

    expect listed(own_ship(fleet.bo)) == ["4,000 h | 0 h left | Sep 1, 2026 | Due soon"]
  })
}

// Returns its id.
fn list_belt(fleet: Fleet) -> Text {
  details = PartDetails { ..seal_on([fleet.tern]), name: "Belt", makers_interval: 100 }
  fleet.sam.send(Server.parts.add(details))
}

test "a part with no fleet interval is listed last and is never due, whatever its maker says" {
  play(() => {
    fleet = set_up_service()
    belt = list_belt(fleet)
    tab = own_ship(fleet.ann)
    enter(tab, "", "2026-01-01", "0", part: "Belt")
    entry = copy fleet.ann.send(Server.entries.of_part(belt))[0].entry
    fleet.ann.send(reading_meters("2026-09-01", [(entry, 3_000)]))
    tab.reload()
    expect listed(tab) == terns_seals + ["3,000 h | No fleet interval | Sep 1, 2026"]

    office = fleet.sam.open_tab("/")
    expect office.texts(css("tbody a, tbody .overdue")) == ["Pump seal", "1", "Belt", "0"]
    office.click("Belt")
    expect not office.is_visible("Remove part")
    tab.click("Discard Belt · Ballast pump")
    tab.click("Discard")
    office.reload()
    office.click("Remove part")
    office.click("Remove")
    expect office.texts(css("tbody a")) == ["Pump seal"]
  })
}

test "a form of readings that's refused names the entry, saves none, and keeps what was typed" {
  play(() => {
    tab = own_ship(set_up_service().ann)
    tab.click("Read meters")
    tab.click("Save readings")
    expect refusal(tab) == "Enter at least one reading."
    type_readings(tab, "2026-09-10", [("No. 1", "24100"), ("No. 2", "14599")])
    tab.click("Save readings")
    expect refusal(tab) == "{seal("No. 2")}: A reading can't be lower than the last, 14,600."
    expect listed(tab) == terns_seals

    tab.type(seal("No. 2"), "")
    tab.click("Save readings")
    expect tab.is_visible("Saved 1 reading.")
    expect listed(tab)
      == ["No. 1 | 4,100 h | 100 h over | Sep 10, 2026 | Overdue"] + terns_seals[1..]
  })
}

test "a shipmate's reading stops the first press, but only if it's of an entry that's being read" {
  play(() => {
    fleet = set_up_service()
    tab = own_ship(fleet.ann)
    tab.click("Read meters")
    type_readings(tab, "2026-09-10", [("No. 2", "14700")])
    position = each("No. 2", "No. 3")
    fleet.read_meters("2026-09-02", [(position, if position == "No. 2" { 14_610 } else { 4_100 })])
    wait(each(0s, 10s))
    tab.click("Save readings")
    if position == "No. 2" {
      expect refusal(tab).starts_with("{seal("No. 2")}: It has been read or corrected since")
      expect tab.is_visible("Last read 14,610 on Sep 2, 2026")
      expect fleet.seal_at("No. 2").service.hours_run() == 3_610
      tab.click("Save readings")
    }

    expect fleet.seal_at("No. 2").service.latest == reading("2026-09-10", 14_700)
  })
}

test "a reading that was typed for a part isn't saved for the one that has taken its place" {
  play(() => {
    fleet = set_up_service()
    tab = own_ship(fleet.ann)
    tab.click("Read meters")
    type_readings(tab, "2026-09-21", [("No. 2", "14910"), ("No. 3", "4200")])
    _ = fleet.ann.send(changing(fleet.seal_at("No. 2"), reading("2026-09-20", 14_900), :failed))
    wait(10s)
    tab.click("Save readings")
    expect refusal(tab).starts_with("{seal("No. 2")}: That one has been changed or discarded")
    expect tab.value(seal("No. 2")) == "" and tab.value(seal("No. 3")) == "4200"
    tab.click("Save readings")
    expect fleet.seal_at("No. 2").service.latest is none
    expect fleet.seal_at("No. 3").service.hours_run() == 3_700
  })
}

test "an engineer corrects a reading, but can't move an entry to a place that's taken" {
  play(() => {
    fleet = set_up_service()
    fleet.read_meters("2026-10-10", [("No. 3", 4_940)])
    tab = own_ship(fleet.ann)
    tab.click("Correct {seal("No. 3")}")
    tab.type("Last reading", "4200")
    tab.type("Position", "no. 1")
    tab.click("Save")
    expect refusal(tab).contains("Your ship already has one there.")
    tab.type("Position", "No. 3")
    tab.click("Save")
    expect listed(tab)[1] == "No. 3 | 3,700 h | 300 h left | Oct 10, 2026 | Due soon"
  })
}

test "correcting the fitting of a part that hasn't been read gives it no hours" {
  play(() => {
    tab = own_ship(set_up_interval().ann)
    enter(tab, "No. 1", "2026-11-01", "21000")
    tab.click("Correct {seal("No. 1")}")
    tab.type("Date fitted", "2026-01-01")
    tab.type("Hour meter then", "20000")
    tab.click("Save")
    expect listed(tab) == ["No. 1 | 0 h | 4,000 h left | Jan 1, 2026"]
  })
}

test "a shipmate's reading stops a correction's first press, and isn't undone by the second" {
  play(() => {
    fleet = set_up_service()
    tab = own_ship(fleet.ann)
    tab.click("Correct {seal("No. 3")}")
    tab.type("Position", "Aft")
    fleet.read_meters("2026-09-02", [("No. 3", 4_100)])
    wait(each(0s, 10s))
    tab.click("Save")
    expect fleet.seal_at("No. 3").revision == 2 and tab.value("Last reading") == "4100"
    tab.click("Save")
    expect fleet.seal_at("Aft").service.hours_run() == 3_600
  })
}

test "a part is changed once, though the reply is lost and a shipmate has the form open too" {
  play(() => {
    fleet = set_up_service()
    (tab, shipmate) = (own_ship(fleet.ann), own_ship(invited("cy", aboard: fleet.tern).0))
    fill_in_change(shipmate, "No. 2", "2026-09-20", "14910", "It had failed")
    fill_in_change(tab, "No. 2", "2026-09-20", "14900", "It had failed")
    expect tab.is_visible("It ran for 3,900 h.")
    tab.type("What you found", "Face cracked")
    tab.set_network(:lost_reply(1))
    tab.click("Save the change")
    wait(45s)
    expect tab.count(css("dialog")) == 0
    expect listed(tab)
      == [terns_seals[0], terns_seals[2], "No. 2 | 0 h | 4,000 h left | Sep 20, 2026"]
    expect fleet.report_of(3_900).removal.note == "Face cracked"

    for _ in 0..2 {
      shipmate.click("Save the change")
      expect refusal(shipmate).contains("No. 2: That one has been changed or discarded")
    }

    tab.visit("/parts/{fleet.seal}")
    expect tab.is_visible("3 lives") and figures(tab)[0] == "1 of 3"
    expect tab.has_text(css(".alert.warning"), "Due for review")
  })
}

test "a change whose meter has gained too much names the last reading, and can be put right" {
  play(() => {
    fleet = set_up_service()
    tab = own_ship(fleet.ann)
    fill_in_change(tab, "No. 2", "2026-09-02", "15610", "It had failed")
    tab.click("Save the change")
    expect refusal(tab).contains("1,010 h more than the last reading, 14,600 on 2026-09-01")
    tab.type("Hour meter as it came out", "14610")
    tab.click("Save the change")
    expect fleet.pool().map(it => Int(it.report.removal.hours)) == [5_200, 2_900, 3_610]
  })
}

test "a shipmate's reading stops a change's first press" {
  play(() => {
    fleet = set_up_service()
    tab = own_ship(fleet.ann)
    fill_in_change(tab, "No. 2", "2026-09-20", "14900", "It had failed")
    fleet.read_meters("2026-09-02", [("No. 2", 14_610)])
    wait(each(0s, 10s))
    tab.click("Save the change")
    expect fleet.pool().size == 2 and tab.has_text(css("dialog"), "Last read 14,610 on Sep 2, 2026")
    tab.click("Save the change")
    expect fleet.pool().size == 3
  })
}

test "a part that was reported by the old form is marked until it's changed" {
  play(() => {
    fleet = set_up_service()
    fleet.report_from_tern(row("2026-09-15", 4_200, :sound, position: "No. 1"))
    tab = own_ship(fleet.ann)
    expect listed(tab)[0] == "{terns_seals[0]} | May have been changed"
    fill_in_change(tab, "No. 1", "2026-09-15", "24200", "It had failed")
    tab.click("Save the change")
    expect refusal(tab).contains("already reported as sound")
    tab.click("It was still sound")
    tab.click("No new one was fitted")
    tab.click("Save the change")
    expect tab.has_text(css(".toast"), "Your ship had already reported that removal")
    expect listed(tab) == terns_seals[1..] and fleet.pool().size == 3
  })
}

test "an entry is discarded once that's confirmed, unless it was read meanwhile" {
  play(() => {
    fleet = set_up_service()
    tab = own_ship(fleet.ann)
    tab.click("Discard {seal("No. 3")}")
    fleet.read_meters("2026-09-02", [("No. 3", 4_100)])
    wait(10s)
    tab.click("Discard")
    expect listed(tab).size == 3
    tab.click("Discard {seal("No. 3")}")
    tab.click("Discard")
    expect listed(tab) == terns_seals[..2] and fleet.pool().size == 2
  })
}

test "a part's screen draws its entries apart from its lives, against the interval being tried" {
  play(() => {
    fleet = set_up_service()
    tab = fleet.sam.open_tab("/parts/{fleet.seal}")
    expect tab.is_visible("2 lives") and figures(tab) == ["1 of 2", "1,200 h", "1", "0"]
    expect tab.texts(css(".bars .hours")) == ["5,200", "2,900"]
    expect tab.texts(css(".backlog")) == ["At 4,000 h, 1 would be overdue, by 1 h in all."]
    tab.type("Interval in hours", "4001")
    expect tab.texts(css(".backlog")) == ["At 4,001 h, none would be overdue."]
    tab.type("Interval in hours", "3599")
    expect tab.texts(css(".backlog")) == ["At 3,599 h, 3 would be overdue, by 804 h in all."]
    expect tab.texts(css(".service-bars .place"))
      == ["Tern · No. 1", "Skua", "Tern · No. 2", "Tern · No. 3"]
    expect tab.texts(css(".service-bars .run")) == [
      "4,001 h run, 402 h over",
      "4,000 h run, 401 h over",
      "3,600 h run, 1 h over",
      "3,599 h run, 0 h left",
    ]

    // The lives' axis ends at 10,000 hours.
    tab.type("Interval in hours", "3000")
    expect ["within", "beyond", "limit"].map(piece => {
      tab.attribute(css(".service-bars li:nth-child(2) .{piece}"), "style") else ""
    }) == ["width: 30%;", "width: 10%;", "left: 30%;"]
  })
}

test "entries are drawn even if their part has no lives yet" {
  play(() => {
    fleet = set_up_fleet()
    fleet.fit_on_tern("No. 1", reading("2026-01-01", 20_000))
    tab = fleet.bo.open_tab("/parts/{fleet.seal}")
    expect tab.is_visible("No lives to replay yet") and tab.is_visible("1 in service")
    expect tab.texts(css(".service-bars .run")) == ["0 h run, 8,000 h left"]

    // Their own axis then grows to fit them.
    fleet.read_meters("2027-03-01", [("No. 1", 30_100)])
    tab.reload()
    expect tab.texts(css(".tick")).last() == "12,000" and tab.count(css(".cut")) == 0
  })
}

test "the entries and their forms fit on a phone, even with the longest position" {
  play(() => {
    fleet = set_up_service()
    position = "W".repeat(80)
    fleet.fit_on_tern(position, reading("2026-01-01", 9_999_999))
    fleet.report_from_tern(row("2026-09-15", 4_200, :sound, position: "No. 1"))
    tab = fleet.ann.open_tab("/")
    tab.resize(360, 800)
    for screen in ["/", "/parts/{fleet.seal}", "/ships/{fleet.tern}"] {
      tab.visit(screen)
      expect not tab.overflows_horizontally(css("html"))
    }

    for button in [
      "Enter a part",
      "Read meters",
      "Change {seal(position)}",
      "Correct {seal("No. 1")}",
    ] {
      tab.click(button)
      expect not tab.overflows_horizontally(css("dialog"))
      tab.click("Cancel")
    }
  })
}

test "a part that has no equipment is called by its name alone" {
  play(() => {
    fleet = set_up_fleet()
    details = PartDetails { ..seal_on([fleet.tern]), name: "Drive belt", equipment: "" }
    belt = fleet.sam.send(Server.parts.add(details))
    tab = own_ship(fleet.ann)
    for form in ["Paste a history", "Enter a part"] {
      tab.click(form)
      expect tab.texts(css("dialog option"))
        == ["Choose one", "Drive belt", "Pump seal · Ballast pump"]
      tab.click("Cancel")
    }

    fleet.report_from_tern(row("2026-03-01", 4_100, :failed))
    fleet.move_report(4_100, belt)
    expect open_records(fleet.ann, fleet.seal).is_visible("Moved to Drive belt")

    fleet.ann.send(Server.entries.fit(fleet.tern, belt, "", reading("2026-01-01", 500)))
    tab.reload()
    tab.click("Read meters")
    tab.type("Date read", "2026-02-01")
    tab.type("Drive belt", "400")
    tab.click("Save readings")
    expect refusal(tab) == "Drive belt: A reading can't be lower than the last, 500."
  })
}

test "a part that's never read never falls due" {
  play(() => {
    fleet = set_up_fleet()
    publish_seal(fleet, 4_000)
    fleet.fit_on_tern("", reading("2019-01-01", 0))
    expect listed(own_ship(fleet.ann)) == ["0 h | 4,000 h left | Jan 1, 2019"]
    expect fleet.sam.open_tab("/parts/{fleet.seal}")
      .has_text(css("main"), "At 4,000 h, none would be overdue.")
  })
}
