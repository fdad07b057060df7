// An engineer reports through the page.
import csv
import test_tabs { BrowserTab, css }
import server/scenarios { becomes_true, wait }
import ../share/removal { Removal }
import ./fleet_fixture { day, failed, set_up_fleet, sound }
import ./main { play }
import ./people { invited, move }
import ./reports

with scenarios, test_tabs

fn begin_report(tab: BrowserTab, hours: Str) {
  tab.click("Report Pump seal · Ballast pump")
  tab.type("Hours that this part ran", hours)
}

fn column(tab: BrowserTab, number: Int) -> List<Text> {
  tab.texts(css(".reports tbody td:nth-child({number})"))
}

test "an engineer reports a removal, corrects it, and withdraws it" {
  play(() => {
    tab = set_up_fleet().ann.open_tab("/")
    tab.click("My ship")
    expect tab.is_visible("Nothing has been reported yet.")
    begin_report(tab, "4100")
    expect tab.value("Date removed") == "2027-03-01"
    tab.click("It had failed")
    tab.type("What you found", "Face cracked")
    tab.click("Send report")
    expect tab.texts(css(".reports tbody td"))[..6]
      == ["Pump seal · Ballast pump", "Mar 1, 2027", "4,100 h", "Failed", "Face cracked", "ann"]

    tab.click("Correct 4,100 h on Mar 1, 2027")
    tab.type("Hours that this part ran", "4200")
    tab.click("It was still sound")
    tab.click("Save")
    expect column(tab, 3) == ["4,200 h"] and column(tab, 4) == ["Still sound"]
    expect tab.is_visible("Corrected by ann")

    tab.click("Withdraw 4,200 h on Mar 1, 2027")
    tab.click(css("dialog button", text: "Withdraw"))
    expect tab.is_visible("Nothing has been reported yet.")
  })
}

test "each mistake in a report is explained, and what was typed stays" {
  play(() => {
    fleet = set_up_fleet()
    tab = fleet.ann.open_tab("/ships/{fleet.tern}")
    begin_report(tab, "4100")
    tab.click("Send report")
    expect tab.count(css("fieldset .field-error, fieldset + .field-error")) == 1

    tab.click("It was still sound")
    tab.type("Hours that this part ran", "-5")
    tab.click("Send report")
    expect tab.is_visible("Enter whole hours, from 0 to 300,000.")

    tab.type("Hours that this part ran", "4100")
    tab.type("Date removed", "2027-04-01")
    tab.click("Send report")
    expect tab.has_text(css("dialog"), "That day hasn't come yet.")
    expect tab.value("Hours that this part ran") == "4100"
    expect fleet.ann.send(Server.reports.of_part(fleet.seal)).is_empty()
  })
}

test "a report is added once, whatever the satellite link does" {
  play(() => {
    fleet = set_up_fleet()
    tab = fleet.ann.open_tab("/ships/{fleet.tern}")
    begin_report(tab, "4100")
    tab.click("It had failed")
    tab.set_network(each(:lost_request(1), :lost_reply(1), :repeat(5s)))
    tab.click("Send report")
    wait(45s)
    expect column(tab, 3) == ["4,100 h"] and not tab.is_visible("Send report")
  })
}

test "a form that was open during a transfer isn't filed under either ship" {
  play(() => {
    fleet = set_up_fleet()
    tab = fleet.ann.open_tab("/ships/{fleet.tern}")
    begin_report(tab, "4100")
    tab.click("It had failed")
    move("ann", :aboard(fleet.skua))
    wait(10s)
    tab.click("Send report")
    expect tab.is_visible("Only the engineers aboard that ship can change its reports.")
    expect fleet.ann.send(Server.reports.of_part(fleet.seal)).is_empty()
  })
}

test "others see a ship's reports arrive, newest first, and get no buttons" {
  play(() => {
    fleet = set_up_fleet()
    reader = match each(0..3) {
      0 => copy fleet.bo
      1 => copy fleet.sam
      else => invited("cy").0
    }

    tab = reader.open_tab("/ships/{fleet.tern}")
    fleet.report_from_tern(failed(4_100))
    fleet.report_from_tern(Removal { ..sound(700), removed_on: day("2027-02-20") })
    fleet.report_from_skua(failed(9_000))
    expect becomes_true(15s, () => column(tab, 3) == ["700 h", "4,100 h"])
    expect tab.count(css("tbody button, .list button")) == 0
      and not tab.is_visible("Paste a history")
  })
}

test "an engineer pastes a history, and is shown what's wrong with it first" {
  play(() => {
    fleet = set_up_fleet()
    fleet.report_from_tern(failed(4_100))
    tab = fleet.ann.open_tab("/ships/{fleet.tern}")
    tab.click("Paste a history")
    tab.type("Rows", "2027-02-10\t4100\tfailed\n2025-06-01\t900\tok")
    expect tab.is_visible("Row 2: “ok” isn't “failed” or “sound”.")
      and tab.is_disabled("Add to the pool")

    tab.type("Rows", "2027-02-10\t4100\tfailed\n2025-06-01\t900\tsound\n2026-01-05\t5,000\tfailed")
    expect tab.is_visible("3 lives, from 900 h to 5,000 h: 2 failed and 1 still sound.")
    tab.type("Which part", "Pump seal · Ballast pump")
    tab.click("Add to the pool")
    expect tab.is_visible("Added 2 lives to the pool. 1 was already there.")
    expect column(tab, 3) == ["4,100 h", "5,000 h", "900 h"]
  })
}

test "the reports that a search finds are downloaded, and a note can't run as a formula" {
  play(() => {
    fleet = set_up_fleet()
    fleet.report_from_tern(Removal { ..failed(4_100), position: "No. 2", note: "=1+1" })
    fleet.report_from_skua(sound(900))
    tab = fleet.sam.open_tab("/parts/{fleet.seal}")
    tab.type("Search", "tern")
    wait(1s)
    tab.click("Download")
    expect tab.downloads()[0].text().lines()[1..]
      == [`"2027-02-10","4100","failed","No. 2","'=1+1","Tern","Pump seal","Ballast pump","ann"`]
  })
}

test "a download that's pasted back adds nothing" {
  play(() => {
    fleet = set_up_fleet()
    fleet.report_from_tern(Removal { ..failed(4_100), position: "-P1" })
    tab = fleet.ann.open_tab("/ships/{fleet.tern}")
    tab.click("Download")
    rows = csv.rows(tab.downloads()[0].text(), ',')

    tab.click("Paste a history")
    tab.type("Which part", "Pump seal · Ballast pump")
    tab.type("Rows", rows.map(cells => cells[..5].join("\t")).join("\n"))
    tab.click("Add to the pool")
    expect tab.is_visible("Added 0 lives to the pool. 1 was already there.")
  })
}

test "a download tells a spreadsheet to leave its letters and its positions alone" {
  play(() => {
    fleet = set_up_fleet()
    fleet.report_from_tern(Removal { ..failed(4_100), position: "1-2", note: "Kjølevann" })
    tab = fleet.ann.open_tab("/ships/{fleet.tern}")
    tab.click("Download")
    sheet = tab.downloads()[0].body

    // Excel would read that position as a date, and the file as Windows-1252.
    expect sheet.contains("'1-2") and sheet.starts_with("\u{feff}")
  })
}
