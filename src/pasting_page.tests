// A ship pastes its own spreadsheet again, after its reports have been changed in the app.
import test_tabs { BrowserTab, css }
import server/scenarios { kill, start, TestClient }
import ../share/fleet { PartDetails }
import ../share/removal { Removal }
import ./fleet_fixture {
  day, Fleet, in_force, row, seal_on, set_up_corrected_sheet, set_up_fleet, set_up_grown_sheet,
}
import ./main { play }
import ./page_fixture { figures, own_ship }
import ./parts
import ./people { invited }

with scenarios, test_tabs

const sheet = """
  2026-03-01, 41000, failed, No. 1
  2026-05-10, 3000, failed, No. 2
  2026-08-20, 5200, sound, No. 1
  """

const grown_sheet = "{sheet}\n2026-12-01, 6000, failed, No. 2"

// Returns the receipt, or the refusal.
fn paste(engineer: TestClient, rows: Str, part: Str = "Pump seal") -> Text {
  tab = own_ship(engineer)
  tab.click("Paste a history")
  tab.type("Which part", "{part} · Ballast pump")
  tab.type("Rows", rows)
  tab.click("Add to the pool")
  answer = tab.texts(css(".toast > :not(button), dialog [role=alert]")).join("")
  if tab.is_visible("Cancel") { tab.click("Cancel") }
  tab.close()
  answer
}

fn lives(fleet: Fleet) -> List<Text> {
  fleet.pool().map(it => "{it.report.removal.hours} {it.report.removal.condition.name}")
}

test "a sheet that's pasted again brings back neither a corrected row nor a withdrawn one" {
  play(() => {
    fleet = set_up_corrected_sheet()
    expect paste(fleet.ann, grown_sheet)
      == "Added 1 life to the pool. 1 was already there. 2 were passed over as corrected or withdrawn."

    tab = fleet.sam.open_tab("/parts/{fleet.seal}")
    expect tab.is_visible("3 lives") and figures(tab) == ["2 of 2", "3,300 h", "0", "0"]
    expect in_force(fleet).missed_since == 0
  })
}

test "every earlier version is passed over after a restart, but only for its ship and part" {
  play(() => {
    fleet = set_up_grown_sheet()
    fleet.correct(4_100, removal => { removal.hours = 4_150 })
    kill()
    start([])
    (relief, _) = invited("cy", aboard: fleet.tern)
    expect paste(relief, "2026-03-01, 41000, sound, no. 1\n2026-03-01, 4100, failed, No. 1")
      == "Added 0 lives to the pool. 2 were passed over as corrected or withdrawn."
    expect lives(fleet) == ["4150 failed", "5200 sound", "6000 failed"]

    expect paste(fleet.bo, sheet) == "Added 3 lives to the pool."
    _ = fleet.sam.send(Server.parts.add(PartDetails { ..seal_on([fleet.tern]), name: "Liner" }))
    expect paste(relief, sheet, part: "Liner") == "Added 3 lives to the pool."
  })
}

test "a row with another condition is passed over only if the report once had that condition" {
  play(() => {
    fleet = set_up_grown_sheet()
    fleet.correct(5_200, removal => { removal.condition = :failed })
    expect paste(fleet.ann, sheet)
      == "Added 0 lives to the pool. 3 were passed over as corrected or withdrawn."

    if each(false, true) {
      fleet.correct(6_000, removal => { removal.note = "Face cracked" })
    }

    expect paste(fleet.ann, "2026-12-01, 6000, sound, No. 2")
      == "The removal on 2026-12-01 is already reported as failed. Correct that report, or leave the row out."
    expect lives(fleet) == ["4100 failed", "5200 failed", "6000 failed"]
  })
}

test "the form undoes a mistaken withdrawal, whose record stays" {
  play(() => {
    fleet = set_up_grown_sheet()
    before = fleet.records()
    fleet.report_from_tern(row("2026-05-10", 3_000, :failed, position: "No. 2"))
    expect in_force(fleet).missed_since == 1
    expect before.size == 2 and fleet.records() == before
    expect paste(fleet.ann, sheet)
      == "Added 0 lives to the pool. 2 were already there. 1 was passed over as corrected or withdrawn."
  })
}

test "a removal that was reported with no position isn't counted again with one" {
  play(() => {
    fleet = set_up_grown_sheet()
    fleet.report_from_tern(row("2026-09-09", 2_500, :failed))
    rows = "2026-09-09, 2500, failed, No. 2\n2026-10-01, 700, sound"
    expect paste(fleet.ann, rows)
      == "The removal on 2026-09-09 at 2,500 h is already reported with no position. Correct that report to give its position, and paste again."
    expect lives(fleet) == ["4100 failed", "5200 sound", "6000 failed", "2500 failed"]

    fleet.correct(2_500, removal => { removal.position = "No. 2" })
    expect paste(fleet.ann, rows) == "Added 1 life to the pool. 1 was already there."
    expect paste(fleet.ann, "2026-09-09, 2500, failed, No. 3") == "Added 1 life to the pool."
  })
}

test "nor is one that was reported with a position, or that a paste has both ways" {
  play(() => {
    fleet = set_up_grown_sheet()
    expect paste(fleet.ann, "2026-10-01, 700, sound\n2026-12-01, 6000, sound")
      == "The removal on 2026-12-01 at 6,000 h is already reported with a position. Give its row a position too, or leave the row out."

    (with_one, without) = ("2026-09-09, 2500, failed, No. 2", "2026-09-09, 2500, failed")
    expect paste(fleet.ann, each("{with_one}\n{without}", "{without}\n{with_one}"))
      == "Two rows have the removal on 2026-09-09 at 2,500 h, and only one has a position. Give each its position, or leave one out."
    expect lives(fleet) == ["4100 failed", "5200 sound", "6000 failed"]
  })
}

test "a corrected row doesn't come back with a position, unless its day and hours were kept" {
  play(() => {
    fleet = set_up_grown_sheet()
    fleet.report_from_tern(row("2025-06-01", 25_000, :failed))
    fleet.correct(25_000, removal => { removal.hours = 2_500 })
    expect paste(fleet.ann, "2025-06-01, 25000, failed, No. 2")
      == "The removal on 2025-06-01 at 25,000 h was reported with no position, and then corrected, moved or withdrawn. Leave the row out, and if it's another removal, report it by itself."
    expect paste(fleet.bo, "2025-06-01, 25000, failed, No. 2") == "Added 1 life to the pool."

    fleet.correct(2_500, removal => { removal.position = "No. 2" })
    expect paste(fleet.ann, "2025-06-01, 2500, failed, No. 3") == "Added 1 life to the pool."
  })
}

test "nor does a row come back without its position, once it's withdrawn or has another day" {
  play(() => {
    fleet = set_up_grown_sheet()
    fleet.correct(6_000, removal => { removal.note = "Face cracked" })
    if each(true, false) {
      fleet.withdraw(6_000)
    } else {
      fleet.correct(6_000, removal => { removal.removed_on = day("2026-12-02") })
    }

    before = lives(fleet)
    expect paste(fleet.ann, "2026-10-01, 700, sound\n2026-12-01, 6000, sound")
      .starts_with("The removal on 2026-12-01 at 6,000 h was reported with a position, and then")
    expect lives(fleet) == before
  })
}

const with_dittos: List<Text> = [
  "2025-01-06, 4000, sound, No. 1\n2025-07-06, 4000, sound, \"\n2026-01-07, \", failed",
  "2026-01-01, 4000, failed, No. 1, Face cracked\n2026-07-06, 3100, failed, \", \"",
  "2025-01-06, 4000, sound, No. 1, Worn\n2025-07-06, 4000, sound, No. 1, \"\n7 Jan 2026, 900, broken, No. 1, \"",
  "2026-01-01, 4000, failed, No. 1\n2026-07-06, 3100, failed, ”",
  "2026-01-01, 4000, failed, No. 1\n2026-07-06, 3100, failed, \"\"\"\"",
]

test "a paste that has a ditto mark can't be sent, and its first such row is named" {
  play(() => {
    fleet = set_up_fleet()
    tab = fleet.ann.open_tab("/ships/{fleet.tern}")
    tab.click("Paste a history")
    tab.type("Which part", "Pump seal · Ballast pump")
    for rows in with_dittos {
      for separator in [", ", ",", "; ", ";", "\t"] {
        tab.type("Rows", rows.replace(", ", separator))
        expect tab.is_disabled("Add to the pool")
        expect tab.texts(css(".preview p"))
          == ["Row 2: a cell is just a quotation mark. If it's a ditto, write it out."]
      }
    }
  })
}

test "a note may be full of the separators that its row doesn't use" {
  play(() => {
    fleet = set_up_fleet()
    (text, removal, note) = each(
      (
        "2020-01-01, 4100, failed, No. 1, cracked; worn; scored; leaking; hot; bad",
        row("2020-01-01", 4_100, :failed, position: "No. 1"),
        "cracked; worn; scored; leaking; hot; bad",
      ),
      (
        "2020-01-13;4,100;FAILED;;a, b, c, d, e, f",
        row("2020-01-13", 4_100, :failed),
        "a, b, c, d, e, f",
      ),
      (
        "2020-02-01 | 4 100 | Still sound | No. 2 | a, b; c",
        row("2020-02-01", 4_100, :sound, position: "No. 2"),
        "a, b; c",
      ),
    )
    expect paste(fleet.ann, text) == "Added 1 life to the pool."
    expect fleet.pool().map(it => it.report.removal) == [Removal { ..removal, note }]
  })
}

test "a line in a quoted cell is part of its note, unless its date or its condition can be read" {
  play(() => {
    fleet = set_up_fleet()
    rows = "2026-01-01, 4000, sound, No. 1, \"chatter\n7 Jan 2026, 900, broken, No. 1, scored 2\""
    tab = own_ship(fleet.ann)
    tab.click("Paste a history")
    tab.type("Rows", rows.replace("broken", "failed"))
    expect tab.is_disabled("Add to the pool")
      and tab.texts(css(".preview p"))
        == ["Row 1: a quotation mark runs on into the next rows. Remove it, or write out a ditto."]
    tab.click("Cancel")

    expect paste(fleet.ann, rows) == "Added 1 life to the pool."
    note = "chatter\n7 Jan 2026, 900, broken, No. 1, scored 2"
    expect fleet.pool().map(it => it.report.removal)
      == [Removal { ..row("2026-01-01", 4_000, :sound, position: "No. 1"), note }]
  })
}

test "a row with no position is refused for a current report before an earlier version" {
  play(() => {
    fleet = set_up_fleet()
    fleet.report_from_tern(row("2026-03-01", 4_100, :failed, position: "No. 1"))
    fleet.withdraw(4_100)
    fleet.report_from_tern(row("2026-03-01", 4_100, :failed, position: "No. 2"))
    expect paste(fleet.ann, "2026-03-01, 4100, failed").contains("already reported with a position")
    fleet.withdraw(4_100)
    expect paste(fleet.ann, "2026-03-01, 4100, failed")
      .contains("reported with a position, and then corrected, moved or withdrawn")
  })
}

test "a paste is refused for the first of its rows that's at fault" {
  play(() => {
    fleet = set_up_fleet()
    fleet.report_from_tern(row("2026-03-01", 4_100, :failed))
    (fair, sound, early) =
      ("2026-01-01, 700, failed", "2026-03-01, 4100, sound", "2099-01-01, 900, failed")
    expect paste(fleet.ann, "{fair}\n{sound}\n{early}").contains("already reported as failed")
    expect paste(fleet.ann, "{fair}\n{early}\n{sound}").starts_with("2099-01-01 hasn't come yet.")
    expect lives(fleet) == ["4100 failed"]
  })
}
