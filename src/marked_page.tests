// An engineer changes a part whose entry is marked "May have been changed".
import test_tabs { BrowserTab, css }
import server/scenarios { wait }
import ./fleet_fixture { Fleet, reading, row, set_up_fleet, set_up_marked_seal, set_up_one_seal }
import ./main { play }
import ./page_fixture { fill_in_change, listed, own_ship, refusal, replayed, seal }
import ./people { invited }

with scenarios, test_tabs

const meter_field = "Hour meter as it came out"
const three_lives = "3 lives: 5,200 4,200 2,900 | 2 of 3 | 1,400 h | 1 | 0 | clear"
const marked_seal = "No. 1 | 4,001 h | 1 h over | Sep 1, 2026 | Overdue | May have been changed"

fn is_refused_by_the_paste(tab: BrowserTab) -> Bool {
  refusal(tab).contains("removal on 2026-09-15 at 4,200 h, as failed")
}

test "a seal that's reported and then changed on another day or meter isn't a second breakdown" {
  play(() => {
    fleet = set_up_marked_seal()
    tab = own_ship(fleet.ann)
    (day, meter) = each(("2026-09-20", "24200"), ("2026-09-15", "24210"), ("2026-09-14", "24200"))
    fill_in_change(tab, "No. 1", day, meter, "It had failed")
    if each(false, true) { tab.click("No new one was fitted") }
    tab.click("Save the change")
    expect replayed(fleet, fleet.seal) == three_lives
    expect is_refused_by_the_paste(tab)
    tab.reload()
    expect listed(tab) == [marked_seal]
  })
}

// The day, the meter and the condition that the form has.
fn filled_in(tab: BrowserTab) -> List<Text> {
  conditions: List<Text> = ["It had failed", "It was still sound"]
  [tab.value("Date removed"), tab.value(meter_field)] + conditions.filter(it => tab.is_checked(it))
}

test "Change opens on the report that marks its entry, and is saved as it is, on a phone" {
  play(() => {
    fleet = set_up_marked_seal()
    tab = own_ship(fleet.ann)
    tab.resize(380, 800)
    tab.click("Change {seal("No. 1")}")
    expect tab.texts(css(".marked-by p")) == [
      "Your ship has already reported a removal here on Sep 15, 2026 at 4,200 h, as failed. Saving that same removal adds no second life.",
      "If the meter has been read since that removal, correct this entry's fitting to when the next part went in. If the report is of another part, correct its day or position.",
    ]
    expect filled_in(tab) == ["2026-09-15", "24200", "It had failed"]
    expect not tab.overflows_horizontally(css("dialog"))
    tab.click("Save the change")
    expect replayed(fleet, fleet.seal) == three_lives
    expect listed(tab) == ["No. 1 | 0 h | 4,000 h left | Sep 15, 2026"]
  })
}

test "an entry that's two removals behind is brought up to date one at a time" {
  play(() => {
    fleet = set_up_marked_seal()
    _ = fleet.paste_from_tern([row("2026-10-20", 700, :sound, position: "No. 1")])
    tab = own_ship(fleet.ann)
    tab.click("Change {seal("No. 1")}")
    expect filled_in(tab) == ["2026-09-15", "24200", "It had failed"]
    tab.click("Save the change")
    expect listed(tab) == ["No. 1 | 0 h | 4,000 h left | Sep 15, 2026 | May have been changed"]
    tab.click("Change {seal("No. 1")}")
    expect filled_in(tab) == ["2026-10-20", "24900", "It was still sound"]
    tab.click("Save the change")
    expect replayed(fleet, fleet.seal)
      == "4 lives: 5,200 4,200 2,900 700 | 2 of 3 | 1,400 h | 1 | 1 | clear"
    expect listed(tab) == ["No. 1 | 0 h | 4,000 h left | Oct 20, 2026"]
  })
}

test "a form that nobody has typed in follows the mark" {
  play(() => {
    fleet = set_up_one_seal()
    tab = own_ship(fleet.ann)
    tab.click("Change {seal("No. 1")}")
    _ = fleet.paste_from_tern([row("2026-09-15", 4_200, :failed, position: "No. 1")])
    wait(10s)
    expect filled_in(tab) == ["2026-09-15", "24200", "It had failed"]
    fleet.withdraw(4_200)
    wait(10s)
    expect filled_in(tab) == ["2027-03-01", ""] and tab.count(css(".marked-by")) == 0
  })
}

test "a report whose hours take the meter past its limit opens, and isn't saved" {
  play(() => {
    fleet = set_up_fleet()
    fleet.fit_on_tern("No. 1", reading("2026-01-01", 9_999_999))
    _ = fleet.paste_from_tern([row("2026-09-15", 4_200, :failed, position: "No. 1")])
    tab = own_ship(fleet.ann)
    tab.click("Change {seal("No. 1")}")
    expect tab.value(meter_field) == "10004199"
    tab.click("Save the change")
    expect tab.is_visible("Enter a whole number, from 0 to 9,999,999.")
  })
}

test "a change that was typed before the paste goes by the reports as they are when it's saved" {
  play(() => {
    fleet = set_up_one_seal()
    tab = own_ship(invited("cy", aboard: fleet.tern).0)
    tab.click("Change {seal("No. 1")}")
    expect tab.value("Date removed") == "2027-03-01" and tab.value(meter_field) == ""
    tab.type("Date removed", "2026-09-16")
    tab.type(meter_field, "24210")
    tab.click("It had failed")
    is_pasted = each(true, false)
    if is_pasted {
      _ = fleet.paste_from_tern([row("2026-09-15", 4_200, :failed, position: "No. 1")])
    }

    wait(each(0s, 10s))
    tab.click("Save the change")
    expect is_refused_by_the_paste(tab) == is_pasted
    expect fleet.pool()[2..].map(it => Int(it.report.removal.hours))
      == [if is_pasted { 4_200 } else { 4_210 }]
  })
}

test "if the meter has been read since the removal, the entry's fitting is corrected" {
  play(() => {
    fleet = set_up_marked_seal()
    fleet.read_meters("2026-09-20", [("No. 1", 24_300)])
    tab = own_ship(fleet.ann)
    fill_in_change(tab, "No. 1", "2026-09-20", "24300", "It had failed")
    tab.click("Save the change")
    expect is_refused_by_the_paste(tab)
    tab.type("Date removed", "2026-09-15")
    tab.type(meter_field, "24200")
    tab.click("Save the change")
    expect refusal(tab).ends_with("A reading can't be earlier than the last, on 2026-09-20.")
    tab.click("Cancel")

    tab.click("Correct {seal("No. 1")}")
    tab.type("Date fitted", "2026-09-15")
    tab.type("Hour meter then", "24200")
    tab.click("Save")
    expect listed(tab) == ["No. 1 | 100 h | 3,900 h left | Sep 20, 2026"]
    fill_in_change(tab, "No. 1", "2026-12-01", "25700", "It was still sound")
    tab.click("Save the change")
    expect fleet.report_of(1_500).removal == row("2026-12-01", 1_500, :sound, position: "No. 1")
    expect replayed(fleet, fleet.seal)
      == "4 lives: 5,200 4,200 2,900 1,500 | 2 of 3 | 1,400 h | 1 | 1 | clear"
  })
}

test "once the report is moved to another position or withdrawn, the change is accepted" {
  play(() => {
    fleet = set_up_marked_seal()
    is_moved = each(true, false)
    if is_moved {
      fleet.correct(4_200, removal => { removal.position = "No. 2" })
    } else {
      fleet.withdraw(4_200)
    }

    tab = own_ship(fleet.ann)
    expect listed(tab) == ["No. 1 | 4,001 h | 1 h over | Sep 1, 2026 | Overdue"]
    fill_in_change(tab, "No. 1", "2026-09-20", "24300", "It had failed")
    tab.click("Save the change")
    expect replayed(fleet, fleet.seal)
      == if is_moved {
        "4 lives: 5,200 4,300 4,200 2,900 | 3 of 4 | 1,700 h | 1 | 0 | clear"
      } else {
        "3 lives: 5,200 4,300 2,900 | 2 of 3 | 1,500 h | 1 | 0 | clear"
      }
  })
}
