// An engineer changes a part whose entry is marked "May have been changed".
import test_tabs { BrowserTab, css }
import server/scenarios
import ./fleet_fixture { Fleet, set_up_marked_seal }
import ./main { play }
import ./replay_page { figures }
import ./service_page { fill_in_change, listed, own_ship, refusal }

with scenarios, test_tabs

// The number of lives, and then prevented, thrown away, not prevented and unknown.
fn replayed(fleet: Fleet) -> List<Text> {
  tab = fleet.sam.open_tab("/parts/{fleet.seal}")
  shown = tab.texts(css(".drawings h2"))[..1] + figures(tab)
  tab.close()
  shown
}

const three_lives: List<Text> = ["3 lives", "2 of 3", "1,400 h", "1", "0"]
const marked_seal = "No. 1 | 4,001 h | 1 h over | Sep 1, 2026 | Overdue | May have been changed"

fn is_refused_by_the_paste(tab: BrowserTab) -> Bool {
  refusal(tab).contains("removal on 2026-09-15 at 4,200 h, as failed")
}

test "a seal that's reported and then changed on another day or meter isn't a second breakdown" {
  play(() => {
    fleet = set_up_marked_seal()
    tab = own_ship(fleet.ann)
    (day, meter) = each(("2026-09-20", "24200"), ("2026-09-15", "24210"), ("2026-09-14", "24200"))
    fill_in_change(tab, "No. 1", day, meter, "It had failed")
    if each(false, true) { tab.click("No new one was fitted") }
    tab.click("Save the change")
    expect replayed(fleet) == three_lives
    expect is_refused_by_the_paste(tab)
    tab.reload()
    expect listed(tab) == [marked_seal]
  })
}
