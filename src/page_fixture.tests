// How scenes open the page's screens and read them back.
import test_tabs { BrowserTab, css }
import server/scenarios { TestClient }
import ./fleet_fixture { Fleet }

// What the open dialog has been refused for, or nothing.
pub fn refusal(tab: BrowserTab) -> Text { tab.texts(css("dialog [role=alert]")).join("") }

// ## A ship's screen

pub fn own_ship(engineer: TestClient) -> BrowserTab {
  tab = engineer.open_tab("/")
  tab.click("My ship")
  tab
}

// What the screens call the seal that's in service there.
pub fn seal(position: Str) -> Text { "Pump seal · Ballast pump · {position}" }

// A ship's entries: each one's position, hours run, hours left, day last read and badges.
pub fn listed(tab: BrowserTab) -> List<Text> {
  List.filled_by(tab.count(css(".entry-table tbody tr")), i => {
    facts = ["small", "td:nth-child(n+2):nth-child(-n+4)", ".badge"].flat_map(piece => {
      tab.texts(css(".entry-table tbody tr:nth-child({i + 1}) {piece}"))
    })

    facts.filter(fact => not fact.is_blank()).join(" | ")
  })
}

pub fn fill_in_change(tab: BrowserTab, position: Str, day: Str, meter: Str, condition: Str) {
  tab.click("Change {seal(position)}")
  tab.type("Date removed", day)
  tab.type("Hour meter as it came out", meter)
  tab.click(condition)
}

// ## A part's screen

// Prevented, thrown away, not prevented and unknown.
pub fn figures(tab: BrowserTab, within: Str = "main >") -> List<Text> {
  tab.texts(css("{within} .figures dt + dd"))
}

// What Sam sees of a part: how many lives it has, their hours, its `figures` and its flag.
pub fn replayed(fleet: Fleet, part_id: Str) -> Text {
  tab = fleet.sam.open_tab("/parts/{part_id}")
  lives = "{tab.texts(css(".drawings h2"))[0]}: {tab.texts(css(".bars li .hours")).join(" ")}"
  flag = if tab.has_text(css("main"), "Due for review") { "flagged" } else { "clear" }
  shown = "{lives} | {figures(tab).join(" | ")} | {flag}"
  tab.close()
  shown
}

pub fn open_records(reader: TestClient, part_id: Str) -> BrowserTab {
  tab = reader.open_tab("/parts/{part_id}")
  tab.click(css("[role=tab]:last-of-type"))
  tab
}

// Those of one record, counting from 1.
pub fn cells(tab: BrowserTab, row: Int) -> List<Text> {
  tab.texts(css(".record-table tbody tr:nth-child({row}) td"))
}
