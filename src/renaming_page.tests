// Parts and people are renamed after an interval or a record has been saved.
import calls { Edit }
import test_tabs { BrowserTab, css }
import server/scenarios
import ../share/fleet { Label, Name, PartDetails }
import ./fleet_fixture { Fleet, publish_seal, rename, set_up_grown_sheet }
import ./intervals
import ./main { play }
import ./parts

with scenarios, test_tabs

fn rename_seal(fleet: Fleet, name: Name, equipment: Label) {
  details = fleet.sam.send(Server.intervals.standing(fleet.seal)).part.details
  change = Edit.of(details, PartDetails { ..details, name, equipment })
  _ = fleet.sam.send(Server.parts.update(fleet.seal, change))
}

// Looks everywhere that a superintendent's screen shows the fleet's interval.
fn expect_interval(fleet: Fleet, interval: Str, publisher: Str) {
  (tab, byline) = (fleet.sam.open_tab("/parts/{fleet.seal}"), "{publisher}, Mar 1, 2027")
  expect tab.texts(css(".in-force p")) == ["Fleet interval: {interval} · {byline}"]
  expect tab.is_visible("Fleet's {interval}")
  tab.click("Published intervals")
  expect tab.texts(css(".history strong, .history .muted")) == [Text(interval), "· {byline}"]
  tab.click("Publish 4,000 h")
  expect tab.has_text(css("dialog"), "It replaces {interval} ({byline}).")
  tab.close()
}

fn expect_authors(fleet: Fleet, of_reports: Str, of_records: Str) {
  tab = fleet.bo.open_tab("/parts/{fleet.seal}")
  expect tab.texts(css(".reports tbody td:nth-child(6)"))
    == [Text(of_reports), Text(of_reports), "{of_reports} Corrected by {of_reports}"]
  tab.click("Corrected or withdrawn (2)")
  expect tab.texts(css(".record-table tbody td:last-child"))
    == List.filled(2, "{of_records} Mar 1, 2027, 9:00 AM")
  tab.close()
}

test "an interval and a record show the names that they were saved under, while those differ" {
  play(() => {
    fleet = set_up_grown_sheet()
    rename_seal(fleet, "Impeller", "Ballast pump")
    rename(fleet.sam, "Bo")
    rename(fleet.ann, "Anna")
    expect_interval(fleet, "4,000 h, published for Pump seal on Ballast pump", "Bo (then Sam)")
    expect_authors(fleet, "Anna", "Anna (then Ann)")

    rename_seal(fleet, "Pump seal", "Ballast pump")
    rename(fleet.sam, "Sam")
    rename(fleet.ann, "Ann")
    expect_interval(fleet, "4,000 h", "Sam")
    expect_authors(fleet, "Ann", "Ann")
  })
}

test "whichever names differ from an interval's own, its history gives the ones that it had" {
  play(() => {
    fleet = set_up_grown_sheet()
    name: Name = each("Pump seal", "Impeller")
    equipment: Label = each("Ballast pump", "Fire pump", "")
    publisher = each("Sam", "Bo")
    rename_seal(fleet, name, equipment)
    rename(fleet.sam, publisher)
    publish_seal(fleet, 3_000)
    rename_seal(fleet, "Pump seal", "Ballast pump")
    rename(fleet.sam, "Sam")

    part_then = match (name, equipment) {
      ("Pump seal", "Ballast pump") => ""
      (_, "") => ", published for {name}"
      else => ", published for {name} on {equipment}"
    }

    tab = fleet.bo.open_tab("/parts/{fleet.seal}")
    tab.click("Published intervals")
    expect tab.texts(css(".history strong")) == ["3,000 h{part_then}", "4,000 h"]
    signed = if publisher == "Sam" { "Sam" } else { "Sam (then Bo)" }
    expect tab.texts(css(".history .muted")) == ["· {signed}, Mar 1, 2027", "· Sam, Mar 1, 2027"]
  })
}

test "the longest earlier names fit a phone" {
  play(() => {
    fleet = set_up_grown_sheet()
    rename_seal(fleet, "W".repeat(80), "W".repeat(80))
    rename(fleet.sam, "W".repeat(100))
    publish_seal(fleet, 3_000)
    rename_seal(fleet, "Pump seal", "Ballast pump")
    rename(fleet.sam, "Sam")
    tab = fleet.sam.open_tab("/parts/{fleet.seal}")
    tab.resize(360, 800)
    tab.click("Published intervals")
    expect not tab.overflows_horizontally(css("html"))
    tab.click("Publish 3,000 h")
    expect not tab.overflows_horizontally(css("dialog"))
  })
}
