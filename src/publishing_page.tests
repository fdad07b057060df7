// The superintendent publishes through the page, and the engineers read the result.
import test_tabs { css }
import server/scenarios { becomes_true, wait }
import ./fleet_fixture { failed, publish_seal, set_up_fleet, set_up_pool, set_up_service }
import ./intervals
import ./main { play }
import ./page_fixture { figures }

with scenarios, test_tabs

test "the superintendent publishes an interval, and an engineer's screen follows" {
  play(() => {
    fleet = set_up_pool()
    (office, ship) =
      (fleet.sam.open_tab("/parts/{fleet.seal}"), fleet.ann.open_tab("/parts/{fleet.seal}"))
    expect office.is_visible("Publish 8,000 h") and not ship.is_visible("Publish 8,000 h")
    office.type("Interval in hours", "4000")
    office.click("Publish 4,000 h")
    expect figures(office, within: "dialog") == ["2 of 4", "4,300 h", "2", "1"]
    office.type("Why this interval", "Fits the quarterly overhaul.")
    office.click("Publish")

    expect becomes_true(15s, () => ship.is_visible("Fleet interval: 4,000 h"))
    expect ship.is_visible("Fits the quarterly overhaul.")
    expect ship.value("Interval in hours") == "4000"
  })
}

test "the history keeps the figures that each interval was published on" {
  play(() => {
    fleet = set_up_fleet()
    publish_seal(fleet, 8_000)
    fleet.report_from_tern(failed(5_000))
    publish_seal(fleet, 4_500)
    fleet.report_from_skua(failed(3_000))
    tab = fleet.ann.open_tab("/parts/{fleet.seal}")
    expect tab.has_text(css(".alert"), "Due for review: 1 breakdown has been reported")
    tab.click("Published intervals")
    expect tab.texts(css(".history strong")) == ["4,500 h", "8,000 h"]
    expect tab.texts(css(".history .badge")) == ["In force", "Replaced"]
    expect tab.texts(css(".history small")) == [
      "From 1 life: 1 of 1 breakdown prevented, 500 h thrown away, 0 unknown.",
      "No lives had been reported.",
    ]
  })
}

test "a breakdown that's reported while the dialog is open stops the first press" {
  play(() => {
    fleet = set_up_pool()
    tab = fleet.sam.open_tab("/parts/{fleet.seal}?hours=4000")
    tab.click("Publish 4,000 h")
    if each(true, false) {
      fleet.report_from_skua(failed(300))
      wait(10s)
      tab.click("Publish")
    } else {
      tab.set_network(:late_request(2s))
      tab.click("Publish")
      fleet.report_from_skua(failed(300))
      tab.set_network(:ok)
      wait(10s)
    }

    expect tab.has_text(css("dialog"), "has changed since")
    expect figures(tab, within: "dialog") == ["2 of 5", "4,300 h", "3", "1"]
    expect fleet.sam.send(Server.intervals.history(fleet.seal)).is_empty()
    tab.click("Publish")
    expect tab.is_visible("Fleet interval: 4,000 h")
  })
}

test "someone else's interval doesn't take the place of the one in the dialog" {
  play(() => {
    fleet = set_up_pool()
    tab = fleet.sam.open_tab("/parts/{fleet.seal}")
    tab.click("Publish 8,000 h")
    expect tab.is_visible("No part has been seen to survive this long.")
    publish_seal(fleet, 3_000)
    publish_seal(fleet, 2_000)
    wait(10s)
    tab.click("Publish")
    expect tab.has_text(css("dialog"), "has changed since")
    expect tab.texts(css("dialog h2")) == ["Publish 8,000 h for the fleet?"]
    expect tab.has_text(css("dialog"), "It replaces 2,000 h")
  })
}

test "an interval is published once, even if the reply is lost" {
  play(() => {
    fleet = set_up_pool()
    tab = fleet.sam.open_tab("/parts/{fleet.seal}?hours=4000")
    tab.click("Publish 4,000 h")
    tab.set_network(:lost_reply(1))
    tab.click("Publish")
    wait(45s)
    expect fleet.sam.send(Server.intervals.history(fleet.seal)).size == 1
    expect tab.count(css("dialog")) == 0
  })
}

test "the parts list counts what's overdue, and a reading that changes that stops a publication" {
  play(() => {
    fleet = set_up_service()
    tab = fleet.sam.open_tab("/")
    expect tab.texts(css("tbody .overdue")) == ["1"]
    tab.visit("/parts/{fleet.seal}?hours=3599")
    tab.click("Publish 3,599 h")
    expect tab.is_visible("3 parts in service would be overdue.")
    fleet.read_meters("2026-09-02", [("No. 3", 4_100)])
    wait(each(0s, 10s))
    tab.click("Publish")
    expect tab.has_text(css("dialog"), "has changed since")
    expect tab.is_visible("4 parts in service would be overdue.")
    expect fleet.sam.send(Server.intervals.history(fleet.seal)).size == 1
    tab.click("Publish")
    expect tab.is_visible("Fleet interval: 3,599 h")
    tab.visit("/")
    expect tab.texts(css("tbody .overdue")) == ["4"]
  })
}

test "a reading that leaves as many overdue doesn't stop a publication" {
  play(() => {
    fleet = set_up_service()
    tab = fleet.sam.open_tab("/parts/{fleet.seal}?hours=3599")
    tab.click("Publish 3,599 h")
    fleet.read_meters("2026-09-02", [("No. 1", 24_010)])
    wait(each(0s, 10s))
    tab.click("Publish")
    expect tab.is_visible("Fleet interval: 3,599 h")
  })
}

test "an interval stays published, with its figures, when the lives that it rests on go" {
  play(() => {
    fleet = set_up_fleet()
    fleet.report_from_tern(failed(5_200))
    publish_seal(fleet, 4_000)
    fleet.withdraw(5_200)
    tab = fleet.sam.open_tab("/")
    expect tab.texts(css("tbody td:nth-child(2), tbody .badge")) == ["0", "Published"]
    tab.click("Pump seal")
    tab.click("Published intervals")
    expect tab.texts(css(".history small"))
      == ["From 1 life: 1 of 1 breakdown prevented, 1,200 h thrown away, 0 unknown."]
  })
}
