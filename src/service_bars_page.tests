// Where the bars in service fall on the screen, measured against the lives above them.
import test_tabs { BrowserTab, css }
import server/scenarios
import ./entries { reading_meters }
import ./fleet_fixture { reading, set_up_marked_seal }
import ./main { play }

with scenarios, test_tabs

// Where the first match starts and the last one ends, in pixels from the window's left.
fn span_of(tab: BrowserTab, selector: Str) -> (F64, F64) {
  boxes = tab.bounding_boxes(css(selector))
  last = boxes[boxes.size - 1]
  (boxes[0].x, last.x + last.width)
}

fn life(tab: BrowserTab, row: Int) -> (F64, F64) {
  span_of(tab, ".bars li:nth-child({row}) :is(.used, .thrown-away)")
}

fn in_service(tab: BrowserTab, row: Int) -> (F64, F64) {
  span_of(tab, ".service-bars li:nth-child({row}) :is(.within, .beyond)")
}

fn are_level(one: (F64, F64), other: (F64, F64)) -> Bool {
  (one.0 - other.0).abs() < 0.5 and (one.1 - other.1).abs() < 0.5
}

fn has_one_line(tab: BrowserTab) -> Bool {
  line = span_of(tab, ".interval-line")
  tab.bounding_boxes(css(".limit")).all(it => are_level((it.x, it.x + it.width), line))
}

test "a part that has run 4,001 hours has a shorter bar than a life of 4,200" {
  play(() => {
    fleet = set_up_marked_seal()
    tab = fleet.sam.open_tab("/parts/{fleet.seal}")
    tab.resize(each(1_280, 380), 800)
    expect tab.texts(css(".bars .hours")) == ["5,200", "4,200", "2,900"]
    expect in_service(tab, 1).1 < life(tab, 2).1
    expect in_service(tab, 1).0 == life(tab, 2).0 and has_one_line(tab)
    tab.type("Interval in hours", "6000")
    expect has_one_line(tab)

    suggested = tab.texts(css(".candidates strong"))
    fleet.bo.send(Server.entries.fit(fleet.skua, fleet.seal, "", reading("2024-01-01", 0)))
    fleet.bo.send(reading_meters("2026-09-01", [(fleet.seal_at(""), 15_000)]))
    tab.reload()
    tab.type("Interval in hours", "4000")
    expect tab.attribute("Slide the interval", "max") == "10000"
    expect tab.texts(css(".candidates strong")) == suggested
    expect are_level(in_service(tab, 1), span_of(tab, ".plot"))
    expect tab.count(css(".service-bars .cut")) == 1
    expect tab.texts(css(".service-bars li:has(.cut) .run")) == ["15,000 h run, 11,000 h over"]
  })
}
