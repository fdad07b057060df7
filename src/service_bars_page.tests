// Where the bars in service fall on the screen, measured against the lives above them.
import test_tabs { BrowserTab, css }
import server/scenarios
import ../share/service { Meter }
import ./entries
import ./fleet_fixture { failed, reading, reading_meters, set_up_interval, set_up_marked_seal }
import ./main { play }

with scenarios, test_tabs

// Where the first match starts and the last one ends, in pixels from the window's left.
fn span_of(tab: BrowserTab, selector: Str) -> (F64, F64) {
  boxes = tab.bounding_boxes(css(selector))
  last = boxes[boxes.size - 1]
  (boxes[0].x, last.x + last.width)
}

fn life(tab: BrowserTab, row: Int) -> (F64, F64) {
  span_of(tab, ".bars li:nth-child({row}) :is(.used, .thrown-away)")
}

fn in_service(tab: BrowserTab, row: Int) -> (F64, F64) {
  span_of(tab, ".service-bars li:nth-child({row}) :is(.within, .beyond)")
}

fn are_level(one: (F64, F64), other: (F64, F64)) -> Bool {
  (one.0 - other.0).abs() < 0.5 and (one.1 - other.1).abs() < 0.5
}

fn has_one_line(tab: BrowserTab) -> Bool {
  line = span_of(tab, ".interval-line")
  tab.bounding_boxes(css(".limit")).all(it => are_level((it.x, it.x + it.width), line))
}

test "a part that has run 4,001 hours has a shorter bar than a life of 4,200" {
  play(() => {
    fleet = set_up_marked_seal()
    tab = fleet.sam.open_tab("/parts/{fleet.seal}")
    tab.resize(each(1_280, 380), 800)
    expect tab.texts(css(".bars .hours")) == ["5,200", "4,200", "2,900"]
    expect in_service(tab, 1).1 < life(tab, 2).1
    expect in_service(tab, 1).0 == life(tab, 2).0 and has_one_line(tab)
    tab.type("Interval in hours", "6000")
    expect has_one_line(tab)

    suggested = tab.texts(css(".candidates strong"))
    fleet.bo.send(Server.entries.fit(fleet.skua, fleet.seal, "", reading("2024-01-01", 0)))
    fleet.bo.send(reading_meters("2026-09-01", [(fleet.seal_at(""), 15_000)]))
    tab.reload()
    tab.type("Interval in hours", "4000")
    expect tab.attribute("Slide the interval", "max") == "10000"
    expect tab.texts(css(".service-bars .tick")) == tab.texts(css(".plot .tick"))
    expect tab.texts(css(".candidates strong")) == suggested
    expect are_level(in_service(tab, 1), span_of(tab, ".plot"))
    expect tab.count(css(".service-bars .cut")) == 1
    expect tab.texts(css(".service-bars li:has(.cut) .run")) == ["15,000 h run, 11,000 h over"]
  })
}

// The axis ends at 10,000 hours.
const hours_run: List<Meter> = [15_000, 10_001, 10_000, 4_001, 700]

// The lives' margins depend on how many there are, on their order and on the window's width.
test "in every layout, equal hours are at the same place in both drawings" {
  set_time_limit(2m)
  play(() => {
    fleet = set_up_interval()
    more_lives = List.filled_by(each(1, 20, 50), i => failed(100 + i))
    _ = fleet.paste_from_tern(more_lives)
    for hours in hours_run {
      fleet.fit_on_tern("At {hours}", reading("2024-01-01", 0))
      fleet.read_meters("2026-09-01", [("At {hours}", hours)])
    }

    tab = fleet.sam.open_tab("/parts/{fleet.seal}")
    for interval in ["300", "6000", "12000"] {
      tab.type("Interval in hours", interval)
      for order in ["hours", "ship"] {
        tab.click("Order by {order}")
        for width in [1_280, 700, 380] {
          tab.resize(width, 800)
          expect_one_axis(tab)
        }
      }
    }
  })
}

fn expect_one_axis(tab: BrowserTab) {
  (start, end) = span_of(tab, ".plot")
  for i, hours in hours_run {
    share = F64(min(hours, 10_000)) / 10_000.0
    expect are_level(in_service(tab, i + 1), (start, start + (end - start) * share))
    expect tab.is_visible(css(".service-bars li:nth-child({i + 1}) .cut")) == (hours > 10_000)
  }

  expect has_one_line(tab) and not tab.overflows_horizontally(css("html"))
}
