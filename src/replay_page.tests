// The figures and drawings on a part's screen, against answers that were worked out by hand.
import calls { Edit }
import test_tabs { BrowserTab, css, open_tab }
import server/scenarios { becomes_true }
import ../share/fleet { PartDetails }
import ./fleet_fixture { failed, seal_on, set_up_fleet, set_up_pool }
import ./main { play }
import ./page_fixture { figures }
import ./parts

with scenarios, test_tabs

fn hours_of(tab: BrowserTab, verdict: Str = "li") -> List<Text> {
  tab.texts(css(".bars {verdict} .hours"))
}

fn width_of(tab: BrowserTab, bar: Int, piece: Str) -> Text {
  tab.attribute(css(".bars li:nth-child({bar}) {piece}"), "style") else ""
}

test "the figures follow the interval, on either side of a tie" {
  play(() => {
    fleet = set_up_pool()
    tab = fleet.sam.open_tab("/parts/{fleet.seal}")
    expect tab.value("Interval in hours") == "8000" and figures(tab) == ["0 of 4", "0 h", "4", "3"]
    tab.type("Interval in hours", "4000")
    expect figures(tab) == ["2 of 4", "4,300 h", "2", "1"]
    expect tab.is_visible("15% of all the hours run")
    tab.type("Interval in hours", "3999")
    expect figures(tab) == ["3 of 4", "4,305 h", "1", "1"]
    tab.type("Interval in hours", "4001")
    expect figures(tab) == ["2 of 4", "4,297 h", "2", "2"]
    tab.type("Slide the interval", "2000")
    expect figures(tab) == ["4 of 4", "15,200 h", "0", "1"]

    tab.reload()
    expect tab.value("Interval in hours") == "2000"
    tab.click("Maker's 8,000 h")
    expect figures(tab)[0] == "0 of 4"
  })
}

test "an interval that's typed with a space isn't passed off as the one in the replay" {
  play(() => {
    fleet = set_up_pool()
    tab = fleet.ann.open_tab("/parts/{fleet.seal}")
    tab.type("Interval in hours", "4 500")
    expect figures(tab)[0] == "4 of 4"
    expect tab.is_visible("Showing 4 h. Enter whole hours, from 1 to 300,000.")
  })
}

test "whatever is typed, the screen says which interval its figures are for" {
  play(() => {
    tab = open_tab("/example")
    for start in ["", "0", "4", "45", "-4", "300"] {
      for ending in ["", "500", "5000", ",500", ",5", ".500", " 500", " h", "k"] {
        typed = "{start}{ending}"
        tab.type("Interval in hours", typed)
        replayed = tab.attribute("Slide the interval", "aria-valuetext") else never
        meant = typed.replace(",", "").trim().to_int().map(hours => "{hours.with_commas()} h")
        warning = "Showing {replayed}. Enter whole hours, from 1 to 300,000."
        expect tab.is_visible(warning) == (meant != replayed)
      }
    }
  })
}

test "each bar has its verdict and its true length" {
  play(() => {
    fleet = set_up_pool()
    tab = fleet.ann.open_tab("/parts/{fleet.seal}?hours=4000")
    expect hours_of(tab, ".prevented") == ["5,200", "4,100"]
    expect hours_of(tab, ".not_prevented") == ["4,000", "2,900"]
    expect hours_of(tab, ".reached") == ["7,000", "4,000"]
    expect hours_of(tab, ".unknown") == ["1,500"]
    expect tab.count(css(".bars .failed")) == 4 and tab.count(css(".bars .sound")) == 3

    // The axis ends at 10,000 hours, so 100 hours is 1%.
    expect tab.texts(css(".tick")) == ["0", "2,000", "4,000", "6,000", "8,000", "10,000"]
    expect tab.attribute(css(".interval-line"), "style") == "left: 40%;"
    expect width_of(tab, 2, ".used") == "width: 40%;"
    expect width_of(tab, 2, ".thrown-away") == "width: 12%;"
    expect width_of(tab, 7, ".used") == "width: 15%;"
      and width_of(tab, 7, ".unseen") == "width: 25%;"
    expect tab.attribute(css(".bars li:nth-child(2)"), "aria-label")
      == "Tern · Feb 10, 2027. Failed at 5,200 h. Breakdown prevented, 1,200 h thrown away."
  })
}

test "the bars can be ordered by ship or by date" {
  play(() => {
    fleet = set_up_pool()
    tab = fleet.ann.open_tab("/parts/{fleet.seal}")
    tab.click("Order by ship")
    expect hours_of(tab) == ["7,000", "4,100", "4,000", "5,200", "4,000", "2,900", "1,500"]
    expect tab.texts(css(".starts-ship .ship")) == ["Skua", "Tern"]
    tab.click("Order by date")
    expect hours_of(tab)[..3] == ["7,000", "4,000", "4,100"]
  })
}

test "the line is dragged across the bars" {
  play(() => {
    fleet = set_up_pool()
    tab = fleet.sam.open_tab("/parts/{fleet.seal}")
    width = tab.bounding_box(css(".plot")).width
    tab.point_at(css(".plot"), width * 0.7, 20.0)
    tab.pointer_down()
    tab.point_at(css(".plot"), width * 0.3, 20.0)
    tab.pointer_up()
    tab.point_at(css(".plot"), width * 0.5, 20.0)
    expect tab.value("Interval in hours") == "3000"
  })
}

test "a new report joins the replay, and the interval stays where it was put" {
  play(() => {
    fleet = set_up_fleet()
    tab = fleet.sam.open_tab("/parts/{fleet.seal}")
    expect tab.is_visible("No lives to replay yet")
    tab.type("Interval in hours", "3000")
    fleet.report_from_skua(failed(3_500))
    expect becomes_true(15s, () => figures(tab) == ["1 of 1", "500 h", "0", "0"])
  })
}

test "the curves pass through the replay, and a candidate can be tried" {
  play(() => {
    fleet = set_up_pool()
    tab = fleet.sam.open_tab("/parts/{fleet.seal}?hours=4000")

    // A drawing is 100 by 100 with 0 at the top, and 4,300 of 28,700 hours is 15%.
    prevented = tab.attribute(css(".curve.prevented polygon"), "points") else ""
    expect prevented.contains(" 28.0,0.0 29.0,25.0 ")
      and prevented.contains(" 39.0,25.0 40.0,50.0 ")
    expect (tab.attribute(css(".curve.cost polygon"), "points") else "").contains(" 40.0,85.0 ")
    expect tab.attribute(css(".curve.prevented .line"), "style") == "left: 40%;"
    expect tab.attribute(css(".curve.prevented .dot"), "style") == "bottom: 50%;"
    expect tab.texts(css("figcaption small")) == ["out of 4", "out of 28,700 h"]

    expect tab.texts(css(".candidates button > *"))[..3]
      == ["4 of 4", "2,800 h", "10,400 h thrown away"]
    expect tab.texts(css(".candidates strong")) == ["2,800 h", "3,900 h", "4,000 h"]
    tab.click("Try 3,900 h")
    expect figures(tab) == ["3 of 4", "4,800 h", "1", "1"]
  })
}

test "each ship's lives are replayed by themselves" {
  play(() => {
    fleet = set_up_pool()
    tab = fleet.sam.open_tab("/parts/{fleet.seal}?hours=4050")
    tab.click("By ship")
    expect tab.texts(css(".ship-replays tbody td"))
      == ["Skua", "3", "1", "1", "1", "0", "3,000 h", "Tern", "4", "1", "1", "0", "2", "1,150 h"]
  })
}

test "a visitor can try the example" {
  play(() => {
    tab = open_tab("/")
    tab.click("Try it on an example")
    expect figures(tab) == ["6 of 8", "13,950 h", "2", "2"]
    tab.click("Maker's 6,000 h")
    expect figures(tab) == ["2 of 8", "2,300 h", "6", "3"]
  })
}

test "with no interval from the fleet or the maker, the replay opens at the middle life" {
  play(() => {
    fleet = set_up_pool()
    seal = seal_on([fleet.tern, fleet.skua])
    change = Edit.of(seal, PartDetails { ..seal, makers_interval: none })
    _ = fleet.sam.send(Server.parts.update(fleet.seal, change))
    expect fleet.sam.open_tab("/parts/{fleet.seal}").value("Interval in hours") == "4000"
  })
}
