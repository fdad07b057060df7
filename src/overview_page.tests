// The lists that show every part's interval.
import test_tabs { css }
import server/scenarios
import ../share/fleet { PartDetails }
import ./fleet_fixture { failed, Fleet, publish_seal, publishing, seal_on, set_up_pool, sound }
import ./main { play }
import ./parts
import ./reports

with scenarios, test_tabs

// The seal is due for review. Only the Skua carries the other three, of which the valve has an
// interval, the belt has only lives, and the anode has neither.
fn set_up_four_parts() -> Fleet {
  fleet = set_up_pool()
  publish_seal(fleet, 4_000)
  fleet.report_from_tern(failed(600))
  ids = ["Valve", "Belt", "Anode"].map(name => {
    fleet.sam.send(Server.parts.add(PartDetails { ..seal_on([fleet.skua]), name }))
  })

  fleet.sam.send(publishing(fleet.sam, ids[0], 12_000))
  fleet.bo.send(Server.reports.add(fleet.skua, ids[1], sound(900)))
  fleet
}

test "the first screen totals the pool, and puts the part that needs review first" {
  play(() => {
    tab = set_up_four_parts().sam.open_tab("/")
    expect tab.texts(css(".stats dd")) == ["9", "5", "2 of 4", "1"]
    expect tab.texts(css("tbody a")) == ["Pump seal", "Belt", "Valve", "Anode"]
    expect tab.texts(css("tbody .badge"))
      == ["Due for review", "No interval", "Published", "No lives yet"]
    expect tab.texts(css("tbody tr:first-child td"))[1..5]
      == ["8", "5", "4,000 h", "2 of 5 prevented, 4,300 h thrown away"]
    shares = ["prevented", "not_prevented", "reached", "unknown"].map(verdict => {
      tab.attribute(css(".shares .{verdict}"), "style") else ""
    })

    expect shares == ["flex-grow: 2;", "flex-grow: 3;", "flex-grow: 2;", "flex-grow: 1;"]
  })
}

test "a ship's screen has the intervals of just the parts that it carries" {
  play(() => {
    fleet = set_up_four_parts()
    tab = fleet.bo.open_tab("/ships/{fleet.skua}")
    expect tab.texts(css(".carried a")) == ["Anode", "Belt", "Pump seal", "Valve"]
    expect tab.texts(css(".carried strong")) == ["Change every 4,000 h", "Change every 12,000 h"]
    expect tab.texts(css(".interval small"))[1..3]
      == ["The maker says 8,000 h", "Published Mar 1, 2027"]
    tab.visit("/ships/{fleet.tern}")
    expect tab.texts(css(".carried a")) == ["Pump seal"]
  })
}

test "a part's screen lets an engineer report it, if their ship carries it" {
  play(() => {
    tab = set_up_four_parts().ann.open_tab("/")
    tab.click("Valve")
    expect not tab.is_visible("Report a removal")
    tab.back()
    tab.click("Pump seal")
    tab.click("Report a removal")
    tab.type("Hours that this part ran", "4400")
    tab.click("It had failed")
    tab.click("Send report")
    expect tab.is_visible("9 lives") and tab.is_visible("3 of 6")
  })
}

test "no screen is wider than a phone" {
  play(() => {
    fleet = set_up_four_parts()
    tab = fleet.ann.open_tab("/")
    tab.resize(360, 800)
    for screen in ["/", "/parts/{fleet.seal}", "/ships", "/ships/{fleet.tern}"] {
      tab.visit(screen)
      expect not tab.overflows_horizontally(css("html"))
    }
  })
}
