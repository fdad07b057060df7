import test_tabs { css }
import server/scenarios
import ./account { joined, superintendent }
import ./main { play }

test "the superintendent adds ships, but not the same one twice" with scenarios, test_tabs {
  play(() => {
    tab = superintendent().open_tab("/")
    expect tab.is_visible("No ships yet")
    for name in ["Tern", "Skua", " TERN "] {
      tab.type("Ship's name", name)
      tab.click("Add ship")
    }

    expect tab.is_visible("The fleet already has Tern.")
    expect tab.texts(css(".ships h2")) == ["Skua", "Tern"]
  })
}

test "an engineer can't add a ship" with scenarios {
  play(() => {
    expect joined("ann").send(Server.ships.add("Tern")) fails e and e.kind is :forbidden
  })
}
