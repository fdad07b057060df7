import test_tabs { css }
import server/scenarios
import ./account { superintendent }
import ./fleet_fixture { set_up_pool }
import ./main { play }
import ./people { invited, move }

test "the superintendent adds ships, but not the same one twice" with scenarios, test_tabs {
  play(() => {
    tab = superintendent().open_tab("/ships")
    expect tab.is_visible("No ships yet")
    for name in ["Tern", "Skua", " TERN "] {
      tab.click("Add a ship")
      tab.type("Ship's name", name)
      tab.click("Add ship")
    }

    expect tab.is_visible("The fleet already has Tern.")
    tab.click("Cancel")
    expect tab.texts(css(".ships h2")) == ["Skua", "Tern"]
  })
}

test "a ship is renamed, and is removed only once nobody is aboard" with scenarios, test_tabs {
  play(() => {
    sam = superintendent()
    _ = invited("ann", aboard: sam.send(Server.ships.add("Tern")))
    tab = sam.open_tab("/ships")
    tab.click("Rename Tern")
    tab.type("Ship's name", "Arctic Tern")
    tab.click("Save")
    expect tab.texts(css(".ships h2")) == ["Arctic Tern"] and tab.texts(css(".crew")) == ["ann"]

    tab.click("Remove Arctic Tern")
    tab.click("Remove")
    expect tab.has_text(css("body"), "Arctic Tern still has engineers aboard. Move them first.")
    move("ann", :ashore)
    tab.click("Remove Arctic Tern")
    tab.click("Remove")
    expect tab.is_visible("No ships yet")
  })
}

test "an engineer can't add, rename or remove a ship" with scenarios {
  play(() => {
    id = superintendent().send(Server.ships.add("Tern"))
    (ann, _) = invited("ann", aboard: id)
    expect ann.send(Server.ships.add("Auk")) fails e and e.kind is :forbidden
    expect ann.send(Server.ships.rename(id, Edit.of("Tern", "Auk"))) fails e
      and e.kind is :forbidden
    expect ann.send(Server.ships.remove(Seen.of(Ship { id, name: "Tern" }))) fails e
      and e.kind is :forbidden
  })
}

test "each ship's card counts its own parts and lives" with scenarios, test_tabs {
  play(() => {
    fleet = set_up_pool()
    _ = fleet.sam.send(Server.ships.add("Auk"))
    expect fleet.ann.open_tab("/ships").texts(css(".counts")) == [
      "Carries 0 parts · 0 lives reported",
      "Carries 1 part · 3 lives reported",
      "Carries 1 part · 4 lives reported",
    ]
  })
}
