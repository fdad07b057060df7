import test_tabs { css }
import server/scenarios
import ./account { superintendent }
import ./fleet_fixture { failed, publish_seal, seal_on, set_up_fleet }
import ./main { play }
import ./ships { Ship }
import ./intervals

with scenarios

test "the superintendent lists a part, and has to say which ships carry it" with test_tabs {
  play(() => {
    sam = superintendent()
    for name in ["Tern", "Skua", "Auk"] { _ = sam.send(Server.ships.add(name)) }
    tab = sam.open_tab("/")
    expect tab.is_visible("No parts yet")
    tab.click("List a part")
    tab.type("Part", "Pump seal")
    tab.type("Equipment", "Ballast pump")
    tab.type("Maker's interval, in hours", "8000")
    tab.click("Save part")
    expect tab.has_text(css("dialog"), "Tick the ships that carry this part.")

    tab.click("Tern")
    tab.click("Skua")
    tab.click("Save part")
    expect tab.texts(css("h1")) == ["Pump seal"]
    expect tab.texts(css("hgroup p")) == ["Ballast pump · On Skua and Tern"]
    expect sam.send(Server.intervals.standings())[0].part.details.makers_interval == 8_000
  })
}

test "a part is edited and removed" with test_tabs {
  play(() => {
    tab = set_up_fleet().sam.open_tab("/")
    tab.click("Pump seal")
    tab.click("Edit part")
    tab.type("Part number", "MG1-45")
    tab.click("Skua")
    tab.click("Save part")
    expect tab.texts(css("hgroup p")) == ["Ballast pump · MG1-45 · On Tern"]
    tab.click("Remove part")
    tab.click("Remove")
    expect tab.address() == "/" and tab.is_visible("No parts yet")
  })
}

test "a part isn't listed twice, or for a ship that isn't there" {
  play(() => {
    fleet = set_up_fleet()
    again = PartDetails { ..seal_on([fleet.tern]), name: " pump SEAL" }
    expect fleet.sam.send(Server.parts.add(again)) fails e and e.message.contains("already listed")
    _ = fleet.sam.send(Server.parts.add(PartDetails { ..again, equipment: "Fire pump" }))

    expect fleet.sam.send(Server.parts.add(seal_on(["auk"]))) fails e and e.kind is :not_found
    expect fleet.sam.send(Server.parts.add(seal_on([fleet.tern, fleet.tern]))) fails e
      and e.message == "A ship is listed twice."
  })
}

test "a ship isn't removed while a part lists it" {
  play(() => {
    sam = superintendent()
    id = sam.send(Server.ships.add("Auk"))
    _ = sam.send(Server.parts.add(seal_on([id])))
    expect sam.send(Server.ships.remove(Seen.of(Ship { id, name: "Auk" }))) fails e
      and e.message == "Auk still carries listed parts. Take it off those first."
  })
}

test "an engineer isn't offered changes to a part, and can't make them" with test_tabs {
  play(() => {
    fleet = set_up_fleet()
    tab = fleet.ann.open_tab("/")
    expect not tab.is_visible("List a part")
    tab.click("Pump seal")
    expect not tab.is_visible("Edit part") and not tab.is_visible("Remove part")

    part = fleet.ann.send(Server.intervals.standing(fleet.seal)).part
    other = PartDetails { ..part.details, name: "Impeller" }
    expect fleet.ann.send(Server.parts.add(other)) fails e and e.kind is :forbidden
    expect fleet.ann.send(Server.parts.update(part.id, Edit.of(part.details, other))) fails e
      and e.kind is :forbidden
    expect fleet.ann.send(Server.parts.remove(Seen.of(part))) fails e and e.kind is :forbidden
  })
}

test "removing a part isn't offered once it has a report or an interval" with test_tabs {
  play(() => {
    fleet = set_up_fleet()
    if each(true, false) { fleet.report_from_tern(failed(10)) } else { publish_seal(fleet, 4_000) }
    tab = fleet.sam.open_tab("/parts/{fleet.seal}")
    expect tab.is_visible("Edit part") and not tab.is_visible("Remove part")
  })
}
