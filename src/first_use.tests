// The example in README.md, step by step.
import test_tabs { BrowserTab, css, open_tab }
import server/scenarios { becomes_true, checkpoint }
import ./account { mailed_code, sign_in_by_form }
import ./main { play }
import ./page_fixture { figures }

with scenarios, test_tabs

const history = """
  2024-03-10, 5200, failed, No. 1, Face cracked
  2024-06-02, 2900, failed, No. 2
  2025-01-20, 4600, failed, No. 1
  2025-04-15, 6000, sound, No. 2
  2025-07-01, 1500, sound, No. 1
  """

fn list_tern_and_its_seal(office: BrowserTab) {
  office.click("Ships")
  office.click("Add a ship")
  office.type("Ship's name", "Tern")
  office.click("Add ship")

  office.click("Parts")
  office.click("List a part")
  office.type("Part", "Pump seal")
  office.type("Equipment", "Ballast pump")
  office.click("Tern")
  office.click("Save part")
}

// Returns her own window, where she has signed in.
fn invite_ann(office: BrowserTab) -> BrowserTab {
  since = checkpoint()
  office.click("People")
  office.click("Invite someone")
  office.type("Their name", "Ann")
  office.type("Their email", "ann@example.com")
  office.type("Their ship", "Tern")
  office.click("Send invitation")

  ship = open_tab("/reset#{mailed_code("ann", since)}", browser: "private")
  ship.type("Password", "anns-own-password")
  ship.click("Set password")
  ship.click("Sign in with it")
  sign_in_by_form(ship, "ann", "anns-own-password")
  ship
}

test "a new fleet goes from no data, through a pasted history, to a published interval" {
  play(() => {
    office = open_tab("/")
    sign_in_by_form(office, "admin", "a-password")
    list_tern_and_its_seal(office)

    ship = invite_ann(office)
    ship.click("My ship")
    ship.click("Paste a history")
    ship.type("Which part", "Pump seal · Ballast pump")
    ship.type("Rows", history)
    ship.click("Add to the pool")
    expect ship.texts(css(".toast > :not(button)")).join("") == "Added 5 lives to the pool."

    office.click("Parts")
    office.click("Pump seal")
    office.type("Interval in hours", "4000")
    expect figures(office) == ["2 of 3", "3,800 h", "1", "1"]
    office.click("Publish 4,000 h")
    office.click("Publish")
    expect office.is_visible("Fleet interval: 4,000 h")
    expect becomes_true(15s, () => ship.is_visible("Change every 4,000 h"))
  })
}
