import test_tabs { css }
import server/scenarios {
  TestClient, anonymous, becomes_true, checkpoint, kill, move_clock, start, wait,
}
import ./account { joined, mailed_code, signed_in, superintendent }
import ./main { play }
import ./people
import ./reset
import ./roles { Role }
import ./ships

// Returns someone whom the superintendent has invited, and their account's id.
pub fn invited(name: Str, role: Role = :engineer, aboard: Text? = none) -> (TestClient, Text) {
  (sam, since) = (superintendent(), checkpoint())
  sam.send(Server.people.invite(name, "{name}@example.com", role, aboard))
  anonymous().send(Server.reset.set_password(mailed_code(name, since), "a-password"))
  (signed_in(name), person_called(sam, name).id)
}

// Moves someone from wherever they are now.
pub fn move(name: Str, posting: Posting) {
  sam = superintendent()
  sam.send(deciding(sam, name, :post(posting)))
}

pub type Decision = post(Posting) | give(Role) | disable | enable | withdraw

// The call that this superintendent's page would make about that person, if it's up to date.
pub fn deciding(staff: TestClient, name: Str, decision: Decision) -> calls.ExportCall<()> {
  seen = Seen.of(person_called(staff, name).revision)
  match decision {
    :post(posting) => Server.people.set_posting(seen, posting)
    :give(role) => Server.people.set_role(seen, role)
    :disable => Server.people.set_disabled(seen, true)
    :enable => Server.people.set_disabled(seen, false)
    :withdraw => Server.people.withdraw(seen)
  }
}

fn person_called(staff: TestClient, name: Str) -> Person {
  everyone = staff.send(Server.people.list())
  everyone.first_where(it => it.email == "{name}@example.com") else panic("not listed")
}

test "a superintendent invites another, changes their role, and disables them"
    with scenarios, test_tabs {
  play(() => {
    (office, since) = (superintendent().open_tab("/account"), checkpoint())
    office.click("People")
    office.click("Invite someone")
    office.type("Their name", "ann")
    office.type("Their email", "ann@example.com")
    office.type("Their role", "superintendent")
    office.click("Send invitation")
    anonymous().send(Server.reset.set_password(mailed_code("ann", since), "a-password"))

    ann = signed_in("ann")
    expect ann.send(Server.people.list()).size == 2
    office.click("Change ann@example.com")
    office.click("Make engineer")
    expect ann.send(Server.people.list()) fails e and e.kind is :forbidden
    office.click("Change ann@example.com")
    office.click("Make superintendent")
    office.click("Promote")
    expect ann.send(Server.people.list()).size == 2
    office.click("Change ann@example.com")
    office.click("Disable account")
    expect ann.send(Server.people.list()) fails e and e.kind is :signed_out
  })
}

test "an engineer can't invite anyone, give a role, or disable an account" with scenarios {
  play(() => {
    (ann, _) = invited("ann")
    inviting = Server.people.invite("cy", "cy@example.com", :engineer, none)
    expect ann.send(inviting) fails e and e.kind is :forbidden
    expect ann.send(deciding(superintendent(), "ann", :give(:superintendent))) fails e
      and e.kind is :forbidden
    for person in superintendent().send(Server.people.list()) {
      expect ann.send(Server.people.set_disabled(Seen.of(person.revision), true)) fails e
        and e.kind is :forbidden
    }
  })
}

test "a superintendent can disable another, even the first, but not themselves" with scenarios {
  play(() => {
    ((ann, _), first) = (invited("ann", :superintendent), superintendent())
    disabling_ann = deciding(ann, "ann", :disable)
    ann.send(deciding(ann, "admin", :disable))
    expect first.send(Server.people.list()) fails e and e.kind is :signed_out
    expect ann.send(disabling_ann) fails e and e.kind is :forbidden
  })
}

test "a newcomer waits until the superintendent signs them on" with scenarios, test_tabs {
  play(() => {
    sam = superintendent()
    _ = sam.send(Server.ships.add("Tern"))
    tab = joined("ann").open_tab("/")
    expect tab.is_visible("Waiting to be let in") and not tab.has_text(css("body"), "Tern")

    office = sam.open_tab("/people")
    expect office.texts(css("tbody .badge")) == ["Waiting"]
    expect office.has_text(css(".alert"), "1 person is waiting")
    office.click("Change ann@example.com")
    office.click("Sign on to Tern")
    expect office.texts(css("tbody .badge")) == ["Tern"] and office.count(css(".alert")) == 0
    expect becomes_true(30s, () => tab.is_visible("No parts yet"))
  })
}

test "an engineer is invited to a ship, and can then be put ashore" with scenarios, test_tabs {
  play(() => {
    sam = superintendent()
    _ = sam.send(Server.ships.add("Tern"))
    office = sam.open_tab("/people")
    office.click("Invite someone")
    office.type("Their name", "ann")
    office.type("Their email", "ann@example.com")
    office.type("Their ship", "Tern")
    office.click("Send invitation")
    expect sam.send(Server.ships.list())[0].crew == ["ann"]
    office.click("Change ann@example.com")
    office.click("Put ashore")
    expect sam.send(Server.ships.list())[0].crew.is_empty()
  })
}

test "nobody posts themselves, and a late move doesn't undo a newer one" with scenarios {
  play(() => {
    (sam, ann) = (superintendent(), joined("ann"))
    (tern, skua) = (sam.send(Server.ships.add("Tern")), sam.send(Server.ships.add("Skua")))
    to_tern = deciding(sam, "ann", :post(:aboard(tern)))
    expect ann.send(to_tern) fails e and e.kind is :forbidden
    move("ann", :aboard(skua))
    expect sam.send(to_tern) fails e and e.code == "changed_elsewhere"
    expect ann.send(Server.account.me()).ship_id == skua
  })
}

test "someone who is promoted or disabled leaves their ship" with scenarios {
  play(() => {
    sam = superintendent()
    tern = sam.send(Server.ships.add("Tern"))
    for name in ["ann", "bo"] { _ = invited(name, aboard: tern) }
    sam.send(deciding(sam, "ann", :give(:engineer)))
    expect sam.send(Server.ships.list())[0].crew == ["ann", "bo"]

    sam.send(deciding(sam, "ann", :give(:superintendent)))
    sam.send(deciding(sam, "bo", :disable))
    expect sam.send(Server.ships.list())[0].crew.is_empty()
    expect move("ann", :aboard(tern)) fails e and e.message.contains("superintendent can't be")
    expect move("bo", :aboard(tern)) fails e and e.message.contains("disabled")
  })
}

test "an Enable that's slow to arrive doesn't undo a newer Disable" with scenarios, test_tabs {
  play(() => {
    (sam, (sue, _)) = (superintendent(), invited("sue", :superintendent))
    _ = invited("ann")
    sam.send(deciding(sam, "ann", :disable))
    office = sam.open_tab("/people")
    office.set_network(:late_request(20s))
    office.click("Change ann@example.com")
    office.click("Enable account")

    sue.send(deciding(sue, "ann", :enable))
    sue.send(deciding(sue, "ann", :disable))
    wait(25s)
    expect anonymous().send(Server.account.sign_in("ann@example.com", "a-password")) fails _
  })
}

test "someone who is disabled while their promotion is being confirmed isn't promoted"
    with scenarios, test_tabs {
  play(() => {
    (sam, (sue, _)) = (superintendent(), invited("sue", :superintendent))
    (_, ann_id) = invited("ann")
    office = sam.open_tab("/people")
    office.click("Change ann@example.com")
    office.click("Make superintendent")
    sue.send(deciding(sue, "ann", :disable))
    wait(10s)
    office.click("Promote")
    expect sam.send(Server.people.list()).any(it => it.id == ann_id and it.role is :engineer)
    expect office.has_text(css("body"), "has changed since")
  })
}

type Choice = sign_on | put_ashore | promote | demote | disable | enable | withdraw | invite_again
type Choices = List<Choice> where it.size <= 4

fn call_for(sam: TestClient, choice: Choice, ship_id: Text) -> calls.ExportCall<()> {
  match choice {
    :sign_on => deciding(sam, "ann", :post(:aboard(ship_id)))
    :put_ashore => deciding(sam, "ann", :post(:ashore))
    :promote => deciding(sam, "ann", :give(:superintendent))
    :demote => deciding(sam, "ann", :give(:engineer))
    :disable => deciding(sam, "ann", :disable)
    :enable => deciding(sam, "ann", :enable)
    :withdraw => deciding(sam, "ann", :withdraw)
    :invite_again => Server.people.invite("ann", "ann@example.com", :engineer, none)
  }
}

// That includes newer ones which put everything back as it was. Ann hasn't accepted, so that every
// choice applies to her.
test "a decision about someone is stopped by any newer one, and only by that" (
  earlier: Choices,
  late: Choice,
  newer: Choices,
) with scenarios {
  if late is :invite_again or earlier.has(:withdraw) { return }  // These have nobody on a screen.
  play(() => {
    sam = superintendent()
    tern = sam.send(Server.ships.add("Tern"))
    sam.send(call_for(sam, :invite_again, tern))
    for choice in earlier { _ = sam.post_call(call_for(sam, choice, tern)) }

    late_call = call_for(sam, late, tern)
    var is_overtaken = false
    for choice in newer {
      if sam.post_call(call_for(sam, choice, tern)).status() == 200 { is_overtaken = true }
      if choice is :withdraw { break }
    }

    before = sam.send(Server.people.list())
    reply = sam.post_call(late_call)
    if is_overtaken {
      expect sam.send(Server.people.list()) == before and reply.status() != 200
    } else {
      expect not reply.contains("changed_elsewhere")
    }
  })
}

// Returns the code in the link that they're sent.
pub fn send_invitation(staff: TestClient, name: Str, role: Role, aboard: Text? = none) -> Text {
  since = checkpoint()
  staff.send(Server.people.invite(name, "{name}@example.com", role, aboard))
  mailed_code(name, since)
}

pub fn link_works(code: Str) -> Bool {
  anonymous().send(Server.reset.set_password(code, "a-password")) catch refusal {
    expect refusal.code == "bad-link"
    return false
  }

  true
}

fn listed_names(staff: TestClient) -> List<Text> {
  staff.send(Server.people.list()).map(it => Text(it.name)).sorted()
}

test "a superintendent who is disabled or demoted loses the invitations that they sent last"
    with scenarios {
  play(() => {
    (sam, (eve, _)) = (superintendent(), invited("eve", :superintendent))
    tern = sam.send(Server.ships.add("Tern"))
    other_address = send_invitation(eve, "eve2", :superintendent)
    [cy, dee, _] = ["cy", "dee", "flo"].map(
      name => send_invitation(eve, name, :engineer, aboard: tern)
    ) else never
    expect link_works(cy)
    flo = send_invitation(sam, "flo", :engineer, aboard: tern)

    decisions: List<(Decision, Decision)> = [
      (:disable, :enable),
      (:give(:engineer), :give(:superintendent)),
    ]
    (removal, restoral) = decisions[each(0, 1)]
    sam.send(deciding(sam, "eve", removal))
    expect listed_names(sam) == ["Superintendent", "cy", "eve", "flo"]
    expect sam.send(Server.ships.list())[0].crew == ["cy", "flo"]
    expect not link_works(other_address) and not link_works(dee)

    sam.send(deciding(sam, "eve", restoral))
    expect not link_works(other_address) and not link_works(dee)
    expect signed_in("cy").send(Server.account.me()).ship_id == tern
    expect link_works(flo) and link_works(send_invitation(sam, "dee", :engineer, aboard: tern))
  })
}

test "that goes for an invitation that's disabled or has expired, and not for a colleague's"
    with scenarios {
  play(() => {
    (sam, (eve, _)) = (superintendent(), invited("eve", :superintendent))
    for name in ["cy", "dee"] { _ = send_invitation(eve, name, :engineer) }
    _ = send_invitation(sam, "flo", :engineer)
    sam.send(deciding(sam, "cy", :disable))
    move_clock(192h)
    later = superintendent()
    later.send(deciding(later, "eve", :disable))
    expect listed_names(later) == ["Superintendent", "eve", "flo"]
  })
}

type Sender = eve | sue
type Guest = cy | dee
type Standing = disable | enable | demote | promote

// Sam takes the steps that don't name a sender.
type InvitingStep =
  | invite(Sender, Guest, Role)
  | accept(Guest)
  | withdraw(Guest)
  | decide(Sender, Standing)
  | crash

type InvitingSteps = List<InvitingStep> where it.size <= 12

table decision_for(standing: Standing) -> Decision {
  :disable => :disable
  :enable  => :enable
  :demote  => :give(:engineer)
  :promote => :give(:superintendent)
}

// Each sender starts with one invitation out, and Eve always ends by losing her right to send it.
test "an invitation lasts just as long as its last sender may invite" (
  steps: InvitingSteps,
  is_demoted: Bool,
) with scenarios {
  set_time_limit(2m)
  play(() => {
    sam = superintendent()
    for sender in Sender.all { _ = invited(sender.name, :superintendent) }
    var disabled = Set<Sender>(), demoted = Set<Sender>(), accepted = Set<Guest>()
    var waiting = Map<Guest, (Sender, Text)>(), codes = List<Text>()
    opening: List<InvitingStep> = [
      :invite(:eve, :cy, :superintendent), :invite(:sue, :dee, :engineer),
    ]
    closing: List<InvitingStep> = [:decide(:eve, if is_demoted { :demote } else { :disable })]
    for step in opening + steps + closing {
      match step {
        :invite(sender, guest, role) => {
          if disabled.has(sender) or demoted.has(sender) or accepted.has(guest) { continue }
          code = send_invitation(signed_in(sender.name), guest.name, role)
          waiting[guest] = (sender, code)
          codes.push(code)
        }
        :accept(guest) => {
          (_, code) = waiting.swap_remove(guest) else continue
          expect link_works(code)
          _ = accepted.add(guest)
          codes.retain(other => other != code)
        }
        :withdraw(guest) => {
          _ = waiting.swap_remove(guest) else continue
          sam.send(deciding(sam, guest.name, :withdraw))
        }
        :decide(sender, standing) => {
          sam.send(deciding(sam, sender.name, decision_for(standing)))
          match standing {
            :disable => _ = disabled.add(sender)
            :enable => _ = disabled.swap_remove(sender)
            :demote => _ = demoted.add(sender)
            :promote => _ = demoted.swap_remove(sender)
          }
        }
        :crash => {
          kill()
          start([])
        }
      }

      waiting.retain((_, (sender, _)) => not disabled.has(sender) and not demoted.has(sender))
      everyone = sam.send(Server.people.list())
      for guest in Guest.all {
        expect everyone.first_where(it => it.name == guest.name)?.is_invited
          == if waiting.has(guest) {
            some(true)
          } else if accepted.has(guest) {
            some(false)
          } else {
            none
          }
      }
    }

    for code in codes {
      expect link_works(code) == waiting.values().any(it => it.1 == code)
    }
  })
}
