// What a superintendent does to other people's accounts. Superintendents can demote or disable each
// other. Nobody can change their own account, so one is always left.
//
// Nothing here sets a password or an address, since whoever can do that can sign in as anyone, and
// read what's private to them. People choose their own passwords, by a link that's mailed to them.
import calls { Seen }
import server/backend { After, Staff, Tx }
import server/members
import server/password_reset
import ./access
import ./account { UserName }
import ./account_mail
import ./roles
import ./roles { Role }
import ./state { database, Invitation, Posting, State }

// If the role went to whoever joined first, a stranger could take over a new server. If no
// superintendent can sign in, a new ADMIN_EMAIL adds another, who can then disable the old ones.
pub fn add_first_superintendent() {
  members.add_admin_from_env_with(
    "ADMIN_EMAIL",
    "ADMIN_PASSWORD",
    database,
    Role.superintendent.rank(),
    (draft, added) => { draft.state.names.insert(added.id, "Superintendent") },
  )
}

// Names the person whom a decision is about. Each decision raises the number, so a late one is
// refused even if newer ones have put everything back as it was.
pub data Revision { person_id: Text, number: Int }

fn Revision.new(db: State, person_id: Str) -> Revision {
  Revision { person_id, number: db.revisions.get(person_id) else 0 }
}

fn count_decision(edit db: State, person_id: Str) {
  db.revisions.put(person_id, Revision(db, person_id).number + 1)
}

// Every decision about someone who is listed starts here.
fn decide_about(edit db: State, tx: Tx, seen: Seen<Revision>) -> members.Member {
  person_id = seen.value.person_id
  member = tx.members.get(person_id) else fail calls.not_found("That account has been removed.")
  seen.check_unchanged(Revision(db, person_id))
  count_decision(edit db, person_id)
  member
}

// `posting` is none while they're waiting to be let in.
pub data Person {
  key id: Text,
  revision: Revision,
  name: Text,
  email: Text,
  role: Role,
  posting: Posting?,
  is_invited: Bool,
  is_disabled: Bool,
  may_change: Bool,
}

export query list(staff: Staff) -> List<Person> {
  // This is read first, so that a revision is never newer than the account that's shown with it.
  db = database.state()
  database.members().list().items.map(member => Person {
    id: member.id,
    revision: Revision(db, member.id),
    name: db.name_of(member.id),
    email: member.name,
    role: roles.with_rank(member.role),
    posting: db.postings.get(member.id),
    is_invited: member.invited,
    is_disabled: member.disabled,
    may_change: member.id != staff.id,
  })
}

// Adds a member, and mails them a link. Until they've used it, inviting them again sends a new one.
// Checking the mail settings needs a port, which a transaction can't use. So this returns `After`,
// and Invitee's `save` is the transaction.
export mutation invite(
  _: Staff,
  name: UserName,
  email: Text,
  role: Role,
  ship_id: Text?,
) -> After<Invitee, ()> {
  account_mail.check_can_send()
  posting: Posting = if ship_id is some(id) { :aboard(id) } else { :ashore }
  After(Invitee { name, email, role, posting })
}

data Invitee { name: UserName, email: Text, role: Role, posting: Posting }

Invitee is backend.Change {
  fn save(self, staff: Staff, edit db: State, edit tx: Tx) {
    member = password_reset.invite(edit tx, @email, members.as_staff(staff), database)
    members.set_role(edit tx, member.id, @role.rank(), members.as_staff(staff), database)
    db.names.put(member.id, @name)
    db.invitations.put(member.id, Invitation { sender_id: staff.id })
    count_decision(edit db, member.id)
    post(staff, edit db, member.id, @role, @posting)
  }
}

// Lets an engineer in, moves them to another ship, or puts them ashore.
export mutation set_posting(
  staff: Staff,
  edit db: State,
  edit tx: Tx,
  seen: Seen<Revision>,
  posting: Posting,
) {
  member = decide_about(edit db, tx, seen)
  if member.disabled {
    fail calls.invalid("That account is disabled. Enable it first.")
  }

  post(staff, edit db, member.id, roles.with_rank(member.role), posting)
}

fn post(staff: Staff, edit db: State, person_id: Str, role: Role, posting: Posting) {
  if posting is :aboard(ship_id) {
    _ = access.ship(db, access.staff_viewer(staff), ship_id)
    if role is :superintendent {
      fail calls.invalid("A superintendent can't be posted to a ship.")
    }
  }

  db.postings.put(person_id, posting)
}

// Removes someone who hasn't accepted, which ends their link and frees their address.
export mutation withdraw(staff: Staff, edit db: State, edit tx: Tx, seen: Seen<Revision>) {
  id = decide_about(edit db, tx, seen).id
  remove_invitee(staff, edit db, edit tx, id)
}

fn remove_invitee(staff: Staff, edit db: State, edit tx: Tx, id: Str) {
  members.withdraw_invitation(edit tx, id, members.as_staff(staff), database)
  db.names.remove(id)
  db.postings.remove(id)
  db.revisions.remove(id)
  db.invitations.remove(id)
}

// Otherwise someone who is disabled or demoted could come back by an address of their own.
fn withdraw_invitations_from(staff: Staff, edit db: State, edit tx: Tx, sender_id: Str) {
  for id in db.invitations.all_with_key(it => it.sender, sender_id).keys() {
    if tx.members.get(id)?.invited == true {
      remove_invitee(staff, edit db, edit tx, id)
    } else {
      db.invitations.remove(id)
    }
  }
}

// Someone whose role changes starts ashore.
export mutation set_role(
  staff: Staff,
  edit db: State,
  edit tx: Tx,
  seen: Seen<Revision>,
  role: Role,
) {
  member = decide_about(edit db, tx, seen)
  members.set_role(edit tx, member.id, role.rank(), members.as_staff(staff), database)
  if member.role != role.rank() { db.postings.put(member.id, :ashore) }
  if role is not :superintendent {
    withdraw_invitations_from(staff, edit db, edit tx, member.id)
  }
}

// For someone who has left. They're signed out and leave their ship's crew, and their reports stay.
export mutation set_disabled(
  staff: Staff,
  edit db: State,
  edit tx: Tx,
  seen: Seen<Revision>,
  is_disabled: Bool,
) {
  id = decide_about(edit db, tx, seen).id
  if is_disabled {
    members.disable(edit tx, id, members.as_staff(staff), database)
    if db.ship_of(id) is not none { db.postings.put(id, :ashore) }
    withdraw_invitations_from(staff, edit db, edit tx, id)
  } else {
    members.enable(edit tx, id, members.as_staff(staff), database)
  }
}
