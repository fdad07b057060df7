// Proves that someone who hasn't been let in learns nothing about the fleet from a query or a
// mutation. Nothing calls this code. The server refuses a visitor before any of these run, and
// anyone but a superintendent before an export that takes `Staff`.
import calls { CallError, Edit, Seen }
import server/backend { Tx, User }
import ../share/fleet { Label }
import ../share/removal { Removal, RemovalDate, Removals }
import ../share/service { Reading }
import ./account { UserName }
import ./entries { Changeover, Entry, NewReading }
import ./intervals
import ./records
import ./reports { Report }
import ./roles { Role }
import ./ships
import ./state { State }

// Every export about the fleet that takes a `User`, with its arguments. Add a case for a new one.
pub type Request =
  | ships
  | ship(id: Text)
  | standings
  | standing(part_id: Text)
  | history(part_id: Text)
  | reports_of_part(part_id: Text)
  | reports_of_ship(ship_id: Text)
  | records(part_id: Text)
  | add(ship_id: Text, part_id: Text, removal: Removal)
  | add_many(ship_id: Text, part_id: Text, removals: Removals)
  | correct(part_id: Text, id: Text, change: Edit<Report>)
  | withdraw(seen: Seen<Report>)
  | entries_of_part(part_id: Text)
  | entries_of_ship(ship_id: Text)
  | fit(ship_id: Text, part_id: Text, position: Label, fitted: Reading)
  | read_meters(day: RemovalDate, readings: List<NewReading>)
  | correct_entry(part_id: Text, id: Text, change: Edit<Entry>)
  | discard(seen: Seen<Entry>)
  | change(seen: Seen<Entry>, changeover: Changeover)

fn send(user: User, edit db: State, edit tx: Tx, request: Request) {
  match request {
    :ships => _ = ships.list(user, db)
    :ship(id) => _ = ships.one(user, db, id)
    :standings => _ = intervals.standings(user, db)
    :standing(part_id) => _ = intervals.standing(user, db, part_id)
    :history(part_id) => _ = intervals.history(user, db, part_id)
    :reports_of_part(part_id) => _ = reports.of_part(user, db, part_id)
    :reports_of_ship(ship_id) => _ = reports.of_ship(user, db, ship_id)
    :records(part_id) => _ = records.of_part(user, db, part_id)
    :add(ship_id, part_id, removal) =>
      reports.add(user, edit db, edit tx, ship_id, part_id, removal)
    :add_many(ship_id, part_id, removals) =>
      _ = reports.add_many(user, edit db, edit tx, ship_id, part_id, removals)
    :correct(part_id, id, change) =>
      _ = reports.correct(user, edit db, edit tx, part_id, id, change)
    :withdraw(seen) => reports.withdraw(user, edit db, edit tx, seen)
    :entries_of_part(part_id) => _ = entries.of_part(user, db, part_id)
    :entries_of_ship(ship_id) => _ = entries.of_ship(user, db, ship_id)
    :fit(ship_id, part_id, position, fitted) =>
      entries.fit(user, edit db, edit tx, ship_id, part_id, position, fitted)
    :read_meters(day, readings) => entries.read_meters(user, edit db, edit tx, day, readings)
    :correct_entry(part_id, id, change) =>
      _ = entries.correct(user, edit db, edit tx, part_id, id, change)
    :discard(seen) => entries.discard(user, edit db, seen)
    :change(seen, changeover) => _ = entries.change(user, edit db, edit tx, seen, changeover)
  }
}

// This doesn't ask access.stet, or a mistake there would change the rule along with the code.
fn is_waiting(user: User, db: State) -> Bool {
  user.role < Role.superintendent.rank() and not db.postings.has(user.id)
}

type Outcome<T, E> = replied(T) | refused(E)

fn outcome<T, E>(call: fn() -> T fails E) -> Outcome<T, E> {
  :replied(call() catch refusal { return :refused(refusal) })
}

// Whatever is saved and whatever they ask, they get one refusal, which has nothing of either in it.
pub fn a_newcomer_is_only_told_to_wait(
  user: User,
  edit db: State,
  edit tx: Tx,
  request: Request,
) -> ProofOnly<Bool> fails nothing {
  claim result

  if not is_waiting(user, db) { return proof_only(true) }
  waiting = calls.forbidden("The superintendent hasn't let you in yet.").with_code("waiting")
  send(user, edit db, edit tx, request) catch failure {
    return proof_only(failure is CallError(refusal) and identical(refusal, waiting))
  }

  proof_only(false)
}

// Reading their account and renaming it get the same replies in any two fleets.
pub fn a_newcomers_account_tells_nothing(
  user: User,
  edit db: State,
  edit other_db: State,
  change: Edit<UserName>,
) -> ProofOnly<Bool> fails nothing {
  claim result

  are_alike = is_waiting(user, db)
    and is_waiting(user, other_db)
    and db.names.get(user.id) == other_db.names.get(user.id)
  if not are_alike { return proof_only(true) }
  me = outcome(() => account.me(user, db))
  other_me = outcome(() => account.me(user, other_db))
  renamed = outcome(() => account.rename(user, edit db, change))
  other_renamed = outcome(() => account.rename(user, edit other_db, change))
  proof_only(identical(me, other_me) and identical(renamed, other_renamed))
}
