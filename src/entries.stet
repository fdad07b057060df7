// The parts that are in service. Everyone in the fleet reads them, and only a ship's own engineers
// alter its entries.
import calls
import server/backend { Tx, User }
import server/private_rows { Private }
import ../share/fleet { Label }
import ../share/removal { has_begun_somewhere }
import ../share/replay { Interval }
import ../share/service { Flaw, Reading, Service }
import ./access { FoundEntry, Reporter }
import ./meaning
import ./state { State }

// `revision` counts its alterations, so that one which has been undone still stops an old screen.
pub data Entry { key id: Text, part_id: Text, revision: Int, service: Service }

// `interval` is the fleet's.
pub data ListedEntry {
  entry: Entry,
  ship: Text,
  part: Text,
  equipment: Text,
  interval: Interval?,
  may_have_been_changed: Bool,
}

export query of_part(user: User, db: State, part_id: Text) -> List<ListedEntry> {
  access.entries_of_part(db, access.viewer(db, user), part_id).map(found => listed(db, user, found))
}

// The fewest hours left come first, and those with no interval last.
export query of_ship(user: User, db: State, ship_id: Text) -> List<ListedEntry> {
  aboard = access.entries_of_ship(db, access.viewer(db, user), ship_id)
  aboard.map(found => listed(db, user, found)).sorted_by(it => {
    left = it.interval.map(interval => interval - it.entry.service.hours_run())
    (left is none, left else 0, it.part, it.equipment, it.entry.service.position)
  })
}

fn listed(db: State, user: User, found: FoundEntry) -> ListedEntry {
  viewer = access.viewer(db, user)
  part = access.part(db, viewer, found.part_id).details
  ListedEntry {
    entry: shown(found),
    ship: access.ship(db, viewer, found.ship_id).name,
    part: part.name,
    equipment: part.equipment,
    interval: access.latest_publication(db, viewer, found.part_id).map(((_, it)) => it.interval),
    may_have_been_changed: has_later_report(db, found),
  }
}

fn shown(found: FoundEntry) -> Entry {
  state.Entry { service, revision } = found.entry
  Entry { id: found.id, part_id: found.part_id, revision, service }
}

// Whether its ship has a report of that part and position that's dated after its fitting.
fn has_later_report(db: State, found: FoundEntry) -> Bool {
  service = found.entry.service
  place = state.place_key(found.part_id, found.ship_id, service.position)
  later = db.reports
    .all_by(it => it.place)
    .under(place)
    .after((place.0, place.1, place.2, service.fitted.day))
  later.limit(1).count() > 0
}

// The page names the ship, as it does for a report.
export mutation fit(
  user: User,
  edit db: State,
  edit tx: Tx,
  ship_id: Text,
  part_id: Text,
  position: Label,
  fitted: Reading,
) {
  engineer = access.reporter(db, user, ship_id, subject: "parts in service")
  access.check_carries(db, engineer, part_id)
  entry = Entry { id: tx.new_id(), part_id, revision: 0, service: Service { position, fitted } }
  check_service(db, entry, tx.now)
  check_place_is_free(db, engineer, entry)
  db.in_service.insert((part_id, entry.id), stored(engineer, entry))
}

fn stored(engineer: Reporter, entry: Entry) -> Private<state.Entry> {
  Private(engineer.ship_id, state.Entry { service: entry.service, revision: entry.revision })
}

fn check_service(db: State, entry: Entry, now: Moment) {
  service = entry.service
  for day in [service.fitted.day, service.last_reading().day] {
    if not has_begun_somewhere(day, now) { fail refusal(db, entry, "{day} hasn't come yet.") }
  }

  if service.flaw() is some(flaw) { fail refusal(db, entry, explanation(service, flaw)) }
}

fn explanation(service: Service, flaw: Flaw) -> Text {
  run = "That makes {service.hours_run().with_commas()} h run"
  match flaw {
    :before_fitting => "A reading can't be earlier than the fitting, on {service.fitted.day}."
    :below_fitting =>
      "A reading can't be lower than the one at fitting, {service.fitted.meter.with_commas()}."
    :too_long => "{run}, and the most is 300,000 h."
    :too_fast(days) =>
      "{run}, and {days.with_noun("day allows", "days allow")} {(days * 24).with_commas()} h."
  }
}

fn check_place_is_free(db: State, engineer: Reporter, entry: Entry) {
  place = state.place_key(entry.part_id, engineer.ship_id, entry.service.position)
  ((_, other_id), _) = db.in_service.find(it => it.place, place) else return
  if other_id != entry.id {
    fail refusal(
      db,
      entry,
      "Your ship already has one in service there. Give each its own position.",
    )
  }
}

// This names the entry, since a form of readings has several.
fn refusal(db: State, entry: Entry, reason: Str) -> calls.CallError {
  details = db.parts.get(entry.part_id)?.details
  facts: List<Text> = [details?.name else "", details?.equipment else "", entry.service.position]
  calls.invalid("{facts.filter(fact => not fact.is_blank()).join(" · ")}: {reason}")
}
