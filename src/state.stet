// What the server saves. rules/ has the rules that every change has to follow, and access.stet says
// who may see and do what.
import time
import unicode
import server/members
import server/private_rows { Private }
import server/saved_state
import server/store
import ../share/fleet { Name, PartDetails }
import ../share/removal { has_begun_somewhere, Note, position_key, Removal }
import ../share/replay { Condition, Interval, Life, Replay, replay }
import ../share/service { Service }
import ./meaning
import ./roles { Role }

part rules/all, rules/people, rules/reports, rules/records, rules/entries, rules/intervals

pub type UserName = Text
  where not it.is_blank() and it.char_count() <= 100, "Enter a name of up to 100 characters."

pub data Ship { name: Name }

pub data ShipIndexes { name: store.Index<Text> }

pub ShipIndexes is store.Indexes<Text, Ship> {
  fn add_keys(edit self, _id: Text, ship: Ship) { @name.add_unique(unicode.name_key(ship.name)) }
}

// Where an engineer is now. Someone who has no posting hasn't been let in.
pub type Posting = ashore | aboard(ship_id: Text)

pub fn Posting.ship_id(self) -> Text? {
  if self is :aboard(ship_id) { ship_id } else { none }
}

pub data PostingIndexes { ship: store.Index<Text> }

pub PostingIndexes is store.Indexes<Text, Posting> {
  fn add_keys(edit self, _user_id: Text, posting: Posting) {
    // The rules look for a ship's crew only here, so someone who was left out wouldn't stop its
    // removal.
    claim if posting is :aboard(ship_id) { @ship.has(ship_id) }

    if posting is :aboard(ship_id) { @ship.add(ship_id) }
  }
}

// Who last sent someone an invitation. It stays once they've accepted.
pub data Invitation { sender_id: Text }

pub data InvitationIndexes { sender: store.Index<Text> }

pub InvitationIndexes is store.Indexes<Text, Invitation> {
  fn add_keys(edit self, _user_id: Text, invitation: Invitation) {
    @sender.add(invitation.sender_id)
  }
}

pub data Part { details: PartDetails }

pub data PartIndexes { name: store.Index<(Text, Text)>, ship: store.Index<Text> }

pub PartIndexes is store.Indexes<Text, Part> {
  fn add_keys(edit self, _id: Text, part: Part) {
    // The rules look for a ship's parts only here, so one that was left out wouldn't stop its
    // removal.
    claim every ship_id in part.details.ship_ids { @ship.has(ship_id) }

    @name.add_unique(part_key(part.details))
    for ship_id in part.details.ship_ids { @ship.add(ship_id) }
  }
}

pub fn part_key(details: PartDetails) -> (Text, Text) {
  (unicode.name_key(details.name), unicode.name_key(details.equipment))
}

// `life_saved_at` is when its hours or its condition were last set, and `editions_before` is how
// many intervals its part had had by then. That's 0 in the rows of releases that didn't count them.
pub data Report {
  removal: Removal,
  author_id: Text,
  corrector_id: Text? = none,
  life_saved_at: Moment,
  editions_before: Int = 0,
}

// The part's id and then the report's, so that a part's lives are next to each other.
pub type ReportKey = (Text, Text)

pub type RemovalKey = (Text, Text, time.Date, Int, Text)

// What loose twins are found by: the ship, the day, the hours and whether there's a position. It
// has no part, since a paste is also compared with what a moved report says on others.
pub type LooseKey = (Text, time.Date, Int, Bool)

// The part, the ship and the position, in the form that positions are compared in.
pub type PlaceKey = (Text, Text, Text)

pub fn place_key(part_id: Str, ship_id: Str, position: Str) -> PlaceKey {
  (part_id, ship_id, position_key(position))
}

// `place` has the day of the removal after a PlaceKey's parts.
pub data ReportIndexes {
  ship: store.Index<Text>,
  removal: store.Index<RemovalKey>,
  loose: store.Index<LooseKey>,
  place: store.Index<(Text, Text, Text, time.Date)>,
}

pub ReportIndexes is store.Indexes<ReportKey, Private<Report>> {
  fn add_keys(edit self, key: ReportKey, stored: Private<Report>) {
    // The rules count a ship's reports by the first index, and a removal's by the second.
    claim @ship.has(stored.owner)
    claim @removal.has(removal_key(key.0, stored.owner, meaning.opened(stored).removal))

    removal = stored.read_for_index(@removal).removal
    @ship.add(stored.owner)
    @removal.add(removal_key(key.0, stored.owner, removal))
    @loose.add((stored.owner, removal.removed_on, removal.hours, removal.has_position()))
    (part_id, ship_id, position) = place_key(key.0, stored.owner, removal.position)
    @place.add((part_id, ship_id, position, removal.removed_on))
  }
}

pub fn removal_key(part_id: Str, ship_id: Str, removal: Removal) -> RemovalKey {
  (day, hours, position) = removal.identity()
  (part_id, ship_id, day, hours, position)
}

// The index and the mutations share that key, so only this claim would notice a mistake in it. If
// the key were finer, a removal could count twice, and if it were coarser, one could be turned
// away.
pub proof fn only_twins_share_a_key(
  part_id: Str,
  ship_id: Str,
  removal: Removal,
  other_part_id: Str,
  other_ship_id: Str,
  other: Removal,
) {
  are_twins = part_id == other_part_id
    and ship_id == other_ship_id
    and meaning.are_same_removal(removal, other)
  claim are_twins
    == (removal_key(part_id, ship_id, removal) == removal_key(other_part_id, other_ship_id, other))
}

// A move leaves a record on each of its two parts, which names the other.
pub type Move = to(part_id: Text) | from(part_id: Text)

// A correction or a withdrawal of a report. `after` is none for a withdrawal, and `author_name` is
// the name that whoever did it had then. `move` is none unless the correction changed its part.
pub data Record {
  report_id: Text,
  before: Removal,
  after: Removal?,
  author_id: Text,
  author_name: Text,
  saved_at: Moment,
  move: Move? = none,
}

// The part's id and then a count from 1, which keeps a part's records in the order that they were
// saved, whatever the clock said.
pub type RecordKey = (Text, Int)

// The ship, the removal and the name of its condition.
pub type VersionKey = (Text, time.Date, Int, Text, Text)

pub fn version_key(ship_id: Str, removal: Removal, condition: Condition) -> VersionKey {
  (day, hours, position) = removal.identity()
  (ship_id, day, hours, position, condition.name)
}

pub fn Record.keeps_day_and_hours(self) -> Bool {
  @after is some(after) and (after.removed_on, after.hours) == (@before.removed_on, @before.hours)
}

// `report` has the part's id, the ship's and the report's. `version` finds what a report said
// before or after, and `loose` what it said before it left a part, or lost its day or its hours.
pub data RecordIndexes {
  ship: store.Index<Text>,
  report: store.Index<(Text, Text, Text)>,
  version: store.Index<VersionKey>,
  loose: store.Index<LooseKey>,
}

pub RecordIndexes is store.Indexes<RecordKey, Private<Record>> {
  fn add_keys(edit self, key: RecordKey, stored: Private<Record>) {
    // The rules count a ship's records only here.
    claim @ship.has(stored.owner)

    record = stored.read_for_index(@version)
    Record { before, after, move, .. } = record
    @ship.add(stored.owner)
    @report.add((key.0, stored.owner, record.report_id))
    @version.add(version_key(stored.owner, before, before.condition))
    if after is some(next) {
      @version.add(version_key(stored.owner, next, next.condition))
    }

    if move is some(:to(_)) or not record.keeps_day_and_hours() {
      @loose.add((stored.owner, before.removed_on, before.hours, before.has_position()))
    }
  }
}

// A part that's in service. `revision` counts its readings and corrections.
pub data Entry { service: Service, revision: Int }

// The part's id and then the entry's. The next part that's fitted in its place gets a new id.
pub type EntryKey = (Text, Text)

// `carrier` has the part's id and the ship's.
pub data EntryIndexes {
  ship: store.Index<Text>,
  carrier: store.Index<(Text, Text)>,
  place: store.Index<PlaceKey>,
}

pub EntryIndexes is store.Indexes<EntryKey, Private<Entry>> {
  fn add_keys(edit self, key: EntryKey, stored: Private<Entry>) {
    // The rules count a ship's entries of a part by the first index, and those in one place by the
    // other.
    claim @carrier.has((key.0, stored.owner))
    claim @place.has((key.0, stored.owner, position_key(meaning.opened(stored).service.position)))

    position = stored.read_for_index(@place).service.position
    @ship.add(stored.owner)
    @carrier.add((key.0, stored.owner))
    @place.add(place_key(key.0, stored.owner, position))
  }
}

// What a part and its interval's publisher were called on the day.
pub data NamesThen { part: Text, equipment: Text, publisher: Text }

// `result` is the replay that the interval was published on. `goes_by_clock` is true only in the
// rows of releases that didn't count editions, since nothing else says which reports came later.
// `names_then` is none only in the rows of releases that didn't keep names.
pub data Publication {
  interval: Interval,
  reason: Note,
  publisher_id: Text,
  published_at: Moment,
  result: Replay,
  goes_by_clock: Bool = true,
  names_then: NamesThen? = none,
}

pub type State {
  // By user id. Show these to others, and not email addresses.
  pub names: store.Table<Text, UserName> = store.Table(),
  pub postings: store.Table<Text, Posting, store.InMemory, PostingIndexes> = store.Table(),

  // By user id: how many decisions superintendents have made about that person, if any.
  pub revisions: store.Table<Text, Int> = store.Table(),

  // By the id of whoever was invited. Releases that didn't save senders left no rows.
  pub invitations: store.Table<Text, Invitation, store.InMemory, InvitationIndexes> = store.Table(),
  pub ships: store.Table<Text, Ship, store.InMemory, ShipIndexes> = store.Table(),  // by id
  pub parts: store.Table<Text, Part, store.InMemory, PartIndexes> = store.Table(),  // by id

  // A report's owner is its ship.
  pub reports: store.Table<ReportKey, Private<Report>, store.InMemory, ReportIndexes> =
    store.Table(),

  // A record's owner is its ship too.
  pub records: store.Table<RecordKey, Private<Record>, store.InMemory, RecordIndexes> =
    store.Table(),

  // So is an entry's.
  pub in_service: store.Table<EntryKey, Private<Entry>, store.InMemory, EntryIndexes> =
    store.Table(),

  // By the part's id and then the edition. A part's last row is the interval that's in force.
  pub publications: store.Table<(Text, Int), Publication> = store.Table(),
}

pub State is store.Tables

pub fn State.name_of(self, user_id: Str) -> Text { @names.get(user_id) else "" }

// Someone's name now, and the one that they did something under if that was different.
pub fn State.name_now_and_then(self, user_id: Str, name_then: Text?) -> Text {
  name = @name_of(user_id)
  if name_then is some(earlier) and earlier != name { "{name} (then {earlier})" } else { name }
}

pub fn State.ship_of(self, user_id: Str) -> Text? {
  // The rules and the mutations both call this, so only this claim would notice a mistake in it.
  claim if @postings.get(user_id) is some(:aboard(id)) { result == id } else { result is none }

  (try @postings.get(user_id)).ship_id()
}

pub fn State.rows_of_part(self, part_id: Str) -> List<(ReportKey, Private<Report>)> {
  // The rules and the queries both call this, so only this claim would notice a mistake in it.
  claim identical(result, meaning.pool(self, part_id))

  rows = @reports.all().under(part_id).to_list()

  // Both lists are in the order of their keys, and each has all of the other's rows.
  spec pool = meaning.pool(self, part_id)
  prove every i in 1..rows.size { rows[i - 1].0 < rows[i].0 }
  prove rows.strictly_sorted((a, b) => a.0 < b.0)
  prove @reports.entries().strictly_sorted((a, b) => a.0 < b.0)
  prove pool.strictly_sorted((a, b) => a.0 < b.0)
  prove every row in rows {
    row.0.0 == part_id and identical(@reports.row(row.0), some(row.1))
  }

  prove every row in pool {
    row.0.0 == part_id and identical(@reports.row(row.0), some(row.1))
  }

  prove every row in rows {
    any other in pool { identical(row, other) }
  }

  prove every row in pool {
    any other in rows { identical(row, other) }
  }

  proof same_members_sorted(rows, pool, (a, b) => a.0 < b.0)
  rows
}

// A ship's reports of one part and position.
pub fn State.rows_at(
  self,
  part_id: Str,
  ship_id: Str,
  position: Str,
) -> List<(ReportKey, Private<Report>)> {
  // The rules and the mutations both call this, so only these claims would notice a mistake in it.
  claim every (key, stored) in result {
    meaning.removal_at(self, part_id, ship_id, position, key) == meaning.opened(stored).removal
  }

  claim every key: ReportKey {
    if meaning.removal_at(self, part_id, ship_id, position, key) is not none {
      any row in result { row.0 == key }
    }
  }

  rows = @reports.all_by(it => it.place).under(place_key(part_id, ship_id, position)).to_list()

  // The index has each report under its own place and day, and the walk has that place's days.
  spec place = place_key(part_id, ship_id, position)
  prove every key: ReportKey, at: (Text, Text, Text, time.Date) {
    @reports.rows_with(it => it.place, at).has(key)
      == (meaning.report_by(self, at.1, key) is some(report)
        and key.0 == at.0
        and position_key(report.removal.position) == at.2
        and report.removal.removed_on == at.3)
  }

  prove every (key, stored) in rows { identical(@reports.row(key), some(stored)) }
  prove every (key, _) in rows {
    any at: (Text, Text, Text, time.Date) {
      @reports.rows_with(it => it.place, at).has(key) and (at.0, at.1, at.2) == place
    }
  }

  prove every key: ReportKey, at: (Text, Text, Text, time.Date) {
    if @reports.rows_with(it => it.place, at).has(key) and (at.0, at.1, at.2) == place {
      any row in rows { row.0 == key }
    }
  }

  rows
}

pub const database = saved_state.Database<State>.new()

// Users sign in with an email address that they've shown is theirs. Their session is in a cookie.
pub const store_options: saved_state.Options = saved_state.Options {
  members: members.Options {
    token_transport: :cookie,
    names: :confirmed_emails,
    top_role: Role.superintendent.rank(),  // so that one who leaves can be removed by another
  },
}
