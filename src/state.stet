// What the server saves, and the rules that every change has to follow. access.stet says who may
// see and do what.
import time
import unicode
import server/members
import server/private_rows { Private }
import server/saved_state
import server/store
import ../share/fleet { Name, PartDetails }
import ../share/removal { has_begun_somewhere, Note, position_key, Removal }
import ../share/replay { Condition, Interval, Life, Replay, replay }
import ../share/service { Service }
import ./meaning
import ./roles { Role }

pub type UserName = Text
  where not it.is_blank() and it.char_count() <= 100, "Enter a name of up to 100 characters."

pub data Ship { name: Name }

pub data ShipIndexes { name: store.Index<Text> }

pub ShipIndexes is store.Indexes<Text, Ship> {
  fn add_keys(edit self, _id: Text, ship: Ship) { @name.add_unique(unicode.name_key(ship.name)) }
}

// Where an engineer is now. Someone who has no posting hasn't been let in.
pub type Posting = ashore | aboard(ship_id: Text)

pub fn Posting.ship_id(self) -> Text? {
  if self is :aboard(ship_id) { ship_id } else { none }
}

pub data PostingIndexes { ship: store.Index<Text> }

pub PostingIndexes is store.Indexes<Text, Posting> {
  fn add_keys(edit self, _user_id: Text, posting: Posting) {
    // The rules look for a ship's crew only here, so someone who was left out wouldn't stop its
    // removal.
    claim if posting is :aboard(ship_id) { @ship.has(ship_id) }

    if posting is :aboard(ship_id) { @ship.add(ship_id) }
  }
}

// Who last sent someone an invitation. It stays once they've accepted.
pub data Invitation { sender_id: Text }

pub data InvitationIndexes { sender: store.Index<Text> }

pub InvitationIndexes is store.Indexes<Text, Invitation> {
  fn add_keys(edit self, _user_id: Text, invitation: Invitation) {
    @sender.add(invitation.sender_id)
  }
}

pub data Part { details: PartDetails }

pub data PartIndexes { name: store.Index<(Text, Text)>, ship: store.Index<Text> }

pub PartIndexes is store.Indexes<Text, Part> {
  fn add_keys(edit self, _id: Text, part: Part) {
    // The rules look for a ship's parts only here, so one that was left out wouldn't stop its
    // removal.
    claim every ship_id in part.details.ship_ids { @ship.has(ship_id) }

    @name.add_unique(part_key(part.details))
    for ship_id in part.details.ship_ids { @ship.add(ship_id) }
  }
}

pub fn part_key(details: PartDetails) -> (Text, Text) {
  (unicode.name_key(details.name), unicode.name_key(details.equipment))
}

// `life_saved_at` is when its hours or its condition were last set, and `editions_before` is how
// many intervals its part had had by then. That's 0 in the rows of releases that didn't count them.
pub data Report {
  removal: Removal,
  author_id: Text,
  corrector_id: Text? = none,
  life_saved_at: Moment,
  editions_before: Int = 0,
}

// The part's id and then the report's, so that a part's lives are next to each other.
pub type ReportKey = (Text, Text)

pub type RemovalKey = (Text, Text, time.Date, Int, Text)

// What loose twins are found by: the ship, the day, the hours and whether there's a position. It
// has no part, since a paste is also compared with what a moved report says on others.
pub type LooseKey = (Text, time.Date, Int, Bool)

// The part, the ship and the position, in the form that positions are compared in.
pub type PlaceKey = (Text, Text, Text)

pub fn place_key(part_id: Str, ship_id: Str, position: Str) -> PlaceKey {
  (part_id, ship_id, position_key(position))
}

// `place` has the day of the removal after a PlaceKey's parts.
pub data ReportIndexes {
  ship: store.Index<Text>,
  removal: store.Index<RemovalKey>,
  loose: store.Index<LooseKey>,
  place: store.Index<(Text, Text, Text, time.Date)>,
}

pub ReportIndexes is store.Indexes<ReportKey, Private<Report>> {
  fn add_keys(edit self, key: ReportKey, stored: Private<Report>) {
    // The rules count a ship's reports by the first index, and a removal's by the second.
    claim @ship.has(stored.owner)
    claim @removal.has(removal_key(key.0, stored.owner, meaning.opened(stored).removal))

    removal = stored.read_for_index(@removal).removal
    @ship.add(stored.owner)
    @removal.add(removal_key(key.0, stored.owner, removal))
    @loose.add((stored.owner, removal.removed_on, removal.hours, removal.has_position()))
    (part_id, ship_id, position) = place_key(key.0, stored.owner, removal.position)
    @place.add((part_id, ship_id, position, removal.removed_on))
  }
}

pub fn removal_key(part_id: Str, ship_id: Str, removal: Removal) -> RemovalKey {
  (day, hours, position) = removal.identity()
  (part_id, ship_id, day, hours, position)
}

// The index and the mutations share that key, so only this claim would notice a mistake in it. If
// the key were finer, a removal could count twice, and if it were coarser, one could be turned
// away.
pub proof fn only_twins_share_a_key(
  part_id: Str,
  ship_id: Str,
  removal: Removal,
  other_part_id: Str,
  other_ship_id: Str,
  other: Removal,
) {
  are_twins = part_id == other_part_id
    and ship_id == other_ship_id
    and meaning.are_same_removal(removal, other)
  claim are_twins
    == (removal_key(part_id, ship_id, removal) == removal_key(other_part_id, other_ship_id, other))
}

// A move leaves a record on each of its two parts, which names the other.
pub type Move = to(part_id: Text) | from(part_id: Text)

// A correction or a withdrawal of a report. `after` is none for a withdrawal, and `author_name` is
// the name that whoever did it had then. `move` is none unless the correction changed its part.
pub data Record {
  report_id: Text,
  before: Removal,
  after: Removal?,
  author_id: Text,
  author_name: Text,
  saved_at: Moment,
  move: Move? = none,
}

// The report's part before and after, given the part whose record this is.
fn Record.part_ids(self, own_id: Str) -> (Text, Text) {
  match @move {
    none => (own_id, own_id)
    some(:to(new_id)) => (own_id, new_id)
    some(:from(old_id)) => (old_id, own_id)
  }
}

// The part's id and then a count from 1, which keeps a part's records in the order that they were
// saved, whatever the clock said.
pub type RecordKey = (Text, Int)

// The ship, the removal and the name of its condition.
pub type VersionKey = (Text, time.Date, Int, Text, Text)

pub fn version_key(ship_id: Str, removal: Removal, condition: Condition) -> VersionKey {
  (day, hours, position) = removal.identity()
  (ship_id, day, hours, position, condition.name)
}

pub fn Record.keeps_day_and_hours(self) -> Bool {
  @after is some(after) and (after.removed_on, after.hours) == (@before.removed_on, @before.hours)
}

// `report` has the part's id, the ship's and the report's. `version` finds what a report said
// before or after, and `loose` what it said before it left a part, or lost its day or its hours.
pub data RecordIndexes {
  ship: store.Index<Text>,
  report: store.Index<(Text, Text, Text)>,
  version: store.Index<VersionKey>,
  loose: store.Index<LooseKey>,
}

pub RecordIndexes is store.Indexes<RecordKey, Private<Record>> {
  fn add_keys(edit self, key: RecordKey, stored: Private<Record>) {
    // The rules count a ship's records only here.
    claim @ship.has(stored.owner)

    record = stored.read_for_index(@version)
    Record { before, after, move, .. } = record
    @ship.add(stored.owner)
    @report.add((key.0, stored.owner, record.report_id))
    @version.add(version_key(stored.owner, before, before.condition))
    if after is some(next) {
      @version.add(version_key(stored.owner, next, next.condition))
    }

    if move is some(:to(_)) or not record.keeps_day_and_hours() {
      @loose.add((stored.owner, before.removed_on, before.hours, before.has_position()))
    }
  }
}

// A part that's in service. `revision` counts its readings and corrections.
pub data Entry { service: Service, revision: Int }

// The part's id and then the entry's. The next part that's fitted in its place gets a new id.
pub type EntryKey = (Text, Text)

// `carrier` has the part's id and the ship's.
pub data EntryIndexes {
  ship: store.Index<Text>,
  carrier: store.Index<(Text, Text)>,
  place: store.Index<PlaceKey>,
}

pub EntryIndexes is store.Indexes<EntryKey, Private<Entry>> {
  fn add_keys(edit self, key: EntryKey, stored: Private<Entry>) {
    // The rules count a ship's entries of a part by the first index, and those in one place by the
    // other.
    claim @carrier.has((key.0, stored.owner))
    claim @place.has((key.0, stored.owner, position_key(meaning.opened(stored).service.position)))

    position = stored.read_for_index(@place).service.position
    @ship.add(stored.owner)
    @carrier.add((key.0, stored.owner))
    @place.add(place_key(key.0, stored.owner, position))
  }
}

// What a part and its interval's publisher were called on the day.
pub data NamesThen { part: Text, equipment: Text, publisher: Text }

// `result` is the replay that the interval was published on. `goes_by_clock` is true only in the
// rows of releases that didn't count editions, since nothing else says which reports came later.
// `names_then` is none only in the rows of releases that didn't keep names.
pub data Publication {
  interval: Interval,
  reason: Note,
  publisher_id: Text,
  published_at: Moment,
  result: Replay,
  goes_by_clock: Bool = true,
  names_then: NamesThen? = none,
}

pub type State {
  // By user id. Show these to others, and not email addresses.
  pub names: store.Table<Text, UserName> = store.Table(),
  pub postings: store.Table<Text, Posting, store.InMemory, PostingIndexes> = store.Table(),

  // By user id: how many decisions superintendents have made about that person, if any.
  pub revisions: store.Table<Text, Int> = store.Table(),

  // By the id of whoever was invited. Releases that didn't save senders left no rows.
  pub invitations: store.Table<Text, Invitation, store.InMemory, InvitationIndexes> = store.Table(),
  pub ships: store.Table<Text, Ship, store.InMemory, ShipIndexes> = store.Table(),  // by id
  pub parts: store.Table<Text, Part, store.InMemory, PartIndexes> = store.Table(),  // by id

  // A report's owner is its ship.
  pub reports: store.Table<ReportKey, Private<Report>, store.InMemory, ReportIndexes> =
    store.Table(),

  // A record's owner is its ship too.
  pub records: store.Table<RecordKey, Private<Record>, store.InMemory, RecordIndexes> =
    store.Table(),

  // So is an entry's.
  pub in_service: store.Table<EntryKey, Private<Entry>, store.InMemory, EntryIndexes> =
    store.Table(),

  // By the part's id and then the edition. A part's last row is the interval that's in force.
  pub publications: store.Table<(Text, Int), Publication> = store.Table(),
}

pub State is store.Tables

pub fn State.name_of(self, user_id: Str) -> Text { @names.get(user_id) else "" }

// Someone's name now, and the one that they did something under if that was different.
pub fn State.name_now_and_then(self, user_id: Str, name_then: Text?) -> Text {
  name = @name_of(user_id)
  if name_then is some(earlier) and earlier != name { "{name} (then {earlier})" } else { name }
}

pub fn State.ship_of(self, user_id: Str) -> Text? {
  // The rules and the mutations both call this, so only this claim would notice a mistake in it.
  claim if @postings.get(user_id) is some(:aboard(id)) { result == id } else { result is none }

  (try @postings.get(user_id)).ship_id()
}

pub fn State.rows_of_part(self, part_id: Str) -> List<(ReportKey, Private<Report>)> {
  // The rules and the queries both call this, so only this claim would notice a mistake in it.
  claim identical(result, meaning.pool(self, part_id))

  rows = @reports.all().under(part_id).to_list()

  // Both lists are in the order of their keys, and each has all of the other's rows.
  spec pool = meaning.pool(self, part_id)
  prove every i in 1..rows.size { rows[i - 1].0 < rows[i].0 }
  prove rows.strictly_sorted((a, b) => a.0 < b.0)
  prove @reports.entries().strictly_sorted((a, b) => a.0 < b.0)
  prove pool.strictly_sorted((a, b) => a.0 < b.0)
  prove every row in rows {
    row.0.0 == part_id and identical(@reports.row(row.0), some(row.1))
  }

  prove every row in pool {
    row.0.0 == part_id and identical(@reports.row(row.0), some(row.1))
  }

  prove every row in rows {
    any other in pool { identical(row, other) }
  }

  prove every row in pool {
    any other in rows { identical(row, other) }
  }

  proof same_members_sorted(rows, pool, (a, b) => a.0 < b.0)
  rows
}

// A ship's reports of one part and position.
pub fn State.rows_at(
  self,
  part_id: Str,
  ship_id: Str,
  position: Str,
) -> List<(ReportKey, Private<Report>)> {
  // The rules and the mutations both call this, so only these claims would notice a mistake in it.
  claim every (key, stored) in result {
    meaning.removal_at(self, part_id, ship_id, position, key) == meaning.opened(stored).removal
  }

  claim every key: ReportKey {
    if meaning.removal_at(self, part_id, ship_id, position, key) is not none {
      any row in result { row.0 == key }
    }
  }

  rows = @reports.all_by(it => it.place).under(place_key(part_id, ship_id, position)).to_list()

  // The index has each report under its own place and day, and the walk has that place's days.
  spec place = place_key(part_id, ship_id, position)
  prove every key: ReportKey, at: (Text, Text, Text, time.Date) {
    @reports.rows_with(it => it.place, at).has(key)
      == (meaning.report_by(self, at.1, key) is some(report)
        and key.0 == at.0
        and position_key(report.removal.position) == at.2
        and report.removal.removed_on == at.3)
  }

  prove every (key, stored) in rows { identical(@reports.row(key), some(stored)) }
  prove every (key, _) in rows {
    any at: (Text, Text, Text, time.Date) {
      @reports.rows_with(it => it.place, at).has(key) and (at.0, at.1, at.2) == place
    }
  }

  prove every key: ReportKey, at: (Text, Text, Text, time.Date) {
    if @reports.rows_with(it => it.place, at).has(key) and (at.0, at.1, at.2) == place {
      any row in rows { row.0 == key }
    }
  }

  rows
}

// These four look inside rows without a Viewer, so main.stet lets only the rules call them.
fn report_in(stored: Private<Report>) -> read Report {
  stored.read(private_rows.read_as(stored.owner)) else panic("that's its owner")
}

fn record_in(stored: Private<Record>) -> read Record {
  stored.read(private_rows.read_as(stored.owner)) else panic("that's its owner")
}

fn entry_in(stored: Private<Entry>) -> read Entry {
  stored.read(private_rows.read_as(stored.owner)) else panic("that's its owner")
}

fn State.lives_of(self, part_id: Str) -> List<Life> {
  claim result == meaning.lives(self, part_id)

  @rows_of_part(part_id).map(((_, stored)) => report_in(stored).removal.life())
}

pub const database = saved_state.Database<State>.new()

// Users sign in with an email address that they've shown is theirs. Their session is in a cookie.
pub const store_options: saved_state.Options = saved_state.Options {
  members: members.Options {
    token_transport: :cookie,
    names: :confirmed_emails,
    top_role: Role.superintendent.rank(),  // so that one who leaves can be removed by another
  },
}

pub State is saved_state.Stored {
  keeps_members = true
  keeps_jobs = true
  staff_role = Role.superintendent.rank()

  // This runs after every change, and nothing is saved if a rule is broken. `stet prove` also shows
  // that no mutation can break one that has a `proved require`.
  fn rules(before: State, after: State, edit tx: saved_state.Tx) {
    State {
      names,
      postings,
      revisions,
      invitations,
      ships,
      parts,
      reports,
      records,
      in_service,
      publications,
    } = after

    is_superintendent = roles.is_superintendent(tx.role)

    only_own_name = names.all_changes(before.names, (member_id, _, _) => member_id == tx.user_id)
    kept_names = tx.keeps_rule(
      "only a superintendent sets someone else's name",
      is_superintendent or only_own_name,
    )
    proved require kept_names

    same_fleet = ships.all_changes(before.ships, (_, _, _) => false)
      and parts.all_changes(before.parts, (_, _, _) => false)
      and postings.all_changes(before.postings, (_, _, _) => false)
      and revisions.all_changes(before.revisions, (_, _, _) => false)
      and invitations.all_changes(before.invitations, (_, _, _) => false)
    kept_fleet =
      tx.keeps_rule("only a superintendent changes the fleet", is_superintendent or same_fleet)
    proved require kept_fleet

    // Accounts are the sign-in's, so a rule can't tell which have changed, and a proof can't follow
    // them. Only a superintendent's change can disable or demote a sender.
    senders_may_invite = not is_superintendent or invitations.all().values().all(invitation => {
      tx.members.get(invitation.sender_id) is some(sender)
        and roles.is_superintendent(sender.role)
        and not sender.disabled
    })

    senders_are_kept = invitations.all_changes(before.invitations, (id, _, invitation) => {
      invitation is not none or tx.members.get(id)?.invited != true
    })

    tx.guard_rule(
      "no invitation outlasts its sender's right to send it",
      senders_may_invite and senders_are_kept,
    )

    own_ship = if is_superintendent { none } else { before.ship_of(tx.user_id) }
    only_own_reports = reports.all_old_rows(before.reports, row => own_ship == row.owner)
      and reports.all_new_values(before.reports, row => row.owner, ship_id => own_ship == ship_id)
    kept_own_reports =
      tx.keeps_rule("only a ship's own engineers change its reports", only_own_reports)
    proved require kept_own_reports

    only_carried_parts = reports.all_changes(before.reports, (key, old_row, new_row) => {
      row = new_row else return true
      old_row is not none
        or (parts.get(key.0) is some(part) and part.details.ship_ids.has(row.owner))
    })

    kept_carried =
      tx.keeps_rule("a ship reports only the parts that it carries", only_carried_parts)
    proved require kept_carried

    // An earlier release may have saved twins whose positions are spaced differently. Those stay
    // until their ship deals with one, so neither this nor an entry's place is a unique index.
    adds_no_twin = reports.all_changes(before.reports, (key, _, new_row) => {
      row = new_row else return true
      removal = removal_key(key.0, row.owner, report_in(row).removal)
      reports.count_by(it => it.removal, removal)
        <= max(1, before.reports.count_by(it => it.removal, removal))
    })

    tx.guard_rule("a removal isn't reported again", adds_no_twin)

    only_past_days = reports.all_new_values(
      before.reports,
      row => report_in(row).removal.removed_on,
      day => has_begun_somewhere(day, tx.now),
    )
    kept_past_days = tx.keeps_rule("no removal is dated in the future", only_past_days)
    proved require kept_past_days

    // The flag for review goes by this count, so a note mustn't raise it, and new hours must.
    lives_are_in_order = reports.all_changes(before.reports, (key, old_row, new_row) => {
      report = report_in(new_row else return true)
      if old_row is some(row) and report_in(row).removal.life() == report.removal.life() {
        report.editions_before == report_in(row).editions_before
          and report.life_saved_at == report_in(row).life_saved_at
      } else {
        report.editions_before == publications.count_under(key.0)
      }
    })

    kept_order = tx.keeps_rule("a new life comes after its part's intervals", lives_are_in_order)
    proved require kept_order
    if not tx.skips_proof {
      proved require if meaning.is_in_order(before) { meaning.is_in_order(after) }
    }

    records_are_fixed = records.all_old_rows(before.records, _ => false)
    kept_records = tx.keeps_rule("a record is never changed", records_are_fixed)
    proved require kept_records

    changes_are_recorded = reports.all_changes(before.reports, (key, old_row, _) => {
      next = (key.0, before.records.count_under(key.0) + 1)
      old_row is none
        or (not before.records.has(next)
          and records.get(next) is some(stored)
          and record_in(stored).report_id == key.1)
    })

    kept_recorded = tx.keeps_rule("a change to a report leaves a record", changes_are_recorded)
    proved require kept_recorded

    records_are_true = records.all_changes(before.records, (key, _, new_row) => {
      stored = new_row else return true
      record = record_in(stored)
      (old_part, new_part) = record.part_ids(key.0)
      old_report = before.reports.get((old_part, record.report_id)) else return false
      new_report = reports.get((new_part, record.report_id))
      key.1 == before.records.count_under(key.0) + 1
        and stored.owner == old_report.owner
        and record.before == report_in(old_report).removal
        and record.after == new_report.map(row => report_in(row).removal)
        and (record.after != record.before or old_part != new_part)
        and record.author_id == tx.user_id
        and record.author_name == (before.names.get(tx.user_id) else "")
        and record.saved_at == tx.now
    })

    kept_true_records = tx.keeps_rule("a record says what really happened", records_are_true)
    proved require kept_true_records

    moves_are_whole = records.all_changes(before.records, (key, _, new_row) => {
      record = record_in(new_row else return true)
      if record.move is none { return true }
      (old_part, new_part) = record.part_ids(key.0)
      was = before.reports.get((old_part, record.report_id)) else return false
      moved = reports.get((new_part, record.report_id)) else return false
      not reports.has((old_part, record.report_id))
        and not before.reports.has((new_part, record.report_id))
        and report_in(moved).author_id == report_in(was).author_id
        and report_in(moved).corrector_id == tx.user_id
    })

    kept_moves = tx.keeps_rule("a report is moved whole", moves_are_whole)
    proved require kept_moves

    moves_are_paired = records.all_changes(before.records, (key, _, new_row) => {
      record = record_in(new_row else return true)
      (other_part, answer) = match record.move {
        none => return true
        some(:to(part_id)) => (part_id, Move.from(key.0))
        some(:from(part_id)) => (part_id, Move.to(key.0))
      }

      records.get((other_part, before.records.count_under(other_part) + 1)) is some(other)
        and record_in(other).report_id == record.report_id
        and record_in(other).move == answer
    })

    kept_pairs = tx.keeps_rule("a move leaves a record on both parts", moves_are_paired)
    proved require kept_pairs

    only_own_entries = in_service.all_old_rows(before.in_service, row => own_ship == row.owner)
      and in_service.all_new_values(before.in_service, row => row.owner, id => own_ship == id)
    kept_own_entries =
      tx.keeps_rule("only a ship's own engineers alter its entries", only_own_entries)
    proved require kept_own_entries

    takes_no_place = in_service.all_changes(before.in_service, (key, _, new_row) => {
      row = new_row else return true
      place = place_key(key.0, row.owner, entry_in(row).service.position)
      in_service.count_by(it => it.place, place)
        <= max(1, before.in_service.count_by(it => it.place, place))
    })

    tx.guard_rule("an entry doesn't join another in its place", takes_no_place)

    readings_are_possible = in_service.all_new_values(
      before.in_service,
      row => entry_in(row).service,
      service => service.flaw() is none and has_begun_somewhere(service.last_reading().day, tx.now),
    )
    kept_readings = tx.keeps_rule("a meter could really have read so", readings_are_possible)
    proved require kept_readings

    // An old screen is told from a current one by this count.
    revisions_rise = in_service.all_changes(before.in_service, (_, old_row, new_row) => {
      entry_in(new_row else return true).revision > entry_in(old_row else return true).revision
    })

    kept_revisions = tx.keeps_rule("an altered entry has a new revision", revisions_rise)
    proved require kept_revisions

    // A marked entry's life may be in the pool already, under another day or other hours.
    adds_no_report = reports.all_changes(before.reports, (_, old_row, _) => old_row is not none)
    ends_no_marked_entry = in_service.all_changes(before.in_service, (key, old_row, new_row) => {
      if new_row is not none { return true }
      ended = old_row else return true
      Service { position, fitted, .. } = entry_in(ended).service
      before.rows_at(key.0, ended.owner, position)
        .all(((_, row)) => { report_in(row).removal.removed_on <= fitted.day })
    })

    kept_one_life = tx.keeps_rule(
      "no report is added as a marked entry ends",
      adds_no_report or ends_no_marked_entry,
    )
    proved require kept_one_life

    only_own_intervals = publications.all_changes(before.publications, (_, _, publication) => {
      is_superintendent and publication?.publisher_id == tx.user_id
    })

    kept_publishers =
      tx.keeps_rule("only a superintendent publishes, in their own name", only_own_intervals)
    proved require kept_publishers

    history_is_fixed = publications.all_old_rows(before.publications, _ => false)
    kept_history = tx.keeps_rule("a published interval is never changed", history_is_fixed)
    proved require kept_history

    figures_are_true = publications.all_changes(before.publications, (key, _, publication) => {
      added = publication else return true
      added.result == replay(after.lives_of(key.0), added.interval)
    })

    kept_figures = tx.keeps_rule("an interval has its part's true figures", figures_are_true)
    proved require kept_figures

    takes_next_edition = publications.all_changes(before.publications, (key, _, _) => {
      key.1 == before.publications.count_under(key.0) + 1
    })

    kept_editions = tx.keeps_rule("an interval takes its part's next edition", takes_next_edition)
    proved require kept_editions

    names_are_true = publications.all_changes(before.publications, (key, _, publication) => {
      added = publication else return true
      details = parts.get(key.0)?.details else return false
      added.names_then == NamesThen {
        part: details.name,
        equipment: details.equipment,
        publisher: before.names.get(tx.user_id) else "",
      }
    })

    kept_names_then = tx.keeps_rule("an interval keeps the names of its day", names_are_true)
    proved require kept_names_then
  }

  // A release also tests these on the rows that it starts with.
  fn invariants(before: State, after: State, edit checks: saved_state.Checks) {
    State { postings, ships, parts, reports, records, in_service, publications, .. } = after

    ships_exist = postings.all_new_values(
      before.postings,
      posting => posting.ship_id(),
      ship_id => ship_id is none or (ship_id is some(id) and ships.has(id)),
    )
      and reports.all_new_values(before.reports, row => row.owner, id => ships.has(id))
      and records.all_new_values(before.records, row => row.owner, id => ships.has(id))
    kept_ships_exist = checks.keeps_rule("a row names only a ship that exists", ships_exist)
    proved require kept_ships_exist

    used_ships_stay = ships.all_changes(before.ships, (id, _, ship) => {
      ship is not none
        or (postings.count_by(it => it.ship, id) == 0
          and reports.count_by(it => it.ship, id) == 0
          and records.count_by(it => it.ship, id) == 0)
    })

    kept_used_ships = checks.keeps_rule("a ship that's in use isn't removed", used_ships_stay)
    proved require kept_used_ships

    parts_exist = reports.all_changes(
      before.reports,
      (key, old_row, _) => old_row is not none or parts.has(key.0),
    )
      and publications.all_changes(before.publications, (key, _, _) => parts.has(key.0))
      and records.all_changes(before.records, (key, _, _) => parts.has(key.0))
    kept_parts_exist = checks.keeps_rule("a row names only a part that exists", parts_exist)
    proved require kept_parts_exist

    used_parts_stay = parts.all_changes(before.parts, (id, _, part) => {
      part is not none
        or (reports.count_under(id) == 0
          and records.count_under(id) == 0
          and in_service.count_under(id) == 0
          and publications.count_under(id) == 0)
    })

    kept_used_parts = checks.keeps_rule("a part that's in use isn't removed", used_parts_stay)
    proved require kept_used_parts

    carriers_exist = parts.all_new_values(
      before.parts,
      part => part.details.ship_ids,
      ids => ids.all(id => ships.has(id)),
    )
    carriers_stay = ships.all_changes(before.ships, (id, _, ship) => {
      ship is not none or parts.count_by(it => it.ship, id) == 0
    })

    kept_carriers =
      checks.keeps_rule("a part lists only ships that exist", carriers_exist and carriers_stay)
    proved require kept_carriers

    entries_are_carried = in_service.all_changes(before.in_service, (key, old_row, new_row) => {
      row = new_row else return true
      old_row?.owner == row.owner
        or (parts.get(key.0) is some(part) and part.details.ship_ids.has(row.owner))
    })

    users_stay_listed = parts.all_changes(before.parts, (id, old_part, new_part) => {
      listed = (new_part else return true).details.ship_ids
      (old_part else return true).details.ship_ids.all(ship_id => {
        listed.has(ship_id) or in_service.count_by(it => it.carrier, (id, ship_id)) == 0
      })
    })

    kept_entries_carried = checks.keeps_rule(
      "a ship carries the parts that it has in service",
      entries_are_carried and users_stay_listed,
    )
    proved require kept_entries_carried
  }
}
