// The server takes generated steps beside a plain model of NOTES.md, which shares none of its code.
// That checks what no rule can: a fair request is accepted, and saves just what was asked for.
import calls { Seen }
import server/scenarios { kill, move_clock, start }
import ../share/fleet { PartDetails }
import ../share/removal { Removal }
import ../share/replay { Condition }
import ./fleet_fixture { correcting, day, Fleet, moving, publishing, seal_on, set_up_fleet }
import ./intervals
import ./main { play }
import ./parts
import ./people { deciding }
import ./reports
import ./records { ListedMove }

// There are few values of each thing, so that twins and ties are common.
type Ship = tern | skua
type Part = seal | liner
type Thousands = Int where 1 <= it <= 3

// Pump 0 is no position.
table Position | text: Str    | pump: Int {
  empty        | ""           | 0
  blank        | " "          | 0
  invisible    | "\u{200e}"   | 0
  first        | "No. 1"      | 1
  first_again  | "no. 1 "     | 1
  first_spaced | "N\u{a0}o.1" | 1
  second       | "No. 2"      | 2
}

data Entry { thousands: Thousands, condition: Condition, position: Position }

// Ann takes the steps of an engineer. A `u8` picks one of the reports that there are, and a move
// takes it to the other part, with or without a correction.
type Step =
  | report(Part, Entry)
  | paste(Part, Entry, Entry)
  | correct(u8, Entry)
  | move(u8, Entry?)
  | withdraw(u8)
  | publish(Part, Thousands)
  | change_ship
  | set_clock_back
  | crash

type Steps = List<Step> where it.size <= 24

// `id` stays with it through every change, and `is_new` says that its life was set since its part's
// last interval.
data Row { id: Int, ship: Ship, part: Part, entry: Entry, is_new: Bool = true }

// `after` is none for a withdrawal. A move is listed under each of its parts.
data Change { before: Row, after: Entry?, move: ListedMove? = none }

table title(part: Part) -> Str {
  :seal  => "Pump seal · Ballast pump"
  :liner => "Liner · Ballast pump"
}

fn other(part: Part) -> Part {
  if part is :seal { :liner } else { :seal }
}

data Model {
  aboard: Ship = :tern,
  reported: Int = 0,
  rows: List<Row> = [],
  changes: List<Change> = [],
  intervals: Map<Part, Int> = Map(),
}

fn Model.is_about(self, row: Row, part: Part, entry: Entry) -> Bool {
  (row.ship, row.part, row.entry.thousands, row.entry.position.pump)
    == (@aboard, part, entry.thousands, entry.position.pump)
}

fn Model.twin_of(self, part: Part, entry: Entry) -> Int? {
  @rows.find_where(row => @is_about(row, part, entry))
}

fn Model.add(edit self, part: Part, entry: Entry) {
  @reported += 1
  @rows.push(Row { id: @reported, ship: @aboard, part, entry })
}

// What the ship's reports that have been on this part say now, or said before any of these changes.
fn Model.versions(self, part: Part, changes: [Change]) -> List<Entry> {
  everything = @rows + @changes.map(it => it.before)
  (@rows + changes.map(it => it.before))
    .filter(
      row => row.ship == @aboard and everything.any(it => it.id == row.id and it.part == part)
    )
    .map(row => row.entry)
}

// An earlier version counts too, unless its correction kept its hours and didn't take it off that
// part. All have the same day.
fn Model.is_in_doubt(self, part: Part, entry: Entry) -> Bool {
  retracted = @changes.filter(it => {
    it.after?.thousands != it.before.entry.thousands
      or (it.before.part == part and it.move is some(:to(_)))
  })

  @versions(part, retracted).any(version => {
    version.thousands == entry.thousands
      and [version, entry].count(it => it.position.pump == 0) == 1
  })
}

type Outcome = added | already_there | passed_over | refused

// What becomes of each row of a paste. It's saved unless one is refused.
fn Model.outcomes(self, part: Part, entries: [Entry]) -> List<Outcome> {
  var trial = copy self, outcomes = List<Outcome>()
  for entry in entries {
    earlier = @versions(part, @changes).filter(it => {
      (it.thousands, it.position.pump) == (entry.thousands, entry.position.pump)
    })

    outcome: Outcome = match trial.twin_of(part, entry) {
      none if not earlier.is_empty() => :passed_over
      none => if trial.is_in_doubt(part, entry) { :refused } else { :added }
      some(at) if trial.rows[at].entry.condition == entry.condition => :already_there
      some(_) if earlier.any(it => it.condition == entry.condition) => :passed_over
      some(_) => :refused
    }

    if outcome is :added { trial.add(part, entry) }
    outcomes.push(outcome)
  }

  outcomes
}

// Returns whether the step is accepted.
fn Model.take_step(edit self, step: Step) -> Bool {
  match step {
    :report(part, entry) => {
      if @twin_of(part, entry) is not none { return false }
      @add(part, entry)
    }
    :paste(part, first, second) => {
      outcomes = @outcomes(part, [first, second])
      if outcomes.has(:refused) { return false }
      for i, entry in [first, second] {
        if outcomes[i] is :added { @add(part, entry) }
      }
    }
    :correct(pick, entry) => {
      at = Int(pick) % @rows.size
      row = copy @rows[at]
      if row.ship != @aboard or (@twin_of(row.part, entry) else at) != at { return false }
      if entry != row.entry { @changes.push(Change { before: row, after: entry }) }
      is_same_life =
        (row.entry.thousands, row.entry.condition) == (entry.thousands, entry.condition)
      @rows[at] = Row { ..row, entry, is_new: row.is_new or not is_same_life }
    }
    :move(pick, corrected) => {
      at = Int(pick) % @rows.size
      row = copy @rows[at]
      (part, entry) = (other(row.part), corrected else row.entry)
      if row.ship != @aboard or @twin_of(part, entry) is not none { return false }
      @changes.push(Change { before: row, after: entry, move: :to(title(part)) })
      @changes.push(Change {
        before: Row { ..row, part },
        after: entry,
        move: :from(title(row.part)),
      })

      @rows[at] = Row { ..row, part, entry, is_new: true }
    }
    :withdraw(pick) => {
      at = Int(pick) % @rows.size
      if @rows[at].ship != @aboard { return false }
      @changes.push(Change { before: @rows[at], after: none })
      @rows.remove(at)
    }
    :publish(part, thousands) => {
      @intervals[part] = thousands
      for edit row in @rows {
        if row.part == part { row.is_new = false }
      }
    }
    :change_ship => @aboard = if @aboard is :tern { :skua } else { :tern }
    :set_clock_back | :crash => {}
  }

  true
}

fn Entry.removal(self) -> Removal {
  Removal {
    hours: @thousands * 1_000,
    condition: @condition,
    removed_on: day("2027-02-10"),
    position: @position.text,
  }
}

data World { fleet: Fleet, liner: Text }

fn World.ship_id(self, ship: Ship) -> Text {
  if ship is :tern { @fleet.tern } else { @fleet.skua }
}

fn World.part_id(self, part: Part) -> Text {
  if part is :seal { @fleet.seal } else { @liner }
}

// A part's reports come in the order that they were made, as the model's do.
fn World.picked(self, model: Model, pick: u8) -> reports.Report {
  at = Int(pick) % model.rows.size
  part = model.rows[at].part
  pool = @fleet.bo.send(Server.reports.of_part(@part_id(part)))
  copy pool[model.rows[..at].count(row => row.part == part)].report
}

fn World.take_step(self, model: Model, step: Step) {
  (ann, ship_id) = (copy @fleet.ann, @ship_id(model.aboard))
  match step {
    :report(part, entry) => ann.send(Server.reports.add(ship_id, @part_id(part), entry.removal()))
    :paste(part, first, second) => {
      receipt = ann.send(Server.reports.add_many(ship_id, @part_id(part), [
        first.removal(), second.removal(),
      ]))
      outcomes = model.outcomes(part, [first, second])
      expect receipt == reports.Receipt {
        added: outcomes.count(it => it is :added),
        already_there: outcomes.count(it => it is :already_there),
        passed_over: outcomes.count(it => it is :passed_over),
      }
    }
    :correct(pick, entry) => _ = ann.send(correcting(@picked(model, pick), entry.removal()))
    :move(pick, corrected) => {
      report = @picked(model, pick)
      part_id = if report.part_id == @liner { @fleet.seal } else { @liner }
      _ = ann.send(moving(report, part_id, corrected.map(it => it.removal()) else report.removal))
    }
    :withdraw(pick) => ann.send(Server.reports.withdraw(Seen.of(@picked(model, pick))))
    :publish(part, thousands) =>
      @fleet.sam.send(publishing(@fleet.sam, @part_id(part), thousands * 1_000))
    :change_ship => {
      other_id = @ship_id(if model.aboard is :tern { :skua } else { :tern })
      @fleet.sam.send(deciding(@fleet.sam, "ann", :post(:aboard(other_id))))
    }
    :set_clock_back => move_clock(-5m)
    :crash => {
      kill()
      start([])
    }
  }
}

fn World.expect_same(self, model: Model, part: Part) {
  rows = model.rows.filter(row => row.part == part)
  pool = @fleet.bo.send(Server.reports.of_part(@part_id(part)))
  expect pool.map(it => (it.ship.lower_ascii(), it.report.removal))
    == rows.map(row => (Text(row.ship.name), row.entry.removal()))

  listed = @fleet.bo.send(Server.records.of_part(@part_id(part)))
  expect listed.map(it => (it.ship.lower_ascii(), it.before, it.after, it.move))
    == model.changes.filter(it => it.before.part == part).reversed().map(it => {
      (
        Text(it.before.ship.name),
        it.before.entry.removal(),
        it.after.map(entry => entry.removal()),
        it.move,
      )
    })

  in_force = @fleet.bo.send(Server.intervals.standing(@part_id(part))).in_force
  breakdowns = rows.filter(row => row.entry.condition is :failed)
  expect in_force.map(it => (Int(it.published.interval), it.result.prevented, it.missed_since))
    == model.intervals.get(part).map(
      thousands => (
        thousands * 1_000,
        Int(breakdowns.count(row => row.entry.thousands > thousands)),
        Int(breakdowns.count(row => row.is_new and row.entry.thousands <= thousands)),
      )
    )
}

fn expect_agreement(steps: [Step]) {
  play(() => {
    fleet = set_up_fleet()
    details = PartDetails { ..seal_on([fleet.tern, fleet.skua]), name: "Liner" }
    world = World { liner: fleet.sam.send(Server.parts.add(details)), fleet }
    var model = Model {}
    for step in steps {
      if model.rows.is_empty() and step is :correct(_, _) | :move(_, _) | :withdraw(_) { continue }
      before = copy model
      if model.take_step(step) {
        expect world.take_step(before, step) succeeds
      } else {
        expect world.take_step(before, step) fails e and e.kind is :invalid | :forbidden
      }

      for part in Part.all { world.expect_same(model, part) }
    }
  })
}

test "the server agrees with a plain list of reports" (steps: Steps) with scenarios {
  set_time_limit(2m)
  expect_agreement(steps)
}

// Few lists of steps paste a row after its report was changed, so this one always does.
test "it agrees when a sheet is pasted again after any change" (
  first: Entry,
  second: Entry,
  changes: List<(u8, Entry?)>,
  third: Entry,
) with scenarios {
  set_time_limit(2m)
  var steps: List<Step> = [:report(:seal, first), :report(:seal, second)]
  for (pick, after) in changes[..min(changes.size, 4)] {
    steps.push(if after is some(entry) { :correct(pick, entry) } else { :withdraw(pick) })
    steps.push(:paste(:seal, first, second))
    steps.push(:paste(:seal, second, third))
  }

  expect_agreement(steps)
}

test "it agrees when a sheet is pasted on either part after any move" (
  first: Entry,
  second: Entry,
  moves: List<(u8, Entry?)>,
  third: Entry,
) with scenarios {
  set_time_limit(2m)
  var steps: List<Step> = [:report(:seal, first), :report(:seal, second), :publish(:liner, 2)]
  for (pick, corrected) in moves[..min(moves.size, 3)] {
    steps.push(:move(pick, corrected))
    for part in Part.all { steps.push(:paste(part, first, third)) }
  }

  expect_agreement(steps)
}

type Amendment = correct(Entry) | move(Entry?) | withdraw
type Amendments = List<Amendment> where it.size <= 5

test "it agrees when all that a report has said is pasted on either part, whatever became of it" (
  first: Entry,
  amendments: Amendments,
  last: Entry,
) with scenarios {
  set_time_limit(2m)
  var steps: List<Step> = [:report(:seal, first)], said: List<Entry> = [first]
  for amendment in amendments {
    steps.push(match amendment {
      :correct(entry) => :correct(0, entry)
      :move(corrected) => :move(0, corrected)
      :withdraw => :withdraw(0)
    })

    if amendment is :correct(entry) | :move(some(entry)) { said.push(entry) }
  }

  for part in Part.all {
    for entry in said { steps.push(:paste(part, entry, entry)) }
    for entry in said {
      steps.push(:paste(part, Entry { ..entry, position: last.position }, last))
    }
  }

  expect_agreement(steps)
}
