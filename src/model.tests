// The server takes generated steps beside a plain model of NOTES.md, which shares none of its code.
// That checks what no rule can: a fair request is accepted, and saves just what was asked for.
import calls { Seen }
import server/scenarios { kill, move_clock, start }
import ../share/fleet { PartDetails }
import ../share/removal { Removal }
import ../share/replay { Condition }
import ./fleet_fixture { correcting, day, Fleet, moving, publishing, seal_on, set_up_fleet }
import ./intervals
import ./main { play }
import ./parts
import ./people { deciding }
import ./reports
import ./records { ListedMove }

// There are few values of each thing, so that twins and ties are common.
type Ship = tern | skua
type Part = seal | liner
type Thousands = Int where 1 <= it <= 3

// Pump 0 is no position.
table Position | text: Str    | pump: Int {
  empty        | ""           | 0
  blank        | " "          | 0
  invisible    | "\u{200e}"   | 0
  first        | "No. 1"      | 1
  first_again  | "no. 1 "     | 1
  first_spaced | "N\u{a0}o.1" | 1
  second       | "No. 2"      | 2
}

// What a report says.
data Version { thousands: Thousands, condition: Condition, position: Position }

// Ann takes the steps of an engineer. A `u8` picks one of the reports that there are, and a move
// takes it to the other part, with or without a correction.
type Step =
  | report(Part, Version)
  | paste(Part, Version, Version)
  | correct(u8, Version)
  | move(u8, Version?)
  | withdraw(u8)
  | publish(Part, Thousands)
  | change_ship
  | set_clock_back
  | crash

type Steps = List<Step> where it.size <= 24

// `id` stays with it through every change, and `is_new` says that its life was set since its part's
// last interval.
data Row { id: Int, ship: Ship, part: Part, version: Version, is_new: Bool = true }

// `after` is none for a withdrawal. A move is listed under each of its parts.
data Record { before: Row, after: Version?, move: ListedMove? = none }

table title(part: Part) -> Str {
  :seal  => "Pump seal · Ballast pump"
  :liner => "Liner · Ballast pump"
}

fn other(part: Part) -> Part {
  if part is :seal { :liner } else { :seal }
}

data Model {
  aboard: Ship = :tern,
  reported: Int = 0,
  rows: List<Row> = [],
  records: List<Record> = [],
  intervals: Map<Part, Int> = Map(),
}

fn Model.is_about(self, row: Row, part: Part, version: Version) -> Bool {
  (row.ship, row.part, row.version.thousands, row.version.position.pump)
    == (@aboard, part, version.thousands, version.position.pump)
}

fn Model.twin_of(self, part: Part, version: Version) -> Int? {
  @rows.find_where(row => @is_about(row, part, version))
}

fn Model.add(edit self, part: Part, version: Version) {
  @reported += 1
  @rows.push(Row { id: @reported, ship: @aboard, part, version })
}

// What the ship's reports that have been on this part say now, or said before any of these records.
fn Model.versions(self, part: Part, records: [Record]) -> List<Version> {
  everything = @rows + @records.map(it => it.before)
  (@rows + records.map(it => it.before))
    .filter(
      row => row.ship == @aboard and everything.any(it => it.id == row.id and it.part == part)
    )
    .map(row => row.version)
}

// An earlier version counts too, unless its correction kept its hours and didn't take it off that
// part. All have the same day.
fn Model.is_in_doubt(self, part: Part, version: Version) -> Bool {
  retracted = @records.filter(it => {
    it.after?.thousands != it.before.version.thousands
      or (it.before.part == part and it.move is some(:to(_)))
  })

  @versions(part, retracted).any(earlier => {
    earlier.thousands == version.thousands
      and [earlier, version].count(it => it.position.pump == 0) == 1
  })
}

type Outcome = added | already_there | passed_over | refused

// What becomes of each row of a paste. It's saved unless one is refused.
fn Model.outcomes(self, part: Part, pasted: [Version]) -> List<Outcome> {
  var trial = copy self, outcomes = List<Outcome>()
  for version in pasted {
    earlier = @versions(part, @records).filter(it => {
      (it.thousands, it.position.pump) == (version.thousands, version.position.pump)
    })

    outcome: Outcome = match trial.twin_of(part, version) {
      none if not earlier.is_empty() => :passed_over
      none => if trial.is_in_doubt(part, version) { :refused } else { :added }
      some(at) if trial.rows[at].version.condition == version.condition => :already_there
      some(_) if earlier.any(it => it.condition == version.condition) => :passed_over
      some(_) => :refused
    }

    if outcome is :added { trial.add(part, version) }
    outcomes.push(outcome)
  }

  outcomes
}

// Returns whether the step is accepted.
fn Model.take_step(edit self, step: Step) -> Bool {
  match step {
    :report(part, version) => {
      if @twin_of(part, version) is not none { return false }
      @add(part, version)
    }
    :paste(part, first, second) => {
      outcomes = @outcomes(part, [first, second])
      if outcomes.has(:refused) { return false }
      for i, version in [first, second] {
        if outcomes[i] is :added { @add(part, version) }
      }
    }
    :correct(pick, version) => {
      at = Int(pick) % @rows.size
      row = copy @rows[at]
      if row.ship != @aboard or (@twin_of(row.part, version) else at) != at { return false }
      if version != row.version { @records.push(Record { before: row, after: version }) }
      is_same_life =
        (row.version.thousands, row.version.condition) == (version.thousands, version.condition)
      @rows[at] = Row { ..row, version, is_new: row.is_new or not is_same_life }
    }
    :move(pick, corrected) => {
      at = Int(pick) % @rows.size
      row = copy @rows[at]
      (part, version) = (other(row.part), corrected else row.version)
      if row.ship != @aboard or @twin_of(part, version) is not none { return false }
      @records.push(Record { before: row, after: version, move: :to(title(part)) })
      @records.push(Record {
        before: Row { ..row, part },
        after: version,
        move: :from(title(row.part)),
      })

      @rows[at] = Row { ..row, part, version, is_new: true }
    }
    :withdraw(pick) => {
      at = Int(pick) % @rows.size
      if @rows[at].ship != @aboard { return false }
      @records.push(Record { before: @rows[at], after: none })
      @rows.remove(at)
    }
    :publish(part, thousands) => {
      @intervals[part] = thousands
      for edit row in @rows {
        if row.part == part { row.is_new = false }
      }
    }
    :change_ship => @aboard = if @aboard is :tern { :skua } else { :tern }
    :set_clock_back | :crash => {}
  }

  true
}

fn Version.removal(self) -> Removal {
  Removal {
    hours: @thousands * 1_000,
    condition: @condition,
    removed_on: day("2027-02-10"),
    position: @position.text,
  }
}

data World { fleet: Fleet, liner: Text }

fn World.ship_id(self, ship: Ship) -> Text {
  if ship is :tern { @fleet.tern } else { @fleet.skua }
}

fn World.part_id(self, part: Part) -> Text {
  if part is :seal { @fleet.seal } else { @liner }
}

// A part's reports come in the order that they were made, as the model's do.
fn World.picked(self, model: Model, pick: u8) -> reports.Report {
  at = Int(pick) % model.rows.size
  part = model.rows[at].part
  pool = @fleet.bo.send(Server.reports.of_part(@part_id(part)))
  copy pool[model.rows[..at].count(row => row.part == part)].report
}

fn World.take_step(self, model: Model, step: Step) {
  (ann, ship_id) = (copy @fleet.ann, @ship_id(model.aboard))
  match step {
    :report(part, version) =>
      ann.send(Server.reports.add(ship_id, @part_id(part), version.removal()))
    :paste(part, first, second) => {
      receipt = ann.send(Server.reports.add_many(ship_id, @part_id(part), [
        first.removal(), second.removal(),
      ]))
      outcomes = model.outcomes(part, [first, second])
      expect receipt == reports.Receipt {
        added: outcomes.count(it => it is :added),
        already_there: outcomes.count(it => it is :already_there),
        passed_over: outcomes.count(it => it is :passed_over),
      }
    }
    :correct(pick, version) => _ = ann.send(correcting(@picked(model, pick), version.removal()))
    :move(pick, corrected) => {
      report = @picked(model, pick)
      part_id = if report.part_id == @liner { @fleet.seal } else { @liner }
      _ = ann.send(moving(report, part_id, corrected.map(it => it.removal()) else report.removal))
    }
    :withdraw(pick) => ann.send(Server.reports.withdraw(Seen.of(@picked(model, pick))))
    :publish(part, thousands) =>
      @fleet.sam.send(publishing(@fleet.sam, @part_id(part), thousands * 1_000))
    :change_ship => {
      other_id = @ship_id(if model.aboard is :tern { :skua } else { :tern })
      @fleet.sam.send(deciding(@fleet.sam, "ann", :post(:aboard(other_id))))
    }
    :set_clock_back => move_clock(-5m)
    :crash => {
      kill()
      start([])
    }
  }
}

fn World.expect_same(self, model: Model, part: Part) {
  rows = model.rows.filter(row => row.part == part)
  pool = @fleet.bo.send(Server.reports.of_part(@part_id(part)))
  expect pool.map(it => (it.ship.lower_ascii(), it.report.removal))
    == rows.map(row => (Text(row.ship.name), row.version.removal()))

  listed = @fleet.bo.send(Server.records.of_part(@part_id(part)))
  expect listed.map(it => (it.ship.lower_ascii(), it.before, it.after, it.move))
    == model.records.filter(it => it.before.part == part).reversed().map(it => {
      (
        Text(it.before.ship.name),
        it.before.version.removal(),
        it.after.map(version => version.removal()),
        it.move,
      )
    })

  in_force = @fleet.bo.send(Server.intervals.standing(@part_id(part))).in_force
  breakdowns = rows.filter(row => row.version.condition is :failed)
  expect in_force.map(it => (Int(it.published.interval), it.result.prevented, it.missed_since))
    == model.intervals.get(part).map(
      thousands => (
        thousands * 1_000,
        Int(breakdowns.count(row => row.version.thousands > thousands)),
        Int(breakdowns.count(row => row.is_new and row.version.thousands <= thousands)),
      )
    )
}

fn expect_agreement(steps: [Step]) {
  play(() => {
    fleet = set_up_fleet()
    details = PartDetails { ..seal_on([fleet.tern, fleet.skua]), name: "Liner" }
    world = World { liner: fleet.sam.send(Server.parts.add(details)), fleet }
    var model = Model {}
    for step in steps {
      if model.rows.is_empty() and step is :correct(_, _) | :move(_, _) | :withdraw(_) { continue }
      before = copy model
      if model.take_step(step) {
        expect world.take_step(before, step) succeeds
      } else {
        expect world.take_step(before, step) fails e and e.kind is :invalid | :forbidden
      }

      for part in Part.all { world.expect_same(model, part) }
    }
  })
}

test "the server agrees with a plain list of reports" (steps: Steps) with scenarios {
  set_time_limit(2m)
  expect_agreement(steps)
}

// Few lists of steps paste a row after its report was changed, so this one always does.
test "it agrees when a sheet is pasted again after any change" (
  first: Version,
  second: Version,
  changes: List<(u8, Version?)>,
  third: Version,
) with scenarios {
  set_time_limit(2m)
  var steps: List<Step> = [:report(:seal, first), :report(:seal, second)]
  for (pick, after) in changes[..min(changes.size, 4)] {
    steps.push(if after is some(version) { :correct(pick, version) } else { :withdraw(pick) })
    steps.push(:paste(:seal, first, second))
    steps.push(:paste(:seal, second, third))
  }

  expect_agreement(steps)
}

test "it agrees when a sheet is pasted on either part after any move" (
  first: Version,
  second: Version,
  moves: List<(u8, Version?)>,
  third: Version,
) with scenarios {
  set_time_limit(2m)
  var steps: List<Step> = [:report(:seal, first), :report(:seal, second), :publish(:liner, 2)]
  for (pick, corrected) in moves[..min(moves.size, 3)] {
    steps.push(:move(pick, corrected))
    for part in Part.all { steps.push(:paste(part, first, third)) }
  }

  expect_agreement(steps)
}

type Amendment = correct(Version) | move(Version?) | withdraw
type Amendments = List<Amendment> where it.size <= 5

test "it agrees when all that a report has said is pasted on either part, whatever became of it" (
  first: Version,
  amendments: Amendments,
  last: Version,
) with scenarios {
  set_time_limit(2m)
  var steps: List<Step> = [:report(:seal, first)], said: List<Version> = [first]
  for amendment in amendments {
    steps.push(match amendment {
      :correct(version) => :correct(0, version)
      :move(corrected) => :move(0, corrected)
      :withdraw => :withdraw(0)
    })

    if amendment is :correct(version) | :move(some(version)) { said.push(version) }
  }

  for part in Part.all {
    for version in said { steps.push(:paste(part, version, version)) }
    for version in said {
      steps.push(:paste(part, Version { ..version, position: last.position }, last))
    }
  }

  expect_agreement(steps)
}
