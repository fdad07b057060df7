// One ship's entries take generated steps beside a plain model of NOTES.md, which shares none of
// the server's code. That checks that a fair request is accepted, and saves just what was asked
// for.
import calls { Seen }
import server/scenarios { kill, start }
import ../share/removal { Removal }
import ../share/replay { Condition }
import ../share/service { Meter, Reading, Service }
import ./entries { Entry }
import ./fleet_fixture {
  changing, correcting_entry, day, Fleet, publish_seal, reading, reading_meters, set_up_fleet,
}
import ./intervals
import ./main { play }
import ./reports

// There are few values of each thing, so that ties are common. A meter counts in watches of 12
// hours, and a day allows two of them.
type Day = Int where 1 <= it <= 3
type Watches = Int where 0 <= it <= 4

// Pump 0 is no position.
table Position | text: Str     | pump: Int {
  empty        | ""            | 0
  invisible    | "\u{200e}"    | 0
  first        | "No. 1"       | 1
  first_again  | "no. 1 "      | 1
  first_spaced | "n\u{a0}o.1 " | 1
  second       | "No. 2"       | 2
}

data Look { day: Day, watches: Watches }
data Running { position: Position, fitted: Look, latest: Look? = none }
data Ended { position: Position, day: Day, watches: Watches, condition: Condition }

// A `u8` picks one of the entries or reports that there are.
type Step =
  | fit(Position, Look)
  | read(Day, List<(u8, Watches)>)
  | correct(u8, Running)
  | discard(u8)
  | change(u8, Look, Condition, Bool)
  | report(Ended)
  | withdraw(u8)
  | publish(Watches)
  | crash

type Steps = List<Step> where it.size <= 24

data Model { running: List<Running> = [], ended: List<Ended> = [], interval: Int? = none }

fn Running.last(self) -> Look { @latest else @fitted }
fn Running.watches(self) -> Int { @last().watches - @fitted.watches }

fn Running.is_possible(self) -> Bool {
  @fitted.day <= @last().day and 0 <= @watches() <= 2 * (@last().day - @fitted.day + 1)
}

fn Running.read_at(self, look: Look) -> Running? {
  next = Running { ..self, latest: look }
  since_last = Running { ..next, fitted: @last() }
  is_fair = since_last.is_possible() and next.is_possible()
  if is_fair { next } else { none }
}

fn Ended.marks(self, running: Running) -> Bool {
  @position.pump == running.position.pump and @day > running.fitted.day
}

// A form has one field for each entry.
fn Model.form(self, picks: [(u8, Watches)]) -> Map<Int, Watches> {
  var meters = Map<Int, Watches>()
  for (pick, watches) in picks { meters[Int(pick) % @running.size] = watches }
  meters
}

fn Model.has_subject(self, step: Step) -> Bool {
  match step {
    :read(_, _) | :correct(_, _) | :discard(_) | :change(_, _, _, _) => not @running.is_empty()
    :withdraw(_) => not @ended.is_empty()
    else => true
  }
}

// Returns none if the step is refused.
fn Model.after(self, step: Step) -> Model? {
  var next = copy self
  match step {
    :fit(position, fitted) => next.running.push(Running { position, fitted })
    :read(read_on, picks) => {
      if picks.is_empty() { return none }
      for at, watches in @form(picks) {
        next.running[at] = try @running[at].read_at(Look { day: read_on, watches })
      }
    }
    :correct(pick, running) => next.running[Int(pick) % @running.size] = running
    :discard(pick) => _ = next.running.remove(Int(pick) % @running.size)
    :change(pick, look, condition, none_fitted) => {
      worn = try next.running.remove(Int(pick) % @running.size).read_at(look)
      alike = @ended.filter(it => it.day == look.day and it.watches == worn.watches())
      if alike.first_where(it => it.position.pump == worn.position.pump) is some(twin) {
        if twin.condition != condition { return none }
      } else {
        if @ended.any(it => it.marks(worn)) { return none }
        if alike.any(it => it.position.pump == 0 or worn.position.pump == 0) { return none }
        next.ended.push(Ended {
          position: worn.position,
          day: look.day,
          watches: worn.watches(),
          condition,
        })
      }

      if not none_fitted {
        next.running.push(Running { position: worn.position, fitted: look })
      }
    }
    :report(ended) => next.ended.push(ended)
    :withdraw(pick) => _ = next.ended.remove(Int(pick) % @ended.size)
    :publish(watches) => next.interval = max(1, watches * 12)
    :crash => {}
  }

  is_sound = next.running.all(it => it.is_possible())
    and Set.of(next.running.map(it => it.position.pump)).size == next.running.size
    and Set.of(next.ended.map(it => (it.position.pump, it.day, it.watches))).size == next.ended.size
  if is_sound { next } else { none }
}

fn date_of(number: Day) -> Text { "2026-01-0{number}" }

fn Look.reading(self) -> Reading { reading(date_of(@day), @watches * 12) }

fn Running.service(self) -> Service {
  Service {
    position: @position.text,
    fitted: @fitted.reading(),
    latest: @latest.map(it => it.reading()),
  }
}

fn Ended.removal(self) -> Removal {
  Removal {
    hours: @watches * 12,
    condition: @condition,
    removed_on: day(date_of(@day)),
    position: @position.text,
  }
}

// Entries and reports come in the order that they were made, as the model's do.
fn picked(fleet: Fleet, pick: Int) -> Entry {
  seals = fleet.seals_in_service()
  copy seals[pick % seals.size].entry
}

fn take_step(fleet: Fleet, model: Model, step: Step) {
  match step {
    :fit(position, fitted) => fleet.fit_on_tern(position.text, fitted.reading())
    :read(read_on, picks) => {
      var meters = List<(Entry, Meter)>()
      for at, watches in model.form(picks) { meters.push((picked(fleet, at), watches * 12)) }
      fleet.ann.send(reading_meters(date_of(read_on), meters))
    }
    :correct(pick, running) =>
      _ = fleet.ann.send(correcting_entry(picked(fleet, pick), it => { it = running.service() }))
    :discard(pick) => fleet.ann.send(Server.entries.discard(Seen.of(picked(fleet, pick))))
    :change(pick, look, condition, none_fitted) => {
      call = changing(picked(fleet, pick), look.reading(), condition, none_fitted: none_fitted)
      is_new = fleet.ann.send(call)
      expect is_new == (fleet.pool().size > model.ended.size)
    }
    :report(ended) => fleet.report_from_tern(ended.removal())
    :withdraw(pick) => {
      report = copy fleet.pool()[Int(pick) % model.ended.size].report
      fleet.ann.send(Server.reports.withdraw(Seen.of(report)))
    }
    :publish(watches) => publish_seal(fleet, max(1, watches * 12))
    :crash => {
      kill()
      start([])
    }
  }
}

fn expect_same(fleet: Fleet, model: Model) {
  expect fleet.pool().map(it => it.report.removal) == model.ended.map(it => it.removal())
  expect fleet.seals_in_service().map(it => (it.entry.service, it.marked_by))
    == model.running.map(running => {
      marks = model.ended.filter(it => it.marks(running)).sorted_by(it => (it.day, it.watches))
      (running.service(), marks.first().map(it => it.removal()))
    })

  expect fleet.bo.send(Server.intervals.standing(fleet.seal)).overdue
    == model.running.count(it => model.interval is some(hours) and it.watches() * 12 > hours)
}

// Two seals are in service from the start, so that few steps are skipped for want of one.
fn follow_the_model(steps: [Step]) {
  fleet = set_up_fleet()
  fitted = Look { day: 1, watches: 0 }
  opening: List<Step> = [:fit(:first, fitted), :fit(:empty, fitted), :publish(1)]
  var model = Model {}
  for step in opening + steps {
    if not model.has_subject(step) { continue }
    if model.after(step) is some(next) {
      expect take_step(fleet, model, step) succeeds
      model = next
    } else {
      expect take_step(fleet, model, step) fails e and e.kind is :invalid
    }

    expect_same(fleet, model)
  }
}

test "the server agrees with a plain list of entries" (steps: Steps) with scenarios {
  set_time_limit(2m)
  play(() => follow_the_model(steps))
}

type Marks = List<Ended> where 1 <= it.size <= 4 and it[0].day > 1

// Steps of every kind seldom get this far. These try each day and meter on a seal that's marked.
test "a marked entry is changed only as the model allows" (
  marks: Marks,
  condition: Condition,
  none_fitted: Bool,
) with scenarios {
  set_time_limit(2m)
  var steps = marks.map(ended => Step.report(Ended { ..ended, position: :first_spaced }))
  for changed_on in 1..=3 {
    for watches in 0..=4 {
      steps.push(:change(0, Look { day: changed_on, watches }, condition, none_fitted))
    }
  }

  play(() => follow_the_model(steps))
}

// These try each day and meter, from the highest down, on a seal that may have stood idle.
test "an entry that has been read is read again or changed only as the model allows" (
  last: Look,
  is_changed: Bool,
) with scenarios {
  set_time_limit(2m)
  var steps = List<Step>()
  for read_on in 1..=3 {
    for watches in reverse 0..=4 {
      steps.push(:correct(0, Running {
        position: :first,
        fitted: Look { day: 1, watches: 0 },
        latest: last,
      }))

      steps.push(
        if is_changed {
          :change(0, Look { day: read_on, watches }, :failed, true)
        } else {
          :read(read_on, [(0, watches)])
        }
      )
    }
  }

  play(() => follow_the_model(steps))
}
