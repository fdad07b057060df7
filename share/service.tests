import time

fn reading(day: Str, meter: Meter) -> Reading {
  Reading { day: time.Date.parse(day) else panic("that isn't a date"), meter }
}

fn read_on(day: Str, meter: Meter) -> Service {
  Service { fitted: reading("2026-03-01", 500), latest: reading(day, meter) }
}

test "a meter runs at most 24 hours for each day, counting the first and the last" {
  expect read_on("2026-09-01", 4_940).flaw() is none
  expect read_on("2026-09-01", 4_941).flaw() == some(Flaw.too_fast(185))
  expect read_on("2026-03-01", 524).flaw() is none
  expect read_on("2026-03-01", 525).flaw() == some(Flaw.too_fast(1))
}

test "a part has run from 0 to 300,000 hours, and isn't read before it's fitted" {
  expect read_on("2070-01-01", each(500, 300_500)).flaw() is none
  expect read_on("2070-01-01", 300_501).flaw() is some(:too_long)
  expect read_on("2026-09-01", 499).flaw() is some(:below_fitting)
  expect read_on("2026-02-28", 500).flaw() is some(:before_fitting)
}

test "a part is due soon from 90% of the interval up to exactly it" {
  expect [3_599, 3_600, 4_000, 4_001].map(hours => urgency(hours, 4_000))
    == [:not_due, :due_soon, :due_soon, :overdue]

  // 90% of 15 is 13.5.
  expect [13, 14].map(hours => urgency(hours, 15)) == [:not_due, :due_soon]
  expect [0, 1, 2].map(hours => urgency(hours, 1)) == [:not_due, :due_soon, :overdue]
}

test "a backlog has only the parts that are past the interval" {
  services = [4_501, 4_100, 4_099, 4_500].map(meter => read_on("2026-09-01", meter))
  expect backlog(services, 3_599) == Backlog { overdue: 3, hours_over: 804 }
  expect backlog(services, 4_001) == Backlog {}
}
