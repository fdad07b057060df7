pub fn failed_at(hours: Hours) -> Life { Life { hours, condition: :failed } }
pub fn sound_at(hours: Hours) -> Life { Life { hours, condition: :sound } }

test "a failure is prevented only if it came after the interval" {
  expect failed_at(3_999).verdict(4_000) is :not_prevented
  expect failed_at(4_000).verdict(4_000) is :not_prevented
  expect failed_at(4_001).verdict(4_000) is :prevented
  expect failed_at(0).verdict(1) is :not_prevented
}

test "a sound part is unknown only if it came out before the interval" {
  expect sound_at(3_999).verdict(4_000) is :unknown
  expect sound_at(4_000).verdict(4_000) is :reached
  expect sound_at(4_001).verdict(4_000) is :reached
}

test "a replay adds up lives in any order" {
  lives = [failed_at(5_200), sound_at(1_500), failed_at(2_900), sound_at(6_000), failed_at(4_100)]
  expected = Replay {
    prevented: 2,
    not_prevented: 1,
    reached: 1,
    unknown: 1,
    hours_used: 16_400,
    hours_thrown_away: 3_300,
  }

  expect replay(lives, 4_000) == expected and replay(lives.reversed(), 4_000) == expected
  expect (expected.failures(), expected.lives(), expected.hours_run()) == (3, 5, 19_700)
}

expect replay([], 4_000) == Replay {}

type ShortHours = Int where 0 <= it <= 12

// Runs a part one hour at a time, as an engine room would, until something takes it out.
fn run_hour_by_hour(life: Life, interval: Int, edit total: Replay) {
  var hour = 0
  loop {
    if hour == life.hours and life.condition is :failed {
      total.not_prevented += 1
      return
    }

    if hour == interval { break }
    if hour == life.hours {
      total.unknown += 1
      return
    }

    hour += 1
    total.hours_used += 1
  }

  if life.condition is :failed { total.prevented += 1 } else { total.reached += 1 }
  for _ in hour..life.hours { total.hours_thrown_away += 1 }
}

test "a replay matches running each part hour by hour" (drawn: List<(ShortHours, Condition)>) {
  interval = each(1..=13)
  lives = drawn.map(((hours, condition)) => Life { hours, condition })
  var expected = Replay {}
  for life in lives { run_hour_by_hour(life, interval, edit expected) }
  expect replay(lives, interval) == expected
}
