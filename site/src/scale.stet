// The axis of running hours that the drawings share.
import ../../share/replay { Interval, max_hours }

type Positive = Int where it >= 1

// It runs from 0 to `end`, and has a label at every `tick`.
pub type Scale { pub readonly end: Positive, pub readonly tick: Positive }

const most_ticks = 6
const round_ticks = [10, 20, 50, 100, 200, 500, 1_000, 2_000, 5_000, 10_000, 20_000, 50_000]

// It ends after `longest`, so that an interval can be tried which no part has reached.
pub fn Scale.new(longest: Int) -> Scale {
  require 0 <= longest <= max_hours
  claim result.end > longest

  tick = round_ticks.first_where(size => longest < size * most_ticks) else 100_000
  Scale { end: (longest / tick + 1) * tick, tick }
}

pub fn Scale.ticks(self) -> List<Int> { List.filled_by(@end / @tick + 1, i => i * @tick) }

// How far a slider moves at a time.
pub fn Scale.step(self) -> Positive { max(1, @tick / 20) }

// How far along the axis these hours are, in percent. An interval beyond it is drawn at its end.
pub fn Scale.percent(self, hours: Int) -> F64 { F64(min(hours, @end)) * 100.0 / F64(@end) }

// The round interval that's nearest to this share of the axis, where 1 is its end.
pub fn Scale.interval_at(self, share: F64) -> Interval {
  steps = (share * F64(@end / @step())).round().to_int_clamped(1, @end / @step())
  (steps * @step()).clamp(1, max_hours)
}

expect Scale(7_400).ticks() == [0, 2_000, 4_000, 6_000, 8_000]
expect Scale(8_000).end == 10_000 and Scale(0).ticks() == [0, 10]
expect Scale(7_400).percent(2_000) == 25.0 and Scale(7_400).percent(9_000) == 100.0

expect [-1.0, 0.0, 0.507, 3.0].map(share => Scale(7_400).interval_at(share))
  == [100, 100, 4_100, 8_000]

expect Scale(max_hours).interval_at(1.0) == max_hours
