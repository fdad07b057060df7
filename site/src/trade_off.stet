// What every interval would gain and cost, so that the superintendent can see where to look.
import ../../share/replay { Interval, Life, max_hours, Replay, replay }
import ./scale { Scale }

pub data Trial { key interval: Interval, result: Replay }

// A replay at each stop of the slider, from the shortest interval to the longest.
pub fn sweep(lives: [Life], scale: Scale) -> List<Trial> {
  claim every trial in result { trial.result == replay(lives, trial.interval) }

  var trials = List<Trial>()
  for stop in 1..=scale.end / scale.step() {
    interval = Interval.of(stop * scale.step()) else break
    trials.push(Trial { interval, result: replay(lives, interval) })
  }

  trials
}

// The longest intervals that prevent all of the breakdowns, three quarters of them, and half.
pub fn candidates(trials: [Trial]) -> List<Trial> {
  // A suggestion has the figures that were worked out for it, and prevents at least half.
  claim every trial in result { trials.has(trial) }
  claim every trial in result {
    trial.result.prevented > 0 and trial.result.prevented >= trial.result.not_prevented
  }

  var found = List<Trial>()
  for quarters in [4, 3, 2] {
    longest = trials.last_where(trial => prevents_at_least(trial.result, quarters)) else continue
    if not found.has(longest) { found.push(longest) }
  }

  found
}

fn prevents_at_least(result: Replay, quarters: Int) -> Bool {
  result.prevented > 0 and result.prevented * 4 >= result.failures() * quarters
}
