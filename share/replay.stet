// Replays the lives of a part as if each one had been changed at a fixed interval. The page runs
// this as the superintendent tries intervals, and the server runs it again when one is published.

// That's over 34 years without a stop, which is longer than a ship lasts.
pub const max_hours = 300_000

// A part can fail as it's first started, so a life may be 0 hours long.
pub type Hours = Int where 0 <= it <= max_hours, "Enter whole hours, from 0 to 300,000."
pub type Interval = Int where 1 <= it <= max_hours, "Enter whole hours, from 1 to 300,000."

pub type Condition = failed | sound

// How long a part had run when it came out, and the state that it was in.
pub data Life { hours: Hours, condition: Condition }

// What an interval would have meant for one life.
pub type Verdict =
  | prevented  // It would have been changed before it failed.
  | not_prevented  // It would have failed anyway.
  | reached  // It would have been changed at the interval, and was never seen to fail.
  | unknown  // It came out sound before the interval, so nobody knows if it would have lasted.

pub fn Life.verdict(self, interval: Interval) -> Verdict {
  claim (result is :prevented) == (@condition is :failed and @hours > interval)
  claim (result is :not_prevented) == (@condition is :failed and @hours <= interval)
  claim (result is :unknown) == (@condition is :sound and @hours < interval)

  match @condition {
    :failed => if @hours > interval { :prevented } else { :not_prevented }
    :sound => if @hours < interval { :unknown } else { :reached }
  }
}

// The hours that it's known to have run well, but wouldn't have been allowed to.
pub fn Life.hours_thrown_away(self, interval: Interval) -> Hours {
  claim result == if @hours > interval { @hours - interval } else { 0 }

  max(0, @hours - interval)
}

pub fn Life.hours_used(self, interval: Interval) -> Hours {
  claim result + @hours_thrown_away(interval) == @hours

  min(@hours, interval)
}

pub data Replay {
  prevented: Int = 0,
  not_prevented: Int = 0,
  reached: Int = 0,
  unknown: Int = 0,
  hours_used: Int = 0,
  hours_thrown_away: Int = 0,
}

pub fn Replay.count_of(self, verdict: Verdict) -> Int {
  match verdict {
    :prevented => @prevented
    :not_prevented => @not_prevented
    :reached => @reached
    :unknown => @unknown
  }
}

pub fn Replay.failures(self) -> Int { @prevented + @not_prevented }
pub fn Replay.lives(self) -> Int { @failures() + @reached + @unknown }
pub fn Replay.hours_run(self) -> Int { @hours_used + @hours_thrown_away }

pub fn replay(lives: [Life], interval: Interval) -> Replay {
  // These say each rule again, without the helpers above, so that a slip in one would show.
  claim result.prevented == lives.count(life => life.condition is :failed and life.hours > interval)
  claim result.unknown == lives.count(life => life.condition is :sound and life.hours < interval)
  claim result.reached == lives.count(life => life.condition is :sound and life.hours >= interval)
  claim result.hours_thrown_away
    == lives.sum(life => if life.hours > interval { life.hours - interval } else { 0 })

  // No breakdown, life or hour is made up or left out.
  claim result.prevented + result.not_prevented == lives.count(life => life.condition is :failed)
  claim result.prevented + result.not_prevented + result.reached + result.unknown == lives.size
  claim result.hours_used + result.hours_thrown_away == lives.sum(life => Int(life.hours))

  // Preventing a breakdown never looks free.
  claim result.hours_thrown_away >= result.prevented

  var total = Replay {}
  for life in lives {
    match life.verdict(interval) {
      :prevented => total.prevented += 1
      :not_prevented => total.not_prevented += 1
      :reached => total.reached += 1
      :unknown => total.unknown += 1
    }

    total.hours_used += life.hours_used(interval)
    total.hours_thrown_away += life.hours_thrown_away(interval)
  }

  total
}

// The screens read a replay through these helpers, so each is tied to the lives themselves.
pub proof fn totals_describe_the_lives(lives: [Life], interval: Interval, verdict: Verdict) {
  claim replay(lives, interval).lives() == lives.size
  claim replay(lives, interval).failures() == lives.count(life => life.condition is :failed)
  claim replay(lives, interval).hours_run() == lives.sum(life => Int(life.hours))
  claim replay(lives, interval).count_of(verdict)
    == lives.count(life => life.verdict(interval) == verdict)
}

// Waiting longer never seems to prevent more, to waste more, or to leave less in doubt.
pub proof fn waiting_is_a_trade(lives: [Life], shorter: Interval, longer: Interval) {
  require shorter <= longer
  claim replay(lives, longer).prevented <= replay(lives, shorter).prevented
  claim replay(lives, longer).hours_thrown_away <= replay(lives, shorter).hours_thrown_away
  claim replay(lives, longer).unknown >= replay(lives, shorter).unknown
}
