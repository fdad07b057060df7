// The gain and the cost of every interval as two curves, and a few intervals that are worth trying.
import ../../share/replay { Interval, Life, Replay, replay }
import ./scale { Scale }
import ./trade_off { candidates, sweep, Trial }
import ./wording { hours_text }

type Measure = prevented | cost

fn Measure.read_from(self, result: Replay) -> Int {
  if self is :prevented { result.prevented } else { result.hours_thrown_away }
}

// The top of a curve is every breakdown, or every hour.
fn Measure.most(self, result: Replay) -> Int {
  if self is :prevented { result.failures() } else { result.hours_run() }
}

pub view TradeOffPanel(lives: List<Life>, scale: Scale, interval: Interval, on.pick: Interval) {
  live trials = sweep(lives, scale)
  live worth_trying = candidates(@trials)
  live current = Trial { interval, result: replay(lives, interval) }

  <aside class="stack" aria-label="The trade-off">
    <h2>"The trade-off"</h2>
    for measure in Measure.all {
      <Curve measure={measure} trials={@trials} current={@current} scale={scale}/>
    }
    if not @worth_trying.is_empty() {
      <h3>"The longest round interval that prevents"</h3>
      <div class="candidates">
        for trial in @worth_trying {
          <Candidate
            trial={trial}
            is_chosen={trial.interval == interval}
            on.click={on.pick(trial.interval)}
          />
        }
      </div>
    }
    <small class="muted">
      "A replay says what would have happened to these lives. It isn't a forecast."
    </small>
  </aside>
}

view Candidate(trial: Trial, is_chosen: Bool, ...button) {
  <button class="plain" aria-label="Try {hours_text(trial.interval)}" aria-pressed={is_chosen} ...>
    <span>"{trial.result.prevented} of {trial.result.failures()}"</span>
    <strong>{hours_text(trial.interval)}</strong>
    <small>"{hours_text(trial.result.hours_thrown_away)} thrown away"</small>
  </button>
}

// The drawing is 100 by 100, and is stretched to fit.
view Curve(measure: Measure, trials: List<Trial>, current: Trial, scale: Scale) {
  live line = outline(measure, trials, scale)
  live title = if measure is :prevented { "Breakdowns prevented" } else { "Good hours thrown away" }
  live most = measure.most(current.result)

  <figure class="curve {measure.name}">
    <figcaption>
      {@title}
      <small>
        if measure is :prevented { "out of {@most}" } else { "out of {hours_text(@most)}" }
      </small>
    </figcaption>
    <div class="drawing">
      <svg
        viewBox="0 0 100 100"
        preserveAspectRatio="none"
        role="img"
        aria-label="{@title}, by interval"
      >
        <polygon points={@line}/>
      </svg>
      <span class="line" style.left="{scale.percent(current.interval)}%">
        <span class="dot" style.bottom="{height(measure, current.result)}%"></span>
      </span>
    </div>
    <small class="axis">
      <span>"0"</span><span>"Interval"</span><span>{hours_text(scale.end)}</span>
    </small>
  </figure>
}

fn height(measure: Measure, result: Replay) -> F64 {
  F64(measure.read_from(result)) * 100.0 / F64(max(1, measure.most(result)))
}

fn outline(measure: Measure, trials: [Trial], scale: Scale) -> Text {
  first = trials.first() else return ""
  points = trials.map(trial => point(scale.percent(trial.interval), height(measure, trial.result)))
  "{point(scale.percent(first.interval), 0.0)} {points.join(" ")} {point(100.0, 0.0)}"
}

fn point(across: F64, up: F64) -> Text { "{across.to_fixed(1)},{(100.0 - up).to_fixed(1)}" }
