// Where an interval is tried: its control, its figures, and the drawings that explain them.
import locale
import ../../share/replay { Interval, Replay, replay }
import ./life_bars { Bar, LifeBars }
import ./scale { Scale }
import ./trade_off_panel { TradeOffPanel }
import ./wording { hours_text }

// An interval that has a name, such as the maker's. `remark` follows its hours.
pub data Landmark { key name: Text, interval: Interval, remark: Text = "" }

// `children` goes at the end of the row of controls, and `under_lives` stays in sight of the
// slider. It's given the lives' scale, if there are any.
pub view Workbench(
  bars: List<Bar>,
  landmarks: List<Landmark>,
  interval: Interval,
  on.pick: Interval,
  under_lives: view(Scale?),
  children: view(),
) {
  live lives = bars.map(bar => bar.life)
  live longest = @lives.map(life => life.hours).max() else 0
  live scale = Scale(max(@longest, landmarks.map(landmark => landmark.interval).max() else 0))

  <div class="row controls">
    <IntervalField interval={interval} on.pick={on.pick(value)}/>
    for landmark in landmarks {
      <button
        class="small"
        aria-pressed={landmark.interval == interval}
        on.click={on.pick(landmark.interval)}
      >
        "{landmark.name} {hours_text(landmark.interval)}{landmark.remark}"
      </button>
    }
    children()
  </div>
  if bars.is_empty() {
    <div class="empty">
      <h2>"No lives to replay yet"</h2>
      <p>"Each time one of these comes out, its ship reports the hours, and a bar appears here."</p>
    </div>
    under_lives(none)
  } else {
    <Figures result={replay(@lives, interval)}/>
    <div class="drawings">
      <LifeBars bars={bars} scale={@scale} interval={interval} on.pick={on.pick(value)}>
        under_lives(@scale)
      </LifeBars>
      <TradeOffPanel lives={@lives} scale={@scale} interval={interval} on.pick={on.pick(value)}/>
    </div>
  }
}

// The replay follows each key. While the text isn't an interval, the replay stays at the last one
// that it was, such as the 4 of "4 500", so the field then says which that is.
view IntervalField(interval: Interval, on.pick: Interval) {
  var typed: Interval? = interval

  task follow_the_slider {
    restart on interval

    @typed = interval
  }

  <div class="interval-field">
    <label>
      "Try changing it every"
      <input
        aria-label="Interval in hours"
        inputmode="numeric"
        value={edit @typed}
        on.input={if @typed is some(hours) { on.pick(hours) }}
        on.blur={@typed = interval}
      />
      "hours"
    </label>
    <div role="status" class="warning">
      if @typed is none {
        "Showing {hours_text(interval)}. Enter whole hours, from 1 to 300,000."
      }
    </div>
  </div>
}

pub view Figures(result: Replay) {
  <dl class="stats figures">
    <div class="prevented">
      <dt>"Breakdowns prevented"</dt>
      <dd>"{result.prevented} of {result.failures()}"</dd>
      <dd>"Failed after the interval"</dd>
    </div>
    <div class="cost">
      <dt>"Good hours thrown away"</dt>
      <dd>{hours_text(result.hours_thrown_away)}</dd>
      <dd>"{share_thrown_away(result)} of all the hours run"</dd>
    </div>
    <div class="not_prevented">
      <dt>"Would still have failed"</dt>
      <dd>"{result.not_prevented}"</dd>
      <dd>"Failed at or before it"</dd>
    </div>
    <div class="unknown">
      <dt>"Unknown"</dt>
      <dd>"{result.unknown}"</dd>
      <dd>"Came out sound before it"</dd>
    </div>
  </dl>
}

fn share_thrown_away(result: Replay) -> Text {
  locale.percent(F64(result.hours_thrown_away) / F64(max(1, result.hours_run())))
}
