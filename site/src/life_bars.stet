// Every life as a bar, with the interval as a line that can be dragged across them.
import locale
import time
import ../../share/replay { Interval, Life, Verdict }
import ../../share/titles { dotted }
import ./scale { Scale }
import ./wording { condition_label, hours_text, verdict_label }

pub data Bar { key id: Text, life: Life, ship: Text, position: Text, removed_on: time.Date }

table Order | label: Str {
  hours     | "Hours"
  ship      | "Ship"
  date      | "Date"
}

// More bars than this are drawn thin, so that they all stay in view. A label then fits only where a
// ship's bars begin.
const most_labeled = 45
const most_roomy = 16

fn in_order(bars: [Bar], order: Order) -> List<Bar> {
  claim is_permutation(result, bars)  // Every life has just one bar, in any order.

  longest_first = bars.sorted_by(bar => -bar.life.hours)
  match order {
    :hours => longest_first
    :ship => longest_first.sorted_by(bar => bar.ship)
    :date => longest_first.sorted_by(bar => bar.removed_on)
  }
}

// `children` goes under the lives, and can line up with their axis by `--axis-margins`.
pub view LifeBars(
  bars: List<Bar>,
  scale: Scale,
  interval: Interval,
  on.pick: Interval,
  children: view(),
) {
  var order = Order.hours
  live shown = in_order(bars, @order)

  <div
    class="stack lives"
    class.roomy={bars.size <= most_roomy}
    class.dense={bars.size > most_labeled}
    class.by-ship={@order is :ship}
  >
    <div class="row">
      <h2>{bars.size.with_noun("life", "lives")}</h2>
      <div class="segmented end" role="group" aria-label="Order of the bars">
        for choice in Order.all {
          <button
            aria-label="Order by {choice.name}"
            aria-pressed={choice == @order}
            on.click={@order = choice}
          >
            {choice.label}
          </button>
        }
      </div>
    </div>
    <div class="chart">
      <input
        type="range"
        aria-label="Slide the interval"
        aria-valuetext={hours_text(interval)}
        min="0"
        max={scale.end}
        step={scale.step()}
        value={Int(interval)}
        on.input={on.pick(scale.interval_at(F64(value) / F64(scale.end)))}
      />
      <Plot bars={@shown} scale={scale} interval={interval} on.pick={on.pick(value)}/>
    </div>
    <Legend/>
    children()
  </div>
}

view Plot(bars: List<Bar>, scale: Scale, interval: Interval, on.pick: Interval) {
  var is_dragging = false

  <div
    class="plot"
    on.pointerdown={
      // A finger on the bars scrolls the page, and has the slider for the interval.
      @is_dragging = event.button == 0 and not event.touch
      if @is_dragging { on.pick(scale.interval_at(event.x / event.width)) }
    }
    on.pointermove={if @is_dragging { on.pick(scale.interval_at(event.x / event.width)) }}
    on.pointerup={@is_dragging = false}
    on.pointercancel={@is_dragging = false}
  >
    <Ticks scale={scale}/>
    <ol class="bars" aria-label="Lives, in running hours">
      for i, bar in bars {
        starts_ship = i == 0 or bars[i - 1].ship != bar.ship
        <BarRow bar={bar} scale={scale} interval={interval} starts_ship={starts_ship}/>
      }
    </ol>
    <div class="interval-line" style.left="{scale.percent(interval)}%"></div>
  </div>
}

// These go first in an element that's positioned, and is exactly as wide as the axis.
pub view Ticks(scale: Scale) {
  for tick in scale.ticks() {
    <div class="tick" style.left="{scale.percent(tick)}%" aria-hidden="true">
      <span>{locale.number(tick)}</span>
    </div>
  }
}

view BarRow(bar: Bar, scale: Scale, interval: Interval, starts_ship: Bool) {
  live life = bar.life
  live verdict = @life.verdict(interval)
  live facts = facts_about(bar)  // by itself, so that it isn't formatted again at each drag
  live description = "{@facts} {outcome_of(@life, interval)}"

  <li
    class={@verdict.name}
    class.starts-ship={starts_ship}
    aria-label={@description}
    data-tip={@description}
  >
    <span class="ship">{bar.ship}</span>
    <span class="used" style.width="{scale.percent(@life.hours_used(interval))}%"></span>
    if @life.hours_thrown_away(interval) > 0 {
      <span
        class="thrown-away"
        style.width="{scale.percent(@life.hours_thrown_away(interval))}%"
      ></span>
    }
    <span class="ending {@life.condition.name}"></span>
    if @verdict is :unknown {
      <span
        class="unseen"
        style.width="{scale.percent(min(interval, scale.end) - @life.hours)}%"
      ></span>
    }
    <span class="hours">{locale.number(@life.hours)}</span>
  </li>
}

fn facts_about(bar: Bar) -> Text {
  source = dotted([bar.ship, bar.position, locale.date(bar.removed_on)])
  "{source}. {condition_label(bar.life.condition)} at {hours_text(bar.life.hours)}."
}

fn outcome_of(life: Life, interval: Interval) -> Text {
  lost = life.hours_thrown_away(interval)
  cost = if lost > 0 { ", {hours_text(lost)} thrown away" } else { "" }
  "{verdict_label(life.verdict(interval))}{cost}."
}

view Legend() {
  <div class="legends">
    <ul class="legend">
      for verdict in Verdict.all {
        <li class={verdict.name}><span class="used"></span>{verdict_label(verdict)}</li>
      }
    </ul>
    <ul class="legend">
      <li><span class="thrown-away"></span>"Good hours thrown away"</li>
      <li><span class="ending failed"></span>{condition_label(:failed)}</li>
      <li><span class="ending sound"></span>{condition_label(:sound)}</li>
    </ul>
  </div>
}
