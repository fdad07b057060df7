// A replay of made-up lives, which anyone can try before their fleet has reported any.
import time
import ../../share/replay { Condition, Hours, Interval, Life, Verdict }
import ./layout { Brand, Layout }
import ./life_bars { Bar }
import ./wording { verdict_label }
import ./workbench { Landmark, Workbench }

const example_lives: List<(Text, Hours, Condition, Text)> = [
  ("Tern", 5_200, :failed, "2025-02-11"),
  ("Tern", 7_400, :sound, "2026-01-20"),
  ("Tern", 4_450, :failed, "2026-09-02"),
  ("Skua", 1_600, :sound, "2024-08-14"),
  ("Skua", 6_100, :failed, "2025-06-30"),
  ("Skua", 4_900, :failed, "2026-03-19"),
  ("Fulmar", 900, :failed, "2024-05-06"),
  ("Fulmar", 5_650, :sound, "2025-03-25"),
  ("Fulmar", 6_800, :failed, "2026-04-28"),
  ("Gannet", 3_100, :sound, "2024-10-09"),
  ("Gannet", 3_700, :failed, "2025-05-15"),
  ("Gannet", 5_450, :failed, "2026-02-07"),
]

const example_bars = example_lives.map(((ship, hours, condition, day)) => Bar {
  id: day,
  life: Life { hours, condition },
  ship,
  position: "",
  removed_on: time.Date.parse(day) else panic("each of those is a date"),
})

const landmarks: List<Landmark> = [Landmark { name: "Maker's", interval: 6_000 }]

table explanation(verdict: Verdict) -> Str {
  :prevented     => "It failed after the interval, so it would have been changed in time."
  :not_prevented => "It failed at or before the interval, so the breakdown would have come anyway."
  :reached       => "It was still sound at the interval, and was never seen to fail."
  :unknown       => "It came out sound before the interval. Nobody knows if it would have lasted."
}

view ExampleScreen() at "/example" in Layout {
  var interval: Interval = 4_000

  <title>"How a replay works"</title>
  <div class="shell">
    <header class="dark top-bar">
      <Brand/>
      <div class="row end"><a class="button ghost" href="/">"Go to your fleet"</a></div>
    </header>
    <main class="flow">
      <header>
        <hgroup>
          <h1>"How a replay works"</h1>
          <p>
            "Each bar is the life of one made-up pump seal. Drag the line to see what changing them sooner would have saved, and what it would have cost."
          </p>
        </hgroup>
      </header>
      <Workbench
        bars={example_bars}
        landmarks={landmarks}
        interval={@interval}
        on.pick={@interval = value}
      />
      <Counting/>
    </main>
  </div>
}

view Counting() {
  <section>
    <h2>"How each life is counted"</h2>
    <dl class="counting">
      for verdict in Verdict.all {
        <div class={verdict.name}>
          <dt>{verdict_label(verdict)}</dt>
          <dd>{explanation(verdict)}</dd>
        </div>
      }
      <div class="cost">
        <dt>"Good hours thrown away"</dt>
        <dd>"The hours that a part really ran past the interval, however its life ended."</dd>
      </div>
    </dl>
  </section>
}
