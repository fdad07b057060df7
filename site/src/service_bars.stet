// The parts that are still running, as bars against the interval that's being tried. They're drawn
// on the lives' scale and never stretch it, since that would move the slider's stops.
import icons { Icon }
import locale
import ../../share/replay { Interval }
import ../../share/service { backlog, urgency }
import ../../share/titles { dotted }
import ../../src/entries { ListedEntry }
import ./life_bars { Ticks }
import ./scale { Scale }
import ./wording { hours_text, margin_text }

pub view ServiceBars(entries: List<ListedEntry>, lives_scale: Scale?, interval: Interval) {
  live shown = entries.sorted_by(listed => -listed.entry.service.hours_run())
  live longest = @shown.first()?.entry.service.hours_run() else 0
  live scale = lives_scale else Scale(max(@longest, interval))
  live late = backlog(entries.map(listed => listed.entry.service), interval)

  <section class="service-bars">
    <h2>"{locale.number(entries.size)} in service"</h2>
    <p class="backlog">
      "At {hours_text(interval)}, "
      if @late.overdue == 0 {
        "none would be overdue."
      } else {
        <strong>"{locale.number(@late.overdue)} would be overdue"</strong>
        ", by {hours_text(@late.hours_over)} in all."
      }
    </p>
    <ol aria-label="Parts in service, in running hours">
      for listed in @shown key listed.entry.id {
        <ServiceBar listed={listed} scale={@scale} interval={interval}/>
      }
    </ol>
    <div class="axis"><Ticks scale={@scale}/></div>
    <p class="muted">
      <small>
        "The line is the interval. These are still running, so they count in no replay."
        if @longest > @scale.end { " A bar with a torn end runs past the axis." }
      </small>
    </p>
  </section>
}

view ServiceBar(listed: ListedEntry, scale: Scale, interval: Interval) {
  live service = listed.entry.service
  live hours = @service.hours_run()
  live drawn = min(@hours, scale.end)
  live last_read = locale.date(@service.last_reading().day)

  <li class.overdue={urgency(@hours, interval) is :overdue}>
    <span class="place">
      <span>{dotted([listed.ship, @service.position])}</span>
      if listed.marked_by is not none { <span class="badge">"May have been changed"</span> }
    </span>
    <span class="track" aria-hidden="true" data-tip="Last read {@last_read}">
      <span class="within" style.width="{scale.percent(min(@drawn, interval))}%"></span>
      <span class="beyond" style.width="{scale.percent(max(0, @drawn - interval))}%"></span>
      if @drawn < @hours {
        <span class="cut"><Icon name={icons.chevrons_right}/></span>
      }
      <span class="limit" style.left="{scale.percent(interval)}%"></span>
    </span>
    <span class="run">"{hours_text(@hours)} run, {margin_text(@hours, interval)}"</span>
  </li>
}
