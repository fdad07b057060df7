// One ship: what it has in service, the parts that it carries, and what it has reported. Its
// engineers report from here.
import icons { Icon }
import locale
import ../../share/titles { dotted }
import ../../src/entries
import ../../src/intervals { Standing }
import ../../src/parts { Part }
import ../../src/reports
import ../../src/ships
import ./in_service { InService }
import ./layout { Shell }
import ./paste_form { PasteDialog }
import ./report_form { NewReportDialog }
import ./reports_table { ReportsTable }
import ./wording { hours_text }

view ShipScreen(id: Text) at "/ships/{id}" in Shell {
  live listed = await Server.ships.one(id)
  live standings = await Server.intervals.standings()
  live ship_reports = await Server.reports.of_ship(id)
  live in_service = await Server.entries.of_ship(id)
  live carried = @standings.filter(standing => standing.part.details.ship_ids.has(id))
  var reporting: Part? = none
  var is_pasting = false

  <title>{@listed.ship.name}</title>
  <header>
    <hgroup>
      <h1>{@listed.ship.name}</h1>
      <p>
        if @listed.crew.is_empty() {
          "No engineers aboard"
        } else {
          "Aboard: {locale.list(@listed.crew)}"
        }
      </p>
    </hgroup>
    if @listed.is_mine and not @carried.is_empty() {
      <button on.click={@is_pasting = true}>
        <Icon name={icons.clipboard_paste}/>"Paste a history"
      </button>
    }
  </header>
  <InService
    ship_id={id}
    entries={@in_service}
    carried={@carried.map(standing => standing.part)}
    may_alter={@listed.is_mine}
  />
  <section>
    <h2>"Parts aboard"</h2>
    if @carried.is_empty() {
      <p class="empty">"The superintendent hasn't listed any parts for this ship."</p>
    }
    <ul class="list carried">
      for standing in @carried key standing.part.id {
        <CarriedPart
          standing={standing}
          may_report={@listed.is_mine}
          on.report={@reporting = standing.part}
        />
      }
    </ul>
  </section>
  <section>
    <h2>"Reports from this ship"</h2>
    <ReportsTable reports={@ship_reports} scope={:one_ship}/>
  </section>
  if @is_pasting {
    <PasteDialog
      ship_id={id}
      parts={@carried.map(standing => standing.part)}
      on.close={@is_pasting = false}
    />
  }
  if @reporting is some(part) {
    <NewReportDialog key={part.id} ship_id={id} part={part} on.close={@reporting = none}/>
  }
}

view CarriedPart(standing: Standing, may_report: Bool, on.report) {
  live details = standing.part.details

  <li>
    <div>
      <a href="/parts/{standing.part.id}">{@details.name}</a>
      <small>{dotted([@details.equipment, @details.part_number])}</small>
    </div>
    <span class="two-lines interval">
      if standing.in_force?.published is some(published) {
        <strong>"Change every {hours_text(published.interval)}"</strong>
        <small>"Published {locale.moment_date(published.published_at)}"</small>
      } else {
        <span class="muted">"No fleet interval yet"</span>
        if @details.makers_interval is some(hours) {
          <small>"The maker says {hours_text(hours)}"</small>
        }
      }
    </span>
    if may_report {
      <button aria-label="Report {@details.title()}" on.click={on.report()}>
        <Icon name={icons.plus}/>
        "Report"
      </button>
    }
  </li>
}
