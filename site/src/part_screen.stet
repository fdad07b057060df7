// One part: its pooled lives, replayed under any interval, and what that would make overdue.
import widgets/tabs
import ../../share/replay { Interval, replay }
import ../../share/service { backlog }
import ../../src/account
import ../../src/entries
import ../../src/intervals { Proposal, Published, Standing }
import ../../src/records { ListedRecord }
import ../../src/reports { ListedReport }
import ../../src/ships
import ./by_ship_table { ByShipTable }
import ./layout { Shell }
import ./life_bars { Bar }
import ./part_header { PartHeader }
import ./publishing { History, InForceNotice, PublishDialog, renaming_remark }
import ./records_table { RecordsTable }
import ./report_form { NewReportDialog }
import ./reports_table { ReportsTable }
import ./service_bars { ServiceBars }
import ./wording { hours_text }
import ./workbench { Landmark, Workbench }

// The interval that's being tried is in the address, so a link shows a colleague the same replay.
view PartScreen(id: Text, edit hours: Interval? = none) at "/parts/{id}" in Shell {
  live me = await Server.account.me()
  live listed_ships = await Server.ships.list()
  live standing = await Server.intervals.standing(id)
  live history = await Server.intervals.history(id)
  live pool = await Server.reports.of_part(id)
  live records = await Server.records.of_part(id)
  live in_service = await Server.entries.of_part(id)
  live is_unused =
    @pool.is_empty() and @history.is_empty() and @records.is_empty() and @in_service.is_empty()
  live bars = @pool.map(bar_for)
  live landmarks = landmarks_for(@standing)
  live interval = @hours else first_interval(@landmarks, @bars)

  // This is fixed when the dialog opens, so that nobody else's change can swap the interval in it.
  var proposed: Interval? = none

  // So is this, so that a transfer can't swap the ship.
  var reporting_for: Text? = none

  <title>{@standing.part.details.name}</title>
  <PartHeader
    part={@standing.part}
    fleet={@listed_ships.map(listed => listed.ship)}
    may_edit={@me.is_superintendent}
    may_remove={@me.is_superintendent and @is_unused}
  />
  if @standing.in_force is some(in_force) { <InForceNotice in_force={in_force}/> }
  <Workbench bars={@bars} landmarks={@landmarks} interval={@interval} on.pick={@hours = value}>
    if @me.is_superintendent {
      <button class="primary end" on.click={@proposed = @interval}>
        "Publish {hours_text(@interval)}"
      </button>
    } else if @me.ship_id is some(ship_id) and @standing.part.details.ship_ids.has(ship_id) {
      <button class="primary end" on.click={@reporting_for = ship_id}>"Report a removal"</button>
    }
    view under_lives(scale) {
      if not @in_service.is_empty() {
        <ServiceBars entries={@in_service} lives_scale={scale} interval={@interval}/>
      }
    }
  </Workbench>
  <PartTabs pool={@pool} history={@history} records={@records} interval={@interval}/>
  if @reporting_for is some(ship_id) {
    <NewReportDialog ship_id={ship_id} part={@standing.part} on.close={@reporting_for = none}/>
  }
  if @proposed is some(chosen) {
    result = replay(@bars.map(bar => bar.life), chosen)
    overdue = backlog(@in_service.map(listed => listed.entry.service), chosen).overdue
    <PublishDialog
      proposal={Proposal {
        part_id: id,
        interval: chosen,
        result,
        overdue,
        earlier_editions: @history.size,
      }}
      current={@history.first()}
      on.close={@proposed = none}
    />
  }
}

table Tab | label: Str {
  reports | "Reports"
  by_ship | "By ship"
  history | "Published intervals"
  records | "Corrected or withdrawn"
}

view PartTabs(
  pool: List<ListedReport>,
  history: List<Published>,
  records: List<ListedRecord>,
  interval: Interval,
) {
  var selected = Tab.reports

  <div class="stack part-tabs">
    <tabs.Tabs
      id="part-tabs"
      aria-label="About this part"
      items={Tab.all}
      selected={@selected}
      on.select={@selected = value}
    >
      view label(tab) {
        if tab is :records { "{tab.label} ({records.size})" } else { {tab.label} }
      }
    </tabs.Tabs>
    <tabs.Panel id="part-tabs">
      match @selected {
        :reports => <ReportsTable reports={pool} scope={:one_part}/>
        :by_ship => <ByShipTable bars={pool.map(bar_for)} interval={interval}/>
        :history => <History history={history}/>
        :records => <RecordsTable records={records}/>
      }
    </tabs.Panel>
  </div>
}

fn bar_for(listed: ListedReport) -> Bar {
  claim result.life.hours == listed.report.removal.hours
  claim result.life.condition == listed.report.removal.condition
  claim result.ship == listed.ship

  removal = listed.report.removal
  Bar {
    id: listed.report.id,
    life: removal.life(),
    ship: listed.ship,
    position: removal.position,
    removed_on: removal.removed_on,
  }
}

fn landmarks_for(standing: Standing) -> List<Landmark> {
  var landmarks = List<Landmark>()
  if standing.in_force?.published is some(published) {
    remark = renaming_remark(published)
    landmarks.push(Landmark { name: "Fleet's", interval: published.interval, remark })
  }

  if standing.part.details.makers_interval is some(interval) {
    landmarks.push(Landmark { name: "Maker's", interval })
  }

  landmarks
}

// The replay opens at the first landmark, or else at the middle life.
fn first_interval(landmarks: [Landmark], bars: [Bar]) -> Interval {
  if landmarks.first() is some(landmark) { return landmark.interval }
  middle = bars.map(bar => bar.life.hours).sorted().get(bars.size / 2) else 1_000
  max(1, middle)
}
