// One part: its pooled lives, replayed under any interval.
import ../../share/replay { Interval }
import ../../src/account
import ../../src/parts
import ../../src/reports { ListedReport }
import ../../src/ships
import ./layout { Shell }
import ./life_bars { Bar }
import ./part_header { PartHeader }
import ./reports_table { ReportsTable }
import ./workbench { Landmark, Workbench }

// The interval that's being tried is in the address, so a link shows a colleague the same replay.
view PartScreen(id: Text, edit hours: Interval? = none) at "/parts/{id}" in Shell {
  live me = await Server.account.me()
  live listed_ships = await Server.ships.list()
  live part = await Server.parts.one(id)
  live pool = await Server.reports.of_part(id)
  live fleet = @listed_ships.map(listed => listed.ship)
  live bars = @pool.map(bar_for)
  live landmarks = landmarks_for(@part.details.makers_interval)
  live interval = @hours else first_interval(@landmarks, @bars)

  <title>{@part.details.name}</title>
  <PartHeader
    part={@part}
    fleet={@fleet}
    may_edit={@me.is_superintendent}
    may_remove={@me.is_superintendent and @pool.is_empty()}
  />
  <Workbench bars={@bars} landmarks={@landmarks} interval={@interval} on.pick={@hours = value}/>
  <section>
    <h2>"Reports"</h2>
    <ReportsTable reports={@pool} scope={:one_part}/>
  </section>
}

fn bar_for(listed: ListedReport) -> Bar {
  removal = listed.report.removal
  Bar {
    id: listed.report.id,
    life: removal.life(),
    ship: listed.ship,
    position: removal.position,
    removed_on: removal.removed_on,
  }
}

fn landmarks_for(makers: Interval?) -> List<Landmark> {
  var landmarks = List<Landmark>()
  if makers is some(interval) { landmarks.push(Landmark { name: "Maker's", interval }) }
  landmarks
}

// The replay opens at the first landmark, or else at the middle life.
fn first_interval(landmarks: [Landmark], bars: [Bar]) -> Interval {
  if landmarks.first() is some(landmark) { return landmark.interval }
  middle = bars.map(bar => bar.life.hours).sorted().get(bars.size / 2) else 1_000
  max(1, middle)
}
