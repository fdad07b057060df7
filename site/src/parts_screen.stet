// The first screen, which has every part.
import icons { Icon }
import locale
import ../../src/account
import ../../src/intervals { Standing }
import ../../src/ships
import ./layout { Shell }
import ./part_form { NewPartDialog }
import ./parts_table { PartsTable, status_of }

view PartsScreen() at "/" in Shell {
  live me = await Server.account.me()
  live listed_ships = await Server.ships.list()
  live standings = await Server.intervals.standings()
  live fleet = @listed_ships.map(listed => listed.ship)
  var is_adding = false

  <title>"Parts"</title>
  <header>
    <hgroup>
      <h1>"Parts"</h1>
      <p>"Open a part to replay its lives under any replacement interval."</p>
    </hgroup>
    if @me.is_superintendent and not @fleet.is_empty() {
      <button class="primary" on.click={@is_adding = true}>
        <Icon name={icons.plus}/>
        "List a part"
      </button>
    }
    if @me.ship_id is some(id) {
      <a class="button primary" href="/ships/{id}">"Report from my ship"</a>
    }
  </header>
  if @standings.is_empty() {
    <div class="empty">
      <h2>"No parts yet"</h2>
      <p>"The superintendent lists the parts that several ships share, such as pump seals."</p>
      if @me.is_superintendent and @fleet.is_empty() {
        <a class="button primary" href="/ships">"Add your ships first"</a>
      }
      <a href="/example">"See how a replay works"</a>
    </div>
  } else {
    <Totals standings={@standings}/>
    <PartsTable standings={@standings}/>
  }
  if @is_adding {
    <NewPartDialog fleet={@fleet} on.close={@is_adding = false}/>
  }
}

view Totals(standings: List<Standing>) {
  live decided = standings.count(standing => standing.in_force is not none)
  live to_review = standings.count(standing => status_of(standing) is :review)

  <dl class="stats">
    <div><dt>"Lives pooled"</dt><dd>{locale.number(standings.sum(it => it.lives))}</dd></div>
    <div>
      <dt>"Ended in a breakdown"</dt><dd>{locale.number(standings.sum(it => it.failures))}</dd>
    </div>
    <div><dt>"Parts with an interval"</dt><dd>"{@decided} of {standings.size}"</dd></div>
    <div><dt>"Due for review"</dt><dd class.warning={@to_review > 0}>"{@to_review}"</dd></div>
  </dl>
}
