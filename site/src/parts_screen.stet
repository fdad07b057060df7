// The first screen, which has every part.
import icons { Icon }
import ../../src/account
import ../../src/parts
import ../../src/ships
import ./layout { Shell }
import ./part_form { NewPartDialog }

view PartsScreen() at "/" in Shell {
  live me = await Server.account.me()
  live listed_ships = await Server.ships.list()
  live all_parts = await Server.parts.list()
  live fleet = @listed_ships.map(listed => listed.ship)
  var is_adding = false

  <title>"Parts"</title>
  <header>
    <hgroup>
      <h1>"Parts"</h1>
      <p>"Open a part to replay its lives under any replacement interval."</p>
    </hgroup>
    if @me.is_superintendent and not @fleet.is_empty() {
      <button class="primary" on.click={@is_adding = true}>
        <Icon name={icons.plus}/>
        "List a part"
      </button>
    }
  </header>
  if @all_parts.is_empty() {
    <div class="empty">
      <h2>"No parts yet"</h2>
      <p>"The superintendent lists the parts that several ships share, such as pump seals."</p>
      if @me.is_superintendent and @fleet.is_empty() {
        <a class="button primary" href="/ships">"Add your ships first"</a>
      }
    </div>
  }
  <ul class="list">
    for part in @all_parts {
      <li><a href="/parts/{part.id}">{part.details.name}</a></li>
    }
  </ul>
  if @is_adding {
    <NewPartDialog fleet={@fleet} on.close={@is_adding = false}/>
  }
}
