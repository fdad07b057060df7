// The fleet's ships.
import ../../src/account
import ../../src/ships
import ./layout { Shell }

view ShipsScreen() at "/" in Shell {
  live me = await Server.account.me()
  live fleet = await Server.ships.list()

  <title>"Ships"</title>
  <header>
    <h1>"Ships"</h1>
    if @me.is_superintendent { <NewShipForm/> }
  </header>
  if @fleet.is_empty() { <div class="empty"><h2>"No ships yet"</h2></div> }
  <ul class="ships">
    for ship in @fleet {
      <li class="card"><h2>{ship.name}</h2></li>
    }
  </ul>
}

view NewShipForm() {
  <form
    class="row"
    on.submit={
      _ = await Server.ships.add(form)
      form.reset()
    }
  >
    <div><input name="name" aria-label="Ship's name" placeholder="Ship's name" required/></div>
    <button class="primary">"Add ship"</button>
  </form>
}
