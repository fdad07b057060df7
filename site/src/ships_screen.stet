// The fleet's ships, and who is aboard each.
import calls
import editing { Draft }
import icons { Icon }
import locale
import widgets/dialog
import ../../src/account
import ../../src/ships { ListedShip, Ship }
import ./controls { Field, FormButtons, FormDialog }
import ./layout { Shell }

view ShipsScreen() at "/ships" in Shell {
  live me = await Server.account.me()
  live fleet = await Server.ships.list()
  var is_adding = false

  <title>"Ships"</title>
  <header>
    <h1>"Ships"</h1>
    if @me.is_superintendent {
      <button class="primary" on.click={@is_adding = true}>
        <Icon name={icons.plus}/>
        "Add a ship"
      </button>
    }
  </header>
  if @fleet.is_empty() {
    <div class="empty">
      <h2>"No ships yet"</h2>
      <p>"The superintendent lists the sister ships that pool their reports."</p>
    </div>
  }
  <ul class="ships" tabindex="-1">
    for listed in @fleet key listed.ship.id {
      <ShipCard listed={listed} may_change={@me.is_superintendent}/>
    }
  </ul>
  if @is_adding { <NewShipDialog on.close={@is_adding = false}/> }
}

view ShipCard(listed: ListedShip, may_change: Bool) {
  live ship = listed.ship
  live decision = calls.deciding_on(@ship)
  var is_renaming = false

  <li class="card stack">
    <div class="row">
      <h2><a href="/ships/{@ship.id}">{@ship.name}</a></h2>
      if listed.is_mine { <span class="badge primary">"Your ship"</span> }
    </div>
    <p class="counts">
      "Carries {listed.parts.with_noun("part", "parts")} · {listed.lives.with_noun("life", "lives")} reported"
    </p>
    <p class="crew muted">
      if listed.crew.is_empty() { "No engineers aboard" } else { {locale.list(listed.crew)} }
    </p>
    if may_change {
      <div class="row buttons">
        <button class="small" aria-label="Rename {@ship.name}" on.click={@is_renaming = true}>
          "Rename"
        </button>
        <button
          class="small"
          aria-label="Remove {@ship.name}"
          on.click={
            if await dialog.confirm(
              "Remove {@ship.name}?",
              accept: "Remove",
              is_destructive: true,
            ) {
              await Server.ships.remove(@decision.seen)
            }
          }
        >
          "Remove"
        </button>
      </div>
    }
    if @is_renaming {
      <RenameDialog ship={@ship} on.close={@is_renaming = false}/>
    }
  </li>
}

view NewShipDialog(on.close) {
  <FormDialog title="New ship" on.close={on.close()}>
    <form
      on.submit={
        _ = await Server.ships.add(form)
        on.close()
      }
    >
      <Field label="Ship's name" name="name" required autocomplete="off"/>
      <FormButtons submit="Add ship" on.cancel={on.close()}/>
    </form>
  </FormDialog>
}

view RenameDialog(ship: Ship, on.close) {
  var draft = Draft.of(ship.name)

  <FormDialog title="Rename this ship" on.close={on.close()}>
    <form
      edits={edit @draft}
      key={ship.id}
      on.submit={
        await Server.ships.rename(ship.id, form)
        on.close()
      }
    >
      <Field label="Ship's name" value={edit @draft} required/>
      <FormButtons submit="Save" on.cancel={on.close()}/>
    </form>
  </FormDialog>
}
