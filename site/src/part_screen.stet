// One part.
import ../../src/account
import ../../src/parts
import ../../src/ships
import ./layout { Shell }
import ./part_header { PartHeader }

view PartScreen(id: Text) at "/parts/{id}" in Shell {
  live me = await Server.account.me()
  live listed_ships = await Server.ships.list()
  live part = await Server.parts.one(id)
  live fleet = @listed_ships.map(listed => listed.ship)

  <title>{@part.details.name}</title>
  <PartHeader
    part={@part}
    fleet={@fleet}
    may_edit={@me.is_superintendent}
    may_remove={@me.is_superintendent}
  />
}
