// The replay for each ship by itself, which shows when the trouble is one ship's and not the
// part's.
import fields
import extra/data_table { column }
import ../../share/replay { Interval, Life, Replay, replay }
import ./life_bars { Bar }
import ./wording { hours_text }

data ShipRow { ship: Text, lives: Int, result: Replay }

ShipRow is fields.Fields

const columns = [
  column("ship", "Ship"),
  column("lives", "Lives"),
  column("result.prevented", "Prevented"),
  column("result.not_prevented", "Would still have failed", width: 200),
  column("result.reached", "Reached it sound"),
  column("result.unknown", "Unknown"),
  column("result.hours_thrown_away", "Thrown away"),
]

spec fn lives_on(bars: [Bar], ship: Str) -> List<Life> {
  bars.filter(bar => bar.ship == ship).map(bar => bar.life)
}

fn rows_for(bars: [Bar], interval: Interval) -> List<ShipRow> {
  // Each ship has one row, which replays all of its lives and no other ship's.
  claim every row in result {
    row.lives == lives_on(bars, row.ship).size
      and row.result == replay(lives_on(bars, row.ship), interval)
  }

  claim every bar in bars {
    any row in result { row.ship == bar.ship }
  }

  claim result.all_distinct(row => row.ship)

  var by_ship = Map<Text, List<Life>>()
  for done, bar in bars {
    invariant every ship: Text { (by_ship.get(ship) else []) == lives_on(bars[..done], ship) }

    by_ship.get_or_insert(bar.ship, []).push(bar.life)
  }

  by_ship.map((ship, lives) => ShipRow { ship, lives: lives.size, result: replay(lives, interval) })
}

pub view ByShipTable(bars: List<Bar>, interval: Interval) {
  live rows = rows_for(bars, interval)
  live table =
    data_table.table(@rows, row => row.ship, columns, default_sort: "ship", is_paged: false)

  <p class="muted">"Each ship's lives, replayed at {hours_text(interval)}."</p>
  <data_table.Table
    table={@table}
    label="By ship"
    empty="Nothing has been reported yet."
    class="ship-replays"
  >
    view cell(row, field) {
      match field {
        "result.hours_thrown_away" => "{hours_text(row.result.hours_thrown_away)}"
        else => "{@table.cell_text(row, field)}"
      }
    }
  </data_table.Table>
}
