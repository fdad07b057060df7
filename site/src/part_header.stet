// The top of a part's screen, which says what the part is and lets the superintendent change that.
import calls
import icons { Icon }
import locale
import router
import widgets/dialog
import ../../share/titles { dotted }
import ../../src/parts { Part }
import ../../src/ships { Ship }
import ./part_form { EditPartDialog }

pub view PartHeader(part: Part, fleet: List<Ship>, may_edit: Bool, may_remove: Bool) {
  live decision = calls.deciding_on(part)
  var is_editing = false

  action remove() {
    skip if running

    if await dialog.confirm("Remove {part.details.name}?", accept: "Remove", is_destructive: true) {
      await Server.parts.remove(@decision.seen)
      router.push("/")
    }
  }

  <header>
    <hgroup>
      <h1>{part.details.name}</h1>
      <p>{summary(part, fleet)}</p>
    </hgroup>
    if may_remove {
      <button class="ghost" on.click={remove()}>"Remove part"</button>
    }
    if may_edit {
      <button class="ghost" on.click={@is_editing = true}>
        <Icon name={icons.pencil}/>
        "Edit part"
      </button>
    }
  </header>
  if @is_editing {
    <EditPartDialog part={part} fleet={fleet} on.close={@is_editing = false}/>
  }
}

fn summary(part: Part, fleet: [Ship]) -> Text {
  carriers = fleet.filter(ship => part.details.ship_ids.has(ship.id)).map(ship => Text(ship.name))
  is_on_all = carriers.size == fleet.size and fleet.size > 2
  carried = if is_on_all { "On all {fleet.size} ships" } else { "On {locale.list(carriers)}" }
  dotted([part.details.equipment, part.details.part_number, carried])
}
