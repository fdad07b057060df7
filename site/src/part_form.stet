// The dialogs in which the superintendent lists a part and edits one.
import editing { Draft }
import router
import ../../share/fleet { PartDetails }
import ../../src/parts { Part }
import ../../src/ships { Ship }
import ./controls { Field, FormButtons, FormDialog }

pub view NewPartDialog(fleet: List<Ship>, on.close) {
  var draft = Draft<PartDetails>.blank()

  <FormDialog title="New part" on.close={on.close()}>
    <form
      edits={edit @draft}
      key={1}
      on.submit={
        id = await Server.parts.add(form)
        router.push("/parts/{id}")
      }
    >
      <PartFields part={edit @draft} fleet={fleet}/>
      <FormButtons submit="Save part" on.cancel={on.close()}/>
    </form>
  </FormDialog>
}

pub view EditPartDialog(part: Part, fleet: List<Ship>, on.close) {
  var draft = Draft.of(part.details)

  <FormDialog title="Edit this part" on.close={on.close()}>
    <form
      edits={edit @draft}
      key={part.id}
      on.submit={
        await Server.parts.update(part.id, form)
        on.close()
      }
    >
      <PartFields part={edit @draft} fleet={fleet}/>
      <p class="muted">"If you untick a ship, the lives that it has reported stay in the pool."</p>
      <FormButtons submit="Save part" on.cancel={on.close()}/>
    </form>
  </FormDialog>
}

view PartFields(edit part: Draft<PartDetails>, fleet: List<Ship>) {
  <Field label="Part" value={edit @part.name} placeholder="Mechanical seal" required/>
  <Field label="Equipment" value={edit @part.equipment} placeholder="Sea water cooling pump"/>
  <div class="field-pair">
    <Field label="Part number" value={edit @part.part_number} placeholder="Optional"/>
    <Field
      label="Maker's interval, in hours"
      value={edit @part.makers_interval}
      inputmode="numeric"
      placeholder="Optional"
    />
  </div>
  <fieldset class="choices">
    <legend>"Ships that carry it"</legend>
    for ship in fleet {
      <label>
        <input type="checkbox" value={ship.id} checked={edit @part.ship_ids}/>{ship.name}
      </label>
    }
  </fieldset>
}
