// The dialogs in which an engineer reports a removal and corrects one.
import editing { Draft }
import widgets/toasts
import ../../share/removal { Removal }
import ../../share/titles { part_title }
import ../../src/intervals
import ../../src/parts { Part }
import ../../src/reports { ListedReport }
import ./controls { Field, FormButtons, FormDialog, local_today }
import ./shared_fields { ConditionField, NoteField }

pub view NewReportDialog(ship_id: Text, part: Part, on.close) {
  var today = local_today()
  var draft = Draft<Removal>.blank().preset((edit new) => {
    if @today is some(day) { new.removed_on.set(day) }
  })

  <FormDialog title="New report" on.close={on.close()}>
    <p class="muted">{part.details.title()}</p>
    <form
      edits={edit @draft}
      key={part.id}
      on.submit={
        await Server.reports.add(ship_id, part.id, form)
        toasts.show("Your report is in the pool.", kind: :success)
        on.close()
      }
    >
      <RemovalFields removal={edit @draft}/>
      <FormButtons submit="Send report" on.cancel={on.close()}/>
    </form>
  </FormDialog>
}

pub view CorrectionDialog(listed: ListedReport, on.close) {
  var draft = Draft.of(listed.report)

  <FormDialog title="Correct this report" on.close={on.close()}>
    <form
      edits={edit @draft}
      key={listed.report.id}
      on.submit={
        await Server.reports.correct(listed.report.part_id, listed.report.id, form)
        on.close()
      }
    >
      <PartField listed={listed} part_id={edit @draft.part_id}/>
      <RemovalFields removal={edit @draft.removal}/>
      <FormButtons submit="Save" on.cancel={on.close()}/>
    </form>
  </FormDialog>
}

// The report's own part is always offered, even if its ship no longer carries that.
view PartField(listed: ListedReport, edit part_id: Draft<Text>) {
  live standings = Server.intervals.standings()
  live others = (@standings else []).map(standing => standing.part).filter(part => {
    part.id != listed.report.part_id and part.details.ship_ids.has(listed.ship_id)
  })

  <div>
    <label>
      "Part"
      <select value={edit @part_id}>
        <option value={listed.report.part_id}>{part_title(listed.part, listed.equipment)}</option>
        for part in @others {
          <option value={part.id}>{part.details.title()}</option>
        }
      </select>
    </label>
    if @standings.failure is not none {
      <small class="muted">"The ship's other parts couldn't be loaded."</small>
    }
  </div>
}

view RemovalFields(edit removal: Draft<Removal>) {
  <div class="field-pair">
    <Field
      label="Hours that this part ran"
      value={edit @removal.hours}
      inputmode="numeric"
      placeholder="Since it was fitted"
      autofocus
      required
    />
    <Field label="Date removed" type="date" value={edit @removal.removed_on} required/>
  </div>
  <ConditionField condition={edit @removal.condition}/>
  <Field label="Position" value={edit @removal.position} placeholder="Optional, as in No. 2 pump"/>
  <NoteField note={edit @removal.note}/>
}
