// The dialogs in which an engineer reports a removal and corrects one.
import editing { Draft }
import widgets/toasts
import ../../share/removal { Removal }
import ../../share/replay { Condition }
import ../../src/parts { Part }
import ../../src/reports { Report }
import ./controls { Field, FormButtons, FormDialog, local_today }
import ./wording { dotted }

pub view NewReportDialog(ship_id: Text, part: Part, on.close) {
  var today = local_today()
  var draft = Draft<Removal>.blank().preset((edit new) => {
    if @today is some(day) { new.removed_on.set(day) }
  })

  <FormDialog title="New report" on.close={on.close()}>
    <p class="muted">{dotted([part.details.name, part.details.equipment])}</p>
    <form
      edits={edit @draft}
      key={part.id}
      on.submit={
        await Server.reports.add(ship_id, part.id, form)
        toasts.show("Your report is in the pool.", kind: :success)
        on.close()
      }
    >
      <RemovalFields removal={edit @draft}/>
      <FormButtons submit="Send report" on.cancel={on.close()}/>
    </form>
  </FormDialog>
}

pub view CorrectionDialog(report: Report, on.close) {
  var draft = Draft.of(report)

  <FormDialog title="Correct this report" on.close={on.close()}>
    <form
      edits={edit @draft}
      key={report.id}
      on.submit={
        await Server.reports.correct(report.part_id, report.id, form)
        on.close()
      }
    >
      <RemovalFields removal={edit @draft.removal}/>
      <FormButtons submit="Save" on.cancel={on.close()}/>
    </form>
  </FormDialog>
}

view RemovalFields(edit removal: Draft<Removal>) {
  <div class="field-pair">
    <Field
      label="Hours that this part ran"
      value={edit @removal.hours}
      inputmode="numeric"
      placeholder="Since it was fitted"
      required
    />
    <Field label="Date removed" type="date" value={edit @removal.removed_on} required/>
  </div>
  <ConditionField condition={edit @removal.condition}/>
  <Field label="Position" value={edit @removal.position} placeholder="Optional, as in No. 2 pump"/>
  <label>
    "What you found"
    <textarea value={edit @removal.note} placeholder="Optional"></textarea>
  </label>
}

// Neither condition is chosen at first, since a wrong default would skew the whole fleet's replay.
pub view ConditionField(edit condition: Draft<Condition>) {
  <fieldset>
    <legend>"How was it when it came out?"</legend>
    <label>
      <input type="radio" value="failed" checked={edit @condition}/>
      "It had failed"
    </label>
    <label>
      <input type="radio" value="sound" checked={edit @condition}/>
      "It was still sound"
    </label>
  </fieldset>
}
