// The dialogs in which an engineer keeps one of their ship's entries.
import ../../src/entries
import ../../src/parts { Part }
import ./controls { Field, FormButtons, FormDialog }
import ./wording { dotted }

// The day isn't filled in, since a part that's entered late would seem to be new.
pub view FitDialog(ship_id: Text, parts: List<Part>, on.close) {
  <FormDialog title="Enter a part in service" on.close={on.close()}>
    <form
      on.submit={
        await Server.entries.fit(ship_id, form)
        on.close()
      }
    >
      <label>
        "Which part"
        <select name="part_id" required>
          <option value="">"Choose one"</option>
          for part in parts {
            <option value={part.id}>{dotted([part.details.name, part.details.equipment])}</option>
          }
        </select>
      </label>
      <Field label="Position" name="position" placeholder="Optional, as in No. 2 pump"/>
      <div class="field-pair">
        <Field label="Date fitted" name="fitted.day" type="date" required/>
        <Field label="Hour meter then" name="fitted.meter" inputmode="numeric" required/>
      </div>
      <FormButtons submit="Save" on.cancel={on.close()}/>
    </form>
  </FormDialog>
}
