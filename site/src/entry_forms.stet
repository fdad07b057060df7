// The dialogs in which an engineer keeps one of their ship's entries.
import calls
import editing { Draft }
import locale
import widgets/toasts
import ../../share/service { advice_if_marked }
import ../../share/titles { part_title }
import ../../src/entries { Changeover, ListedEntry }
import ../../src/parts { Part }
import ./controls { Field, FormButtons, FormDialog, local_today }
import ./shared_fields { ConditionField, NoteField, WhichPartField }
import ./wording { entry_name, hours_text, reading_text }

// The day isn't filled in, since a part that's entered late would seem to be new.
pub view FitDialog(ship_id: Text, parts: List<Part>, on.close) {
  <FormDialog title="Enter a part in service" on.close={on.close()}>
    <form
      on.submit={
        await Server.entries.fit(ship_id, form)
        on.close()
      }
    >
      <WhichPartField name="part_id" parts={parts}/>
      <Field label="Position" name="position" placeholder="Optional, as in No. 2 pump"/>
      <div class="field-pair">
        <Field label="Date fitted" name="fitted.day" type="date" required/>
        <Field label="Hour meter then" name="fitted.meter" inputmode="numeric" required/>
      </div>
      <FormButtons submit="Save" on.cancel={on.close()}/>
    </form>
  </FormDialog>
}

pub view CorrectEntryDialog(listed: ListedEntry, on.close) {
  var draft = Draft.of(listed.entry)

  <FormDialog title="Correct this entry" class="entry-form" on.close={on.close()}>
    <p class="muted">{part_title(listed.part, listed.equipment)}</p>
    <form
      edits={edit @draft}
      key={listed.entry.id}
      on.submit={
        await Server.entries.correct(listed.entry.part_id, listed.entry.id, form)
        on.close()
      }
    >
      <Field label="Position" value={edit @draft.service.position} placeholder="Optional"/>
      <div class="field-pair">
        <Field label="Date fitted" type="date" value={edit @draft.service.fitted.day} required/>
        <Field
          label="Hour meter then"
          value={edit @draft.service.fitted.meter}
          inputmode="numeric"
          required
        />
      </div>
      if @draft.service.latest.is_on() {
        <div class="field-pair">
          <Field
            label="Date last read"
            type="date"
            value={edit @draft.service.latest.day}
            required
          />
          <Field
            label="Last reading"
            value={edit @draft.service.latest.meter}
            inputmode="numeric"
            required
          />
        </div>
      }
      <FormButtons submit="Save" on.cancel={on.close()}/>
    </form>
  </FormDialog>
}

pub view ChangeDialog(listed: ListedEntry, on.close) {
  live service = listed.entry.service
  live decision = calls.deciding_on(listed.entry)
  var today = local_today()
  var draft = Draft<Changeover>.blank().preset((edit new) => {
    if listed.marked_by is some(mark) {
      new.last.day.set(mark.removed_on)
      new.condition.set(mark.condition)

      // As text, since the sum may be more than a meter can read, which the field then says.
      editing.enter(edit new.last.meter, "{listed.entry.service.fitted.meter + mark.hours}")
    } else if @today is some(day) {
      new.last.day.set(day)
    }
  })

  <FormDialog title="Change this part" class="entry-form" on.close={on.close()}>
    <p class="muted">
      "{entry_name(listed)}. Fitted at {reading_text(@service.fitted)}."
      if @service.latest is some(latest) { " Last read {reading_text(latest)}." }
    </p>
    if listed.marked_by is some(mark) {
      <div class="alert warning marked-by">
        <p>
          "Your ship has already reported a removal here on {locale.date(mark.removed_on)} at {hours_text(mark.hours)}, as {mark.condition.name}. Saving that same removal adds no second life."
        </p>
        <p>{advice_if_marked}</p>
      </div>
    }
    <form
      edits={edit @draft}
      key={listed.entry.id}
      on.submit={
        is_new = await Server.entries.change(@decision.seen, form)
        toasts.show(receipt_text(is_new), kind: :success)
        on.close()
      }
    >
      <div class="field-pair">
        <Field
          label="Hour meter as it came out"
          value={edit @draft.last.meter}
          inputmode="numeric"
          required
        />
        <Field label="Date removed" type="date" value={edit @draft.last.day} required/>
      </div>
      if @draft.last.meter.value() is some(meter) and meter >= @service.fitted.meter {
        <p role="status">"It ran for {hours_text(meter - @service.fitted.meter)}."</p>
      }
      <ConditionField condition={edit @draft.condition}/>
      <NoteField note={edit @draft.note}/>
      <label>
        <input type="checkbox" checked={edit @draft.none_fitted}/>"No new one was fitted"
      </label>
      <FormButtons submit="Save the change" on.cancel={on.close()}/>
    </form>
  </FormDialog>
}

table receipt_text(is_new: Bool) -> Str {
  true  => "It's changed, and its life is in the pool."
  false => "It's changed. Your ship had already reported that removal, so that report stands."
}
