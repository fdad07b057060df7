// The dialog in which an engineer reads any of their ship's meters, all for one day.
import widgets/toasts
import ../../share/removal { RemovalDate }
import ../../share/service { Meter }
import ../../src/entries { ListedEntry, NewReading }
import ./controls { Field, FormButtons, FormDialog, local_today }
import ./wording { entry_name, reading_text }

data TypedMeter { id: Text, meter: Meter? }

pub view ReadingsDialog(ship_id: Text, entries: List<ListedEntry>, on.close) {
  var today = local_today()

  // These are fixed when the dialog opens, so that nothing that has been typed is saved over a
  // shipmate's reading, or dropped with its row, without a word.
  var shown = by_name(entries)

  fn send(day: RemovalDate, rows: List<TypedMeter>) {
    by_id = Map.of(@shown, listed => (listed.entry.id, listed.entry))
    readings = rows.filter_map(row => {
      entry = by_id.get(row.id) else panic("each row is drawn from one of those")
      NewReading { entry, meter: try row.meter }
    })

    await Server.entries.read_meters(day, readings) catch refusal {
      if refusal.code == "changed_elsewhere" or refusal.kind is :not_found {
        @shown = by_name(await Server.entries.of_ship(ship_id))
      }

      fail refusal
    }

    toasts.show("Saved {readings.size.with_noun("reading", "readings")}.", kind: :success)
  }

  <FormDialog title="Read the hour meters" class="readings" on.close={on.close()}>
    // allow(unchecked-edit): the meters start blank, and each is sent with the entry that was shown.
    <form
      on.submit={
        await send(form)
        on.close()
      }
    >
      <Field label="Date read" name="day" type="date" value={@today} required/>
      <small class="muted">"Leave out any that you haven't read."</small>
      for i, listed in @shown key listed.entry.id {
        <div class="meter">
          <input type="hidden" name="rows[{i}].id" value={listed.entry.id}/>
          <label>
            <span>
              {entry_name(listed)}
              <small>"Last read {reading_text(listed.entry.service.last_reading())}"</small>
            </span>
            <input name="rows[{i}].meter" aria-label={entry_name(listed)} inputmode="numeric"/>
          </label>
        </div>
      }
      <FormButtons submit="Save readings" on.cancel={on.close()}/>
    </form>
  </FormDialog>
}

// The meters are in the same order each time, whichever is due first.
fn by_name(entries: [ListedEntry]) -> List<ListedEntry> { entries.sorted_by(entry_name) }
