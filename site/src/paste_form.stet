// The dialog in which an engineer brings in a part's history from the ship's own records.
import calls
import widgets/toasts
import ../../share/removal { Removal, Removals }
import ../../src/parts { Part }
import ./controls { FormButtons, FormDialog }
import ./pasted_rows { Pasted, read_pasted }
import ./shared_fields { WhichPartField }
import ./wording { hours_text }
import ../../src/reports { Receipt }

const example = "2025-04-17, 4100, failed, No. 1 pump, Face cracked\n2026-02-03, 5650, sound"
const most_problems_shown = 5

pub view PasteDialog(ship_id: Text, parts: List<Part>, on.close) {
  var text = ""
  live pasted = read_pasted(@text)

  fn send(part_id: Text) {
    removals = Removals.of(@pasted.removals) else fail calls.invalid("Paste at least one row.")
    receipt = await Server.reports.add_many(ship_id, part_id, removals)
    toasts.show(receipt_text(receipt), kind: :success)
  }

  <FormDialog title="Paste a part's history" class="paste" on.close={on.close()}>
    <form
      on.submit={
        await send(form)
        on.close()
      }
    >
      <WhichPartField name="part_id" parts={parts}/>
      <label>
        "Rows from your spreadsheet"
        <textarea
          aria-label="Rows"
          value={edit @text}
          placeholder={example}
          wrap="off"
          spellcheck="false"
        ></textarea>
        <small>
          "The date, the hours run, and “failed” or “sound”. A position and a note may follow."
        </small>
      </label>
      <Preview pasted={@pasted}/>
      <FormButtons
        submit="Add to the pool"
        is_disabled={not @pasted.problems.is_empty()}
        on.cancel={on.close()}
      />
    </form>
  </FormDialog>
}

view Preview(pasted: Pasted) {
  <div role="status" class="preview">
    for i, problem in pasted.problems if i < most_problems_shown key i {
      <p class="danger">{problem}</p>
    }
    if pasted.problems.size > most_problems_shown {
      <p class="danger">"And {pasted.problems.size - most_problems_shown} more."</p>
    }
    if pasted.problems.is_empty() and not pasted.removals.is_empty() {
      <p class="alert">{summary(pasted.removals)}</p>
    }
  </div>
}

// The range shows a column of the engine's own hours, or a slipped digit, before it's sent.
fn summary(removals: [Removal]) -> Text {
  failed = removals.count(removal => removal.condition is :failed)
  hours = removals.map(removal => removal.hours)
  range = "from {hours_text(hours.min() else 0)} to {hours_text(hours.max() else 0)}"
  "{removals.size.with_noun("life", "lives")}, {range}: {failed} failed and {removals.size - failed} still sound."
}

fn receipt_text(receipt: Receipt) -> Text {
  var text = "Added {receipt.added.with_noun("life", "lives")} to the pool."
  if receipt.already_there > 0 {
    text += " {receipt.already_there.with_noun("was", "were")} already there."
  }

  if receipt.passed_over > 0 {
    text += " {receipt.passed_over.with_noun("was", "were")} passed over as corrected or withdrawn."
  }

  text
}
