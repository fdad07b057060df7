// The pieces that the forms share.
import locale
import time
import widgets/dialog
import ../../share/removal { RemovalDate }

// The day where this person is, which is none if their device's clock is far out.
pub fn local_today() -> RemovalDate? {
  RemovalDate.of(locale.local_date(Clock.now()) else time.date(Clock.now()))
}

// An input and its label. If what's typed is refused, Stet puts the reason after the label, inside
// the div.
pub view Field(label: Str, ...input) {<div><label>{label} <input .../></label></div>}

// A click outside doesn't close it, since that would be an easy way to lose what was typed.
pub view FormDialog(title: Str, on.close, children: view(), ...dialog.AlertDialog) {
  <dialog.AlertDialog aria-label={title} on.close={on.close()} ...>
    <h2>{title}</h2>
    children()
  </dialog.AlertDialog>
}

pub view FormButtons(submit: Str, on.cancel, is_disabled: Bool = false) {
  <footer>
    <button type="button" on.click={on.cancel()}>"Cancel"</button>
    <button class="primary" disabled={is_disabled}>{submit}</button>
  </footer>
}
