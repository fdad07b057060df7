// The section of a ship's screen that has its parts in service. Its engineers keep them from here.
import icons { Icon }
import ../../src/entries { ListedEntry }
import ../../src/parts { Part }
import ./entries_table { EntriesTable }
import ./entry_forms { ChangeDialog, CorrectEntryDialog, FitDialog }
import ./readings_form { ReadingsDialog }

pub view InService(
  ship_id: Text,
  entries: List<ListedEntry>,
  carried: List<Part>,
  may_alter: Bool,
) {
  var is_fitting = false
  var is_reading = false
  var changing: ListedEntry? = none
  var correcting: ListedEntry? = none

  <section class="in-service">
    <header>
      <h2>"In service"</h2>
      if may_alter and not carried.is_empty() {
        <button on.click={@is_fitting = true}><Icon name={icons.plus}/>"Enter a part"</button>
      }
      if may_alter and not entries.is_empty() {
        <button class="primary" on.click={@is_reading = true}>
          <Icon name={icons.gauge}/>"Read meters"
        </button>
      }
    </header>
    if entries.is_empty() {
      <p class="muted">"No parts have been entered as in service."</p>
    } else {
      <EntriesTable
        entries={entries}
        may_alter={may_alter}
        on.change={@changing = value}
        on.correct={@correcting = value}
      />
    }
  </section>
  if @changing is some(opened) {
    <ChangeDialog
      key={opened.entry.id}
      listed={latest_of(opened, entries)}
      on.close={@changing = none}
    />
  }
  if @correcting is some(opened) {
    <CorrectEntryDialog
      key={opened.entry.id}
      listed={latest_of(opened, entries)}
      on.close={@correcting = none}
    />
  }
  if @is_reading {
    <ReadingsDialog ship_id={ship_id} entries={entries} on.close={@is_reading = false}/>
  }
  if @is_fitting {
    <FitDialog ship_id={ship_id} parts={carried} on.close={@is_fitting = false}/>
  }
}

// A dialog stays open if its entry goes, since one that closed by itself would seem to have saved.
fn latest_of(opened: ListedEntry, entries: [ListedEntry]) -> ListedEntry {
  entries.first_where(listed => listed.entry.id == opened.entry.id) else opened
}
