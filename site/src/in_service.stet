// The section of a ship's screen that has its parts in service. Its engineers keep them from here.
import icons { Icon }
import ../../src/entries { ListedEntry }
import ../../src/parts { Part }
import ./entries_table { EntriesTable }
import ./entry_forms { FitDialog }
import ./readings_form { ReadingsDialog }

pub view InService(ship_id: Text, entries: List<ListedEntry>, carried: List<Part>, may_alter: Bool) {
  var is_fitting = false
  var is_reading = false

  <section class="in-service">
    <header>
      <h2>"In service"</h2>
      if may_alter and not carried.is_empty() {
        <button on.click={@is_fitting = true}><Icon name={icons.plus}/>"Enter a part"</button>
      }
      if may_alter and not entries.is_empty() {
        <button class="primary" on.click={@is_reading = true}>
          <Icon name={icons.gauge}/>"Read meters"
        </button>
      }
    </header>
    if entries.is_empty() {
      <p class="muted">"No parts have been entered as in service."</p>
    } else {
      <EntriesTable entries={entries}/>
    }
  </section>
  if @is_reading {
    <ReadingsDialog ship_id={ship_id} entries={entries} on.close={@is_reading = false}/>
  }
  if @is_fitting {
    <FitDialog ship_id={ship_id} parts={carried} on.close={@is_fitting = false}/>
  }
}
