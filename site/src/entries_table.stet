// What a ship has in service, in the order that it falls due.
import calls
import fields
import icons { Icon }
import locale
import extra/data_table { actions_column, column, DataTable }
import widgets/dialog
import ../../share/service { urgency }
import ../../share/titles { part_title }
import ../../src/entries { ListedEntry }
import ./wording { entry_name, hours_text, margin_text }

data EntryRow { part: Text, position: Text, listed: ListedEntry }

EntryRow is fields.Fields

fn EntryRow.new(listed: ListedEntry) -> EntryRow {
  EntryRow {
    part: part_title(listed.part, listed.equipment),
    position: listed.entry.service.position,
    listed,
  }
}

// None can be sorted by, so the rows stay in the order that the server sent them.
const columns = [
  column("part", "Part", sortable: false, filter: true, cell_class: "wrap", also_shows: [
    "position",
  ]),
  column("hours_run", "Hours run", has_data: false),
  column("margin", "Left or over", has_data: false),
  column("last_read", "Last read", has_data: false),
  column("status", "Status", has_data: false),
  actions_column("Actions", width: 176),
]

pub view EntriesTable(
  entries: List<ListedEntry>,
  may_alter: Bool,
  on.change: ListedEntry,
  on.correct: ListedEntry,
) {
  live rows = entries.map(listed => EntryRow(listed))
  live table = data_table.table(@rows, row => row.listed.entry.id, columns)

  <DataTable table={@table} label="Parts in service" class="entry-table">
    view cell(row, field) {
      service = row.listed.entry.service
      match field {
        "part" => <span class="two-lines">{row.part}<small>{row.position}</small></span>
        "hours_run" => "{hours_text(service.hours_run())}"
        "margin" => if row.listed.interval is some(interval) {
          <strong>{margin_text(service.hours_run(), interval)}</strong>
        } else {
          <span class="muted">"No fleet interval"</span>
        }
        "last_read" => "{locale.date(service.last_reading().day)}"
        "status" => <Badges listed={row.listed}/>
        "actions" => if may_alter {
          <EntryButtons
            listed={row.listed}
            on.change={on.change(row.listed)}
            on.correct={on.correct(row.listed)}
          />
        }
        else => "{@table.cell_text(row, field)}"
      }
    }
  </DataTable>
}

view Badges(listed: ListedEntry) {
  live due = listed.interval.map(interval => urgency(listed.entry.service.hours_run(), interval))

  if @due is some(:overdue) { <span class="badge danger">"Overdue"</span> }
  if @due is some(:due_soon) { <span class="badge warning">"Due soon"</span> }
  if listed.marked_by is not none { <span class="badge">"May have been changed"</span> }
}

view EntryButtons(listed: ListedEntry, on.change, on.correct) {
  live name = entry_name(listed)
  live decision = calls.deciding_on(listed.entry)

  action discard() {
    skip if running

    detail = "{@name}. Its hours won't be reported. If it has come out, use Change instead."
    if await dialog.confirm(
      "Discard this entry?",
      detail: detail,
      accept: "Discard",
      is_destructive: true,
    ) {
      await Server.entries.discard(@decision.seen)
    }
  }

  <span class="row-buttons">
    <button class="small" aria-label="Change {@name}" on.click={on.change()}>"Change"</button>
    <button
      class="ghost icon small"
      aria-label="Correct {@name}"
      data-tip="Correct"
      on.click={on.correct()}
    >
      <Icon name={icons.pencil}/>
    </button>
    <button
      class="ghost icon small"
      aria-label="Discard {@name}"
      data-tip="Discard"
      on.click={discard()}
    >
      <Icon name={icons.trash}/>
    </button>
  </span>
}
