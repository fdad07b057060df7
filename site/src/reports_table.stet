// A table of reports, with buttons on those that this person may change.
import browser
import calls
import fields
import icons { Icon }
import locale
import time
import extra/data_table { actions_column, Column, column, DataTable }
import widgets/dialog
import ../../share/replay { Condition }
import ../../share/titles { part_title }
import ../../src/reports { ListedReport }
import ./report_form { CorrectionDialog }
import ./reports_sheet { reports_sheet }
import ./wording { condition_label, hours_text }

// What the reports in a table have in common, which therefore needs no column.
pub type Scope = one_ship | one_part

data ReportRow {
  id: Text,
  source: Text,
  position: Text,
  removed_on: time.Date,
  hours: Int,
  condition: Text,
  note: Text,
  author: Text,
  listed: ListedReport,
}

ReportRow is fields.Fields

fn ReportRow.new(listed: ListedReport, scope: Scope) -> ReportRow {
  removal = listed.report.removal
  ReportRow {
    id: listed.report.id,
    source: if scope is :one_part {
      listed.ship
    } else {
      part_title(listed.part, listed.equipment)
    },
    position: removal.position,
    removed_on: removal.removed_on,
    hours: removal.hours,
    condition: condition_label(removal.condition),
    note: removal.note,
    author: listed.author,
    listed,
  }
}

fn columns_for(scope: Scope) -> List<Column> {
  source = if scope is :one_part { "Ship" } else { "Part" }
  [
    column("source", source, filter: true, cell_class: "wrap", also_shows: ["position"]),
    column("removed_on", "Removed"),
    column("hours", "Ran for"),
    column("condition", "Condition", filter: true),
    column("note", "Found", sortable: false, cell_class: "wrap"),
    column("author", "Reported by"),
    actions_column("Actions", width: 96),
  ]
}

pub view ReportsTable(reports: List<ListedReport>, scope: Scope) {
  live rows = reports.map(listed => ReportRow(listed, scope))
  live columns = columns_for(scope)
  live table = data_table.table(@rows, row => row.id, @columns, default_sort: "-removed_on")

  // The dialog is kept out of its row, which a new report could push on to another page.
  var correcting: ListedReport? = none
  live still_listed = reports.first_where(listed => listed.report.id == @correcting?.report.id)

  // If its report leaves the list, the dialog stays open on the last version that was there. One
  // that closed by itself would lose what was typed, and seem to have saved.
  task remember_last_version {
    restart on @still_listed

    if @still_listed is some(listed) { @correcting = listed }
  }

  fn download() {
    sheet = reports_sheet(@table.matching_rows().map(row => row.listed))
    Files.download(File([sheet], "reports.csv"))
  }

  <DataTable table={@table} label="Reports" empty="Nothing has been reported yet." class="reports">
    view cell(row, field) {
      match field {
        "source" => <span class="two-lines">{row.source}<small>{row.position}</small></span>
        "removed_on" => "{locale.date(row.removed_on)}"
        "hours" => "{hours_text(row.hours)}"
        "condition" => <ConditionBadge condition={row.listed.report.removal.condition}/>
        "author" => <Authors listed={row.listed}/>
        "actions" => if row.listed.may_change {
          <ReportButtons listed={row.listed} on.correct={@correcting = row.listed}/>
        }
        else => "{@table.cell_text(row, field)}"
      }
    }
    view buttons() {
      <button disabled={reports.is_empty()} on.click={download()}>
        <Icon name={icons.download}/>
        "Download"
      </button>
    }
  </DataTable>
  if @correcting is some(last_seen) {
    <CorrectionDialog
      key={last_seen.report.id}
      listed={@still_listed else last_seen}
      on.close={@correcting = none}
    />
  }
}

view ConditionBadge(condition: Condition) {
  <span class="badge" class.danger={condition is :failed}>{condition_label(condition)}</span>
}

view Authors(listed: ListedReport) {
  <span class="two-lines">
    {listed.author}
    if listed.corrector is some(name) { <small>"Corrected by {name}"</small> }
  </span>
}

view ReportButtons(listed: ListedReport, on.correct) {
  live removal = listed.report.removal
  live subject = "{hours_text(@removal.hours)} on {locale.date(@removal.removed_on)}"
  live decision = calls.deciding_on(listed.report)

  action withdraw() {
    skip if running

    detail = "{listed.part}, {@subject}. It will no longer count in any replay."
    if await dialog.confirm(
      "Withdraw this report?",
      detail: detail,
      accept: "Withdraw",
      is_destructive: true,
    ) {
      await Server.reports.withdraw(@decision.seen)
    }
  }

  <span class="row-buttons">
    <button
      class="ghost icon small"
      aria-label="Correct {@subject}"
      data-tip="Correct"
      on.click={on.correct()}
    >
      <Icon name={icons.pencil}/>
    </button>
    <button
      class="ghost icon small"
      aria-label="Withdraw {@subject}"
      data-tip="Withdraw"
      on.click={withdraw()}
    >
      <Icon name={icons.trash}/>
    </button>
  </span>
}
