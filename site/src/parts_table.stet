// Every part, with its interval and how that fares against the lives that have been pooled.
import fields
import extra/data_table { column, DataTable }
import ../../share/replay { Replay, Verdict }
import ../../share/titles { dotted }
import ../../src/intervals { Standing }
import ./wording { hours_text }

// The most pressing is first.
pub table Status | label: Str       | tone: Literal {
  review         | "Due for review" | "warning"
  undecided      | "No interval"    | "primary"
  published      | "Published"      | "success"
  no_lives       | "No lives yet"   | ""
}

pub fn status_of(standing: Standing) -> Status {
  claim (result is :review) == (standing.in_force is some(in_force) and in_force.missed_since > 0)

  match standing.in_force {
    some(in_force) => if in_force.missed_since > 0 { :review } else { :published }
    none => if standing.lives > 0 { :undecided } else { :no_lives }
  }
}

data PartRow {
  id: Text,
  name: Text,
  detail: Text,
  lives: Int,
  failures: Int,
  interval: Int?,
  result: Replay?,
  overdue: Int,
  status: Status,
}

PartRow is fields.Fields

fn PartRow.new(standing: Standing) -> PartRow {
  details = standing.part.details
  PartRow {
    id: standing.part.id,
    name: details.name,
    detail: dotted([details.equipment, details.part_number]),
    lives: standing.lives,
    failures: standing.failures,
    interval: standing.in_force?.published.interval,
    result: standing.in_force?.result,
    overdue: standing.overdue,
    status: status_of(standing),
  }
}

const status_options =
  Status.all.map(status => data_table.FilterOption { value: status.name, label: status.label })

const columns = [
  column("name", "Part", cell_class: "wrap", also_shows: ["detail"]),
  column("lives", "Lives"),
  column("failures", "Breakdowns"),
  column("interval", "Fleet interval"),
  column("replay", "Replayed at it", has_data: false),
  column("overdue", "Overdue"),
  column("status", "Status", options: status_options, cell_class: "card-top"),
]

pub view PartsTable(standings: List<Standing>) {
  live rows = standings.map(standing => PartRow(standing))
  live table = data_table.table(@rows, row => row.id, columns, default_sort: "status")

  <DataTable table={@table} label="Parts">
    view cell(row, field) {
      match field {
        "name" => <span class="two-lines">
          <a class="row-link" href="/parts/{row.id}">{row.name}</a>
          <small>{row.detail}</small>
        </span>
        "interval" => if row.interval is some(hours) { <strong>{hours_text(hours)}</strong> }
        "replay" => if row.result is some(result) and result.lives() > 0 {
          <Shares result={result}/>
        }
        "overdue" => <span class="overdue" class.danger={row.overdue > 0}>
          "{@table.cell_text(row, field)}"
        </span>
        "status" => <span class="badge {row.status.tone}">{row.status.label}</span>
        else => "{@table.cell_text(row, field)}"
      }
    }
  </DataTable>
}

// One strip, in which each verdict has its share of the lives.
view Shares(result: Replay) {
  <span class="two-lines">
    <span class="shares" aria-hidden="true">
      for verdict in Verdict.all if result.count_of(verdict) > 0 {
        <span class={verdict.name} style.flex-grow="{result.count_of(verdict)}"></span>
      }
    </span>
    <small>
      "{result.prevented} of {result.failures()} prevented, {hours_text(result.hours_thrown_away)} thrown away"
    </small>
  </span>
}
