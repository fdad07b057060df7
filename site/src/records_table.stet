// A part's corrections, moves and withdrawals, each with all that the report said and what was
// changed.
import fields
import locale
import extra/data_table { column, DataTable }
import extra/prose_diff { Paragraph, Span }
import ../../share/removal { Removal }
import ../../src/records { ListedRecord }
import ./wording { condition_label, hours_text }

// One thing that a report said. The two are equal unless a correction changed it.
data Fact { before: Text, after: Text }

fn Fact.new(listed: ListedRecord, put_in_words: fn(Removal) -> Text) -> Fact {
  Fact { before: put_in_words(listed.before), after: put_in_words(listed.after else listed.before) }
}

// `words` is what a search finds in either version. `other_part` is empty unless it's a move.
data RecordRow {
  change: Text,
  other_part: Text,
  ship: Text,
  author: Text,
  words: Text,
  listed: ListedRecord,
}

RecordRow is fields.Fields

fn RecordRow.new(listed: ListedRecord) -> RecordRow {
  (change, other_part) = match listed.move {
    some(:to(part)) => ("Moved to", part[..])
    some(:from(part)) => ("Moved from", part[..])
    none => (if listed.after is none { "Withdrawn" } else { "Corrected" }, "")
  }

  RecordRow {
    change,
    other_part,
    ship: listed.ship,
    author: listed.author,
    words: "{searched_words(listed.before)} {listed.after.map(searched_words) else ""}",
    listed,
  }
}

fn searched_words(removal: Removal) -> Text {
  hours = "{removal.hours} {hours_text(removal.hours)}"
  "{removal.removed_on} {hours} {condition_label(removal.condition)} {removal.position} {removal.note}"
}

// None can be sorted by, so the rows stay in the order that the server sent them.
const columns = [
  column("ship", "Ship", sortable: false, filter: true, cell_class: "wrap", also_shows: ["words"]),
  column("change", "Change", sortable: false, filter: true, cell_class: "card-top", also_shows: [
    "other_part",
  ]),
  column("removed_on", "Removed", has_data: false),
  column("hours", "Ran for", has_data: false),
  column("condition", "Condition", has_data: false),
  column("position", "Position", cell_class: "wrap", has_data: false),
  column("note", "Found", cell_class: "wrap", has_data: false),
  column("author", "Changed by", sortable: false, cell_class: "wrap"),
]

pub view RecordsTable(records: List<ListedRecord>) {
  live rows = records.map(listed => RecordRow(listed))
  live table = data_table.table(@rows, row => "{row.listed.number}", columns)

  <DataTable
    table={@table}
    label="Corrections and withdrawals"
    empty="There's no record of a correction or a withdrawal."
    class="record-table"
  >
    view cell(row, field) {
      listed = row.listed
      match field {
        "change" => <span class="change">
          <span class="badge" class.warning={listed.after is none}>{row.change}</span>
          if listed.move is not none { " " <span class="other-part">{row.other_part}</span> }
        </span>
        "removed_on" => <Marked fact={Fact(listed, it => locale.date(it.removed_on))}/>
        "hours" => <Marked fact={Fact(listed, it => hours_text(it.hours))}/>
        "condition" => <Marked fact={Fact(listed, it => condition_label(it.condition))}/>
        "position" => <Marked fact={Fact(listed, it => it.position)}/>
        "note" => <MarkedNote note={Fact(listed, it => it.note)}/>
        "author" => <span class="two-lines">
          {row.author}
          <small>{locale.date_time(listed.saved_at)}</small>
        </span>
        else => "{@table.cell_text(row, field)}"
      }
    }
  </DataTable>
}

view Marked(fact: Fact) {
  if fact.before == fact.after {
    {fact.before}
  } else {
    <span class="marked">
      <del>{or_none(fact.before)}</del>
      <span>" → "<ins>{or_none(fact.after)}</ins></span>
    </span>
  }
}

fn or_none(text: Str) -> Text {
  if text.is_blank() { "(none)" } else { text }
}

// A note can be long, so just the words that were changed are marked.
view MarkedNote(note: Fact) {
  for i, row in prose_diff.compare(as_prose(note.before), as_prose(note.after)) key i {
    <p class="note">
      for j, piece in row.pieces key j {
        match piece.change {
          :removed => <del>{piece.text}</del>
          :added => <ins>{piece.text}</ins>
          else => "{piece.text}"
        }
      }
    </p>
  }
}

// Its lines stay in one paragraph, so that none is taken to have been moved, split or joined.
fn as_prose(note: Str) -> List<Paragraph> {
  if note.is_empty() { [] } else { [Paragraph { spans: [Span { text: note }] }] }
}
