// Reads the removals that an engineer pastes from a spreadsheet. The columns are the date, the
// hours, the condition, and then optionally the position and a note.
import csv
import time
import unicode
import ../../share/fleet { Label }
import ../../share/removal { Identity, max_at_once, Note, position_key, Removal, RemovalDate }
import ../../share/replay { Condition, Hours }

// `problems` has a sentence for each row that can't be used.
pub data Pasted { removals: List<Removal> = [], problems: List<Text> = [] }

type BadCell { reason: Text }

pub fn read_pasted(text: Str) -> Pasted {
  separator = separator_of(text)
  if first_row_with_ditto(text, separator) is some(row) {
    return Pasted {
      problems: ["Row {row}: a cell is just a quotation mark. If it's a ditto, write it out."],
    }
  }

  rows = split_into_rows(text, separator) catch error {
    return Pasted { problems: ["That can't be read: {error}"] }
  }

  var pasted = Pasted {}, first_rows = Map<Identity, Int>()
  for index, cells in rows {
    row = index + 1
    if cells.any(cell => has_swallowed_a_row(cell, separator)) {
      pasted.problems.push(
        "Row {row}: a quotation mark runs on into the next rows. Remove it, or write out a ditto."
      )
      continue
    }

    if cells.all(cell => cell.is_blank()) or (index == 0 and is_heading(cells)) { continue }
    removal = read_row(cells.map(cell => as_typed(cell))) catch bad {
      pasted.problems.push("Row {row}: {bad.reason}")
      continue
    }

    if first_rows.get(removal.identity()) is some(twin) {
      pasted.problems.push(
        "Row {row} repeats row {twin}. If both came out, give each its position."
      )
    } else {
      first_rows[removal.identity()] = row
      pasted.removals.push(removal)
    }
  }

  if pasted.removals.size > max_at_once {
    pasted.problems.push("Paste up to {max_at_once} rows at a time.")
  }

  pasted
}

fn separator_of(text: Str) -> csv.Separator {
  // A spreadsheet copies with tabs, and its cells may then have commas of their own.
  if text.has('\t') { return '\t' }

  // A ditto mark spoils a guess, so this goes by what follows the first date, if there is one.
  unquoted = text.replace("\"", "")
  separators: [csv.Separator] = [',', ';', '|']
  for line in lines_of(unquoted) {
    for separator in separators {
      if line.cut(separator) is (date, some(_)) and read_date(as_typed(date)) is not none {
        return separator
      }
    }
  }

  csv.guess_separator(unquoted)
}

// Blank rows are kept, so that a problem's row number is the spreadsheet's.
fn split_into_rows(text: Str, separator: csv.Separator) -> List<List<Text>> {
  repaired = as_strict_csv(text, separator)
  var reader = csv.reader_with_blank_lines(repaired, separator)
  reader.read_all()
}

// A spreadsheet doesn't quote a cell for a mark of inches.
fn as_strict_csv(text: Str, separator: csv.Separator) -> Text {
  csv.repair(text, separator, csv.Leniency { quotes: :allow_stray, trim_around_quotes: true })
}

// All that's between two ditto marks reads as one quoted cell, so this looks at each row both as
// it's read and as it's written.
fn first_row_with_ditto(text: Str, separator: csv.Separator) -> Int? {
  lines = lines_of(text).map(line => cells_as_written(line, separator))
  repaired = as_strict_csv(text, separator)
  var reader = csv.reader_with_blank_lines(repaired, separator), row = 1, start = 0
  while reader.next() catch _ { false } {
    if has_ditto(reader.row) { return row }
    end = start + 1 + reader.row.sum(cell => lines_of(cell).size - 1)
    if rows_before_ditto(lines[start..end]) is some(count) { return row + count }
    row += 1
    start = end
  }

  // What's left is a row that can't be read, and all that follows it.
  row + try rows_before_ditto(lines[start..])
}

// These lines were read as one row, but a mark that's left open may have joined several.
fn rows_before_ditto(lines: [List<Text>]) -> Int? {
  at = try lines.find_where(cells => has_ditto(cells))
  lines[1..at + 1].count(cells => is_data(cells))
}

fn cells_as_written(line: Str, separator: csv.Separator) -> List<Text> {
  line.split(separator).list().map(cell => Text(cell))
}

const quotation_marks: List<Text> = ["\"", "“", "”", "„", "\u{201f}", "'", "‘", "’", "‚", "‛"]

// Like a position, a mark may have spaces or invisible characters around it.
fn has_ditto(cells: [Text]) -> Bool {
  cells.any(cell => quotation_marks.any(mark => cell.contains(mark) and position_key(cell) == mark))
}

fn lines_of(text: Str) -> List<Text> {
  unicode.split_where(text.replace("\r\n", "\n"), c => c is '\r' | '\n').map(line => Text(line))
}

// A mark that opens one cell can be closed by a mark of inches further down, and the rows between
// then read as a note of several lines.
fn has_swallowed_a_row(cell: Str, separator: csv.Separator) -> Bool {
  later_lines = cell.cut('\n').1 else return false
  later_lines.lines().any(line => is_data(cells_as_written(line, separator)))
}

// A first row that has a digit where the date or the hours go isn't one, even if it's mistyped.
fn is_heading(cells: [Text]) -> Bool {
  cells.size >= 3
    and not is_data(cells)
    and cells[..2].all(cell => not cell.bytes.any(byte => byte.is_digit()))
}

// Whether these cells are meant as a removal, even if some can't be read.
fn is_data(cells: [Text]) -> Bool {
  [date, _, condition, ..] = cells else return false
  read_date(unicode.trim(date)) is not none or read_condition(unicode.trim(condition)) is not none
}

// A download puts a ' before a cell that a spreadsheet would change, and that gets copied too.
fn as_typed(cell: Str) -> Text { unicode.trim(csv.unescape_formula(cell)) }

fn read_row(cells: [Text]) -> Removal {
  [date, hours, condition, ..] = cells
    else fail BadCell { reason: "it needs a date, the hours, and “failed” or “sound”." }
  if cells.size > 5 and not cells[5..].all(cell => cell.is_empty()) {
    fail BadCell { reason: "it has more than five columns." }
  }

  Removal {
    removed_on: read_date(date)
      else fail BadCell { reason: "“{date}” isn't a date such as 2026-11-30." },
    hours: read_hours(hours)
      else fail BadCell { reason: "“{hours}” isn't whole hours, up to 300,000." },
    condition: read_condition(condition)
      else fail BadCell { reason: "“{condition}” isn't “failed” or “sound”." },
    position: Label.of(cells.get(3) else "")
      else fail BadCell { reason: "the position is too long." },
    note: Note.of(cells.get(4) else "") else fail BadCell { reason: "the note is too long." },
  }
}

// Crews come from all over, so 03/04/2026 could be either of two days, and isn't guessed at.
fn read_date(cell: Str) -> RemovalDate? { RemovalDate.of(try time.Date.parse(cell)) }

// A comma or a space may stand between thousands. "4,5" would be a fraction, and is refused.
fn read_hours(cell: Str) -> Hours? {
  digits = match cell.replace(" ", ",").split(',').list() {
    [whole] => Text(whole)
    [thousands, rest] if rest.size == 3 and not thousands.is_empty() => "{thousands}{rest}"
    else => return none
  }

  Hours.of(try digits.parse_digits(10))
}

fn read_condition(cell: Str) -> Condition? {
  match cell.lower_ascii() {
    "failed" => :failed
    "sound" | "still sound" => :sound
    else => none
  }
}
