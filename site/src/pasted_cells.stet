// Reads a removal from one pasted row's cells. The columns are the date, the hours, the condition,
// and then optionally the position and a note.
import csv
import time
import unicode
import ../../share/fleet { Label }
import ../../share/removal { Note, Removal, RemovalDate }
import ../../share/replay { Condition, Hours }

pub data BadCell { reason: Text }

pub fn read_removal(pasted: [Text]) -> Removal {
  cells = pasted.map(cell => as_typed(cell))
  [date, hours, condition, ..] = cells
    else fail BadCell { reason: "it needs a date, the hours, and “failed” or “sound”." }
  if cells.size > 5 and not cells[5..].all(cell => cell.is_empty()) {
    fail BadCell { reason: "it has more than five columns." }
  }

  Removal {
    removed_on: read_date(date)
      else fail BadCell { reason: "“{date}” isn't a date such as 2026-11-30." },
    hours: read_hours(hours)
      else fail BadCell { reason: "“{hours}” isn't whole hours, up to 300,000." },
    condition: read_condition(condition)
      else fail BadCell { reason: "“{condition}” isn't “failed” or “sound”." },
    position: Label.of(cells.get(3) else "")
      else fail BadCell { reason: "the position is too long." },
    note: Note.of(cells.get(4) else "") else fail BadCell { reason: "the note is too long." },
  }
}

// A first row that has a digit where the date or the hours go isn't one, even if it's mistyped.
pub fn is_heading(cells: [Text]) -> Bool {
  cells.size >= 3
    and not looks_like_a_removal(cells)
    and cells[..2].all(cell => not cell.bytes.any(byte => byte.is_digit()))
}

// Whether these cells are meant as a removal, even if some can't be read.
pub fn looks_like_a_removal(cells: [Text]) -> Bool {
  [date, _, condition, ..] = cells else return false
  read_date(unicode.trim(date)) is not none or read_condition(unicode.trim(condition)) is not none
}

pub fn is_date(cell: Str) -> Bool { read_date(as_typed(cell)) is not none }

// A download puts a ' before a cell that a spreadsheet would change, and that gets copied too.
fn as_typed(cell: Str) -> Text { unicode.trim(csv.unescape_formula(cell)) }

// Crews come from all over, so 03/04/2026 could be either of two days, and isn't guessed at.
fn read_date(cell: Str) -> RemovalDate? { RemovalDate.of(try time.Date.parse(cell)) }

// A comma or a space may stand between thousands. "4,5" would be a fraction, and is refused.
fn read_hours(cell: Str) -> Hours? {
  digits = match cell.replace(" ", ",").split(',').list() {
    [whole] => Text(whole)
    [thousands, rest] if rest.size == 3 and not thousands.is_empty() => "{thousands}{rest}"
    else => return none
  }

  Hours.of(try digits.parse_digits(10))
}

fn read_condition(cell: Str) -> Condition? {
  match cell.lower_ascii() {
    "failed" => :failed
    "sound" | "still sound" => :sound
    else => none
  }
}
