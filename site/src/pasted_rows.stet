// Reads the removals that an engineer pastes from a spreadsheet. pasted_text.stet splits the text
// into rows, and pasted_cells.stet reads each one.
import csv
import ../../share/removal { Identity, max_at_once, Removal }
import ./pasted_cells { is_heading, read_removal }
import ./pasted_text { DittoMark, split_into_rows }

// `problems` has a sentence for each row that can't be used.
pub data Pasted { removals: List<Removal> = [], problems: List<Text> = [] }

pub fn read_pasted(text: Str) -> Pasted {
  rows = split_into_rows(text) catch failure {
    problem: Text = match failure {
      DittoMark(ditto) =>
        "Row {ditto.row}: a cell is just a quotation mark. If it's a ditto, write it out."
      csv.ParseError(error) => "That can't be read: {error}"
    }

    return Pasted { problems: [problem] }
  }

  var pasted = Pasted {}, first_rows = Map<Identity, Int>()
  for index, row in rows {
    number = index + 1
    :cells(cells) = row else {
      pasted.problems.push(
        "Row {number}: a quotation mark runs on into the next rows. Remove it, or write out a ditto."
      )
      continue
    }

    if cells.all(cell => cell.is_blank()) or (index == 0 and is_heading(cells)) { continue }
    removal = read_removal(cells) catch bad {
      pasted.problems.push("Row {number}: {bad.reason}")
      continue
    }

    if first_rows.get(removal.identity()) is some(twin) {
      pasted.problems.push(
        "Row {number} repeats row {twin}. If both came out, give each its position."
      )
    } else {
      first_rows[removal.identity()] = number
      pasted.removals.push(removal)
    }
  }

  if pasted.removals.size > max_at_once {
    pasted.problems.push("Paste up to {max_at_once} rows at a time.")
  }

  pasted
}
