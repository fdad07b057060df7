// Splits pasted text into rows of cells.
//
// A quoted cell may have several lines, so a row can take more than one. But people also type
// quotation marks that quote nothing, for a ditto or for inches, and all that's between two of
// those then reads as one cell. So the text is looked at both as the rows that it reads as, and as
// the lines that were written, where a quotation mark is like any other character.
import csv
import unicode
import ../../share/removal { only_visible_char }
import ./pasted_cells { is_date, looks_like_a_removal }

// A row has `run_on` if one of its quoted cells has taken in what was meant as another row.
pub type Row = cells(List<Text>) | run_on

// The first row in which a cell is just a quotation mark, counting from 1.
pub data DittoMark { row: Int }

// Blank rows are kept, so that a row's number is the spreadsheet's. A ditto mark is often why the
// text can't be read, so it's the failure if there are both.
pub fn split_into_rows(text: Str) -> List<Row> fails DittoMark | csv.ParseError {
  separator = separator_of(text)
  lines = lines_of(text).map(line => cells_as_written(line, separator))

  // A spreadsheet doesn't quote a cell for a mark of inches.
  leniency = csv.Leniency { quotes: :allow_stray, trim_around_quotes: true }
  repaired = csv.repair(text, separator, leniency)
  var reader = csv.reader_with_blank_lines(repaired, separator)
  var rows = List<Row>(), lines_read = 0
  loop {
    has_row = reader.next() catch error {
      check_for_ditto(lines[lines_read..], first_row: rows.size + 1)
      fail error
    }

    if not has_row { break }
    if has_ditto(reader.row) { fail DittoMark { row: rows.size + 1 } }
    row_end = lines_read + lines_taken_by(reader.row)
    check_for_ditto(lines[lines_read..row_end], first_row: rows.size + 1)
    rows.push(if has_run_on(reader.row, separator) { :run_on } else { :cells(reader.row) })
    lines_read = row_end
  }

  // Lines can be left over, since the reader takes CR CR LF for one line break.
  check_for_ditto(lines[lines_read..], first_row: rows.size + 1)
  rows
}

fn separator_of(text: Str) -> csv.Separator {
  // A spreadsheet copies with tabs, and its cells may then have commas of their own.
  if text.has('\t') { return '\t' }

  // A ditto mark spoils a guess, so this goes by what follows the first date, if there is one.
  unquoted = text.replace("\"", "")
  separators: [csv.Separator] = [',', ';', '|']
  for line in lines_of(unquoted) {
    for separator in separators {
      if line.cut(separator) is (date, some(_)) and is_date(date) { return separator }
    }
  }

  csv.guess_separator(unquoted)
}

// ## Lines as they were written

fn lines_of(text: Str) -> List<Text> {
  unicode.split_where(text.replace("\r\n", "\n"), c => c is '\r' | '\n').map(line => Text(line))
}

fn cells_as_written(line: Str, separator: csv.Separator) -> List<Text> {
  line.split(separator).list().map(cell => Text(cell))
}

// A row takes one line, and one more for each line break inside its cells.
fn lines_taken_by(cells: [Text]) -> Int { 1 + cells.sum(cell => lines_of(cell).size - 1) }

// ## Quotation marks that quote nothing

// These lines were read as one row, or couldn't be read at all. If a mark was left open, they may
// be several rows of the spreadsheet, so each later line that looks like a removal counts as one.
fn check_for_ditto(lines: [List<Text>], first_row: Int) {
  at = lines.find_where(cells => has_ditto(cells)) else return
  fail DittoMark { row: first_row + lines[1..at + 1].count(cells => looks_like_a_removal(cells)) }
}

// A ditto mark may have spaces or invisible characters around it.
fn has_ditto(cells: [Text]) -> Bool {
  cells.any(cell => only_visible_char(cell) is some(c) and is_quotation_mark(c))
}

fn is_quotation_mark(c: Char) -> Bool {
  c is '"' | '“' | '”' | '„' | '\u{201f}' | '\'' | '‘' | '’' | '‚' | '‛'
}

// A mark that opens one cell can be closed by a mark of inches further down, and the rows between
// then read as a note of several lines.
fn has_run_on(cells: [Text], separator: csv.Separator) -> Bool {
  cells.any(cell => {
    later_lines = cell.cut('\n').1 else return false
    later_lines.lines().any(line => looks_like_a_removal(cells_as_written(line, separator)))
  })
}
