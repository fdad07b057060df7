import unicode
import ../../share/removal { position_key, Removal }
import ../../src/reports { Report }
import ./pasted_rows { read_pasted }

// Opens a file as Excel does, and copies its first five columns.
fn through_a_spreadsheet(file: Str) -> Text {
  text = file.strip_prefix("\u{feff}") else file.bytes.map(byte => "{Char(byte)}").join("")
  rows = csv.rows(text, ',') catch error { panic("{error}") }
  var copied = csv.Writer.for_programs('\t')
  for cells in rows {
    copied.write_row(cells[..3] + cells[3..5].map(cell => as_shown(cell)))
  }

  copied.take_text()
}

// Digits with a leading zero or a mark between them are taken for a number or a date.
fn as_shown(cell: Str) -> Text {
  is_converted = cell is "01" | "1-2" | "1/2" | "2.10"
  if is_converted { "46054" } else { cell }
}

// A cell that has a tab or a line break is copied in quotes, so one at either end leaves a mark
// standing alone.
fn may_be_a_ditto(cell: Str) -> Bool {
  pieces = unicode.split_where(cell, c => c is '\t' | '\r' | '\n').map(it => position_key(it))
  is_mark = pieces.map(it => it.char_count() == 1 and "“”„\u{201f}'‘’‚‛".contains(it))
  position_key(cell) == "\""
    or is_mark.has(true)
    or (pieces.size > 1 and (pieces[0].is_empty() or pieces[pieces.size - 1].is_empty()))
}

test "a downloaded report is pasted back as it was, unless it may have a ditto" (drawn: Removal) {
  tag = each("", "01", "1-2", "1/2", "2.10", "-P1", "=A1+B2", "'-P1", "Kjølevann", `2" line`)
  removal = if tag.is_empty() { drawn } else { Removal { ..drawn, position: tag } }
  listed = ListedReport {
    report: Report { id: "1", part_id: "seal", removal },
    ship_id: "tern",
    ship: "Tern",
    part: "Seal",
    equipment: "",
    author: "Ann",
    corrector: none,
    may_change: true,
  }

  pasted = read_pasted(through_a_spreadsheet(reports_sheet([listed])))
  if not pasted.problems.is_empty() {
    expect pasted.problems.size == 1 and pasted.problems[0].contains("If it's a ditto")
    expect may_be_a_ditto(removal.position) or may_be_a_ditto(removal.note)
    return
  }

  expect pasted.removals == [
    Removal {
      ..removal,
      position: unicode.trim(removal.position),
      note: unicode.trim(removal.note),
    },
  ]
}
