import ../../share/replay { Hours }

fn summary(text: Str) -> List<Text> {
  pasted = read_pasted(text)
  rows = pasted.removals.map(
    it => "{it.removed_on}|{it.hours}|{it.condition.name}|{it.position}|{it.note}"
  )
  rows + pasted.problems
}

test "a spreadsheet's rows are read, without its heading or its empty rows" {
  text = "Date\tHours\tState\r\n2026-01-31\t4,100\tFAILED\tNo. 2\t2\" crack, leaking\r\n\t\t\r\n2026-05-02\t 900 \tStill sound\r\n"
  expect summary(text)
    == ["2026-01-31|4100|failed|No. 2|2\" crack, leaking", "2026-05-02|900|sound||"]
}

test "commas and semicolons separate cells too" {
  expect summary(each("2026-01-31, 4100, failed", "2026-01-31;4 100;failed"))
    == ["2026-01-31|4100|failed||"]
  expect summary(each("", "\n \n")).is_empty()
}

test "hours that could be misread are refused" {
  hours = each("4.100", "4,5", "-4", "300001", "", ",100", "4e3", "99999999999999999999")
  expect summary("2026-01-31\t{hours}\tfailed")
    == ["Row 1: “{hours}” isn't whole hours, up to 300,000."]
}

test "each row that can't be used is named, even the first" {
  text = """
    03/04/2026\t4100\tfailed

    2026-01-31\t4100\tworn
    2026-01-31\t4100
    2026-01-31\t4100\tfailed\tNo. 1
    2026-01-31\t4100\tsound\tno. 1
    2026-01-31\t10\tsound\t\t\tlost
    """

  expect summary(text) == [
    "2026-01-31|4100|failed|No. 1|",
    "Row 1: “03/04/2026” isn't a date such as 2026-11-30.",
    "Row 3: “worn” isn't “failed” or “sound”.",
    "Row 4: it needs a date, the hours, and “failed” or “sound”.",
    "Row 6 repeats row 5. If both came out, give each its position.",
    "Row 7: it has more than five columns.",
  ]
}

test "a row repeats another however their position is spaced" {
  expect summary("2026-09-15, 4200, failed, No.3\n2026-09-15, 4200, failed, No. 3") == [
    "2026-09-15|4200|failed|No.3|",
    "Row 2 repeats row 1. If both came out, give each its position.",
  ]
}

test "two ditto marks don't swallow the rows between them" {
  text = """
    2026-01-31\t4100\tfailed\t\tFace cracked
    2026-02-01\t900\tfailed\t\t"
    2026-03-01\t700\tfailed\t\t"
    """

  expect summary(text) == ["Row 2: a cell is just a quotation mark. If it's a ditto, write it out."]
}

test "nor does a mark that's left open, and a mark of inches" {
  text = """
    2026-01-31\t4100\tfailed\t\tFace cracked
    2026-02-01\t900\tfailed\t\t"chatter
    2026-03-01\t700\tfailed\t\tscored 2"
    """

  expect summary(text) == [
    "2026-01-31|4100|failed||Face cracked",
    "Row 2: a quotation mark runs on into the next rows. Remove it, or write out a ditto.",
  ]
}

test "a ditto's own row is named, whatever quotes come before it" {
  (position, note) = each(("No. 1", `"chatter`), ("No. 1", "\"Worn\nleaking\""))
  separator = each("\t", ",", ";")
  rows = [
    ["2026-01-31", "4100", "failed", position, note].join(separator),
    ["2026-02-01", "900", "failed", "\"Aft\nend\"", `"`].join(separator),
  ]

  expect summary(each(rows.join("\n"), rows.join("\r")))
    == ["Row 2: a cell is just a quotation mark. If it's a ditto, write it out."]
}

test "a quoted cell is refused if either of its marks could be a ditto" {
  note = each(`"Worn, "`, `", worn"`, "\"\nWorn\"", "\"Worn\n\"")
  expect summary("2026-01-31,4100,failed,No. 1,{note}")
    == ["Row 1: a cell is just a quotation mark. If it's a ditto, write it out."]

  // Only the row's own separator ends a cell.
  expect summary("2026-01-31,4100,failed,No. 1,\"Worn;\"") == ["2026-01-31|4100|failed|No. 1|Worn;"]
  expect summary("2026-01-31\t4,100\tfailed\t\t\"Worn,\"") == ["2026-01-31|4100|failed||Worn,"]
}

test "a first row that has no date or hours isn't taken for a heading" {
  expect summary("?\tnot logged\tfailed\n2026-02-01\t900\tsound")
    == ["2026-02-01|900|sound||", "Row 1: “?” isn't a date such as 2026-11-30."]
}

// What people write in a position or a note. A spreadsheet may copy any of it without quoting it.
table Scribble | text: Str {
  blank        | ""
  plain        | "No. 1"
  ditto        | `"`
  inches       | `scored 2"`
  opened       | `"chatter`
  quoted       | `"B" side`
}

data SheetRow { is_logged: Bool, position: Scribble, note: Scribble }

test "a paste that's accepted has every row's life" (rows: List<SheetRow>, has_heading: Bool) {
  separator = each("\t", ",", ", ", ";")
  var lines: List<List<Text>> = if has_heading { [["Date", "Hours", "State"]] } else { [] }
  for hours, row in rows {
    (date, ran) = if row.is_logged { ("2026-01-31", "{hours}") } else { ("", "not logged") }
    lines.push([date, ran, "failed", row.position.text, row.note.text])
  }

  pasted = read_pasted(lines.map(cells => cells.join(separator)).join("\n"))
  if pasted.problems.is_empty() {
    expect pasted.removals.map(it => Int(it.hours)) == List.filled_by(rows.size, hours => hours)
  }
}

// A spreadsheet's file quotes a ditto mark, as it does any cell that has a quotation mark.
table Ditto    | text: Str {
  straight     | `"`
  padded       | ` " `
  zero_width   | "\"\u{200b}"
  opening      | "“"
  closing      | "”"
  low          | "„"
  single       | "'"
  single_curly | "’"
  in_a_file    | `""""`
  curly_quoted | `"”"`
}

// `written` is how the paste has it, and `meant` is what should be saved.
table Remark | written: Str               | meant: Str {
  blank      | ""                         | ""
  plain      | "No. 1"                    | "No. 1"
  inches     | `scored 2"`                | `scored 2"`
  quoted     | `"B" side`                 | `"B" side`
  empty      | `""`                       | ""
  two_lines  | "\"Worn, 2\"\"\nleaking\"" | "Worn, 2\"\nleaking"
}

type Column = Int where 0 <= it < 5
data DittoedRow { position: Remark, note: Remark, dittos: List<(Column, Ditto)> }

test "a sheet is read cell for cell, or else refused at its first ditto mark" (
  rows: List<DittoedRow>,
) {
  (separator, line_end) = (each("\t", ",", ", ", ";", "; "), each("\n", "\r\n"))
  var text = ""
  for hours, row in rows {
    var cells: List<Text> = [
      "2026-01-31",
      "{hours}",
      "failed",
      row.position.written,
      row.note.written,
    ]
    for (column, ditto) in row.dittos { cells[column] = ditto.text }
    text += "{cells.join(separator)}{line_end}"
  }

  if rows.find_where(row => not row.dittos.is_empty()) is some(first) {
    expect summary(text)
      == ["Row {first + 1}: a cell is just a quotation mark. If it's a ditto, write it out."]
  } else {
    expect summary(text) == List.filled_by(rows.size, hours => {
      "2026-01-31|{hours}|failed|{rows[hours].position.meant}|{rows[hours].note.meant}"
    })
  }
}

test "a note of several lines is one row's, if it's quoted as a spreadsheet does" {
  separator = each("\t", ",")
  note = "Face cracked\n2026-02-03 asked the maker\nworn, scored, leaking"
  text = ["2026-01-31", "4100", "failed", "", "\"{note}\""].join(separator)
  expect summary(text) == ["2026-01-31|4100|failed||{note}"]
}

test "marks of inches, empty quoted cells and doubled quotes aren't ditto marks" {
  text = `2026-01-01,4000,failed,2" line,scored 2"`
    + "\n"
    + `"2026-02-01","3100","failed","",""`
    + "\n"
    + `2026-03-01,900,sound,No. 1,"Worn, scored`
    + "\n"
    + `See the ""B"" side"`
  expect summary(text) == [
    `2026-01-01|4000|failed|2" line|scored 2"`,
    "2026-02-01|3100|failed||",
    "2026-03-01|900|sound|No. 1|Worn, scored\nSee the \"B\" side",
  ]
}

test "too many rows are refused, and not cut short" {
  rows = List.filled_by(max_at_once + 1, hours => "2026-01-31\t{hours}\tsound")
  expect read_pasted(rows.join("\n")).problems == ["Paste up to 300 rows at a time."]
  expect read_pasted(rows[1..].join("\n")).problems.is_empty()
}

test "any hours are read back, however they're grouped" (hours: Hours) {
  written = each("{hours}", Text(hours.with_commas()), hours.with_commas().replace(",", " "))
  expect summary("2026-01-31\t{written}\tsound") == ["2026-01-31|{hours}|sound||"]
}

test "no text makes it panic" (text: Text) { _ = read_pasted(text) }
