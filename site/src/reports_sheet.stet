// Reports as a file that a spreadsheet opens.
import csv
import ../../src/reports { ListedReport }

const headings: List<Text> = [
  "Removed", "Hours", "Condition", "Position", "Note", "Ship", "Part", "Equipment", "Reported by",
]

// The first five columns are those that a paste takes. A position that a spreadsheet had changed
// would come back as another removal, so all that people typed is marked to be left alone.
pub fn reports_sheet(reports: [ListedReport]) -> Text {
  formats: List<csv.ColumnFormat> = [
    :general, :general, :general, :words, :words, :words, :words, :words, :words,
  ]

  var sheet = csv.Writer.for_people(',', formats)
  sheet.write_row(headings)
  for listed in reports {
    removal = listed.report.removal
    sheet.write_row([
      "{removal.removed_on}",
      "{removal.hours}",
      removal.condition.name,
      removal.position,
      removal.note,
      listed.ship,
      listed.part,
      listed.equipment,
      listed.author,
    ])
  }

  "\u{feff}{sheet.take_text()}"  // Without that mark, Excel garbles letters such as ø.
}
