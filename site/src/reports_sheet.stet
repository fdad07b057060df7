// Reports as a file that a spreadsheet opens.
import csv
import ../../src/reports { ListedReport }

const headings: List<Text> = [
  "Removed", "Hours", "Condition", "Position", "Note", "Ship", "Part", "Equipment", "Reported by",
]

// The first five columns are those that a paste takes.
pub fn reports_sheet(reports: [ListedReport]) -> Text {
  var sheet = csv.Writer.for_people(',')
  sheet.write_row(headings)
  for listed in reports {
    removal = listed.report.removal
    sheet.write_row([
      "{removal.removed_on}",
      "{removal.hours}",
      removal.condition.name,
      removal.position,
      removal.note,
      listed.ship,
      listed.part,
      listed.equipment,
      listed.author,
    ])
  }

  sheet.take_text()
}
