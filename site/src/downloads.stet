// Files for a spreadsheet.
import browser
import csv
import time { YearMonth }
import ../../share/entry { Entry }
import ../../src/editions { Report }

pub fn corrections_file(entries: [Entry]) -> File {
  var sheet =
    csv.Writer.for_people(',', [:general, :general, :words, :general, :words, :codes, :words])
  sheet.write_row([
    "No.",
    "Month",
    "Line",
    "Amount",
    "Reason",
    "Reference",
    "Handed in by",
    "Status",
    "Published in edition",
  ])
  for it in entries {
    found = it.finding
    edition = if it.stage is :published and it.edition is some(number) { "{number}" } else { "" }
    sheet.write_row([
      "{it.number}",
      "{found.month}",
      it.line_name,
      "{found.amount}",
      found.reason,
      found.reference,
      it.author,
      it.stage.title,
      edition,
    ])
  }

  as_file(sheet, "corrections.csv")
}

pub fn edition_file(month: YearMonth, report: Report) -> File {
  var sheet = csv.Writer.for_people(',', [:words, :general])
  sheet.write_row(["Line", "Edition {report.number}"])
  for figure in report.figures { sheet.write_row([figure.line_name, "{figure.amount}"]) }
  as_file(sheet, "{month}-edition-{report.number}.csv")
}

// Excel needs the byte-order mark to read letters outside ASCII.
fn as_file(take sheet: csv.Writer, name: Str) -> File {
  File(["\u{feff}{sheet.take_text()}"], name)
}
