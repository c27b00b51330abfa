// A month's editions, side by side.
import fields
import locale
import time { YearMonth }
import extra/data_table { Column, column }
import ../../share/subtotals { formula_of }
import ../../src/editions { Report }
import ./amounts { plain }
import ./parts_note { PartsNote }
import ./tables { whole_table }

data Row { line: Int, name: Text, other_names: List<Text>, formulas: List<Text> }
Row is fields.Fields

// `names` are what the lines are called now.
pub view EditionsTab(month: YearMonth, names: [Text], reports: [Report]) {
  live rows = List.filled_by(names.size, line => Row {
    line,
    name: names[line],
    other_names: other_names_in(reports, line, names[line]),
    formulas: formulas_in(reports, line, names),
  })

  live all_rows = whole_table(@rows, row => row.name, columns_for(reports))

  <div class="columns with-side">
    <div class="wide">
      <data_table.Table table={@all_rows.table} label="Editions">
        view cell(row, field) {
          if field.to_int() is some(number) {
            <Figure reports={reports} number={number} line={row.line}/>
          } else {
            <span>
              {row.name}
              for i, name in row.other_names key i { <small class="subline">" {name}"</small> }
              for i, formula in row.formulas key i { <PartsNote formula={formula}/> }
            </span>
          }
        }
      </data_table.Table>
    </div>
    <ul class="list">
      for report in reports.reversed() {
        <li>
          <div>
            <a href="/months/{month}/editions/{report.number}">"Open edition {report.number}"</a>
            <small>"{report.publisher_name} · {locale.moment_date(report.published_at)}"</small>
            <p class="written">{report.note}</p>
          </div>
          if report.number == reports.size { <span class="badge primary">"Current"</span> }
        </li>
      }
    </ul>
  </div>
}

// A line's parts. Unless every edition has the same, each formula says which editions have it.
fn formulas_in(reports: [Report], line: Int, names: [Text]) -> List<Text> {
  var numbers = Map<Text, List<Text>>()
  for report in reports {
    formula = formula_of(report.subtotals, line, names) else continue
    numbers.get_or_insert(formula, []).push("{report.number}")
  }

  numbers.map((formula, editions) => {
    if editions.size == reports.size { return copy formula }
    "{formula} ({in_editions(editions)})"
  })
}

// The names other than this one that a line was published under, and in which editions.
fn other_names_in(reports: [Report], line: Int, name: Str) -> List<Text> {
  var numbers = Map<Text, List<Text>>()
  for report in reports {
    published = report.figures[line].line_name
    if published != name { numbers.get_or_insert(published, []).push("{report.number}") }
  }

  numbers.map((published, editions) => "“{published}” {in_editions(editions)}")
}

fn in_editions(numbers: [Text]) -> Text {
  "in {if numbers.size == 1 { "edition" } else { "editions" }} {numbers.join(", ")}"
}

// Each edition's column goes by its number.
fn columns_for(reports: [Report]) -> List<Column> {
  var columns: List<Column> = [column("name", "Line", sortable: false, cell_class: "wrap")]
  for report in reports {
    columns.push(
      column("{report.number}", "Edition {report.number}", numeric: true, has_data: false)
    )
  }

  columns
}

view Figure(reports: [Report], number: Int, line: Int) {
  amount = (reports.get(number - 1) else return).figures[line].amount
  is_restated =
    reports.get(number - 2) is some(previous) and previous.figures[line].amount != amount

  <span class.restated={is_restated}>{plain(amount)}</span>
}
