// A month's editions, side by side.
import fields
import locale
import time { YearMonth }
import extra/data_table { Column, column }
import ../../share/subtotals { formula_of }
import ../../src/editions { Report }
import ./amounts { plain }
import ./parts_note { PartsNote }
import ./tables { whole_table }

data Row { line: Int, name: Text, formulas: List<Text> }
Row is fields.Fields

pub view EditionsTab(month: YearMonth, reports: [Report]) {
  live names = (reports.first()?.figures else []).map(it => Text(it.line_name))
  live rows = List.filled_by(@names.size, line => Row {
    line,
    name: @names[line],
    formulas: formulas_in(reports, line, @names),
  })

  live all_rows = whole_table(@rows, row => row.name, columns_for(reports))

  <div class="columns with-side">
    <div class="wide">
      <data_table.Table table={@all_rows.table} label="Editions">
        view cell(row, field) {
          if field.to_int() is some(number) {
            <Figure reports={reports} number={number} line={row.line}/>
          } else {
            <span>
              {row.name}
              for i, formula in row.formulas key i { <PartsNote formula={formula}/> }
            </span>
          }
        }
      </data_table.Table>
    </div>
    <ul class="list">
      for report in reports.reversed() {
        <li>
          <div>
            <a href="/months/{month}/editions/{report.number}">"Open edition {report.number}"</a>
            <small>"{report.publisher_name} · {locale.moment_date(report.published_at)}"</small>
            <p class="written">{report.note}</p>
          </div>
          if report.number == reports.size { <span class="badge primary">"Current"</span> }
        </li>
      }
    </ul>
  </div>
}

// A line's parts. Unless every edition has the same, each formula says which editions have it.
fn formulas_in(reports: [Report], line: Int, names: [Text]) -> List<Text> {
  var numbers = Map<Text, List<Text>>()
  for report in reports {
    formula = formula_of(report.subtotals, line, names) else continue
    numbers.get_or_insert(formula, []).push("{report.number}")
  }

  numbers.map((formula, editions) => {
    if editions.size == reports.size { return copy formula }
    "{formula} (in {if editions.size == 1 { "edition" } else { "editions" }} {editions.join(", ")})"
  })
}

// Each edition's column goes by its number.
fn columns_for(reports: [Report]) -> List<Column> {
  var columns: List<Column> = [column("name", "Line", sortable: false, cell_class: "wrap")]
  for report in reports {
    columns.push(
      column("{report.number}", "Edition {report.number}", numeric: true, has_data: false)
    )
  }

  columns
}

view Figure(reports: [Report], number: Int, line: Int) {
  amount = (reports.get(number - 1) else return).figures[line].amount
  is_restated =
    reports.get(number - 2) is some(previous) and previous.figures[line].amount != amount

  <span class.restated={is_restated}>{plain(amount)}</span>
}
