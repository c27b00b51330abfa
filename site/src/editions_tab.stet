// A month's editions, side by side.
import fields
import locale
import time { YearMonth }
import extra/data_table { Column, column }
import ../../src/editions { Report }
import ./amounts { plain }
import ./tables { whole_table }

data Row { line: Int, name: Text }
Row is fields.Fields

pub view EditionsTab(month: YearMonth, reports: [Report]) {
  live figures = reports.first()?.figures else []
  live rows = List.filled_by(@figures.size, line => Row { line, name: @figures[line].line_name })
  live all_rows = whole_table(@rows, row => row.name, columns_for(reports))

  <div class="columns with-side">
    <div class="wide">
      <data_table.Table table={@all_rows.table} label="Editions">
        view cell(row, field) {
          if field.to_int() is some(number) {
            <Figure reports={reports} number={number} line={row.line}/>
          } else {
            "{row.name}"
          }
        }
      </data_table.Table>
    </div>
    <ul class="list">
      for report in reports.reversed() {
        <li>
          <div>
            <a href="/months/{month}/editions/{report.number}">"Open edition {report.number}"</a>
            <small>"{report.publisher_name} · {locale.moment_date(report.published_at)}"</small>
            <p class="written">{report.note}</p>
          </div>
          if report.number == reports.size { <span class="badge primary">"Current"</span> }
        </li>
      }
    </ul>
  </div>
}

// Each edition's column goes by its number.
fn columns_for(reports: [Report]) -> List<Column> {
  var columns: List<Column> = [column("name", "Line", sortable: false, cell_class: "wrap")]
  for report in reports {
    columns.push(
      column("{report.number}", "Edition {report.number}", numeric: true, has_data: false)
    )
  }

  columns
}

view Figure(reports: [Report], number: Int, line: Int) {
  amount = (reports.get(number - 1) else return).figures[line].amount
  is_restated =
    reports.get(number - 2) is some(previous) and previous.figures[line].amount != amount

  <span class.restated={is_restated}>{plain(amount)}</span>
}
