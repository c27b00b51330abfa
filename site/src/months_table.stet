// Every recorded month, with the line that's closest to raising its flag.
import fields
import extra/data_table { column }
import ../../share/words { month_title }
import ../../src/months { MonthSummary }
import ./gauge { Gauge, LevelBadge }
import ./tables { whole_table }

data Row { summary: MonthSummary, line_name: Text?, share_used: F64? }
Row is fields.Fields

pub view MonthsTable(summaries: [MonthSummary]) {
  live rows = summaries.map(summary => Row {
    summary,
    line_name: summary.furthest?.name,
    share_used: summary.furthest?.share_used(),
  })

  live columns = [
    column("summary.month", "Month"),
    column("summary.level", "Status", cell_class: "card-top"),
    column("line_name", "Line with most drift", cell_class: "wrap"),
    column("share_used", "Drift"),
    column("summary.accepted_count", "Unpublished"),
    column("summary.waiting_count", "Waiting"),
    column("summary.edition", "Edition"),
  ]
  live all_rows = whole_table(@rows, row => "{row.summary.month}", @columns)

  <data_table.Table table={@all_rows.table} label="Months" class="in-pane">
    view header(index, shown) {
      <data_table.Header
        table={@all_rows.table}
        index={index}
        column={shown}
        class.over-gauge={shown.field == "share_used"}
      />
    }
    view cell(row, field) {
      summary = row.summary
      match field {
        "summary.month" => <a class="row-link month" href="/months/{summary.month}">
          {month_title(summary.month)}
        </a>
        "summary.level" => <LevelBadge level={summary.level}/>
        "line_name" => "{row.line_name else ""}"
        "share_used" => if summary.furthest is some(line) { <Gauge line={line}/> }
        "summary.accepted_count" => "{summary.accepted_count}"
        "summary.waiting_count" => "{summary.waiting_count}"
        else => "{summary.edition}"
      }
    }
  </data_table.Table>
}
