// Corrections to search, filter, sort and download.
import fields
import icons { Icon }
import locale
import extra/data_table { FilterOption, Query, column }
import ../../share/entry { Entry, Stage }
import ../../share/words { month_title }
import ./amounts { signed }
import ./downloads

// The search only reads fields, so whatever a cell draws has to be in one.
data Row { entry: Entry, month: Text, number: Text, amount: Text, day: Text, status: Text }
Row is fields.Fields

fn Row.new(entry: Entry) -> Row {
  Row {
    entry,
    month: "{entry.finding.month}",
    number: "#{entry.number}",
    amount: signed(entry.finding.amount),
    day: locale.moment_date(entry.handed_in_at),
    status: status_of(entry),
  }
}

pub view CorrectionsTable(
  entries: [Entry],
  is_one_month: Bool = false,
  query: Query? = none,
  on.query: Query,
) {
  live rows = entries.map(it => Row(it))
  live columns = [
    column("entry.number", "No.", also_shows: ["number"]),
    column("entry.finding.reason", "What went wrong", cell_class: "wrap", also_shows: [
      "entry.finding.reference",
    ]),
    column(
      "month",
      "Month",
      options: if is_one_month { none } else { month_options(entries) },
      hidden: is_one_month,
    ),
    column("entry.line_name", "Line", filter: true, cell_class: "wrap"),
    column("entry.finding.amount", "Amount", also_shows: ["amount"]),
    column("entry.author", "Handed in by", filter: true, cell_class: "wrap", also_shows: ["day"]),
    column("entry.stage", "Status", options: stage_options(), cell_class: "card-top", also_shows: [
      "status",
    ]),
  ]
  live table = data_table.table(
    @rows,
    row => "{row.entry.number}",
    @columns,
    query,
    default_sort: "-entry.number",
    on.query: on.query(value),
  )

  <data_table.DataTable
    table={@table}
    label="Corrections"
    class="in-pane"
    empty="No corrections have been handed in."
  >
    view cell(row, field) { <Cell row={row} field={field}/> }
    view buttons() {
      <button
        on.click={Files.download(
          downloads.corrections_file(@table.matching_rows().map(row => row.entry))
        )}
      >
        <Icon name={icons.download}/>"Download CSV"
      </button>
    }
  </data_table.DataTable>
}

fn month_options(entries: [Entry]) -> List<FilterOption> {
  titles = Map.of(entries, it => ("{it.finding.month}", month_title(it.finding.month)))
  titles.map((value, label) => FilterOption { value, label }).sorted_by(it => it.value).reversed()
}

fn stage_options() -> List<FilterOption> {
  Stage.all.map(stage => FilterOption { value: stage.name, label: stage.title })
}

view Cell(row: Row, field: Str) {
  (shown, found) = (row.entry, row.entry.finding)

  match field {
    "entry.number" => <a class="row-link" href="/corrections/{shown.number}">{row.number}</a>
    "entry.finding.reason" => <span>
      <span class="excerpt">{found.reason}</span> <small class="subline">
        " {found.reference}"
      </small>
    </span>
    "month" => "{month_title(found.month)}"
    "entry.line_name" => "{shown.line_name}"
    "entry.finding.amount" => "{row.amount}"
    "entry.author" => <span>
      {shown.author} <small class="subline">" {row.day}"</small>
    </span>
    else => <StageBadge shown={shown}/>
  }
}

pub view StageBadge(shown: Entry) {
  <span class="badge {shown.stage.tone}">{status_of(shown)}</span>
}

fn status_of(shown: Entry) -> Text {
  if shown.stage is :published and shown.edition is some(edition) {
    "In edition {edition}"
  } else {
    "{shown.stage.title}"
  }
}
