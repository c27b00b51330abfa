import fields
import extra/data_table { Column, Query }

// A data table that has all its rows on one page, as a report does.
pub view WholeTable<T: fields.Fields + Owned + Copy>(
  rows: List<T>,
  id: fn(T) -> Text,
  columns: [Column],
  label: Str,
  cell: view(T, Text),
) {
  var sort = ""
  live query = Query { sort: @sort, page_size: max(rows.size, 1) }
  live table = data_table.table(rows, row => id(row), columns, @query, on.query: @sort = value.sort)

  <data_table.Table table={@table} label={label} cell={cell}/>
}
