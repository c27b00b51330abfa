import fields
import extra/data_table { Column, Query }

// The state of a data table that has all its rows on one page, as a report does.
pub helper whole_table<T: fields.Fields + Owned + Copy>(
  rows: List<T>,
  id: fn(T) -> Text,
  columns: [Column],
) {
  var sort = ""
  live query = Query { sort: @sort, page_size: max(rows.size, 1) }
  pub live table =
    data_table.table(rows, row => id(row), columns, @query, on.query: @sort = value.sort)
}
