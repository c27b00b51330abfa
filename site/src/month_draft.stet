// A half-entered month: what it starts with, and how to read its parts.
import editing { Draft }
import time { YearMonth }
import ../../share/closing { Closing, ClosingLine }
import ../../share/subtotals { Subtotal }
import ../../src/months { Template }

// The totals are left blank, so that last month's can't be published again by mistake.
pub fn start_from(edit new: Draft<Closing>, template: Template) {
  if suggested_month(template) is some(month) { new.month.set(month) }
  earlier = template.latest else {
    new.lines.add().id.set(0)
    return
  }

  new.subtotals.set(earlier.subtotals)
  for line in earlier.lines {
    edit row = new.lines.add()
    row.id.set(line.position)
    row.name.set(line.name)
    row.tolerance.set(line.tolerance)
  }
}

// That's the one after the latest, if it has ended.
fn suggested_month(template: Template) -> YearMonth? {
  latest = template.latest else return template.unrecorded.first()
  template.unrecorded.last_where(month => month > latest.month) else template.unrecorded.first()
}

pub fn new_row_id() -> Int { Random.below(1 << 50) }

pub fn typed_names(rows: Draft<List<ClosingLine>>) -> List<Text> {
  rows.map(row => Text(row.name.text()))
}

pub fn subtotals_in(part: Draft<List<Subtotal>>) -> List<Subtotal> {
  part.value() else panic("no part of a subtotal is typed")
}

pub fn dropped_in(part: Draft<List<Text>>) -> List<Text> {
  part.value() else panic("no dropped name is typed")
}
