// What a paste keeps of a half-entered month, and what it drops. Lines are matched by `line_key`.
import editing { Draft }
import ../../share/carrying { carried_over, left_behind }
import ../../share/closing { Closing, ClosingLine }
import ../../share/line_lists { line_label, places_by_line_key, without_line_keys_of }
import ../../share/money { Tolerance }
import ../../share/pasted { PastedLine }
import ../../share/standing { LineStanding }
import ../../share/subtotals { Subtotal }
import ./month_draft { dropped_in, new_row_id, subtotals_in, typed_names }

// The pasted lines replace the form's. `latest` has the lines of the latest recorded month.
pub fn paste_into(edit draft: Draft<Closing>, lines: [PastedLine], latest: [LineStanding]) {
  pasted_names = lines.map(line => Text(line.name))
  keep_whole_subtotals(edit draft, pasted_names)
  kept = kept_tolerances(pasted_names, draft.lines, latest)
  draft.lines.clear()
  for i, line in lines {
    edit row = draft.lines.add()
    row.id.set(new_row_id())
    row.name.set(line.name)
    row.total.set(line.total)
    row.tolerance = line.tolerance.map(it => Draft.of(it)) else kept[i]
  }
}

// ## Tolerances

// For a row that's pasted with none, that's what the form has for its name, just as it was typed,
// or else what the latest month has.
fn kept_tolerances(
  pasted_names: [Text],
  rows: Draft<List<ClosingLine>>,
  latest: [LineStanding],
) -> List<Draft<Tolerance>> {
  filled = rows.filter(row => not row.tolerance.text().is_blank())
  in_form = places_by_line_key(pasted_names, filled.map(row => Text(row.name.text())))
  in_latest = places_by_line_key(pasted_names, latest.map(line => Text(line.name)))
  List.filled_by(pasted_names.size, i => {
    if in_form[i] is some(at) { return filled[at].tolerance }
    if in_latest[i] is some(at) { Draft.of(latest[at].tolerance) } else { Draft<Tolerance>.blank() }
  })
}

// ## Subtotals

// A subtotal stays if the paste has its own line and all of its parts. The rest are dropped.
fn keep_whole_subtotals(edit draft: Draft<Closing>, pasted_names: [Text]) {
  (subtotals, names) = (subtotals_in(draft.subtotals), typed_names(draft.lines))
  lost = left_behind(subtotals, names, pasted_names).map(line => line_label(names, line))
  draft.dropped.set(with_newly_dropped(dropped_in(draft.dropped), lost))
  draft.subtotals.set(carried_over(subtotals, names, pasted_names))
}

// A later paste doesn't bring a subtotal back, so those that were dropped earlier stay named. One
// that's dropped again is only named among the new ones.
fn with_newly_dropped(earlier: [Text], lost: [Text]) -> List<Text> {
  without_line_keys_of(earlier, lost) + lost
}

// The form warns of a dropped subtotal, except while a line of that name is one again.
pub fn still_dropped(dropped: [Text], subtotals: [Subtotal], names: [Text]) -> List<Text> {
  without_line_keys_of(dropped, subtotals.map(it => names[it.line]))
}
