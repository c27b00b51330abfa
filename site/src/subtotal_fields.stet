// The controls that make a line a subtotal, and choose its parts. Each is given all of the form's
// subtotals, and its `on.change` gives them all back.
import text_search
import widgets/combobox { Option }
import ../../share/line_lists { line_label }
import ../../share/subtotals { Subtotal, is_subtotal }

pub view SubtotalBox(subtotals: [Subtotal], line: Int, label: Str, on.change: List<Subtotal>) {
  <label class="subtotal-box">
    <input
      type="checkbox"
      aria-label={label}
      checked={is_subtotal(subtotals, line)}
      on.change={on.change(
        replaced(subtotals, line, if checked { Subtotal { line } } else { none })
      )}
    />
    "Subtotal"
  </label>
}

// This draws nothing for an ordinary line.
pub view PartsFields(subtotals: [Subtotal], line: Int, names: [Text], on.change: List<Subtotal>) {
  found = subtotals.first_where(it => it.line == line) else return

  <div class="parts-fields">
    <LinePicker
      heading="Add"
      label="Lines added in {line_label(names, line)}"
      chosen={found.added}
      whole={line}
      names={names}
      on.change={on.change(replaced(subtotals, line, Subtotal { ..found, added: value }))}
    />
    <LinePicker
      heading="Subtract"
      label="Lines subtracted in {line_label(names, line)}"
      chosen={found.subtracted}
      whole={line}
      names={names}
      on.change={on.change(replaced(subtotals, line, Subtotal { ..found, subtracted: value }))}
    />
  </div>
}

fn replaced(subtotals: [Subtotal], line: Int, now: Subtotal?) -> List<Subtotal> {
  var others = subtotals.filter(it => it.line != line)
  if now is some(subtotal) { others.push(subtotal) }
  others
}

view LinePicker(
  heading: Str,
  label: Str,
  chosen: [Int],
  whole: Int,
  names: [Text],
  on.change: List<Int>,
) {
  var search = ""
  live every_line =
    List.filled_by(names.size, line => Option { value: "{line}", label: line_label(names, line) })

  <div>
    <small class="subline" aria-hidden="true">{heading}</small>
    <combobox.MultiSelect
      aria-label={label}
      chosen={chosen.map(line => @every_line[line])}
      options={@every_line.filter(
        it => it.value != "{whole}" and text_search.contains(it.label, @search)
      )}
      no_options="No other line has that name."
      on.search={@search = value}
      on.change={on.change(value.filter_map(it => it.value.to_int()))}
    />
  </div>
}
