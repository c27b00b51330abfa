// Where a controller records a month's published totals.
import drafts
import editing { Draft }
import icons { Icon }
import router
import time { YearMonth }
import widgets/dialog
import ../../share/carrying { carried_over, left_behind, places_by_name, without_line }
import ../../share/closing { Closing, ClosingLine }
import ../../share/name_keys { line_key }
import ../../share/money { Tolerance }
import ../../share/pasted { PastedLine }
import ../../share/standing { LineStanding }
import ../../share/words { month_title }
import ../../src/months { Template }
import ./layout { Shell }
import ./paste_dialog { PasteDialog }
import ./subtotal_fields { PartsFields, SubtotalBox, line_label }

view RecordScreen() at "/record" in Shell {
  live template = await Server.months.template()
  var draft = Draft<Closing>.blank().preset((edit new) => start_from(edit new, @template))
  var is_pasting = false
  live names = @draft.lines.map(line => Text(line.name.text()))
  live subtotals = @draft.subtotals.value() else panic("no part of a subtotal is typed")
  live dropped = @draft.dropped.value() else panic("no dropped name is typed")

  fn remove_line(at: Int) {
    @draft.subtotals.set(without_line(@subtotals, @draft.lines.size, at))
    _ = @draft.lines.remove(at)
  }

  fn replace_lines(lines: [PastedLine]) {
    new_names = lines.map(line => Text(line.name))
    lost = left_behind(@subtotals, @names, new_names).map(line => line_label(@names, line))

    // A later paste doesn't bring a subtotal back, so those that were dropped earlier stay named.
    @draft.dropped.set(other_than(@dropped, lost) + lost)
    @draft.subtotals.set(carried_over(@subtotals, @names, new_names))
    kept = tolerances_for(new_names, @draft.lines, @template.latest?.lines else [])
    @draft.lines.clear()
    for i, line in lines {
      edit row = @draft.lines.add()
      row.id.set(new_row_id())
      row.name.set(line.name)
      row.total.set(line.total)
      row.tolerance = line.tolerance.map(it => Draft.of(it)) else kept[i]
    }
  }

  // Returns the month, unless the controller wants to check it again.
  fn publish(entered: Closing) -> YearMonth? {
    is_sure = await dialog.confirm(
      "Record {month_title(entered.month)} as edition 1?",
      detail: "Its {entered.lines.size.with_noun("line", "lines")} can't be edited afterward. A wrong total then takes a correction and a reissue.",
      accept: "Record it",
      decline: "Check again",
    )
    if not is_sure { return none }
    await Server.months.record(entered)
  }

  <title>"Record a month"</title>
  <header>
    <hgroup>
      <h1>"Record a month"</h1>
      <p>
        "Enter each total as it was published, and how large an error the line can tolerate in either direction. A subtotal has to equal its parts, and then follows their corrections."
      </p>
    </hgroup>
  </header>
  <form
    class="card readable"
    edits={edit @draft}
    key={1}
    on.submit={
      month = await publish(form) else return
      form.reset()
      router.push("/months/{month}")
    }
  >
    <drafts.Autosave name="month"/>
    <label class="short">
      "Month"
      <select value={edit @draft.month} required>
        for month in @template.unrecorded key "{month}" {
          <option value="{month}">{month_title(month)}</option>
        }
      </select>
    </label>
    <div class="stack entries">
      <div class="entry muted wide-only" aria-hidden="true">
        <span>"Line"</span>
        <span class="amount">"Published total"</span>
        <span class="amount">"Tolerance"</span>
      </div>
      for i, _line in @draft.lines {
        <div class="stack" style.--gap="0.5rem">
          <LineFields line={edit @draft.lines[i]} number={i + 1} on.remove={remove_line(i)}>
            <SubtotalBox
              subtotals={@subtotals}
              line={i}
              label="Line {i + 1} is a subtotal"
              on.change={@draft.subtotals.set(value)}
            />
          </LineFields>
          // allow(old-index): lines only move at Remove or a paste, and not while a part is picked.
          <PartsFields
            subtotals={@subtotals}
            line={i}
            names={@names}
            on.change={@draft.subtotals.set(value)}
          />
        </div>
      }
    </div>
    <div class="row">
      <button type="button" on.click={@draft.lines.add().id.set(new_row_id())}>
        <Icon name={icons.plus}/>"Add a line"
      </button>
      <button type="button" class="ghost" on.click={@is_pasting = true}>
        <Icon name={icons.clipboard_paste}/>"Paste from a spreadsheet"
      </button>
    </div>
    <DroppedNotice names={other_than(@dropped, @subtotals.map(it => @names[it.line]))}/>
    <footer>
      <button class="primary">"Record edition 1"</button>
      <button
        type="button"
        on.click={
          form.reset()
          router.push("/")
        }
      >
        "Cancel"
      </button>
    </footer>
  </form>
  if @is_pasting {
    <PasteDialog on.lines={replace_lines(value)} on.close={@is_pasting = false}/>
  }
}

// What the form has for each name, just as it was typed, or else what the latest month has.
fn tolerances_for(
  names: [Text],
  rows: Draft<List<ClosingLine>>,
  latest: [LineStanding],
) -> List<Draft<Tolerance>> {
  filled = rows.filter(row => not row.tolerance.text().is_blank())
  in_form = places_by_name(names, filled.map(row => Text(row.name.text())))
  in_latest = places_by_name(names, latest.map(line => Text(line.name)))
  List.filled_by(names.size, i => {
    if in_form[i] is some(at) { return filled[at].tolerance }
    if in_latest[i] is some(at) { Draft.of(latest[at].tolerance) } else { Draft<Tolerance>.blank() }
  })
}

fn other_than(names: [Text], others: [Text]) -> List<Text> {
  if names.is_empty() { return [] }
  keys = Set.of(others.map(name => line_key(name)))
  names.filter(name => not keys.has(line_key(name)))
}

view DroppedNotice(names: [Text]) {
  if names.is_empty() { return }

  <div class="alert warning" role="status">
    <p>
      "{names.join(", ")} "
      if names.size == 1 {
        "is no longer a subtotal, since a paste didn't have all of its lines."
      } else {
        "are no longer subtotals, since a paste didn't have all of their lines."
      }
    </p>
  </div>
}

fn new_row_id() -> Int { Random.below(1 << 50) }

// The totals are left blank, so that last month's can't be published again by mistake.
fn start_from(edit new: Draft<Closing>, template: Template) {
  if suggested_month(template) is some(month) { new.month.set(month) }
  earlier = template.latest else {
    new.lines.add().id.set(0)
    return
  }

  new.subtotals.set(earlier.subtotals)
  for line in earlier.lines {
    edit row = new.lines.add()
    row.id.set(line.position)
    row.name.set(line.name)
    row.tolerance.set(line.tolerance)
  }
}

// That's the one after the latest, if it has ended.
fn suggested_month(template: Template) -> YearMonth? {
  latest = template.latest else return template.unrecorded.first()
  template.unrecorded.last_where(month => month > latest.month) else template.unrecorded.first()
}

view LineFields(edit line: Draft<ClosingLine>, number: Int, children: view(), on.remove) {
  <div class="entry">
    <div>
      <input
        aria-label="Name of line {number}"
        placeholder="Name"
        value={edit @line.name}
        required
      />
    </div>
    <div>
      <input
        class="amount"
        aria-label="Total of line {number}"
        placeholder="Total"
        value={edit @line.total}
        required
      />
    </div>
    <div>
      <div class="input">
        <span aria-hidden="true">"±"</span>
        <input
          class="amount"
          aria-label="Tolerance of line {number}"
          placeholder="Tolerance"
          inputmode="decimal"
          value={edit @line.tolerance}
          required
        />
      </div>
    </div>
    children()
    <button
      type="button"
      class="ghost icon"
      aria-label="Remove line {number}"
      on.click={on.remove()}
    >
      <Icon name={icons.x}/>
    </button>
  </div>
}
