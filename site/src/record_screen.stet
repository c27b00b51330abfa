// Where a controller records a month's published totals.
import drafts
import editing { Draft }
import icons { Icon }
import router
import time { YearMonth }
import widgets/dialog
import ../../share/carrying { without_line }
import ../../share/closing { Closing, ClosingLine }
import ../../share/words { month_title }
import ../../src/months
import ./layout { Shell }
import ./month_draft { dropped_in, new_row_id, start_from, subtotals_in, typed_names }
import ./paste_dialog { PasteDialog }
import ./paste_rules { paste_into, still_dropped }
import ./subtotal_fields { PartsFields, SubtotalBox }

view RecordScreen() at "/record" in Shell {
  live template = await Server.months.template()
  var draft = Draft<Closing>.blank().preset((edit new) => start_from(edit new, @template))
  var is_pasting = false
  live names = typed_names(@draft.lines)
  live subtotals = subtotals_in(@draft.subtotals)
  live dropped = dropped_in(@draft.dropped)

  fn remove_line(at: Int) {
    @draft.subtotals.set(without_line(@subtotals, @draft.lines.size, at))
    _ = @draft.lines.remove(at)
  }

  // Returns the month, unless the controller wants to check it again.
  fn publish(entered: Closing) -> YearMonth? {
    is_sure = await dialog.confirm(
      "Record {month_title(entered.month)} as edition 1?",
      detail: "Its {entered.lines.size.with_noun("line", "lines")} can't be edited afterward. A wrong total then takes a correction and a reissue.",
      accept: "Record it",
      decline: "Check again",
    )
    if not is_sure { return none }
    await Server.months.record(entered)
  }

  <title>"Record a month"</title>
  <header>
    <hgroup>
      <h1>"Record a month"</h1>
      <p>
        "Enter each total as it was published, and how large an error the line can tolerate in either direction. A subtotal has to equal its parts, and then follows their corrections."
      </p>
    </hgroup>
  </header>
  <form
    class="card readable"
    edits={edit @draft}
    key={1}
    on.submit={
      month = await publish(form) else return
      form.reset()
      router.push("/months/{month}")
    }
  >
    <drafts.Autosave name="month"/>
    <label class="short">
      "Month"
      <select value={edit @draft.month} required>
        for month in @template.unrecorded key "{month}" {
          <option value="{month}">{month_title(month)}</option>
        }
      </select>
    </label>
    <div class="stack entries">
      <div class="entry muted wide-only" aria-hidden="true">
        <span>"Line"</span>
        <span class="amount">"Published total"</span>
        <span class="amount">"Tolerance"</span>
      </div>
      for i, _line in @draft.lines {
        <div class="stack" style.--gap="0.5rem">
          <LineFields line={edit @draft.lines[i]} number={i + 1} on.remove={remove_line(i)}>
            <SubtotalBox
              subtotals={@subtotals}
              line={i}
              label="Line {i + 1} is a subtotal"
              on.change={@draft.subtotals.set(value)}
            />
          </LineFields>
          // allow(old-index): lines only move at Remove or a paste, and not while a part is picked.
          <PartsFields
            subtotals={@subtotals}
            line={i}
            names={@names}
            on.change={@draft.subtotals.set(value)}
          />
        </div>
      }
    </div>
    <div class="row">
      <button type="button" on.click={@draft.lines.add().id.set(new_row_id())}>
        <Icon name={icons.plus}/>"Add a line"
      </button>
      <button type="button" class="ghost" on.click={@is_pasting = true}>
        <Icon name={icons.clipboard_paste}/>"Paste from a spreadsheet"
      </button>
    </div>
    <DroppedNotice names={still_dropped(@dropped, @subtotals, @names)}/>
    <footer>
      <button class="primary">"Record edition 1"</button>
      <button
        type="button"
        on.click={
          form.reset()
          router.push("/")
        }
      >
        "Cancel"
      </button>
    </footer>
  </form>
  if @is_pasting {
    <PasteDialog
      on.lines={paste_into(edit @draft, value, @template.latest?.lines else [])}
      on.close={@is_pasting = false}
    />
  }
}

view DroppedNotice(names: [Text]) {
  if names.is_empty() { return }

  <div class="alert warning" role="status">
    <p>
      "{names.join(", ")} "
      if names.size == 1 {
        "is no longer a subtotal, since a paste didn't have all of its lines."
      } else {
        "are no longer subtotals, since a paste didn't have all of their lines."
      }
    </p>
  </div>
}

view LineFields(edit line: Draft<ClosingLine>, number: Int, children: view(), on.remove) {
  <div class="entry">
    <div>
      <input
        aria-label="Name of line {number}"
        placeholder="Name"
        value={edit @line.name}
        required
      />
    </div>
    <div>
      <input
        class="amount"
        aria-label="Total of line {number}"
        placeholder="Total"
        value={edit @line.total}
        required
      />
    </div>
    <div>
      <div class="input">
        <span aria-hidden="true">"±"</span>
        <input
          class="amount"
          aria-label="Tolerance of line {number}"
          placeholder="Tolerance"
          inputmode="decimal"
          value={edit @line.tolerance}
          required
        />
      </div>
    </div>
    children()
    <button
      type="button"
      class="ghost icon"
      aria-label="Remove line {number}"
      on.click={on.remove()}
    >
      <Icon name={icons.x}/>
    </button>
  </div>
}
