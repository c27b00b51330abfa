// The fields for handing in a correction or revising one.
import editing { Draft }
import time { YearMonth }
import ../../share/finding { Finding }
import ../../share/money { Money }
import ../../share/reach { reach_of }
import ../../share/standing { LineStanding }
import ../../share/subtotals { is_subtotal }
import ../../share/words { month_title }
import ../../src/months
import ./amounts { plain }
import ./impact { Impact }
import ./layout { Field }

pub view FindingFields(edit found: Draft<Finding>, recorded: [YearMonth]) {
  <label class="short">
    "Month"
    // Another month may have a different line at the same position.
    <select value={edit @found.month} required on.change={@found.line = Draft<Int>.blank()}>
      for month in recorded key "{month}" { <option value="{month}">{month_title(month)}</option> }
    </select>
  </label>
  if @found.month.value() is some(month) { <LineAndAmount found={edit @found} month={month}/> }
  <div>
    <label>"What went wrong" <textarea value={edit @found.reason} required></textarea></label>
  </div>
  <Field
    label="Reference (optional)"
    placeholder="An invoice or a journal entry"
    value={edit @found.reference}
  />
}

view LineAndAmount(edit found: Draft<Finding>, month: YearMonth) {
  live whole = Server.months.one(month)

  shown = @whole else return

  <div class="columns">
    <div>
      <label>
        "Line"
        <select value={edit @found.line} required>
          <option value="">"Choose a line"</option>
          for line in shown.lines {
            if is_subtotal(shown.subtotals, line.position) {
              <option value="{line.position}" disabled>"{line.name} (a subtotal)"</option>
            } else {
              <option value="{line.position}">{line.name}</option>
            }
          }
        </select>
      </label>
    </div>
    <Field
      label="Amount (negative to lower the figure)"
      autocomplete="off"
      value={edit @found.amount}
      required
    />
  </div>
  if @found.line.value() is some(position)
      and shown.lines.get(position) is some(line)
      and @found.amount.value() is some(amount) {
    reach = reach_of(shown, position)
    if reach is not none { <Direction line={line} amount={amount}/> }
    <Impact line={line} reach={reach} amount={amount}/>
  }
}

// A wrong sign is the likeliest slip, so this spells out what the sign means.
view Direction(line: LineStanding, amount: Money) {
  live verb = if amount > 0 { "raises" } else { "lowers" }

  <output>
    "By itself, this " <strong>{@verb}</strong>
    " {line.name} from {plain(line.published)} to {plain(line.published + amount)}."
  </output>
}
