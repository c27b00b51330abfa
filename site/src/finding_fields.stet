// The fields for handing in a correction or revising one.
import editing { Draft }
import time { YearMonth }
import ../../share/money { Adjustment, Money }
import ../../share/reach { reach_of }
import ../../share/standing { LineStanding }
import ../../share/subtotals { is_subtotal }
import ../../share/words { Reason, Reference, month_title }
import ../../src/months
import ./amounts { plain }
import ./impact { Impact }
import ./layout { Field }

pub view MonthField(recorded: [YearMonth], ...select) {
  <label class="short">
    "Month"
    <select required ...>
      for month in recorded key "{month}" { <option value="{month}">{month_title(month)}</option> }
    </select>
  </label>
}

// `chosen` is the position of the line that the select has.
pub view LineAndAmount(month: YearMonth, chosen: Int?, edit amount: Draft<Adjustment>, ...select) {
  live whole = Server.months.one(month)

  shown = @whole else return

  <div class="columns">
    <div>
      <label>
        "Line"
        <select required ...>
          <option value="">"Choose a line"</option>
          for line in shown.lines {
            if is_subtotal(shown.subtotals, line.position) {
              <option value="{line.position}" disabled>"{line.name} (a subtotal)"</option>
            } else {
              <option value="{line.position}">{line.name}</option>
            }
          }
        </select>
      </label>
    </div>
    <Field
      label="Amount (negative to lower the figure)"
      autocomplete="off"
      value={edit @amount}
      required
    />
  </div>
  if chosen is some(position)
      and shown.lines.get(position) is some(line)
      and @amount.value() is some(amount) {
    reach = reach_of(shown, position)
    if reach is not none { <Direction line={line} amount={amount}/> }
    <Impact line={line} reach={reach} amount={amount}/>
  }
}

pub view ReasonFields(edit reason: Draft<Reason>, edit reference: Draft<Reference>) {
  <div>
    <label>"What went wrong" <textarea value={edit @reason} required></textarea></label>
  </div>
  <Field
    label="Reference (optional)"
    placeholder="An invoice or a journal entry"
    value={edit @reference}
  />
}

// A wrong sign is the likeliest slip, so this spells out what the sign means.
view Direction(line: LineStanding, amount: Money) {
  live verb = if amount > 0 { "raises" } else { "lowers" }

  <output>
    "By itself, this " <strong>{@verb}</strong>
    " {line.name} from {plain(line.published)} to {plain(line.published + amount)}."
  </output>
}
