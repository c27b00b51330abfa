// How many corrections a month, a line and a person can have.
part of state

// Much past this, a subtotal's figure could be too large to hold.
const max_per_month = 90_000

// This keeps one person from swamping the controllers' desk.
const max_waiting = 500

// Any sum of a line's corrections fits in a Money, even with two more amounts: its first figure,
// and one that a bookkeeper is typing.
const addable_count = 92_231

claim every amount: Amount { amount.units.abs() * (addable_count + 2) <= Int.max_value() }

fn State.check_month_has_room(self, finding: Finding) {
  claim succeeds == @has_room_for(finding)
  claim @count_on_line(finding) <= @count_in_month(finding.month)

  month = finding.month
  proof line_is_in_month(self, finding)
  if @count_in_month(month) >= max_per_month {
    fail calls.invalid(
      "{month_title(month)} is full. A month can take up to {max_per_month.with_commas()} corrections."
    )
  }
}

proof fn line_is_in_month(db: State, found: Finding) {
  spec on_line = db.corrections.rows_with(it => it.line, (found.month, found.line))
  spec in_month = db.corrections.rows_with(it => it.counted, found.month)
  claim on_line.size() <= in_month.size()

  prove every number: Int {
    if on_line.has(number) { in_month.has(number) }
  }
}

// Only a month that was saved with more than `max_per_month` can have a line that's this full.
fn State.check_line_has_room(self, finding: Finding) {
  if @count_on_line(finding) >= addable_count {
    fail calls.invalid("This line already has as many corrections as can be added up.")
  }
}

fn State.check_desk_has_room(self, author_id: Str) {
  if @count_waiting_from(author_id) >= max_waiting {
    fail calls.invalid(
      "You can have up to {max_waiting} corrections waiting. A controller has to review some first."
    )
  }
}
