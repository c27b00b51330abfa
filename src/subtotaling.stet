// Changing the subtotals of a month that's already recorded.
part of state

// `entered` takes the place of all of the month's subtotals. `seen` has those that were shown.
pub fn State.set_subtotals(
  edit self,
  edit tx: Tx,
  month: YearMonth,
  seen: [Subtotal],
  entered: [Subtotal],
) {
  claim succeeds
    == (is_by(old tx, :controller)
      and (old @editions).has((month, 1))
      and seen == old @subtotals_of(month)
      and old @can_have(month, entered))
  claim if succeeds { is_permutation(@subtotals_of(month), entered) }

  // It makes no edition and changes none, and touches nothing else but the history.
  claim identical(@editions, old @editions)
    and identical(@tolerances, old @tolerances)
    and identical(@corrections, old @corrections)
    and identical(@current_names, old @current_names)
    and @subtotals.differs_only_at(old @subtotals, month)

  permit(tx.role, :set_subtotals)
  number = @latest_number(month)
  figures = @figures_as_named_now(month, number)
  was = @subtotals_of(month)
  if seen != was {
    fail calls.invalid(
      "The subtotals of {month_title(month)} were changed after you opened them, so nothing was saved."
    )
  }

  if not entered.is_empty() and @count_in_month(month) > max_per_month {
    fail calls.invalid(
      "{month_title(month)} has over {max_per_month.with_commas()} corrections, so it can't have subtotals."
    )
  }

  now = subtotal_checks.checked(entered, figures)
  check_none_waiting(now, figures, @waiting_in(month))
  check_own_cancel(now, figures, @accepted_for(month, number + 1))
  if now != was {
    @save_subtotals(month, now)
    @add_to_history(edit tx, month, :changed_subtotals(SubtotalsChange { was, now }))
  }
}

fn State.save_subtotals(edit self, month: YearMonth, take ordered: Subtotals) {
  @subtotals.put(month, CurrentSubtotals {
    subtotals: ordered,
    revision: @subtotals_revision(month) + 1,
  })
}

fn check_none_waiting(subtotals: [Subtotal], figures: [Figure], waiting: [Correction]) {
  claim succeeds == every it in waiting { not is_subtotal(subtotals, it.finding.line) }

  if waiting.first_where(it => is_subtotal(subtotals, it.finding.line)) is some(first) {
    name = quoted_line(figures, first.finding.line)
    fail calls.invalid(
      "{name} can't become a subtotal while a correction to it is waiting. Accept or return #{first.number} first."
    )
  }
}

// A subtotal only follows its parts, so whatever its own corrections came to would never be
// published.
fn check_own_cancel(subtotals: [Subtotal], figures: [Figure], accepted: [Correction]) {
  claim succeeds == every it in subtotals { cents_on(it.line, accepted) == 0 }

  if subtotals.first_where(it => total_on(it.line, accepted) != 0) is some(first) {
    (name, total) = (quoted_line(figures, first.line), total_on(first.line, accepted))
    fail calls.invalid(
      "{name} can't become a subtotal while its own accepted corrections add up to {write_change(total)}. Have a bookkeeper reverse them by handing in {write_change(-total)} to that line, and accept it first."
    )
  }
}

spec fn State.can_have(self, month: YearMonth, entered: [Subtotal]) -> Bool {
  @latest_number(month) returns number
    and @figures_as_named_now(month, number) returns figures
    and (entered.is_empty() or @count_in_month(month) <= 90_000)
    and subtotal_checks.checked(entered, figures) returns ordered
    and (every it in @waiting_in(month) { not is_subtotal(ordered, it.finding.line) })
    and every it in ordered { cents_on(it.line, @accepted_for(month, number + 1)) == 0 }
}
