// The rules on the history. They work out what it has to say from the rows before and after a
// change, and share nothing with the code that writes the entries.
part of state

fn guard_history_rules(before: State, after: State, edit tx: Tx) {
  State { history, .. } = after

  history_stays = history.all_old_rows(before.history, _ => false)
  kept_history = tx.keeps_rule("the history is never rewritten", history_stays)
  proved require kept_history

  kept_trail =
    tx.keeps_rule("every change adds to its month's history", tells_every_change(before, after))
  proved require kept_trail

  is_signed = history.all_changes(before.history, (_, _, now) => {
    now is some(event) and event.actor_id == tx.user_id and event.at == tx.now
  })

  kept_signed = tx.keeps_rule("an entry says who made the change, and when", is_signed)
  proved require kept_signed

  is_true = history.all_changes(before.history, (key, _, now) => {
    now is some(event) and has_happened(before, after, key.0, event.deed)
  })

  kept_true = tx.keeps_rule("an entry says only what happened", is_true)
  proved require kept_true

  kept_once = tx.keeps_rule("no deed is entered twice", tells_nothing_twice(before, after))
  proved require kept_once
}

// ## Nothing is left out

fn tells_every_change(before: State, after: State) -> Bool {
  after.editions.all_changes(before.editions, (key, _, _) => {
    tells(before, after, key.0, :published(key.1))
  })
    and after.tolerances.all_changes(before.tolerances, (month, was, now) => {
      tells_of_tolerances(before, after, month, was, now else return false)
    })
    and after.subtotals.all_changes(before.subtotals, (month, _, _) => {
      tells_of_subtotals(before, after, month)
    })
    and after.current_names.all_changes(before.current_names, (month, _, _) => {
      tells_of_names(before, after, month)
    })
    and after.corrections.all_changes(before.corrections, (number, was, now) => {
      tells_of_correction(before, after, number, was, now else return false)
    })
}

fn tells_of_tolerances(
  before: State,
  after: State,
  month: YearMonth,
  was: List<Tolerance>?,
  now: [Tolerance],
) -> Bool {
  earlier = was else return tells(before, after, month, :published(1))
  for line in 0..min(earlier.size, now.size) {
    if earlier[line] == now[line] { continue }
    change = ToleranceChange { line, was: earlier[line], now: now[line] }
    if not tells(before, after, month, :changed_tolerance(change)) { return false }
  }

  earlier.size == now.size
}

fn tells_of_subtotals(before: State, after: State, month: YearMonth) -> Bool {
  if not before.editions.has((month, 1)) { return tells(before, after, month, :published(1)) }
  change = SubtotalsChange { was: before.subtotals_of(month), now: after.subtotals_of(month) }
  tells(before, after, month, :changed_subtotals(change))
}

fn tells_of_names(before: State, after: State, month: YearMonth) -> Bool {
  (was, now) = (before.line_names_now(month), after.line_names_now(month))
  for line in 0..min(was.size, now.size) {
    if was[line] == now[line] { continue }
    change = NameChange { line, was: was[line], now: now[line] }
    if not tells(before, after, month, :renamed_line(change)) { return false }
  }

  was.size == now.size
}

// A correction that moves to another month is in the history of both.
fn tells_of_correction(
  before: State,
  after: State,
  number: Int,
  was: Correction?,
  now: Correction,
) -> Bool {
  taken = CorrectionStep { number, step: step_between(was, now), finding: now.finding }
  first_month = (was else now).finding.month
  tells(before, after, now.finding.month, :correction(taken))
    and (first_month == now.finding.month
      or tells(before, after, first_month, :correction(CorrectionStep { ..taken, step: :moved })))
}

fn step_between(was: Correction?, now: Correction) -> Step {
  match now.status {
    :waiting => if was is none { :handed_in } else { :revised }
    :returned(note) => :returned(note)
    :withdrawn => :withdrew
    :accepted(_) => :accepted
  }
}

// Whether one of the month's new entries has this deed.
fn tells(before: State, after: State, month: YearMonth, deed: Deed) -> Bool {
  not after.history.all_changes(
    before.history,
    (key, _, now) => key.0 != month or now?.deed != deed,
  )
}

// ## Nothing is made up

fn has_happened(before: State, after: State, month: YearMonth, deed: Deed) -> Bool {
  match deed {
    :published(number) =>
      after.editions.has((month, number)) and not before.editions.has((month, number))
    :changed_tolerance(change) => change.was != change.now
      and before.tolerance_of(month, change.line) == change.was
      and after.tolerance_of(month, change.line) == change.now
    :changed_subtotals(change) => change.was != change.now
      and before.subtotals_of(month) == change.was
      and after.subtotals_of(month) == change.now
    :renamed_line(change) => change.was != change.now
      and before.line_names_now(month).get(change.line) == change.was
      and after.line_names_now(month).get(change.line) == change.now
    :correction(taken) => after.corrections.get(taken.number) is some(now)
      and is_step_taken(month, taken, before.corrections.get(taken.number), now)
  }
}

fn is_step_taken(
  month: YearMonth,
  taken: CorrectionStep,
  was: Correction?,
  now: Correction,
) -> Bool {
  if was == now or taken.finding != now.finding { return false }
  if month == now.finding.month { return taken.step == step_between(was, now) }
  taken.step is :moved and was?.finding.month == month
}

fn tells_nothing_twice(before: State, after: State) -> Bool {
  after.history.all_changes(before.history, (key, _, event) => {
    after.history.all_changes(before.history, (other_key, _, other) => {
      other_key == key or other_key.0 != key.0 or other?.deed != event?.deed
    })
  })
}
