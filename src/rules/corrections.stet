// The rules on corrections, and on how many there can be. That none waits on a subtotal is in
// subtotals.stet.
part of state

fn guard_correction_rules(before: State, after: State, edit tx: Tx) {
  State { corrections, .. } = after

  settled_stay = corrections.all_changes(before.corrections, (_, was, now) => {
    now is not none and was?.status is not some(:accepted(_) | :withdrawn)
  })

  kept_settled =
    tx.keeps_rule("a settled correction never changes, and none is removed", settled_stay)
  proved require kept_settled

  by_right_person = corrections.all_changes(before.corrections, (_, was, now) => {
    now is some(saved) and may_save(tx.user_id, tx.role, was, saved)
  })

  kept_persons = tx.keeps_rule("only the right person moves a correction", by_right_person)
  proved require kept_persons

  revisions_rise = corrections.all_changes(before.corrections, (_, was, now) => {
    (now?.revision else 0) > (was?.revision else 0)
  })

  kept_revisions = tx.keeps_rule("a changed correction has a new revision", revisions_rise)
  proved require kept_revisions

  for_next = corrections.all_changes(before.corrections, (_, _, now) => {
    now is some(saved) and is_for_next_edition(after, saved)
  })

  kept_next = tx.keeps_rule("a correction is accepted for the next edition", for_next)
  proved require kept_next

  totals_fit = corrections.all_changes(before.corrections, (_, _, now) => {
    now is some(saved)
      and after.count_on_line(saved.finding)
        <= max(before.count_on_line(saved.finding), addable_count)
  })

  kept_totals = tx.keeps_rule("a line gets no more corrections than can be added up", totals_fit)
  proved require kept_totals

  // A month may already have more, from when the limit was for each line.
  months_fit = corrections.all_changes(before.corrections, (_, _, now) => {
    now is some(saved)
      and after.count_in_month(saved.finding.month)
        <= max(before.count_in_month(saved.finding.month), 90_000)
  })

  kept_months = tx.keeps_rule("no month's corrections rise above 90,000", months_fit)
  proved require kept_months

  // Someone may already have more, from before there was a limit.
  few_waiting = corrections.all_changes(before.corrections, (_, _, now) => {
    now is some(saved)
      and after.count_waiting_from(saved.author_id)
        <= max(before.count_waiting_from(saved.author_id), 500)
  })

  kept_few = tx.keeps_rule("nobody's waiting corrections rise above 500", few_waiting)
  proved require kept_few
}

fn guard_correction_invariants(before: State, after: State, edit checks: saved_state.Checks) {
  State { corrections, .. } = after

  lines_exist = corrections.all_changes(before.corrections, (_, _, now) => {
    now is some(saved) and after.has_line(saved.finding)
  })

  checks.guard_rule("a correction names a line that its month has", lines_exist)

  own_numbers = corrections.all_changes(before.corrections, (number, _, now) => {
    now?.number == number and 1 <= number <= corrections.size()
  })

  checks.guard_rule("corrections are under their own numbers, with no gaps", own_numbers)
}

// This is written apart from `refusal`, so that a slip in one is caught by the other.
fn may_save(user_id: Str, rank: Int, was: Correction?, now: Correction) -> Bool {
  (is_bookkeeper, is_controller) = (rank == Role.bookkeeper.rank(), rank == Role.controller.rank())
  is_author = now.author_id == user_id
  earlier = was else return is_bookkeeper and is_author and now.status is :waiting
  if now.author_id != earlier.author_id { return false }

  match now.status {
    :waiting => is_author and is_bookkeeper
    :withdrawn => is_author and (is_bookkeeper or is_controller)
    :accepted(_) | :returned(_) => is_controller
      and not is_author
      and earlier.status is :waiting
      and now.finding == earlier.finding
  }
}

fn is_for_next_edition(db: State, correction: Correction) -> Bool {
  :accepted(number) = correction.status else return true
  is_next_edition(db, correction.finding.month, number)
}
