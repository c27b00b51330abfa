// The rules on subtotals, both a month's current ones and those that an edition is published with.
part of state

fn guard_subtotal_rules(before: State, after: State, edit tx: Tx) {
  State { editions, subtotals, corrections, .. } = after
  is_controller = tx.role == Role.controller.rank()

  has_current = editions.all_changes(before.editions, (key, _, now) => {
    now is some(edition) and edition.subtotals == after.subtotals_of(key.0)
  })

  kept_current = tx.keeps_rule("an edition has its month's subtotals", has_current)
  proved require kept_current

  // A subtotal takes none of its own corrections into an edition, so those have to cancel. This
  // is only guarded, since `is_valid` doesn't say that they go on cancelling once it's a subtotal.
  own_cancelled = editions.all_changes(before.editions, (key, _, now) => {
    now is some(edition)
      and (key.1 == 1 or own_cancel(edition.subtotals, before.accepted_for(key.0, key.1)))
  })

  tx.guard_rule("an edition's subtotals leave out only corrections that cancel", own_cancelled)

  set_by_controller = subtotals.all_changes(before.subtotals, (_, _, _) => is_controller)
  kept_setter = tx.keeps_rule("only a controller changes subtotals", set_by_controller)
  proved require kept_setter

  subtotals_revised = subtotals.all_changes(before.subtotals, (_, was, now) => {
    now is some(saved) and saved.revision > (was?.revision else 0)
  })

  kept_revised = tx.keeps_rule("changed subtotals have a new revision", subtotals_revised)
  proved require kept_revised

  can_follow = subtotals.all_changes(before.subtotals, (month, _, now) => {
    now is some(saved) and can_follow_parts(before, month, saved.subtotals)
  })

  kept_following =
    tx.keeps_rule("subtotals are only set where they can follow their parts", can_follow)
  proved require kept_following

  // The proof needs valid data, where each edition has as many lines as the first.
  once_each = subtotals.all_changes(before.subtotals, (month, _, now) => {
    now is some(saved) and count_lines_once(saved.subtotals, after.line_count(month) else 0)
  })

  tx.guard_rule("no subtotal counts a line twice", once_each)
  if not tx.skips_proof {
    proved require if before.is_valid() { once_each }
  }

  // Proved as part of `is_valid`.
  balanced = editions.all_changes(before.editions, (_, _, now) => {
    now is some(edition) and are_balanced(edition.subtotals, edition.figures)
  })

  tx.guard_rule("an edition's subtotals equal their parts", balanced)

  // Proved as part of `is_valid`.
  fit_latest = editions.all_changes(before.editions, (key, _, _) => after.subtotals_fit(key.0))
    and subtotals.all_changes(before.subtotals, (month, _, _) => after.subtotals_fit(month))
  tx.guard_rule("a month's subtotals equal their parts in its latest edition", fit_latest)

  // Proved as part of `is_valid`.
  none_waiting = corrections.all_changes(before.corrections, (_, _, now) => {
    now is some(saved) and not (saved.status is :waiting and after.is_on_subtotal(saved.finding))
  })
    and subtotals.all_changes(
      before.subtotals,
      (month, _, _) => not after.has_waiting_on_subtotal(month),
    )
  tx.guard_rule("no correction waits on a subtotal", none_waiting)
}

fn guard_subtotal_invariants(before: State, after: State, edit checks: saved_state.Checks) {
  // This is for a start, when `before` is empty. The rules above test the same of each change.
  all_agree = before.editions.size() > 0 or after.all_subtotals_agree()
  checks.guard_rule("the saved subtotals agree with the other tables", all_agree)
}

fn own_cancel(subtotals: [Subtotal], accepted: [Correction]) -> Bool {
  subtotals.all(it => total_on(it.line, accepted) == 0)
}

// A month that's only now being recorded has no corrections.
fn can_follow_parts(before: State, month: YearMonth, subtotals: [Subtotal]) -> Bool {
  latest = before.latest_number(month) catch _ { return true }
  (subtotals.is_empty() or before.count_in_month(month) <= 90_000)
    and own_cancel(subtotals, before.accepted_for(month, latest + 1))
}
