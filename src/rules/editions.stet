// The rules on editions and tolerances. Those on an edition's subtotals and names are in the files
// for those subjects.
part of state

fn guard_edition_rules(before: State, after: State, edit tx: Tx) {
  State { editions, tolerances, .. } = after
  is_controller = tx.role == Role.controller.rank()

  editions_stay = editions.all_old_rows(before.editions, _ => false)
  kept_editions = tx.keeps_rule("published editions never change", editions_stay)
  proved require kept_editions

  by_controller = editions.all_changes(before.editions, (_, _, _) => is_controller)
    and tolerances.all_changes(before.tolerances, (_, _, _) => is_controller)
  kept_controller = tx.keeps_rule("only a controller publishes or sets a tolerance", by_controller)
  proved require kept_controller

  in_order =
    editions.all_changes(before.editions, (key, _, _) => is_next_edition(before, key.0, key.1))
  kept_order = tx.keeps_rule("editions are numbered with no gaps", in_order)
  proved require kept_order

  add_up = editions.all_changes(before.editions, (key, _, now) => {
    key.1 == 1 or (now is some(edition) and adds_up(before, key.0, key.1, edition))
  })

  kept_sums = tx.keeps_rule("an edition is the one before it plus its corrections", add_up)
  proved require kept_sums

  // The rule on sums goes line by line, so it would miss a correction to a line that doesn't
  // exist. The proof needs valid data, where there's no such correction.
  none_left_out = editions.all_changes(before.editions, (key, _, now) => {
    now is some(edition) and has_lines_for(before.accepted_for(key.0, key.1), edition.figures)
  })

  tx.guard_rule("an edition leaves out none of its corrections", none_left_out)
  if not tx.skips_proof {
    proved require if before.is_valid() { none_left_out }
  }
}

fn guard_edition_invariants(before: State, after: State, edit checks: saved_state.Checks) {
  State { editions, tolerances, .. } = after

  same_lines = editions.all_changes(before.editions, (key, _, now) => {
    now is some(edition) and after.line_count(key.0) == edition.figures.size
  })

  checks.guard_rule("an edition has as many lines as its month's first", same_lines)

  no_gaps = editions.all_changes(before.editions, (key, _, _) => {
    key.1 == 1 or (key.1 > 1 and editions.has((key.0, key.1 - 1)))
  })

  checks.guard_rule("an edition has the one before it", no_gaps)

  one_each = editions.all_changes(
    before.editions,
    (key, _, _) => after.tolerance_count(key.0) == after.line_count(key.0),
  )
    and tolerances.all_changes(
      before.tolerances,
      (month, _, _) => after.tolerance_count(month) == after.line_count(month),
    )
  checks.guard_rule("a month has one tolerance for each line", one_each)
}

fn is_next_edition(db: State, month: YearMonth, number: Int) -> Bool {
  not db.editions.has((month, number))
    and (number == 1 or (number > 1 and db.editions.has((month, number - 1))))
}

// This leaves subtotals to the rule that they equal their parts, so it shares none of their
// arithmetic with a reissue.
fn adds_up(before: State, month: YearMonth, number: Int, edition: Edition) -> Bool {
  figures = edition.figures
  earlier = (before.editions.get((month, number - 1)) else return false).figures
  accepted = before.accepted_for(month, number)
  if figures.size != earlier.size { return false }
  for line, figure in figures {
    if is_subtotal(edition.subtotals, line) { continue }
    if figure.amount - earlier[line].amount != total_on(line, accepted) { return false }
  }

  true
}

fn has_lines_for(accepted: [Correction], figures: [Figure]) -> Bool {
  accepted.all(it => 0 <= it.finding.line < figures.size)
}
