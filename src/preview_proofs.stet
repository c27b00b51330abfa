// What a preview and a reissue do together. No code calls these functions, which are here to be
// proved.
part of editions

// Whatever has happened since a preview was opened, a reissue from it either is refused or
// publishes just the names, figures and subtotals that it showed.
pub fn publishes_its_preview(
  user: User,
  opened: State,
  edit db: State,
  edit tx: Tx,
  month: YearMonth,
  note: Reason,
) -> ProofOnly<Bool> {
  claim if succeeds and (old db).has_grown_from(opened) { result }

  shown = preview(user, opened, month)
  spec before = db
  reissue(edit db, edit tx, shown.basis, note)
  prove if before.has_grown_from(opened) {
    before.saved_for(shown.basis) == opened.saved_for(shown.basis)
  }

  proof_only(
    db.saved_figures(month, shown.basis.edition) is some(figures)
      and are_as_shown(figures, shown.standing)
      and db.saved_subtotals(month, shown.basis.edition) is some(published)
      and published == shown.standing.subtotals
  )
}

spec fn are_as_shown(figures: [Figure], shown: MonthStanding) -> Bool {
  figures.size == shown.lines.size and every i, line in shown.lines {
    figures[i].line_name == line.name
      and figures[i].amount.units == line.published.units + line.drift.units
      and figures[i].amount == line.corrected()
  }
}

// If nothing has happened since, a controller can publish any preview that shows a correction.
pub fn publishes_a_fresh_preview(
  user: User,
  edit db: State,
  edit tx: Tx,
  month: YearMonth,
  note: Reason,
) -> Bool fails nothing {
  claim result

  shown = preview(user, db, month) catch _ { return true }
  if shown.corrections.is_empty() or tx.role != user.role { return true }
  reissue(edit db, edit tx, shown.basis, note) catch _ { return false }
  true
}

// `preview` uses this to get from the saved corrections to the ones that it shows.
proof fn same_sums(subtotals: [Subtotal], shown: [Entry], saved: [Correction]) {
  require shown.size == saved.size and every i, it in shown { it.finding == saved[i].finding }

  claim every line: Int {
    cents_shown(subtotals, line, shown) == state.cents_reaching(subtotals, line, saved)
  }

  if shown.size > 0 {
    same_sums(subtotals, shown[..shown.size - 1], saved[..saved.size - 1])
  }
}
