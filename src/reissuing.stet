// Publishing a month's accepted corrections as its next edition.
part of state

pub fn State.reissue_basis(self, _viewer: Viewer, month: YearMonth) -> Basis {
  claim succeeds == @editions.has((month, 1))
  claim if succeeds {
    result.month == month
      and result.edition == @latest_number(month) + 1
      and result.corrections == @accepted_numbers(month, result.edition)
      and result.subtotals_revision == @subtotals_revision(month)
      and result.names_revision == @names_revision(month)
  }

  edition = @latest_number(month) + 1
  Basis {
    month,
    edition,
    corrections: @accepted_numbers(month, edition),
    subtotals_revision: @subtotals_revision(month),
    names_revision: @names_revision(month),
  }
}

// `seen` comes from the browser, so it's only compared. The figures come from the saved rows.
pub fn State.reissue(edit self, edit tx: Tx, seen: Basis, note: Reason) {
  // A controller never publishes a correction that their preview didn't have.
  claim every number: Int {
    if (old @corrections).row(number) is some(saved)
        and saved.finding.month == seen.month
        and saved.status == :accepted(seen.edition)
        and not seen.corrections.has(number) {
      fails
    }
  }

  // A controller whose preview is current, and has something to publish, is never refused.
  claim succeeds
    == (old tx.role == Role.controller.rank()
      and (old @editions).has((seen.month, 1))
      and seen.edition == old @latest_number(seen.month) + 1
      and seen.corrections == old @accepted_numbers(seen.month, seen.edition)
      and seen.subtotals_revision == old @subtotals_revision(seen.month)
      and seen.names_revision == old @names_revision(seen.month)
      and not seen.corrections.is_empty())
  claim if succeeds {
    @has_only_published(old self, old tx, (seen.month, seen.edition), note)
      and identical(@tolerances, old @tolerances)
      and identical(@subtotals, old @subtotals)
      and @saved_subtotals(seen.month, seen.edition) == old @subtotals_of(seen.month)
  }

  claim if succeeds {
    @saved_figures(seen.month, seen.edition) is some(figures)
      and (old self).saved_figures(seen.month, seen.edition - 1) is some(earlier)
      and figures.size == earlier.size
      and every i, figure in figures {
        figure.line_name == (old self).line_names_now(seen.month)[i]
          and figure.amount.units
            == earlier[i].amount.units
              + cents_reaching(old @subtotals_of(seen.month), i, (old self).saved_for(seen))
      }
  }

  claim if succeeds and old @is_valid() {
    @editions.row((seen.month, seen.edition)) is some(edition)
      and balances(edition.subtotals, edition.figures)
      and every number: Int {
        if @is_latest(seen.month, number) { number == seen.edition }
      }
  }

  permit(tx.role, :reissue)
  month = seen.month
  number = @latest_number(month)
  latest = @figures_as_named_now(month, number)
  if seen.edition != number + 1 {
    fail calls.invalid(
      "{month_title(month)} was reissued after you opened this preview, so nothing was published."
    )
  }

  if seen.corrections != @accepted_numbers(month, number + 1) {
    fail calls.invalid(
      "Another correction was accepted after you opened this preview, so nothing was published."
    )
  }

  if seen.subtotals_revision != @subtotals_revision(month) {
    fail calls.invalid(
      "The subtotals were changed after you opened this preview, so nothing was published."
    )
  }

  if seen.names_revision != @names_revision(month) {
    fail calls.invalid(
      "A line was renamed after you opened this preview, so nothing was published."
    )
  }

  if seen.corrections.is_empty() {
    fail calls.invalid("There are no accepted corrections to publish.")
  }

  figures = corrected(latest, @subtotals_of(month), @accepted_for(month, number + 1))
  spec before = self
  @publish(edit tx, month, number + 1, figures, note)
  prove every other: Int {
    if before.is_valid() and @is_latest(month, other) { other == number + 1 }
  } by {
    only_latest(before, self, month, number + 1, other)
  }
}

fn corrected(figures: [Figure], subtotals: Subtotals, corrections: [Correction]) -> List<Figure> {
  claim result.size == figures.size and every i, figure in result {
    change = figure.amount.units - figures[i].amount.units
    figure.line_name == figures[i].line_name
      and change == cents_reaching(subtotals, i, corrections)
      and (is_subtotal(subtotals, i) or change == cents_on(i, corrections))
  }

  claim if balances(subtotals, figures) { balances(subtotals, result) }

  totals = totals_reaching(subtotals, figures.size, corrections)
  moved = List.filled_by(figures.size, line => Figure {
    line_name: figures[line].line_name,
    amount: figures[line].amount + totals[line],
  })

  spec was = figures.map(it => it.amount)
  spec now = moved.map(it => it.amount)
  prove every it in subtotals {
    if equals_parts(it, was) { equals_parts(it, now) }
  } by {
    sums_add(it.added, was, totals, now)
    sums_add(it.subtracted, was, totals, now)
  }

  moved
}
