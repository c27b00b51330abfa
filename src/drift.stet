// Piling up corrections against the published figures. No total or flag is saved, so none can fall
// behind the corrections.
part of state

// The numbers of the corrections that an edition has, or will have once it's published.
fn State.accepted_numbers(self, month: YearMonth, edition: Int) -> List<Int> {
  // None is left out, no other gets in, and none comes twice.
  claim every number: Int {
    result.has(number)
      == (@corrections.row(number) is some(saved)
        and saved.finding.month == month
        and saved.status == :accepted(edition))
  }

  claim every i in 0..result.size {
    every j in 0..i { result[i] != result[j] }
  }

  @corrections.all_with_key(it => it.edition, (month, edition)).keys()
}

fn State.accepted_for(self, month: YearMonth, edition: Int) -> List<Correction> {
  spec numbers = @accepted_numbers(month, edition)
  claim result.size == numbers.size
  claim every i, correction in result { @corrections.row(numbers[i]) == correction }

  @accepted_numbers(month, edition)
    .map(number => @corrections.get(number) else panic("an index only has saved rows"))
}

fn total_on(line: Int, corrections: [Correction]) -> Money {
  claim result.units == cents_on(line, corrections)

  Money.units(corrections.sum(it => if it.finding.line == line {
    it.finding.amount.units
  } else {
    0
  }))
}

pub spec fn cents_on(line: Int, corrections: [Correction]) -> Int {
  corrections.filter(it => it.finding.line == line).sum(it => it.finding.amount.units)
}

// The corrections that reach a line, each with its sign. An ordinary line has just its own.
pub spec fn cents_reaching(subtotals: [Subtotal], whole: Int, corrections: [Correction]) -> Int {
  corrections.sum(it => times_counted(subtotals, whole, it.finding.line) * it.finding.amount.units)
}

// What these corrections add to each of a month's lines.
fn totals_reaching(
  subtotals: Subtotals,
  line_count: Int,
  corrections: [Correction],
) -> List<Money> {
  claim result.size == line_count
  claim every line, total in result { total.units == cents_reaching(subtotals, line, corrections) }

  // An ordinary line takes just its own, and a subtotal just what its parts do.
  claim every line, total in result {
    is_subtotal(subtotals, line) or total.units == cents_on(line, corrections)
  }

  claim every it in subtotals { equals_parts(it, result) }

  var totals = List.filled_by(line_count, line => total_on(line, corrections))
  for at, it in subtotals {
    invariant totals.size == line_count
    invariant every line, total in totals {
      total.units == cents_reaching(subtotals[..at], line, corrections)
    }

    invariant every line, total in totals {
      is_subtotal(subtotals, line) or total.units == cents_on(line, corrections)
    }

    invariant every i in 0..at { equals_parts(subtotals[i], totals) }

    totals[it.line] = Money.units(Int(it.cents_in(totals)))
    prove every line, total in totals {
      total.units == cents_reaching(subtotals[..at + 1], line, corrections)
    } by {
      reach_one_more(subtotals, at, line, corrections)
    }
  }

  totals
}

// How many of them reach each line.
fn counts_reaching(subtotals: [Subtotal], line_count: Int, corrections: [Correction]) -> List<Int> {
  var counts = List.filled(line_count, 0)
  for line in 0..line_count {
    own = corrections.count(it => it.finding.line == line)
    if own == 0 { continue }
    for whole, sign in signs_of(subtotals, line_count, line) {
      if sign != 0 { counts[whole] += own }
    }
  }

  counts
}

// The brief's rule, read from the saved rows.
pub spec fn State.has_drifted(self, month: YearMonth, line: Int) -> Bool {
  @latest_number(month) returns edition
    and @tolerance_of(month, line) is some(tolerance)
    and cents_reaching(@subtotals_of(month), line, @accepted_for(month, edition + 1)).abs()
      > tolerance.units
}

pub fn State.standing(self, _viewer: Viewer, month: YearMonth) -> MonthStanding {
  claim succeeds == @editions.has((month, 1))

  // It has every figure of the newest edition, under its line's current name.
  claim if succeeds {
    result.month == month
      and result.edition == @latest_number(month)
      and result.subtotals == @subtotals_of(month)
      and not @editions.has((month, result.edition + 1))
      and @editions.get((month, result.edition)) is some(latest)
      and result.lines.size == latest.figures.size
      and every i, line in result.lines {
        line.position == i
          and line.name == @line_names_now(month)[i]
          and line.published == latest.figures[i].amount
      }
  }

  // A line's drift is the sum of the unpublished corrections that reach it, and it's flagged just
  // when that's beyond its saved tolerance in either direction.
  claim if succeeds {
    every i, line in result.lines {
      cents = cents_reaching(@subtotals_of(month), i, @accepted_for(month, result.edition + 1))
      line.drift.units == cents
        and @tolerances.get(month) is some(saved)
        and saved.get(i) is some(tolerance)
        and line.tolerance == tolerance
        and line.is_flagged() == (cents > tolerance.units or cents < -tolerance.units)
    }
  }

  // Said another way, an ordinary line drifts by its own corrections, and a subtotal by what its
  // parts do.
  claim if succeeds {
    (every i, line in result.lines {
      is_subtotal(result.subtotals, i)
        or line.drift.units == cents_on(i, @accepted_for(month, result.edition + 1))
    }) and every it in result.subtotals { equals_parts(it, result.lines.map(line => line.drift)) }
  }

  claim if succeeds and @is_valid() {
    every line: Int {
      @has_drifted(month, line) == (result.lines.get(line) is some(shown) and shown.is_flagged())
    }
  }

  edition = @latest_number(month)
  figures = @figures_as_named_now(month, edition)
  tolerances = @tolerances.get(month) else panic("a recorded month has tolerances")
  accepted = @accepted_for(month, edition + 1)
  waiting = @waiting_in(month)
  (ordered, count) = (@subtotals_of(month), figures.size)
  (drifts, accepted_counts) =
    (totals_reaching(ordered, count, accepted), counts_reaching(ordered, count, accepted))
  (waiting_totals, waiting_counts) =
    (totals_reaching(ordered, count, waiting), counts_reaching(ordered, count, waiting))
  lines = List.filled_by(count, line => LineStanding {
    position: line,
    name: figures[line].line_name,
    published: figures[line].amount,
    tolerance: tolerances[line],
    drift: drifts[line],
    accepted_count: accepted_counts[line],
    waiting_total: waiting_totals[line],
    waiting_count: waiting_counts[line],
  })

  prove lines.map(line => line.drift) == drifts
  MonthStanding {
    month,
    edition,
    lines,
    subtotals: ordered,
    accepted_count: accepted.size,
    waiting_count: waiting.size,
  }
}
