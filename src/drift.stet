// Piling up corrections against the published figures. No total or flag is saved, so none can fall
// behind the corrections.
part of state

// The numbers of the corrections that an edition has, or will have once it's published.
fn State.accepted_numbers(self, month: YearMonth, edition: Int) -> List<Int> {
  // None is left out, no other gets in, and none comes twice.
  claim every number: Int {
    result.has(number)
      == (@corrections.row(number) is some(saved)
        and saved.finding.month == month
        and saved.status == :accepted(edition))
  }

  claim every i in 0..result.size {
    every j in 0..i { result[i] != result[j] }
  }

  @corrections.all_with_key(it => it.edition, (month, edition)).keys()
}

fn State.accepted_for(self, month: YearMonth, edition: Int) -> List<Correction> {
  spec numbers = @accepted_numbers(month, edition)
  claim result.size == numbers.size
  claim every i, correction in result { @corrections.row(numbers[i]) == correction }

  @accepted_numbers(month, edition)
    .map(number => @corrections.get(number) else panic("an index only has saved rows"))
}

fn total_on(line: Int, corrections: [Correction]) -> Money {
  claim result.units == cents_on(line, corrections)

  Money.units(corrections.sum(it => if it.finding.line == line {
    it.finding.amount.units
  } else {
    0
  }))
}

pub spec fn cents_on(line: Int, corrections: [Correction]) -> Int {
  corrections.filter(it => it.finding.line == line).sum(it => it.finding.amount.units)
}

// The brief's rule, read from the saved rows.
pub spec fn State.has_drifted(self, month: YearMonth, line: Int) -> Bool {
  @latest_number(month) returns edition
    and @tolerance_of(month, line) is some(tolerance)
    and cents_on(line, @accepted_for(month, edition + 1)).abs() > tolerance.units
}

pub fn State.standing(self, _viewer: Viewer, month: YearMonth) -> MonthStanding {
  claim succeeds == @editions.has((month, 1))

  // It has every figure of the newest edition.
  claim if succeeds {
    result.month == month
      and result.edition == @latest_number(month)
      and not @editions.has((month, result.edition + 1))
      and @editions.get((month, result.edition)) is some(latest)
      and result.lines.size == latest.figures.size
      and every i, line in result.lines {
        line.position == i
          and line.name == latest.figures[i].line_name
          and line.published == latest.figures[i].amount
      }
  }

  // A line's drift is the sum of its unpublished corrections, and it's flagged just when that's
  // beyond its saved tolerance in either direction.
  claim if succeeds {
    every i, line in result.lines {
      cents = cents_on(i, @accepted_for(month, result.edition + 1))
      line.drift.units == cents
        and @tolerances.get(month) is some(saved)
        and saved.get(i) is some(tolerance)
        and line.tolerance == tolerance
        and line.is_flagged() == (cents > tolerance.units or cents < -tolerance.units)
    }
  }

  claim if succeeds and @is_valid() {
    every line: Int {
      @has_drifted(month, line) == (result.lines.get(line) is some(shown) and shown.is_flagged())
    }
  }

  edition = @latest_number(month)
  figures = (@editions.get((month, edition)) else fail unrecorded(month)).figures
  tolerances = @tolerances.get(month) else panic("a recorded month has tolerances")
  accepted = @accepted_for(month, edition + 1)
  waiting = @corrections.all_with_key(it => it.waiting, month).values()
  lines = List.filled_by(figures.size, line => LineStanding {
    position: line,
    name: figures[line].line_name,
    published: figures[line].amount,
    tolerance: tolerances[line],
    drift: total_on(line, accepted),
    accepted_count: accepted.count(it => it.finding.line == line),
    waiting_total: total_on(line, waiting),
    waiting_count: waiting.count(it => it.finding.line == line),
  })

  MonthStanding { month, edition, lines }
}
