// Recording a closed month, which publishes its first edition.
part of state

pub fn State.record_month(edit self, edit tx: Tx, entered: Closing) {
  claim succeeds
    == (is_by(old tx, :controller)
      and not (old @editions).has((entered.month, 1))
      and entered.month < current_month(old tx.now)
      and not entered.lines.is_empty()
      and differ_by_line_key(entered.lines)
      and subtotal_checks.checked(entered.subtotals, figures_of(entered.lines)) succeeds)

  // It has the lines that were entered, in their order.
  claim if succeeds {
    @editions.row((entered.month, 1)) is some(first)
      and is_permutation(first.subtotals, entered.subtotals)
      and first.subtotals == @subtotals_of(entered.month)
      and figures_differ_by_saved_line_key(first.figures)
      and first.figures.size == entered.lines.size
      and every i, line in entered.lines {
        first.figures[i] == Figure { line_name: line.name, amount: line.total }
          and @tolerance_of(entered.month, i) == line.tolerance
      }
  }

  claim if succeeds {
    @has_only_published(old self, old tx, (entered.month, 1), "")
      and @tolerances.differs_only_at(old @tolerances, entered.month)
      and @subtotals.differs_only_at(old @subtotals, entered.month)
  }

  permit(tx.role, :record)
  Closing { month, lines, .. } = entered
  if @editions.has((month, 1)) {
    fail calls.invalid("{month_title(month)} has already been recorded.")
  }

  if month >= current_month(tx.now) { fail calls.invalid("{month_title(month)} hasn't ended yet.") }
  check_lines(lines)
  figures = figures_of(lines)
  prove figures_differ_by_saved_line_key(figures)
  ordered = subtotal_checks.checked(entered.subtotals, figures)

  @tolerances.insert(month, lines.map(line => line.tolerance))
  if ordered != @subtotals_of(month) { @save_subtotals(month, ordered) }
  @publish(edit tx, month, 1, figures, "")
}

fn figures_of(lines: [ClosingLine]) -> List<Figure> {
  lines.map(line => Figure { line_name: line.name, amount: line.total })
}

// This goes by the first time zone to begin a month, so nobody has to wait for UTC.
pub fn current_month(now: Moment) -> YearMonth { time.date(now + 14h).year_month() }

spec fn differ_by_line_key(lines: [ClosingLine]) -> Bool {
  every i in 0..lines.size {
    every j in 0..i { line_key(lines[i].name) != line_key(lines[j].name) }
  }
}

fn check_lines(lines: [ClosingLine]) {
  claim succeeds == (not lines.is_empty() and differ_by_line_key(lines))

  if lines.is_empty() { fail calls.invalid("Add at least one line.") }
  var keys = Set<Text>()
  for at, line in lines {
    invariant every known in keys {
      any i in 0..at { line_key(lines[i].name) == known }
    }

    key = line_key(line.name)
    if keys.has(key) {
      fail calls.invalid("Two lines are called {quoted(line.name)}.")
    }

    keys.add(key)
  }
}
