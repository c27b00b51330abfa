// The changes that a controller makes to a month.
part of state

// Publishes a month's first edition.
pub fn State.record_month(edit self, edit tx: Tx, entered: Closing) {
  claim succeeds
    == (is_by(old tx, :controller)
      and not (old @editions).has((entered.month, 1))
      and entered.month < current_month(old tx.now)
      and not entered.lines.is_empty()
      and differ_by_line_key(entered.lines)
      and subtotal_checks.checked(entered.subtotals, figures_of(entered.lines)) succeeds)

  // It has the lines that were entered, in their order.
  claim if succeeds {
    @editions.row((entered.month, 1)) is some(first)
      and is_permutation(first.subtotals, entered.subtotals)
      and first.subtotals == @subtotals_of(entered.month)
      and figures_differ_by_saved_line_key(first.figures)
      and first.figures.size == entered.lines.size
      and every i, line in entered.lines {
        first.figures[i] == Figure { line_name: line.name, amount: line.total }
          and @tolerance_of(entered.month, i) == line.tolerance
      }
  }

  claim if succeeds {
    @has_only_published(old self, old tx, (entered.month, 1), "")
      and @tolerances.differs_only_at(old @tolerances, entered.month)
      and @subtotals.differs_only_at(old @subtotals, entered.month)
  }

  permit(tx.role, :record)
  Closing { month, lines, .. } = entered
  if @editions.has((month, 1)) {
    fail calls.invalid("{month_title(month)} has already been recorded.")
  }

  if month >= current_month(tx.now) { fail calls.invalid("{month_title(month)} hasn't ended yet.") }
  check_lines(lines)
  figures = figures_of(lines)
  ordered = subtotal_checks.checked(entered.subtotals, figures)

  @tolerances.insert(month, lines.map(line => line.tolerance))
  if ordered != @subtotals_of(month) { @save_subtotals(month, ordered) }
  @publish(edit tx, month, 1, figures, "")
}

fn figures_of(lines: [ClosingLine]) -> List<Figure> {
  lines.map(line => Figure { line_name: line.name, amount: line.total })
}

fn State.save_subtotals(edit self, month: YearMonth, take ordered: Subtotals) {
  @subtotals.put(month, CurrentSubtotals {
    subtotals: ordered,
    revision: @subtotals_revision(month) + 1,
  })
}

// This goes by the first time zone to begin a month, so nobody has to wait for UTC.
pub fn current_month(now: Moment) -> YearMonth { time.date(now + 14h).year_month() }

spec fn differ_by_line_key(lines: [ClosingLine]) -> Bool {
  every i in 0..lines.size {
    every j in 0..i { line_key(lines[i].name) != line_key(lines[j].name) }
  }
}

fn check_lines(lines: [ClosingLine]) {
  claim succeeds == (not lines.is_empty() and differ_by_line_key(lines))

  if lines.is_empty() { fail calls.invalid("Add at least one line.") }
  var keys = Set<Text>()
  for at, line in lines {
    invariant every known in keys {
      any i in 0..at { line_key(lines[i].name) == known }
    }

    key = line_key(line.name)
    if keys.has(key) {
      fail calls.invalid("Two lines are called “{line.name.trim()}”.")
    }

    keys.add(key)
  }
}

// The edition has this note and is signed by its publisher. No other has changed, nor any
// correction, and no line has been renamed.
spec fn State.has_only_published(
  self,
  before: State,
  tx: Tx,
  key: (YearMonth, Int),
  note: Str,
) -> Bool {
  @editions.row(key) is some(edition)
    and edition.note == note
    and edition.publisher_name == before.person_name(tx.user_id)
    and edition.published_at == tx.now
    and @editions.differs_only_at(before.editions, key)
    and identical(@corrections, before.corrections)
    and identical(@current_names, before.current_names)
}

fn State.publish(
  edit self,
  edit tx: Tx,
  month: YearMonth,
  number: Int,
  take figures: List<Figure>,
  note: Str,
) {
  edition = Edition {
    figures,
    note,
    publisher_name: @person_name(tx.user_id),
    published_at: tx.now,
    subtotals: @subtotals_of(month),
  }

  @editions.insert((month, number), edition)
  @add_to_history(edit tx, month, :published(number))
}

pub fn State.set_tolerance(
  edit self,
  edit tx: Tx,
  month: YearMonth,
  line: Int,
  change: Edit<Tolerance>,
) -> Tolerance {
  spec sent = change.stand_in()
  claim succeeds == (is_by(old tx, :controller) and old @tolerance_of(month, line) == sent.was)
  claim if succeeds {
    result == sent.now and @tolerance_of(month, line) == sent.now
  }

  // It touches no other line or month.
  claim every place: (YearMonth, Int) {
    place == (month, line)
      or @tolerance_of(place.0, place.1) == (old self).tolerance_of(place.0, place.1)
  }

  claim identical(@editions, old @editions) and identical(@corrections, old @corrections)
  claim identical(@subtotals, old @subtotals) and identical(@current_names, old @current_names)

  permit(tx.role, :set_tolerance)
  var tolerances = @tolerances.get(month) else fail unrecorded(month)
  was = tolerances.get(line) else fail no_such_line(month)
  now = change.over(was)
  if now != was {
    tolerances[line] = now
    @tolerances.put(month, tolerances)
    @add_to_history(edit tx, month, :changed_tolerance(ToleranceChange { line, was, now }))
  }

  now
}
