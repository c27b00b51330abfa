// The changes that a controller makes to a month.
part of state

// Publishes a month's first edition.
pub fn State.record_month(edit self, edit tx: Tx, entered: Closing) {
  permit(tx.role, :record)
  Closing { month, lines } = entered
  if @editions.has((month, 1)) {
    fail calls.invalid("{month_title(month)} has already been recorded.")
  }

  if month >= current_month(tx.now) { fail calls.invalid("{month_title(month)} hasn't ended yet.") }
  check_lines(lines)

  @tolerances.insert(month, lines.map(line => line.tolerance))
  figures = lines.map(line => Figure { line_name: line.name, amount: line.total })
  @publish(edit tx, month, 1, figures, "")
}

// This goes by the first time zone to begin a month, so nobody has to wait for UTC.
pub fn current_month(now: Moment) -> YearMonth { time.date(now + 14h).year_month() }

fn check_lines(lines: [ClosingLine]) {
  if lines.is_empty() { fail calls.invalid("Add at least one line.") }
  var names = Set<Text>()
  for line in lines {
    name = unicode.name_key(line.name)
    if names.has(name) {
      fail calls.invalid("Two lines are called “{line.name.trim()}”.")
    }

    names.add(name)
  }
}

fn State.publish(
  edit self,
  edit tx: Tx,
  month: YearMonth,
  number: Int,
  take figures: List<Figure>,
  note: Str,
) {
  edition = Edition { figures, note, publisher_name: @name_of(tx.user_id), published_at: tx.now }
  @editions.insert((month, number), edition)
  @add_to_history(edit tx, month, :published(number))
}

pub fn State.set_tolerance(
  edit self,
  edit tx: Tx,
  month: YearMonth,
  line: Int,
  change: Edit<Tolerance>,
) -> Tolerance {
  permit(tx.role, :set_tolerance)
  var tolerances = @tolerances.get(month) else fail unrecorded(month)
  was = tolerances.get(line) else fail no_such_line(month)
  now = change.over(was)
  if now != was {
    tolerances[line] = now
    @tolerances.put(month, tolerances)
    @add_to_history(edit tx, month, :changed_tolerance(ToleranceChange { line, was, now }))
  }

  now
}
