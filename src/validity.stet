// How the tables agree with one another. The queries rely on this, and would panic without it.
// `State.invariants`, in rules.stet, proves that every change keeps it true.
part of state

pub spec fn State.is_valid(self) -> Bool {
  @has_valid_editions()
    and @has_valid_tolerances()
    and @has_valid_corrections()
    and @has_valid_subtotals()
    and @has_balanced_editions()
    and @has_none_waiting_on_subtotals()
    and @has_valid_names()
}

pub proof fn new_state_is_valid() { claim State {}.is_valid() }

// Each edition belongs to a recorded month, which has one tolerance for each of its lines. Their
// numbers have no gaps, so a reissue makes the latest.
spec fn State.has_valid_editions(self) -> Bool {
  every key: (YearMonth, Int) {
    if @editions.row(key) is some(edition) {
      @editions.row((key.0, 1)) is not none
        and @tolerances.row(key.0)?.size == edition.figures.size
        and (key.1 == 1 or (key.1 > 1 and @editions.row((key.0, key.1 - 1)) is not none))
    }
  }
}

spec fn State.has_valid_tolerances(self) -> Bool {
  every month: YearMonth {
    if @tolerances.row(month) is not none { @editions.row((month, 1)) is not none }
  }
}

// Each correction is under its own number, and names a line that its month has. The numbers have no
// gaps, so the next one is free.
spec fn State.has_valid_corrections(self) -> Bool {
  every number: Int {
    if @corrections.row(number) is some(saved) {
      saved.number == number and 1 <= number <= @corrections.size() and @has_line(saved.finding)
    }
  }
}

// Every edition's subtotals equal their parts, and a month's current ones do in its latest edition.
spec fn State.has_balanced_editions(self) -> Bool {
  every key: (YearMonth, Int) {
    if @editions.row(key) is some(edition) {
      balances(edition.subtotals, edition.figures)
        and if @is_latest(key.0, key.1) and @subtotals.row(key.0) is some(current) {
          balances(current.subtotals, edition.figures)
        }
    }
  }
}

spec fn State.has_valid_subtotals(self) -> Bool {
  every month: YearMonth {
    if @subtotals.row(month) is not none { @editions.row((month, 1)) is not none }
  }
}

spec fn State.has_none_waiting_on_subtotals(self) -> Bool {
  every number: Int {
    if @corrections.row(number) is some(saved) and saved.status is :waiting {
      not @is_on_subtotal(saved.finding)
    }
  }
}

// No two lines of a month have the same name, as it was recorded or as they've been renamed. Two
// that differ only in spacing count as different here, since earlier releases saved such pairs.
spec fn State.has_valid_names(self) -> Bool {
  every month: YearMonth { @has_valid_names_in(month) }
}

spec fn State.has_valid_names_in(self, month: YearMonth) -> Bool {
  (if @editions.row((month, 1)) is some(first) { figures_differ_by_saved_line_key(first.figures) })
    and if @current_names.row(month) is some(current) {
      @editions.row((month, 1))?.figures.size == current.names.size
        and differ_by_saved_line_key(current.names)
    }
}

spec fn figures_differ_by_saved_line_key(figures: [Figure]) -> Bool {
  opaque

  differ_by_saved_line_key(figures.map(it => it.line_name))
}

// The prover doesn't know that `saved_line_key` always returns, and `is_valid` has to.
spec fn differ_by_saved_line_key(names: [LineName]) -> Bool {
  opaque

  every i in 0..names.size {
    every j in 0..i {
      if saved_line_key(names[i]) returns one and saved_line_key(names[j]) returns other {
        one != other
      }
    }
  }
}

spec fn State.is_latest(self, month: YearMonth, number: Int) -> Bool {
  1 <= number < Int.max_value()
    and @editions.row((month, number + 1)) is none
    and every earlier in 1..=number { @editions.row((month, earlier)) is not none }
}

// An edition that fills a month's first free number is then its only latest.
proof fn only_latest(before: State, after: State, month: YearMonth, added: Int, number: Int) {
  require before.has_valid_editions() and added >= 1 and before.editions.row((month, added)) is none
  require after.editions.differs_only_at(before.editions, (month, added))
  require after.editions.row((month, added)) is not none and after.is_latest(month, number)
  require every earlier in 1..added { before.editions.row((month, earlier)) is not none }

  claim number == added

  if number < added { prove after.editions.row((month, number + 1)) is not none }
  if number > added {
    prove before.editions.row((month, added + 1)) is none
    prove after.editions.row((month, added + 1)) is none
  }
}

fn State.all_subtotals_agree(self) -> Bool {
  claim if result {
    @has_valid_subtotals() and @has_balanced_editions() and @has_none_waiting_on_subtotals()
  }

  for key in @editions.all().keys() {
    edition = @editions.get(key) else panic("a walk only has saved rows")
    if not are_balanced(edition.subtotals, edition.figures) { return false }
  }

  for month in @subtotals.all().keys() {
    if not @subtotals_fit(month) or @has_waiting_on_subtotal(month) { return false }
  }

  true
}

fn State.subtotals_fit(self, month: YearMonth) -> Bool {
  claim if result and @subtotals.row(month) is some(current) {
    @editions.row((month, 1)) is not none and every number: Int {
      if @is_latest(month, number) and @editions.row((month, number)) is some(latest) {
        balances(current.subtotals, latest.figures)
      }
    }
  }

  current = @subtotals.get(month) else return true
  number = @latest_number(month) catch _ { return false }
  @editions.get((month, number)) is some(latest) and are_balanced(current.subtotals, latest.figures)
}

fn State.has_waiting_on_subtotal(self, month: YearMonth) -> Bool {
  claim result or every number: Int {
    if @corrections.row(number) is some(saved)
        and saved.status is :waiting
        and saved.finding.month == month {
      not @is_on_subtotal(saved.finding)
    }
  }

  current = @subtotals_of(month)
  @waiting_in(month).any(it => is_subtotal(current, it.finding.line))
}

fn State.all_names_agree(self) -> Bool {
  claim if result { @has_valid_names() }

  for key in @editions.all().keys() {
    edition = @editions.get(key) else panic("a walk only has saved rows")
    if not are_distinct_by_saved_line_key(edition.line_names()) { return false }
  }

  for month in @current_names.all().keys() {
    current = @current_names.get(month) else panic("a walk only has saved rows")
    if @line_count(month) != current.names.size { return false }
    if not are_distinct_by_saved_line_key(current.names) { return false }
  }

  true
}

fn are_distinct_by_saved_line_key(names: [LineName]) -> Bool {
  claim if result { differ_by_saved_line_key(names) }

  var keys = Set<Text>()
  for name in names {
    if not keys.add(saved_line_key(name)) { return false }
  }

  true
}

fn State.has_line(self, found: Finding) -> Bool {
  @line_count(found.month) is some(count) and 0 <= found.line < count
}

// This is none if the month hasn't been recorded.
fn State.line_count(self, month: YearMonth) -> Int? {
  @editions.read((month, 1), first => Int(first.figures.size))
}

fn State.tolerance_count(self, month: YearMonth) -> Int? {
  @tolerances.read(month, tolerances => Int(tolerances.size))
}

// ## Over time

// Whatever was published or accepted in `earlier` is just as it was, and a month's subtotals and
// names have only changed along with their revisions. `State.rules` proves this of each change, and
// the lemma below carries it over any number of them.
pub spec fn State.has_grown_from(self, earlier: State) -> Bool {
  every key: (YearMonth, Int) {
    if earlier.editions.row(key) is some(edition) { @editions.row(key) == edition }
  }
    and every number: Int {
      if earlier.corrections.row(number) is some(saved) and saved.status is :accepted(_) {
        @corrections.row(number) == saved
      }
    }
    and every month: YearMonth {
      @subtotals_revision(month) > earlier.subtotals_revision(month)
        or @subtotals.row(month) == earlier.subtotals.row(month)
    }
    and every month: YearMonth {
      @names_revision(month) > earlier.names_revision(month)
        or @current_names.row(month) == earlier.current_names.row(month)
    }
}

pub proof fn growth_carries_over(first: State, second: State, third: State) {
  require second.has_grown_from(first) and third.has_grown_from(second)

  claim third.has_grown_from(first)
}
