// How the tables agree with one another. The queries rely on this, and would panic without it.
// `State.invariants`, in rules.stet, proves that every change keeps it true.
part of state

pub spec fn State.is_valid(self) -> Bool {
  @has_valid_editions()
    and @has_valid_tolerances()
    and @has_valid_corrections()
    and @has_valid_subtotals()
}

pub proof fn new_state_is_valid() { claim State {}.is_valid() }

// Each edition belongs to a recorded month, which has one tolerance for each of its lines.
spec fn State.has_valid_editions(self) -> Bool {
  every key: (YearMonth, Int) {
    if @editions.row(key) is some(edition) {
      @editions.row((key.0, 1)) is not none and @tolerances.row(key.0)?.size == edition.figures.size
    }
  }
}

spec fn State.has_valid_tolerances(self) -> Bool {
  every month: YearMonth {
    if @tolerances.row(month) is not none { @editions.row((month, 1)) is not none }
  }
}

// Each correction is under its own number, and names a line that its month has. The numbers have no
// gaps, so the next one is free.
spec fn State.has_valid_corrections(self) -> Bool {
  every number: Int {
    if @corrections.row(number) is some(saved) {
      saved.number == number and 1 <= number <= @corrections.size() and @has_line(saved.finding)
    }
  }
}

// Every edition's subtotals equal their parts, and a month's current ones do in its latest edition.
// No correction is waiting on one.
spec fn State.has_valid_subtotals(self) -> Bool {
  every key: (YearMonth, Int) {
    if @editions.row(key) is some(edition) {
      are_balanced(edition.subtotals, edition.figures)
        and if @is_latest(key.0, key.1) { are_balanced(@subtotals_of(key.0), edition.figures) }
    }
  }
    and every month: YearMonth {
      if @subtotals.row(month) is not none { @editions.row((month, 1)) is not none }
    }
    and every number: Int {
      if @corrections.row(number) is some(saved) and saved.status is :waiting {
        not @is_on_subtotal(saved.finding)
      }
    }
}

spec fn State.is_latest(self, month: YearMonth, number: Int) -> Bool {
  number >= 1
    and @editions.row((month, number + 1)) is none
    and every earlier in 1..=number { @editions.row((month, earlier)) is not none }
}

fn State.subtotals_fit(self, month: YearMonth) -> Bool {
  current = @subtotals.get(month) else return true
  number = @latest_number(month) catch _ { return false }
  @editions.get((month, number)) is some(latest) and are_balanced(current.subtotals, latest.figures)
}

fn State.has_waiting_on_subtotal(self, month: YearMonth) -> Bool {
  current = @subtotals_of(month)
  @waiting_in(month).any(it => is_subtotal(current, it.finding.line))
}

fn State.has_line(self, found: Finding) -> Bool {
  @line_count(found.month) is some(count) and 0 <= found.line < count
}

// This is none if the month hasn't been recorded.
fn State.line_count(self, month: YearMonth) -> Int? {
  @editions.read((month, 1), first => Int(first.figures.size))
}

fn State.tolerance_count(self, month: YearMonth) -> Int? {
  @tolerances.read(month, tolerances => Int(tolerances.size))
}

// ## Over time

// Whatever was published or accepted in `earlier` is just as it was, and a month's subtotals have
// only changed along with their revision. `State.rules` proves this of each change, and the lemma
// below carries it over any number of them.
pub spec fn State.has_grown_from(self, earlier: State) -> Bool {
  every key: (YearMonth, Int) {
    if earlier.editions.row(key) is some(edition) { @editions.row(key) == edition }
  }
    and every number: Int {
      if earlier.corrections.row(number) is some(saved) and saved.status is :accepted(_) {
        @corrections.row(number) == saved
      }
    }
    and every month: YearMonth {
      @subtotals_revision(month) > earlier.subtotals_revision(month)
        or @subtotals.row(month) == earlier.subtotals.row(month)
    }
}

pub proof fn growth_carries_over(first: State, second: State, third: State) {
  require second.has_grown_from(first) and third.has_grown_from(second)

  claim third.has_grown_from(first)
}
