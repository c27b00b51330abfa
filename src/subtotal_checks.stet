// Which subtotals a report can have.
import calls
import ../share/money { Money }
import ../share/subtotals { Subtotal, Subtotals, equals_parts, find_signs, times_counted }
import ./records { Figure }
import ./wording { quoted_line, write_cents }

// Returns the subtotals in the order in which they're saved, or refuses one by name.
pub fn checked(entered: [Subtotal], figures: [Figure]) -> Subtotals {
  claim if entered.is_empty() { succeeds }
  claim if succeeds {
    is_permutation(result, entered)
      and balances(result, figures)
      and count_lines_once(result, figures.size)
  }

  check_parts(entered, figures)
  ordered = in_order(entered, figures)
  if first_counted_twice(ordered, figures.size) is some((whole, line)) {
    fail calls.invalid(
      "{quoted_line(figures, whole)} would count {quoted_line(figures, line)} twice."
    )
  }

  check_figures(ordered, figures)
  ordered
}

fn check_figures(ordered: [Subtotal], figures: [Figure]) {
  claim succeeds == every it in ordered { equals_parts(it, figures.map(figure => figure.amount)) }

  amounts = amounts_of(figures)
  for it in ordered {
    excess = i128(amounts[it.line].units) - it.cents_in(amounts)
    if excess == 0 { continue }
    direction = if excess > 0 { "more" } else { "less" }
    fail calls.invalid(
      "{quoted_line(figures, it.line)} is {write_cents(excess.abs())} {direction} than its parts add up to."
    )
  }
}

fn check_parts(entered: [Subtotal], figures: [Figure]) {
  claim if entered.is_empty() { succeeds }
  claim if succeeds {
    every it in entered { it.added.size + it.subtracted.size > 0 }
  }

  var lines = Set<Int>()
  for it in entered {
    if not it.fits(figures.size) {
      fail calls.invalid("A subtotal names a line that this month doesn't have.")
    }

    if not lines.add(it.line) {
      fail calls.invalid("{quoted_line(figures, it.line)} is made a subtotal twice.")
    }

    if it.parts().is_empty() {
      fail calls.invalid("{quoted_line(figures, it.line)} is a subtotal with no parts.")
    }
  }
}

// The order doesn't depend on how they were entered, so the same subtotals always compare equal.
fn in_order(entered: [Subtotal], figures: [Figure]) -> Subtotals {
  claim if entered.is_empty() { succeeds }
  claim if succeeds { is_permutation(result, entered) }

  var left = entered.sorted_by(it => it.line), ordered = List<Subtotal>()
  var unplaced = Set.of(entered.map(it => it.line))
  while not left.is_empty() {
    invariant is_permutation(ordered + left, entered)

    at = left.find_where(it => first_part_in(it, unplaced) is none) else {
      (line, part) = find_circle(left, unplaced)
      through = if part == line { "" } else { ", through {quoted_line(figures, part)}" }
      fail calls.invalid("{quoted_line(figures, line)} would include itself{through}.")
    }

    _ = unplaced.swap_remove(left[at].line)
    ordered.push(left.remove(at))
  }

  ordered
}

fn first_part_in(subtotal: Subtotal, lines: Set<Int>) -> Int? {
  if subtotal.added.first_where(part => lines.has(part)) is some(part) { return part }
  subtotal.subtracted.first_where(part => lines.has(part))
}

// Each of `stuck` has another of them as a part, so following those comes round in a circle.
// Returns a line that's on the circle, and its part that is.
fn find_circle(stuck: [Subtotal], lines: Set<Int>) -> (Int, Int) {
  next = Map.of(stuck, it => (it.line, first_part_in(it, lines)))
  var line = stuck[0].line, passed = Set<Int>()
  loop {
    some(some(part)) = next.get(line) else panic("each that's stuck has a part that is")
    if not passed.add(line) { return (line, part) }
    line = part
  }
}

// Returns a subtotal, and the line that it counts twice.
fn first_counted_twice(ordered: [Subtotal], line_count: Int) -> (Int, Int)? {
  if ordered.is_empty() { return none }
  for line in 0..line_count {
    _ = find_signs(ordered, line_count, line) catch e { return (e.subtotal, line) }
  }

  none
}

pub fn count_lines_once(ordered: [Subtotal], line_count: Int) -> Bool {
  claim if result {
    every line in 0..line_count {
      every whole in 0..line_count { -1 <= times_counted(ordered, whole, line) <= 1 }
    }
  }

  first_counted_twice(ordered, line_count) is none
}

fn amounts_of(figures: [Figure]) -> List<Money> {
  claim result == figures.map(it => it.amount)

  figures.map(it => it.amount)
}

// Each subtotal has parts, and equals them to the cent.
pub spec fn balances(subtotals: [Subtotal], figures: [Figure]) -> Bool {
  opaque

  every it in subtotals {
    it.added.size + it.subtracted.size > 0
      and equals_parts(it, figures.map(figure => figure.amount))
  }
}

pub fn are_balanced(subtotals: [Subtotal], figures: [Figure]) -> Bool {
  claim result == balances(subtotals, figures)
  claim never panics
  claim terminates

  amounts = amounts_of(figures)
  for it in subtotals {
    if it.added.is_empty() and it.subtracted.is_empty() { return false }
    if not it.fits(figures.size) or it.cents_in(amounts) != amounts[it.line].units { return false }
  }

  true
}
