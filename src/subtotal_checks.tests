// The lines are called A, B, C and so on.
fn figures_of(amounts: [Money]) -> List<Figure> {
  List.filled_by(amounts.size, i => Figure { line_name: "{Char(u8(65 + i))}", amount: amounts[i] })
}

fn refusal(entered: [Subtotal], amounts: [Money]) -> Text? {
  _ = checked(entered, figures_of(amounts)) catch e { return "{e.message}" }
  none
}

fn subtotal(line: Int, added: [Int], subtracted: [Int] = []) -> Subtotal {
  Subtotal { line, added, subtracted }
}

test "a subtotal has to equal its parts to the cent, whether they're above or below it" {
  entered = [subtotal(0, [3], subtracted: [2]), subtotal(3, [1, 4])]
  expect refusal(entered, [7, 4, 3, 10, 6]) is none
  expect refusal(entered, [7.01, 4, 3, 10, 6]) == "“A” is 0.01 more than its parts add up to."
  expect refusal(entered, [7, 4, 3, 10, 1_006]) == "“D” is 1,000.00 less than its parts add up to."
}

test "a difference is exact, even if it's too large for any figure" {
  huge: Money = 90_000_000_000_000_000
  expect refusal([subtotal(0, [1, 2], subtracted: [3])], [huge, huge, huge, huge]) is none
  expect refusal([subtotal(0, [1, 2])], [-huge, huge, huge])
    == "“A” is 270,000,000,000,000,000.00 less than its parts add up to."
}

test "a subtotal needs parts, and can only name its month's lines" {
  expect refusal([subtotal(1, [])], [0, 0]) == "“B” is a subtotal with no parts."
  expect refusal([subtotal(1, [0]), subtotal(1, [0])], [0, 0]) == "“B” is made a subtotal twice."
  for wrong in [
    subtotal(2, [0]),
    subtotal(-1, [0]),
    subtotal(1, [2]),
    subtotal(1, [], subtracted: [-1]),
  ] {
    expect refusal([wrong], [0, 0]) == "A subtotal names a line that this month doesn't have."
  }
}

test "the subtotal that's named is one that includes itself, and not one that depends on it" {
  expect refusal([subtotal(0, [0], subtracted: [0])], [0]) == "“A” would include itself."
  expect refusal(
    [subtotal(0, [1]), subtotal(1, [3, 2]), subtotal(2, [], subtracted: [1])],
    [0, 0, 0, 0],
  ) == "“B” would include itself, through “C”."
}

test "a line can be added back, but not counted twice" {
  net = subtotal(2, [0], subtracted: [1])
  expect refusal([net, subtotal(3, [2, 1])], [5, 2, 3, 5]) is none
  expect refusal([net, subtotal(3, [2, 0])], [5, 2, 3, 8]) == "“D” would count “A” twice."
  expect refusal([net, subtotal(3, [2], subtracted: [1])], [5, 2, 3, 1])
    == "“D” would count “B” twice."
}

test "doubling a line 200 times is refused before it can overflow" {
  doublings = List.filled_by(200, i => subtotal(i + 1, [i, i]))
  expect first_counted_twice(doublings, 201) == (1, 0)
}

// ## A plain model

// Spells a line out as ordinary lines with their signs. It's none if that never ends.
fn spelled_out(entered: [Subtotal], line: Int, depth: Int = 0) -> List<(Int, Int)>? {
  found = entered.first_where(it => it.line == line) else return [(line, 1)]
  if depth == entered.size { return none }
  var terms = List<(Int, Int)>()
  for (parts, sign) in [(found.added, 1), (found.subtracted, -1)] {
    for part in parts {
      for term in try spelled_out(entered, part, depth: depth + 1) {
        terms.push((term.0, term.1 * sign))
      }
    }
  }

  terms
}

type Line = Int where 0 <= it <= 4
data Term { whole: Line, part: Line, is_added: Bool }

fn gathered(terms: [Term]) -> List<Subtotal> {
  var by_line = Map<Int, Subtotal>()
  for term in terms {
    edit found = by_line.get_or_insert(term.whole, Subtotal { line: term.whole })
    if term.is_added { found.added.push(term.part) } else { found.subtracted.push(term.part) }
  }

  by_line.values()
}

fn compare_with_model(entered: [Subtotal]) {
  var amounts = List<Money>(), is_counted_twice = false
  for line in 0..5 {
    terms = spelled_out(entered, line) else {
      expect refusal(entered, [0; 5]) is some(why) and why.contains("would include itself")
      return
    }

    amounts.push(Money.units(terms.sum(it => it.1 * 10.pow(it.0))))
    if terms.any(one => terms.filter(it => it.0 == one.0).sum(it => it.1).abs() > 1) {
      is_counted_twice = true
    }
  }

  if is_counted_twice {
    expect refusal(entered, amounts) is some(why) and why.ends_with("twice.")
    return
  }

  ordered = checked(entered, figures_of(amounts))
  expect ordered == checked(entered.reversed(), figures_of(amounts))
  for line in 0..5 {
    for whole, sign in find_signs(ordered, 5, line) {
      expect sign
        == (spelled_out(entered, whole) else never).filter(it => it.0 == line).sum(it => it.1)
    }
  }
}

// Most long lists have a circle, so each is also tried as it grows, and with its circles left out.
test "just the subtotals that a plain model allows go through" (terms: List<Term>) {
  for count in 0..=min(terms.size, 10) {
    compare_with_model(gathered(terms[..count]))
    compare_with_model(gathered(terms[..count].filter(it => it.part * 2 % 5 < it.whole * 2 % 5)))
  }
}
