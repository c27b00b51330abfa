// How the corrections that reach a line are worked out, one subtotal at a time.
part of state

// A further subtotal takes what reaches its parts, and changes nothing for any other line.
proof fn reach_one_more(subtotals: [Subtotal], at: Int, whole: Int, corrections: [Correction]) {
  require 0 <= at < subtotals.size

  spec earlier = subtotals[..at]
  spec next = subtotals[at]
  claim cents_reaching(subtotals[..at + 1], whole, corrections)
    == if whole == next.line {
      cents_reaching_all(earlier, next.added, corrections)
        - cents_reaching_all(earlier, next.subtracted, corrections)
    } else {
      cents_reaching(earlier, whole, corrections)
    }

  prove subtotals[..at + 1][..at] == earlier
  if corrections.last() is some(last) {
    reach_one_more(subtotals, at, whole, corrections[..corrections.size - 1])
    add_last_correction(earlier, next.added, corrections)
    add_last_correction(earlier, next.subtracted, corrections)
  }
}

spec fn cents_reaching_all(subtotals: [Subtotal], parts: [Int], corrections: [Correction]) -> Int {
  parts.sum(part => cents_reaching(subtotals, part, corrections))
}

proof fn add_last_correction(subtotals: [Subtotal], parts: [Int], corrections: [Correction]) {
  require corrections.size > 0

  spec last = corrections[corrections.size - 1].finding
  claim cents_reaching_all(subtotals, parts, corrections)
    == cents_reaching_all(subtotals, parts, corrections[..corrections.size - 1])
      + parts.sum(part => times_counted(subtotals, part, last.line)) * last.amount.units

  if parts.size > 0 {
    add_last_correction(subtotals, parts[..parts.size - 1], corrections)
  }
}

// If each line moves by its change, so do any of them together.
proof fn sums_add(parts: [Int], was: [Money], changes: [Money], now: [Money]) {
  require was.size == now.size and changes.size == now.size
  require every line, amount in now { amount.units == was[line].units + changes[line].units }

  claim parts.sum(part => cents_at(now, part))
    == parts.sum(part => cents_at(was, part)) + parts.sum(part => cents_at(changes, part))

  if parts.size > 0 { sums_add(parts[..parts.size - 1], was, changes, now) }
}
