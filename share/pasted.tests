test "amounts are read as accountants write them" {
  expect read_amount(" $1,234,567.5 ", ".") == 1_234_567.50
  expect read_amount("(1,200.00)", ".") == -1_200
  expect read_amount("-1.234,50 €", ",") == -1_234.50
  expect read_amount("-", ".") == 0
}

test "an amount that could be misread is refused" {
  expect read_amount(
    each("", "12,50", "1.234,50", "1.250", "(-5)", "()", "5%", "1e3", "Total"),
    ".",
  ) is none
}

test "any amount reads back from how it's printed" (amount: Amount) {
  expect read_amount(amount.text().with_commas(), ".") == amount
}

test "no cells make the reader panic" (cells: List<Text>) { _ = read_line(cells, ".") }

test "a row needs a name and a total, and may have a tolerance" {
  expect read_line([" Rent ", "900"], ".")
    == PastedLine { name: "Rent", total: 900, tolerance: none }
  expect read_line(["Rent", "900", "50"], ".")
    == PastedLine { name: "Rent", total: 900, tolerance: 50 }
  expect read_line(["Rent", "900", "-50"], ".") is none
  expect read_line(["", "900"], ".") is none
  expect read_line(["Rent"], ".") is none
}
