const names: List<Text> = ["Sales", "Costs", "Margin", "Tax", "Net"]

const both: List<Subtotal> = [
  Subtotal { line: 2, added: [0], subtracted: [1] },
  Subtotal { line: 4, added: [2], subtracted: [3] },
]

fn formulas(subtotals: [Subtotal], lines: [Text]) -> List<Text> {
  subtotals.map(it => "{lines[it.line]} = {it.formula(lines)}")
}

fn carried_to(lines: [Text]) -> List<Text> { formulas(carried_over(both, names, lines), lines) }

test "subtotals follow their lines' names, in any order or case" {
  expect carried_to(["Net", "New", "TAX", "margin", "Costs", " Sales "])
    == ["margin = Sales − Costs", "Net = margin − TAX"]
}

test "a subtotal isn't carried over without its own line, or any of its parts" {
  expect carried_to(["Sales", "Margin", "Tax", "Net"]) == ["Net = Margin − Tax"]
  expect carried_to(["Sales", "Costs", "Margin", "Tax"]) == ["Margin = Sales − Costs"]
  expect carried_to([]).is_empty()
}

test "each subtotal is either carried over or left behind" {
  lines = names.filter(_ => each(true, false))
  carried = carried_over(both, names, lines).map(it => lines[it.line])
  left = left_behind(both, names, lines).map(line => names[line])
  expect (carried + left).sorted() == ["Margin", "Net"]
}

test "a line that's removed leaves every subtotal, and the rest keep their parts" {
  expect formulas(without_line(both, 5, 0), names[1..])
    == ["Margin = − Costs", "Net = Margin − Tax"]
  expect formulas(without_line(both, 5, 2), ["Sales", "Costs", "Tax", "Net"]) == ["Net = − Tax"]
}
