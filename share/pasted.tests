test "amounts are read as accountants write them" {
  expect read_amount(" $1,234,567.5 ", ".") == 1_234_567.50
  expect read_amount("(1,200.00)", ".") == -1_200
  expect read_amount("-1.234,50 €", ",") == -1_234.50
  expect read_amount("-", ".") == 0
}

test "an amount that could be misread is refused" {
  expect read_amount(
    each("", "12,50", "1.234,50", "1.250", "(-5)", "()", "5%", "1e3", "Total"),
    ".",
  ) is none
}

test "a separator or a currency sign that can't be grouping thousands isn't skipped" {
  expect read_amount(each("0,125", ",500", "1234,567", "1 234,567", "1.e3"), ".") is none
  expect read_amount(each("0.125", ".500", "1234.567", "1 234.567", "1,e3"), ",") is none
  expect read_amount(each("12€50", "12 50", "100 $200"), each(".", ",")) is none
}

test "one group of three digits is thousands or is refused, as the reader's mark has it" {
  expect read_amount("1,250", ".") == 1_250 and read_amount("1.250", ",") == 1_250
  expect read_amount("1.250", ".") is none and read_amount("1,250", ",") is none
}

test "any amount reads back from how it's printed" (amount: Amount) {
  expect read_amount(amount.text().with_commas(), ".") == amount
}

test "no cells make the reader panic" (cells: List<Text>) { _ = read_line(cells, ".") }

test "a row needs a name and a total, and may have a tolerance" {
  expect read_line([" Rent ", "900"], ".")
    == PastedLine { name: "Rent", total: 900, tolerance: none }
  expect read_line(["Rent", "900", "50"], ".")
    == PastedLine { name: "Rent", total: 900, tolerance: 50 }
  expect read_line(["Rent", "900", "-50"], ".") is none
  expect read_line(["", "900"], ".") is none
  expect read_line(["Rent"], ".") is none
}

// ## Against a writer
// These say what a cell means by writing it, so they share nothing with the reader.

// How a sheet writes its numbers.
data Style { mark: Text, separator: Text }

fn styles_with(mark: Str) -> List<Style> {
  ["", ".", ",", " ", "\u{a0}", "\u{202f}"]
    .filter(separator => separator != mark)
    .map(separator => Style { mark, separator })
}

fn Style.write(self, whole: Str, decimals: Str) -> Text {
  var cell = ""
  for i in 0..whole.size {
    if i > 0 and (whole.size - i) % 3 == 0 { cell.add(@separator) }
    cell.add(whole[i..i + 1])
  }

  if decimals.is_empty() { cell } else { "{cell}{@mark}{decimals}" }
}

test "any amount is read in each style that has the reader's mark" (amount: Amount) {
  (size, cents) = (amount.abs(), amount.abs().units)
  for style in styles_with(".") + styles_with(",") {
    digits = style.write("{cents / 100}", (cents % 100).zero_pad(2))
    for form in ["#", "+#", " $# ", "£ #", "#\u{a0}€"] {
      expect read_amount(form.replace("#", digits), style.mark) == size
    }

    for form in ["-#", "(#)", "-$#", "$-#", "($#)", "$ (#)", "- # €", "(# €)"] {
      expect read_amount(form.replace("#", digits), style.mark) == -size
    }
  }
}

test "a number from a sheet in any language is read as it was meant, or is refused" {
  for whole in ["", "0", "7", "12", "125", "1000", "1234", "12345", "123456", "1234567"] {
    for decimals in ["", "5", "05", "50", "000", "125", "500", "1250", "125000"] {
      // Nothing in the cell tells 1,250 with three decimals from 1,250 with none. See NOTES.md.
      is_like_thousands = whole is "7" | "12" | "125" and decimals.size == 3
      for style in styles_with(".") + styles_with(",") {
        for mark in [".", ","] {
          cell = style.write(whole, decimals)
          amount = read_amount(cell, mark) else continue
          point = if is_like_thousands and mark != style.mark { "" } else { "." }
          expect (cell, some(amount)) == (cell, Money.read("{whole}{point}{decimals}"))
        }
      }
    }
  }
}

// Every text of up to `size` of these pieces.
fn all_cells(pieces: [Str], size: Int) -> List<Text> {
  if size == 0 { return [""] }
  var cells: List<Text> = [""]
  for shorter in all_cells(pieces, size - 1) {
    for piece in pieces { cells.push("{shorter}{piece}") }
  }

  cells
}

// Whether a sheet with this mark could have written the amount like that.
fn is_spelling(cell: Str, amount: Money, mark: Str) -> Bool {
  (whole, cents) = ("{amount.units / 100}", (amount.units % 100).zero_pad(2))
  var wholes = styles_with(mark).map(style => style.write(whole, ""))
  for width in 0..=cell.size {
    wholes.push(whole.trim_prefix("0").pad_start(width, fill: '0'))
  }

  var endings: List<Text> = ["{mark}{cents}"]
  if cents.ends_with("0") { endings.push("{mark}{cents[..1]}") }
  if cents == "00" { endings += [Text(mark), ""] }
  wholes.any(start => endings.any(end => cell == "{start}{end}"))
}

test "no short cell is read unless it spells its amount, with either mark" {
  for cell in all_cells(["0", "1", ".", ",", " ", "$", "e"], 6)
      + all_cells(["0", "1", ".", ","], 8) {
    for mark in [".", ","] {
      amount = read_amount(cell, mark) else continue
      expect is_spelling(cell.trim_chars(ascii_set("$ ")), amount, mark)
    }
  }
}
