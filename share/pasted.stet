// Reading a report's lines from cells that were copied out of a spreadsheet.
import ./money { Amount, Money, Tolerance }
import ./words { LineName }

pub data PastedLine { name: LineName, total: Amount, tolerance: Tolerance? }

// Reads a row of a name, a total and perhaps a tolerance. `mark` is the reader's decimal mark.
pub fn read_line(cells: [Text], mark: Str) -> PastedLine? {
  if not (2 <= cells.size <= 3) { return none }
  name = try LineName.of(cells[0].trim())
  total = try Amount.of(try read_amount(cells[1], mark))
  if cells.size == 2 or cells[2].is_blank() { return PastedLine { name, total, tolerance: none } }
  PastedLine { name, total, tolerance: try Tolerance.of(try read_amount(cells[2], mark)) }
}

// Reads an amount as accountants write it, with parentheses for a negative and a dash for zero.
fn read_amount(cell: Str, mark: Str) -> Money? {
  var bare = Text(cell)
  for ignored in ["$", "€", "£", " ", "\u{a0}", "\u{202f}"] { bare = bare.replace(ignored, "") }
  if bare == "-" { return 0 }
  if bare.starts_with("(") and bare.ends_with(")") { bare = "-{bare[1..bare.size - 1]}" }

  (whole, decimals) = bare.cut_text(mark)
  groups = whole.split_text(if mark == "," { "." } else { "," }).list()

  // Otherwise 12,50 from a sheet in another language would be read as 1,250.
  if groups[1..].any(group => group.size != 3) or (decimals?.size else 0) > 2 { return none }
  Money.read("{groups.join("")}.{decimals else ""}")
}
