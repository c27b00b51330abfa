// Reading a report's lines from cells that were copied out of a spreadsheet.
import ./money { Amount, Money, Tolerance }
import ./words { LineName }

pub data PastedLine { name: LineName, total: Amount, tolerance: Tolerance? }

// Reads a row of a name, a total and perhaps a tolerance. `mark` is the reader's decimal mark.
pub fn read_line(cells: [Text], mark: Str) -> PastedLine? {
  if not (2 <= cells.size <= 3) { return none }
  name = try LineName.of(cells[0].trim())
  total = try Amount.of(try read_amount(cells[1], mark))
  if cells.size == 2 or cells[2].is_blank() { return PastedLine { name, total, tolerance: none } }
  PastedLine { name, total, tolerance: try Tolerance.of(try read_amount(cells[2], mark)) }
}

// What may stand around an amount and its sign, once every currency sign has become a dollar's.
const padding = ascii_set("$ ")

// Reads an amount as accountants write it, with parentheses for a negative and a dash for zero.
fn read_amount(cell: Str, mark: Str) -> Money? {
  plain = cell.replace("€", "$").replace("£", "$").replace("\u{a0}", " ").replace("\u{202f}", " ")
  bare = plain.trim_chars(padding)
  if bare == "-" { return 0 }

  negated = bare.strip_prefix("-") else bare.strip_prefix("(")?.strip_suffix(")")
  size = try read_unsigned((negated else bare.trim_prefix("+")).trim_chars(padding), mark)
  if negated is none { size } else { -size }
}

fn read_unsigned(number: Str, mark: Str) -> Money? {
  (whole, after_mark) = number.cut_text(mark)
  decimals = after_mark else ""
  groups = whole.split_text(if whole.has(' ') { " " } else if mark == "," { "." } else { "," })
  if decimals.size > 2 or (groups.size > 1 and not are_thousands(groups)) { return none }

  digits = groups.join("")
  if not "{digits}{decimals}".bytes.all(byte => byte.is_digit()) { return none }
  Money.read("{digits}.{decimals}")
}

// Otherwise 12,50 or 0,125 from a sheet in another language would be read as 1,250 or 125.
fn are_thousands(groups: [Str]) -> Bool {
  1 <= groups[0].size <= 3
    and not groups[0].starts_with("0")
    and groups[1..].all(group => group.size == 3)
}
