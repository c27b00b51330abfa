table Space | written: Str {
  plain     | " "
  no_break  | "\u{a0}"
  narrow    | "\u{202f}"
  tab       | "\t"
  new_line  | "\n"
  windows   | "\r\n"
}

// With these, "a b" and "ab" are both names.
type Word = a | b | ab

// A word, and the run of spaces after it.
data Piece { word: Word, is_capital: Bool, space: Space, more: List<Space> }

fn name_from(pieces: [Piece]) -> Text {
  var name = ""
  for it in pieces {
    name.add(if it.is_capital { it.word.name.upper_ascii() } else { Text(it.word.name) })
    for space in [it.space] + it.more { name.add(space.written) }
  }

  name
}

test "a name's key is its words, whatever their case and the spaces around them" (
  before: Space?,
  pieces: List<Piece>,
) {
  name = "{before?.written else ""}{name_from(pieces)}"
  expect line_key(name) == pieces.map(it => it.word.name).join(" ")
}

test "look-alike letters, invisible characters and the Turkish i pass as different" {
  (one, other) = each(
    ("Cost", "C\u{43e}st"),
    ("Cost of sales", "Cost \u{200b}of sales"),
    ("Cost of sales", "Cost \u{feff}of sales"),
    ("Satış", "SATIŞ"),
  )
  expect line_key(one) != line_key(other)
}

test "the three keys differ just as their table says" {
  (other, is_same) = each(
    (" NET PAY ", (true, true, true)),
    ("Net  pay", (true, true, false)),
    ("Net\tpay", (true, true, false)),
    ("Net\u{feff}pay", (true, false, false)),
  )
  name = "Net pay"
  expect is_same
    == (
      person_key(other) == person_key(name),
      line_key(other) == line_key(name),
      saved_line_key(other) == saved_line_key(name),
    )
}
