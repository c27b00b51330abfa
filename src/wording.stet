// How the server's refusals write a line's name or an amount.
import ../share/money { Money }
import ./records { Figure }

pub fn quoted(name: Str) -> Text { "“{name.trim()}”" }

pub fn quoted_line(figures: [Figure], line: Int) -> Text { quoted(figures[line].line_name) }

// The parts of a refused subtotal may add up to more than a Money holds.
pub fn write_cents(cents: i128) -> Text {
  require cents >= 0

  var whole = cents / 100, text = ".{Int(cents % 100).zero_pad(2)}"
  while whole >= 1_000 {
    text = ",{Int(whole % 1_000).zero_pad(3)}{text}"
    whole /= 1_000
  }

  "{whole}{text}"
}

pub fn write_change(change: Money) -> Text {
  "{if change > 0 { "+" } else { "-" }}{write_cents(change.units.abs())}"
}
