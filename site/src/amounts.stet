// Amounts as the reader writes them.
import locale
import ../../share/money { Money }

pub fn plain(amount: Money) -> Text { locale.number(amount, decimals: 2) }

// A change always shows its sign.
pub fn signed(change: Money) -> Text {
  if change > 0 { "+{plain(change)}" } else { plain(change) }
}
