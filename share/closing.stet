// What a controller enters to record a month.
import time { YearMonth }
import ./money { Amount, Tolerance }
import ./subtotals { Subtotal }
import ./words { LineName }

// `id` only tells the form's rows apart.
pub data ClosingLine { key id: Int, name: LineName, total: Amount, tolerance: Tolerance }

// `dropped` names the subtotals that pastes have taken out of the form. The server ignores it, and
// it's here so that it's kept for just as long as the rest of a half-entered month.
pub data Closing {
  month: YearMonth,
  lines: List<ClosingLine>,
  subtotals: List<Subtotal> = [],
  dropped: List<Text> = [],
}
