// What a controller enters to record a month.
import time { YearMonth }
import ./money { Amount, Tolerance }
import ./subtotals { Subtotal }
import ./words { LineName }

// `id` only tells the form's rows apart.
pub data ClosingLine { key id: Int, name: LineName, total: Amount, tolerance: Tolerance }

pub data Closing { month: YearMonth, lines: List<ClosingLine>, subtotals: List<Subtotal> = [] }
