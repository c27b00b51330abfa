// What a bookkeeper enters to hand in a correction.
import time { YearMonth }
import ./money { Adjustment }
import ./words { Reason, Reference }

// `line` is a position in the month's report.
pub data Finding {
  month: YearMonth,
  line: Int,
  amount: Adjustment,
  reason: Reason,
  reference: Reference = "",
}
