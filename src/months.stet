// The closed months.
import calls { Edit }
import time { YearMonth }
import server/backend { Tx, User }
import ../share/closing { Closing }
import ../share/money { Tolerance }
import ./state { State }

export query list(user: User, db: State) -> List<YearMonth> {
  db.recorded_months(state.viewer(user))
}

export mutation record(edit db: State, edit tx: Tx, entered: Closing) -> YearMonth {
  db.record_month(edit tx, entered)
  entered.month
}

export mutation set_tolerance(
  edit db: State,
  edit tx: Tx,
  month: YearMonth,
  line: Int,
  change: Edit<Tolerance>,
) -> Tolerance {
  db.set_tolerance(edit tx, month, line, change)
}
