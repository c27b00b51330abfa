// The closed months.
import time { YearMonth }
import server/backend { User }
import ./state { State }

export query list(user: User, db: State) -> List<YearMonth> {
  db.recorded_months(state.viewer(user))
}
