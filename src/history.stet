// Who did what, and when.
import time { YearMonth }
import server/backend { User }
import ./records { Deed, Event }
import ./state { State, Viewer }

// `line_name` is empty if the deed isn't about one line. `line_names` has all of the month's, but
// only for a change of subtotals.
pub data Happening {
  month: YearMonth,
  deed: Deed,
  line_name: Text,
  line_names: List<Text>,
  actor: Text,
  at: Moment,
}

// Both of these give the oldest first.
export query of_month(user: User, db: State, month: YearMonth) -> List<Happening> {
  viewer = state.viewer(user)
  db.month_history(viewer, month).map(event => describe(db, viewer, month, event))
}

export query of_correction(user: User, db: State, number: Int) -> List<Happening> {
  viewer = state.viewer(user)
  db.correction_history(viewer, number).map(((month, event)) => describe(db, viewer, month, event))
}

fn describe(db: State, viewer: Viewer, month: YearMonth, event: Event) -> Happening {
  line_name = match event.deed {
    :published(_) | :changed_subtotals(_) => ""
    :changed_tolerance(change) => db.line_name(viewer, month, change.line)
    :renamed_line(change) => db.line_name(viewer, month, change.line)
    :correction(taken) => db.line_name(viewer, taken.finding.month, taken.finding.line)
  }

  line_names = if event.deed is :changed_subtotals(_) { db.line_names(viewer, month) } else { [] }
  Happening {
    month,
    deed: event.deed,
    line_name,
    line_names,
    actor: db.name_of(event.actor_id),
    at: event.at,
  }
}
