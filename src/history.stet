// Who did what, and when.
import time { YearMonth }
import server/backend { User }
import ./records { Deed }
import ./state { HistoryRow, State, Viewer }

// `line_name` is only for a correction or a tolerance, and `line_names`, with all of the month's,
// only for a change of subtotals. Both are as they were then, since the history is never rewritten,
// and `new_name` says what that one line is called now, if it differs.
pub data Happening {
  month: YearMonth,
  deed: Deed,
  line_name: Text,
  new_name: Text?,
  line_names: List<Text>,
  actor: Text,
  at: Moment,
}

// Both of these give the oldest first.
export query of_month(user: User, db: State, month: YearMonth) -> List<Happening> {
  viewer = state.viewer(user)
  db.month_history(viewer, month).map(row => describe(db, viewer, row))
}

export query of_correction(user: User, db: State, number: Int) -> List<Happening> {
  viewer = state.viewer(user)
  db.correction_history(viewer, number).map(row => describe(db, viewer, row))
}

fn describe(db: State, viewer: Viewer, row: HistoryRow) -> Happening {
  ((month, id), event) = row
  (line_name, new_name) = match event.deed {
    :published(_) | :changed_subtotals(_) | :renamed_line(_) => (Text(), none)
    :correction(taken) if taken.step is :moved => (Text(), none)
    :changed_tolerance(change) => then_and_now(db, viewer, month, change.line, id)
    :correction(taken) => then_and_now(db, viewer, month, taken.finding.line, id)
  }

  line_names = if event.deed is :changed_subtotals(_) {
    line_names_at_entry(db, viewer, month, id)
  } else {
    []
  }

  Happening {
    month,
    deed: event.deed,
    line_name,
    new_name,
    line_names,
    actor: db.person_name(event.actor_id),
    at: event.at,
  }
}

fn then_and_now(db: State, viewer: Viewer, month: YearMonth, line: Int, id: Str) -> (Text, Text?) {
  now = db.current_line_name(viewer, month, line)
  match db.line_name_at_entry(viewer, month, line, id) {
    some(was) if was != now => (was, now)
    else => (now, none)
  }
}

fn line_names_at_entry(db: State, viewer: Viewer, month: YearMonth, id: Str) -> List<Text> {
  now = db.current_line_names(viewer, month)
  List.filled_by(now.size, line => db.line_name_at_entry(viewer, month, line, id) else now[line])
}
