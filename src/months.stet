// The closed months.
import calls { Edit }
import time { YearMonth }
import server/backend { Now, Tx, User }
import ../share/closing { Closing }
import ../share/money { Tolerance }
import ../share/standing { Level, LineStanding, MonthStanding }
import ../share/subtotals { Subtotal, formula_of, signs_of }
import ../share/words { LineName }
import ./state { State, Viewer }

// `furthest` is the line that has used the most of its tolerance, if any has a correction.
pub data MonthSummary {
  key month: YearMonth,
  edition: Int,
  level: Level,
  furthest: LineStanding?,
  flagged: List<LineStanding>,
  accepted_count: Int,
  waiting_count: Int,
}

fn summarize(whole: MonthStanding) -> MonthSummary {
  claim result.month == whole.month and result.edition == whole.edition
  claim (result.level is :flagged) == not result.flagged.is_empty()
  claim result.flagged == whole.lines.filter(line => line.is_flagged())

  MonthSummary {
    month: whole.month,
    edition: whole.edition,
    level: whole.level(),
    furthest: whole.lines.filter(it => it.accepted_count > 0).max_by(it => it.share_used()),
    flagged: whole.flagged_lines(),
    accepted_count: whole.accepted_count,
    waiting_count: whole.waiting_count,
  }
}

fn summary_of(db: State, viewer: Viewer, month: YearMonth) -> MonthSummary {
  claim succeeds == (db.saved_figures(month, 1) is not none)
  claim if succeeds { result.month == month }
  claim if succeeds and db.is_valid() { has_right_flags(db, result) }

  summarize(db.standing(viewer, month))
}

// Gives the newest month first.
export query list(user: User, db: State) -> List<MonthSummary> {
  // It has every recorded month, once.
  claim succeeds
  claim if succeeds {
    every month: YearMonth {
      (any summary in result { summary.month == month }) == (db.saved_figures(month, 1) is not none)
    }
  }

  claim if succeeds {
    every i in 0..result.size {
      every j in 0..i { result[i].month != result[j].month }
    }
  }

  claim if succeeds and db.is_valid() {
    every summary in result { has_right_flags(db, summary) }
  }

  viewer = state.viewer(user)
  db.recorded_months(viewer).map(month => summary_of(db, viewer, month))
}

// The month is flagged just when a line has drifted too far, and it names just those lines.
spec fn has_right_flags(db: State, summary: MonthSummary) -> Bool {
  (summary.level is :flagged) == (any line: Int { db.has_drifted(summary.month, line) })
    and every line: Int {
      db.has_drifted(summary.month, line) == any shown in summary.flagged { shown.position == line }
    }
}

export query one(user: User, db: State, month: YearMonth) -> MonthStanding {
  db.standing(state.viewer(user), month)
}

// `formula` names a subtotal's parts. `signs` has, for each of the month's lines, the sign with
// which its corrections reach this one, or else 0.
pub data FullLine { standing: LineStanding, formula: Text?, signs: List<Int> }

export query one_line(user: User, db: State, month: YearMonth, position: Int) -> FullLine {
  whole = db.standing(state.viewer(user), month)
  count = whole.lines.size
  FullLine {
    standing: whole.lines.get(position) else fail state.no_such_line(month),
    formula: formula_of(whole.subtotals, position, whole.names()),
    signs: List.filled_by(count, line => signs_of(whole.subtotals, count, line)[position]),
  }
}

// The months that a bookkeeper can choose from.
export query to_correct(user: User, db: State) -> List<YearMonth> {
  db.recorded_months(state.viewer_who_may(user, :hand_in))
}

// The months whose subtotals a controller can start from.
export query with_subtotals(user: User, db: State) -> List<YearMonth> {
  db.months_with_subtotals(state.viewer_who_may(user, :set_subtotals))
}

export mutation record(edit db: State, edit tx: Tx, entered: Closing) -> YearMonth {
  db.record_month(edit tx, entered)
  entered.month
}

export mutation set_tolerance(
  edit db: State,
  edit tx: Tx,
  month: YearMonth,
  line: Int,
  change: Edit<Tolerance>,
) -> Tolerance {
  db.set_tolerance(edit tx, month, line, change)
}

export mutation rename_line(
  edit db: State,
  edit tx: Tx,
  month: YearMonth,
  line: Int,
  change: Edit<LineName>,
) -> LineName {
  db.rename_line(edit tx, month, line, change)
}

export mutation set_subtotals(
  edit db: State,
  edit tx: Tx,
  month: YearMonth,
  seen: List<Subtotal>,
  entered: List<Subtotal>,
) {
  db.set_subtotals(edit tx, month, seen, entered)
}

// `unrecorded` has the months to offer, newest first. A new one starts with the lines of `latest`.
pub data Template { unrecorded: List<YearMonth>, latest: MonthStanding? }

const months_offered = 120

export query template(user: User, db: State, now: Now) -> Template {
  viewer = state.viewer_who_may(user, :record)
  (recorded, current) = (db.recorded_months(viewer), state.current_month(now))
  recent = (current.plus_months(-months_offered) else current).through(current).reversed()
  Template {
    unrecorded: recent.filter(month => month < current and not recorded.has(month)),
    latest: recorded.first().map(month => db.standing(viewer, month)),
  }
}
