// A correction, with all that someone needs in order to act on it.
import time { YearMonth }
import server/backend { User }
import ../share/entry { Entry }
import ../share/reach { Reach, reach_of }
import ../share/standing { LineStanding, MonthStanding }
import ./records { Correction, Version }
import ./register
import ./state { Move, State, Viewer }

// `twins` are the numbers of others that may be the same mistake. `moves` are what the user may do.
pub data Case {
  entry: Entry,
  version: Version,
  line: LineStanding,
  reach: Reach?,
  twins: List<Int>,
  moves: List<Move>,
}

export query one(user: User, db: State, number: Int) -> Case {
  viewer = state.viewer(user)
  saved = db.correction(viewer, number)
  case_for(db, viewer, saved, db.standing(viewer, saved.finding.month))
}

// Gives the oldest first.
export query on_my_desk(user: User, db: State) -> List<Case> {
  viewer = state.viewer(user)
  open = (db.needing(viewer) + db.own_waiting(viewer)).sorted_by(it => it.number)
  var standings = Map<YearMonth, MonthStanding>(), cases = List<Case>()
  for saved in open {
    month = saved.finding.month
    if not standings.has(month) { standings[month] = db.standing(viewer, month) }
    cases.push(case_for(db, viewer, saved, standings.get(month) else never))
  }

  cases
}

export query count_needing_me(user: User, db: State) -> Int { db.needing(state.viewer(user)).size }

fn case_for(db: State, viewer: Viewer, saved: Correction, month: MonthStanding) -> Case {
  Case {
    entry: register.entry_for(db, viewer, saved),
    version: saved.version(),
    line: month.lines[saved.finding.line],
    reach: reach_of(month, saved.finding.line),
    twins: db.twins_of(viewer, saved),
    moves: Move.all.filter(move => viewer.may(move, saved)),
  }
}
