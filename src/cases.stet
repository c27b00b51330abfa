// A correction, with all that someone needs in order to act on it.
import server/backend { User }
import ../share/entry { Entry }
import ../share/standing { LineStanding, MonthStanding }
import ./records { Correction, Version }
import ./register
import ./state { Move, State }

// `twins` are the numbers of others that may be the same mistake. `moves` are what the user may do.
pub data Case {
  entry: Entry,
  version: Version,
  line: LineStanding,
  twins: List<Int>,
  moves: List<Move>,
}

export query one(user: User, db: State, number: Int) -> Case {
  viewer = state.viewer(user)
  saved = db.correction(viewer, number)
  case_for(user, db, saved, db.standing(viewer, saved.finding.month))
}

fn case_for(user: User, db: State, saved: Correction, month: MonthStanding) -> Case {
  viewer = state.viewer(user)
  Case {
    entry: register.entry_for(db, viewer, saved),
    version: saved.version(),
    line: month.lines[saved.finding.line],
    twins: db.twins_of(viewer, saved),
    moves: Move.all.filter(move => state.refusal(user.id, user.role, move, saved) is none),
  }
}
