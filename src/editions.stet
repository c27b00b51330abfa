// A month's published editions, and the reissue that adds one.
import time { YearMonth }
import server/backend { Tx, User }
import ../share/standing { MonthStanding }
import ../share/words { Reason }
import ./records { Basis, Edition, Figure }
import ./state { State }

pub data Report {
  key number: Int,
  figures: List<Figure>,
  note: Text,
  publisher_name: Text,
  published_at: Moment,
}

// Gives edition 1 first.
export query list(user: User, db: State, month: YearMonth) -> List<Report> {
  db.editions_of(state.viewer(user), month).map(((number, edition)) => {
    Edition { figures, note, publisher_name, published_at } = edition
    Report { number, figures, note, publisher_name, published_at }
  })
}

pub data Preview { basis: Basis, standing: MonthStanding }

export query preview(user: User, db: State, month: YearMonth) -> Preview {
  viewer = state.viewer_who_may(user, :reissue)
  Preview { basis: db.reissue_basis(viewer, month), standing: db.standing(viewer, month) }
}

export mutation reissue(edit db: State, edit tx: Tx, seen: Basis, note: Reason) {
  db.reissue(edit tx, seen, note)
}
