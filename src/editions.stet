// A month's published editions, and the reissue that adds one.
import calls
import time { YearMonth }
import server/backend { Tx, User }
import ../share/entry { Entry }
import ../share/standing { MonthStanding }
import ../share/words { Reason, month_title }
import ./records { Basis, Edition, Figure }
import ./register
import ./state { State, Viewer }

pub data Report {
  key number: Int,
  figures: List<Figure>,
  note: Text,
  publisher_name: Text,
  published_at: Moment,
}

// Gives edition 1 first.
export query list(user: User, db: State, month: YearMonth) -> List<Report> {
  reports_of(db, state.viewer(user), month)
}

fn reports_of(db: State, viewer: Viewer, month: YearMonth) -> List<Report> {
  db.editions_of(viewer, month).map(((number, edition)) => {
    Edition { figures, note, publisher_name, published_at } = edition
    Report { number, figures, note, publisher_name, published_at }
  })
}

pub data FullReport {
  report: Report,
  previous: Report?,
  corrections: List<Entry>,
  latest_number: Int,
}

export query one(user: User, db: State, month: YearMonth, number: Int) -> FullReport {
  viewer = state.viewer(user)
  reports = reports_of(db, viewer, month)
  report = reports.first_where(it => it.number == number)
    else fail calls.not_found("{month_title(month)} has no edition {number}.")
  FullReport {
    report,
    previous: reports.last_where(it => it.number < number),
    corrections: register.entries(db, viewer, db.corrections_in(viewer, month, number)),
    latest_number: reports.size,
  }
}

pub data Preview { basis: Basis, standing: MonthStanding, corrections: List<Entry> }

export query preview(user: User, db: State, month: YearMonth) -> Preview {
  viewer = state.viewer_who_may(user, :reissue)
  basis = db.reissue_basis(viewer, month)
  corrections = register.entries(db, viewer, db.corrections_in(viewer, month, basis.edition))
  Preview { basis, standing: db.standing(viewer, month), corrections }
}

export mutation reissue(edit db: State, edit tx: Tx, seen: Basis, note: Reason) {
  db.reissue(edit tx, seen, note)
}
