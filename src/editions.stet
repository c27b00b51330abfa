// A month's published editions, and the reissue that adds one.
part preview_proofs

import calls
import time { YearMonth }
import server/backend { Tx, User }
import ../share/entry { Entry }
import ../share/roles { Role }
import ../share/standing { MonthStanding }
import ../share/subtotals { Subtotal, times_counted }
import ../share/words { LineName, Reason, month_title }
import ./records { Basis, Correction, Edition, Figure }
import ./register
import ./state { State, Viewer }

pub data Report {
  key number: Int,
  figures: List<Figure>,
  subtotals: List<Subtotal>,
  note: Text,
  publisher_name: Text,
  published_at: Moment,
}

// Gives edition 1 first.
export query list(user: User, db: State, month: YearMonth) -> List<Report> {
  reports_of(db, state.viewer(user), month)
}

fn reports_of(db: State, viewer: Viewer, month: YearMonth) -> List<Report> {
  db.editions_of(viewer, month).map(((number, edition)) => {
    Edition { figures, note, publisher_name, published_at, subtotals } = edition
    Report { number, figures, subtotals, note, publisher_name, published_at }
  })
}

pub data FullReport {
  report: Report,
  previous: Report?,
  corrections: List<Entry>,
  latest_number: Int,
}

export query one(user: User, db: State, month: YearMonth, number: Int) -> FullReport {
  viewer = state.viewer(user)
  reports = reports_of(db, viewer, month)
  report = reports.first_where(it => it.number == number)
    else fail calls.not_found("{month_title(month)} has no edition {number}.")
  var corrections = register.entries(db, viewer, db.corrections_in(viewer, month, number))

  // An edition reads as it was published, even once a line has been renamed.
  for edit it in corrections { it.line_name = report.figures[it.finding.line].line_name }
  FullReport {
    report,
    previous: reports.last_where(it => it.number < number),
    corrections,
    latest_number: reports.size,
  }
}

// `standing` has the lines' current names, and `earlier_names` those that they have in the edition
// before the one that's previewed.
pub data Preview {
  basis: Basis,
  standing: MonthStanding,
  earlier_names: List<LineName>,
  corrections: List<Entry>,
}

export query preview(user: User, db: State, month: YearMonth) -> Preview {
  claim succeeds == (user.role == Role.controller.rank() and db.saved_figures(month, 1) is not none)

  // Its basis names just the corrections that it shows.
  claim if succeeds and db.is_valid() {
    result.basis.corrections == result.corrections.map(it => it.number)
  }

  // Each is shown as it's saved.
  claim if succeeds and db.is_valid() {
    every shown in result.corrections { db.saved_finding(shown.number) == shown.finding }
  }

  // They account for all of the change in each figure, so nothing is published unseen.
  claim if succeeds {
    every i, line in result.standing.lines {
      line.corrected().units - line.published.units
        == cents_shown(result.standing.subtotals, i, result.corrections)
    }
  }

  // It quotes the edition before it by the names that that was published with.
  claim if succeeds {
    db.saved_figures(month, result.basis.edition - 1) is some(earlier)
      and result.earlier_names == earlier.map(it => it.line_name)
  }

  viewer = state.viewer_who_may(user, :reissue)
  basis = db.reissue_basis(viewer, month)
  corrections = register.entries(db, viewer, db.corrections_in(viewer, month, basis.edition))
  standing = db.standing(viewer, month)
  proof same_sums(standing.subtotals, corrections, db.saved_for(basis))
  earlier_names = db.line_names_in_edition(viewer, month, standing.edition)
  Preview { basis, standing, earlier_names, corrections }
}

spec fn cents_shown(subtotals: [Subtotal], whole: Int, shown: [Entry]) -> Int {
  shown.sum(it => times_counted(subtotals, whole, it.finding.line) * it.finding.amount.units)
}

export mutation reissue(edit db: State, edit tx: Tx, seen: Basis, note: Reason) {
  db.reissue(edit tx, seen, note)
}
