// Lists of corrections.
import time { YearMonth }
import server/backend { User }
import ../share/entry { Entry, Stage }
import ./records { Correction }
import ./state { State, Viewer }

export query all(user: User, db: State) -> List<Entry> {
  viewer = state.viewer(user)
  entries(db, viewer, db.all_corrections(viewer))
}

export query of_month(user: User, db: State, month: YearMonth) -> List<Entry> {
  viewer = state.viewer(user)
  entries(db, viewer, db.corrections_of(viewer, month))
}

pub fn entries(db: State, viewer: Viewer, corrections: [Correction]) -> List<Entry> {
  claim if succeeds {
    result.size == corrections.size and every i, shown in result {
      shown.number == corrections[i].number and shown.finding == corrections[i].finding
    }
  }

  corrections.map(saved => entry_for(db, viewer, saved))
}

pub fn entry_for(db: State, viewer: Viewer, saved: Correction) -> Entry {
  Entry {
    number: saved.number,
    finding: saved.finding,
    line_name: db.current_line_name(viewer, saved.finding.month, saved.finding.line),
    author: db.person_name(saved.author_id),
    handed_in_at: saved.handed_in_at,
    stage: stage_of(db, viewer, saved),
    edition: if saved.status is :accepted(edition) { edition } else { none },
    return_note: if saved.status is :returned(note) { note } else { none },
  }
}

fn stage_of(db: State, viewer: Viewer, saved: Correction) -> Stage {
  match saved.status {
    :waiting => :waiting
    :returned(_) => :returned
    :withdrawn => :withdrawn
    :accepted(edition) if db.has_edition(viewer, saved.finding.month, edition) => :published
    :accepted(_) => :accepted
  }
}
