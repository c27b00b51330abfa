// Who may see and do what. Queries get their rows from these functions.
part of state

// ## Reading

// Someone who is signed in, and so may read the whole register. Only this module can make one, so
// a route that's open to visitors has no way to the rows.
pub check Viewer { id: Text }

pub fn viewer(user: User) -> Viewer { Viewer { id: user.id } }

// The recorded months, newest first.
pub fn State.recorded_months(self, _viewer: Viewer) -> List<YearMonth> {
  @editions.all().reversed().keys().filter(key => key.1 == 1).map(key => key.0)
}

fn unrecorded(month: YearMonth) -> calls.CallError {
  calls.not_found("{month_title(month)} hasn't been recorded.")
}

pub fn no_such_line(month: YearMonth) -> calls.CallError {
  calls.not_found("{month_title(month)} has no such line.")
}

// ## Changing

fn permit(tx: Tx, action: Action) {
  if not roles.with_rank(tx.role).may(action) { fail calls.forbidden(action.refusal()) }
}
