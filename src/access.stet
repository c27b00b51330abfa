// Who may see and do what. Queries get their rows from these functions.
part of state

// ## Reading

// Someone who is signed in, and so may read the whole register. Only this module can make one, so
// a route that's open to visitors has no way to the rows.
pub check Viewer { id: Text, rank: Int }

pub fn viewer(user: User) -> Viewer { Viewer { id: user.id, rank: user.role } }

// For a screen that's only of use to those who may take this action.
pub fn viewer_who_may(user: User, action: Action) -> Viewer {
  permit(user.role, action)
  viewer(user)
}

// The recorded months, newest first.
pub fn State.recorded_months(self, _viewer: Viewer) -> List<YearMonth> {
  claim every month: YearMonth { result.has(month) == @editions.has((month, 1)) }
  claim every i in 0..result.size {
    every j in 0..i { result[i] != result[j] }
  }

  @editions.all().reversed().keys().filter(key => key.1 == 1).map(key => key.0)
}

// Newest first.
pub fn State.months_with_subtotals(self, _viewer: Viewer) -> List<YearMonth> {
  @subtotals.all().reversed().keys().filter(month => not @subtotals_of(month).is_empty())
}

pub fn State.editions_of(self, _viewer: Viewer, month: YearMonth) -> List<(Int, Edition)> {
  if not @editions.has((month, 1)) { fail unrecorded(month) }
  @editions.all().under(month).map(row => (row.key().1, row.value()))
}

pub fn State.has_edition(self, _viewer: Viewer, month: YearMonth, number: Int) -> Bool {
  @editions.has((month, number))
}

pub fn State.current_line_name(self, _viewer: Viewer, month: YearMonth, line: Int) -> Text {
  @line_name_now(month, line)
}

pub fn State.current_line_names(self, _viewer: Viewer, month: YearMonth) -> List<Text> {
  @line_names_now(month).map(name => Text(name))
}

// What a line was called when the history's entry with this id was made. That's none if the line
// hasn't been renamed since.
pub fn State.line_name_at_entry(
  self,
  _viewer: Viewer,
  month: YearMonth,
  line: Int,
  id: Str,
) -> Text? {
  if not @current_names.has(month) { return none }
  renames = @history.all_with_key(it => it.renamed, (month, line))
  [next] = renames.after((month, Text(id))).limit(1).values() else return none
  :renamed_line(change) = next.deed else panic("this index only has renames")
  change.was
}

// What an edition's lines were called when it was published.
pub fn State.line_names_in_edition(
  self,
  _viewer: Viewer,
  month: YearMonth,
  number: Int,
) -> List<LineName> {
  @editions.read((month, number), it => it.line_names()) else fail unrecorded(month)
}

pub fn State.all_corrections(self, _viewer: Viewer) -> List<Correction> {
  @corrections.all().values()
}

pub fn State.corrections_of(self, _viewer: Viewer, month: YearMonth) -> List<Correction> {
  @corrections.all_with_key(it => it.month, month).values()
}

pub fn State.corrections_in(
  self,
  _viewer: Viewer,
  month: YearMonth,
  edition: Int,
) -> List<Correction> {
  @accepted_for(month, edition)
}

pub fn State.correction(self, _viewer: Viewer, number: Int) -> Correction {
  @numbered_correction(number)
}

// What has been returned to the viewer, and then what's waiting for their decision.
pub fn State.needing(self, viewer: Viewer) -> List<Correction> {
  @corrections.all_with_key(it => it.returned_to, viewer.id).values()
    + @all_waiting().filter(it => viewer.may(:decide, it))
}

pub fn State.own_waiting(self, viewer: Viewer) -> List<Correction> {
  @all_waiting().filter(it => it.author_id == viewer.id)
}

fn State.all_waiting(self) -> List<Correction> { @corrections.all_by(it => it.waiting).values() }

// The first few others, waiting or accepted, that have the same month, line and amount.
pub fn State.twins_of(self, _viewer: Viewer, correction: Correction) -> List<Int> {
  alike = @corrections.all_with_key(it => it.likeness, likeness(correction.finding))
  alike.limit(5).keys().filter(number => number != correction.number)
}

// An entry's month and id, and then the entry.
pub type HistoryRow = ((YearMonth, Text), Event)

pub fn State.month_history(self, _viewer: Viewer, month: YearMonth) -> List<HistoryRow> {
  @history.all().under(month).map(row => (row.key(), row.value()))
}

// The rows come by month, and a correction can move between months. Their ids go by time.
pub fn State.correction_history(self, _viewer: Viewer, number: Int) -> List<HistoryRow> {
  rows = @history.all_with_key(it => it.correction, number).map(row => (row.key(), row.value()))
  rows.sorted_by(((key, _)) => key.1[..])
}

// Other modules' claims read the rows through these, which no code can call.
pub spec fn State.saved_figures(self, month: YearMonth, edition: Int) -> List<Figure>? {
  @editions.row((month, edition))?.figures
}

pub spec fn State.saved_subtotals(self, month: YearMonth, edition: Int) -> Subtotals? {
  @editions.row((month, edition))?.subtotals
}

pub spec fn State.saved_for(self, basis: Basis) -> List<Correction> {
  @accepted_for(basis.month, basis.edition)
}

pub spec fn State.saved_finding(self, number: Int) -> Finding? { @corrections.row(number)?.finding }

fn unrecorded(month: YearMonth) -> calls.CallError {
  calls.not_found("{month_title(month)} hasn't been recorded.")
}

pub fn no_such_line(month: YearMonth) -> calls.CallError {
  calls.not_found("{month_title(month)} has no such line.")
}

// ## Changing

fn permit(rank: Int, action: Action) {
  if not roles.with_rank(rank).may(action) { fail calls.forbidden(action.refusal()) }
}

// What can be done to a correction once it has been handed in.
pub type Move = revise | withdraw | decide

// The queries ask this, so that the page offers only what the server would allow.
pub fn Viewer.may(self, move: Move, correction: Correction) -> Bool {
  refusal(@id, @rank, move, correction) is none
}

// Returns why this person may not make this move, or none if they may.
fn refusal(user_id: Str, rank: Int, move: Move, correction: Correction) -> Str? {
  is_author = correction.author_id == user_id
  if refusal_by_person(move, roles.with_rank(rank), is_author) is some(reason) { return reason }
  refusal_by_status(move, correction.status)
}

fn refusal_by_person(move: Move, role: Role, is_author: Bool) -> Str? {
  match move {
    :decide if not role.may(:decide) => Action.decide.refusal()
    :decide if is_author => "You handed this in, so another controller has to decide on it."
    :revise | :withdraw if not is_author => "Only the person who handed this in can change it."
    :revise if not role.may(:hand_in) => Action.hand_in.refusal()
    :withdraw if role is :auditor => "An auditor can't change the register."
    else => none
  }
}

fn refusal_by_status(move: Move, status: Status) -> Str? {
  match status {
    :accepted(_) => "This correction has already been accepted."
    :withdrawn => "This correction has been withdrawn."
    :returned(_) if move is :decide => "This correction has been returned to its author."
    :returned(_) | :waiting => none
  }
}

// Every move gets its correction here, so none can be made without saying which version was seen.
fn State.correction_as_seen(self, tx: Tx, move: Move, seen: Seen<Version>) -> Correction {
  saved = @numbered_correction(seen.value.number)
  if refusal(tx.user_id, tx.role, move, saved) is some(reason) { fail calls.forbidden(reason) }
  seen.check_unchanged(
    saved.version(),
    "This correction has changed since you saw it. Please look again.",
  )
  saved
}

fn State.numbered_correction(self, number: Int) -> Correction {
  saved = @corrections.get(number) else fail calls.not_found("There's no correction #{number}.")
  if saved.number != number { panic("a correction is saved under its own number") }
  saved
}
