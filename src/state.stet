// What the server saves. The register's tables are private to this module, so other code reaches
// them only through its parts.
part access
part correcting
part drift
part drift_proofs
part limits
part publishing
part recording
part reissuing
part renaming
part rules
part rules/corrections
part rules/editions
part rules/history
part rules/line_names
part rules/people
part rules/subtotals
part subtotaling
part tolerances
part validity

import calls { Edit, Seen }
import time { YearMonth }
import server/backend { User }
import server/members
import server/saved_state { Tx }
import server/store
import ../share/closing { Closing, ClosingLine }
import ../share/finding { Finding }
import ../share/money { Amount, Money, Tolerance }
import ../share/name_keys { line_key, person_key, saved_line_key }
import ../share/roles { Action, Role }
import ../share/standing { LineStanding, MonthStanding }
import ../share/subtotals {
  Subtotal, Subtotals, cents_at, equals_parts, is_subtotal, signs_of, times_counted,
}
import ../share/words { LineName, Reason, UserName, month_title }
import ./records {
  Basis, Correction, CorrectionStep, CurrentNames, CurrentSubtotals, Deed, Edition, Event, Figure,
  NameChange, Status, Step, SubtotalsChange, ToleranceChange, Version,
}
import ./subtotal_checks { are_balanced, balances, count_lines_once }
import ./wording { quoted, quoted_line, write_change }

pub type State {
  // By user id. Show these to others, and not email addresses.
  pub names: store.Table<Text, UserName, store.InMemory, NameIndexes> = store.Table(),

  // By user id, the id of the controller who last sent their invitation. It has no row for someone
  // whom the server's settings added, or who was invited before senders were saved.
  pub senders: store.Table<Text, Text, store.InMemory, SenderIndexes> = store.Table(),

  editions: store.Table<(YearMonth, Int), Edition> = store.Table(),     // by month and number
  tolerances: store.Table<YearMonth, List<Tolerance>> = store.Table(),  // one for each line
  subtotals: store.Table<YearMonth, CurrentSubtotals> = store.Table(),  // no row until it has some
  current_names: store.Table<YearMonth, CurrentNames> = store.Table(),  // no row until a rename
  corrections: store.Table<Int, Correction, store.InMemory, CorrectionIndexes> = store.Table(),
  history: store.Table<(YearMonth, Text), Event, store.InMemory, HistoryIndexes> = store.Table(),
}

pub State is store.Tables

// This isn't unique, since saved accounts may share a name, and the settings may add one that does.
pub data NameIndexes { folded: store.Index<Text> }

pub NameIndexes is store.Indexes<Text, UserName> {
  fn add_keys(edit self, _id: Text, name: UserName) { @folded.add(person_key(name)) }
}

pub data SenderIndexes { sender: store.Index<Text> }

pub SenderIndexes is store.Indexes<Text, Text> {
  fn add_keys(edit self, _id: Text, sender_id: Text) { @sender.add(sender_id) }
}

pub data CorrectionIndexes {
  month: store.Index<YearMonth>,
  waiting: store.Index<YearMonth>,
  waiting_from: store.Index<Text>,
  returned_to: store.Index<Text>,
  edition: store.Index<(YearMonth, Int)>,
  counted: store.Index<YearMonth>,
  line: store.Index<(YearMonth, Int)>,
  likeness: store.Index<(YearMonth, Int, Int)>,
}

pub CorrectionIndexes is store.Indexes<Int, Correction> {
  fn add_keys(edit self, _number: Int, correction: Correction) {
    month = correction.finding.month
    @month.add(month)
    if correction.status is :waiting | :accepted(_) {
      @counted.add(month)
      @line.add((month, correction.finding.line))
      @likeness.add(likeness(correction.finding))
    }

    match correction.status {
      :waiting => {
        @waiting.add(month)
        @waiting_from.add(correction.author_id)
      }
      :returned(_) => @returned_to.add(correction.author_id)
      :accepted(edition) => @edition.add((month, edition))
      :withdrawn => {}
    }
  }
}

fn likeness(found: Finding) -> (YearMonth, Int, Int) {
  (found.month, found.line, found.amount.units)
}

pub data HistoryIndexes { correction: store.Index<Int>, renamed: store.Index<(YearMonth, Int)> }

pub HistoryIndexes is store.Indexes<(YearMonth, Text), Event> {
  fn add_keys(edit self, key: (YearMonth, Text), event: Event) {
    if event.deed is :correction(taken) { @correction.add(taken.number) }
    if event.deed is :renamed_line(change) { @renamed.add((key.0, change.line)) }
  }
}

pub const database = saved_state.Database<State>.new()

// Users sign in with an email address that they've shown is theirs. Their session is in a cookie.
pub const store_options: saved_state.Options = saved_state.Options {
  members: members.Options {
    token_transport: :cookie,
    names: :confirmed_emails,
    // This lets one controller disable another who has left.
    top_role: Role.controller.rank(),
  },
}

pub fn State.person_name(self, user_id: Str) -> UserName { @names.get(user_id) else "Someone" }

pub fn has_joined(tx: Tx, user_id: Str) -> Bool { tx.members.get(user_id)?.invited == false }

// An account may keep a name that it already shares.
pub fn State.is_person_key_free_for(self, user_id: Str, name: Str) -> Bool {
  @count_with_person_key(name) == 0
    or (@names.get(user_id) is some(own) and person_key(own) == person_key(name))
}

fn State.count_with_person_key(self, name: Str) -> Int {
  @names.count_by(it => it.folded, person_key(name))
}

// The number of a month's newest edition.
fn State.latest_number(self, month: YearMonth) -> Int {
  claim succeeds == @editions.has((month, 1))
  claim if succeeds {
    result >= 1 and @editions.has((month, result)) and not @editions.has((month, result + 1))
  }

  claim if succeeds { @is_latest(month, result) }

  if not @editions.has((month, 1)) { fail unrecorded(month) }
  var number = 1
  while @editions.has((month, number + 1)) {
    invariant number >= 1
      and every earlier in 1..=number { @editions.row((month, earlier)) is not none }

    number += 1
  }

  number
}

fn State.tolerance_of(self, month: YearMonth, line: Int) -> Tolerance? {
  (try @tolerances.get(month)).get(line)
}

fn State.subtotals_of(self, month: YearMonth) -> Subtotals {
  (@subtotals.get(month) else return []).subtotals
}

fn State.subtotals_revision(self, month: YearMonth) -> Int {
  @subtotals.read(month, it => it.revision) else 0
}

fn State.is_on_subtotal(self, found: Finding) -> Bool {
  is_subtotal(@subtotals_of(found.month), found.line)
}

// How many of a month's corrections are waiting, accepted or published.
fn State.count_in_month(self, month: YearMonth) -> Int {
  @corrections.count_by(it => it.counted, month)
}

// The same for this finding's line.
fn State.count_on_line(self, found: Finding) -> Int {
  @corrections.count_by(it => it.line, (found.month, found.line))
}

fn State.waiting_in(self, month: YearMonth) -> List<Correction> {
  claim every number: Int {
    if @corrections.row(number) is some(saved)
        and saved.status is :waiting
        and saved.finding.month == month {
      result.has(saved)
    }
  }

  @corrections.all_with_key(it => it.waiting, month).values()
}

fn State.count_waiting_from(self, author_id: Str) -> Int {
  spec counted = @corrections.rows_with(it => it.waiting_from, author_id)
  claim result == min(counted.size(), 1 << 50)
  claim every number: Int {
    counted.has(number)
      == (@corrections.row(number) is some(saved)
        and saved.author_id == author_id
        and saved.status is :waiting)
  }

  @corrections.count_by(it => it.waiting_from, author_id)
}

fn State.add_to_history(edit self, edit tx: Tx, month: YearMonth, take deed: Deed) {
  event = Event { deed, actor_id: tx.user_id, at: tx.now }
  @history.insert((month, tx.new_id()), event)
}

spec fn is_by(tx: Tx, role: Role) -> Bool { tx.role == role.rank() }
