// A month and a desk at their fullest. These call the State's methods with no server, which keeps
// them quick.
import ./helpers/office {
  at_revision, february, january, march, mistake, revenue, short_payroll, usual_closing,
}
import ./helpers/statement {
  cost_of_sales, december, gross_profit, payroll, statement_for, usual_subtotals,
}

const largest: Amount = 999_999_999_999.99

// A fake's ids come from its time, so each change needs a time of its own.
fn State.change_as(
  edit self,
  role: Role,
  user_id: Str = "cleo",
  change: fn(edit State, edit Tx) fails calls.CallError,
) {
  now = march.first_day().start_of_day() + 1s * @history.size()
  var tx = saved_state.fake_tx(user_id, now, role.rank())
  change(edit self, edit tx)
}

// Another bookkeeper takes over after each 500, which is all that one may have waiting.
fn State.hand_in_one(edit self, found: Finding) {
  @hand_in_as("bookkeeper {@corrections.size() / 500}", found)
}

fn State.hand_in_as(edit self, user_id: Str, found: Finding) {
  @change_as(:bookkeeper, user_id: user_id, (db, tx) => { _ = db.hand_in(edit tx, found) })
}

fn State.revise_one(edit self, number: Int, found: Finding) {
  saved = @numbered_correction(number)
  @change_as(:bookkeeper, user_id: saved.author_id, (db, tx) => {
    _ = db.revise(edit tx, Seen.of(saved.version()), Edit.of(saved.finding, found))
  })
}

// January's revenue is the largest amount, and so is each correction that it would take.
fn flooded_state() -> State {
  var flooded = State {}, entered = usual_closing(january)
  entered.lines[revenue].total = largest
  flooded.change_as(:controller, (db, tx) => db.record_month(edit tx, entered))
  for _ in 0..93_000 {
    flooded.hand_in_one(mistake(revenue, largest)) catch _ { break }
  }

  flooded
}

test "a month can still be read after a bookkeeper has handed in all that they can" {
  set_time_limit(5m)
  var flooded = flooded_state()
  reader = Viewer { id: "ada", rank: 0 }
  expect flooded.standing(reader, january).lines[revenue].waiting_total == largest * 90_000

  for number in 1..=90_000 {
    flooded.change_as(:controller, (db, tx) => db.accept(edit tx, at_revision(number, 1)))
  }

  basis = flooded.reissue_basis(reader, january)
  flooded.change_as(:controller, (db, tx) => db.reissue(edit tx, basis, "Many mistakes"))
  expect flooded.standing(reader, january).lines[revenue].published == largest * 90_001
  expect flooded.hand_in_one(mistake(revenue, largest)) fails _
}

const full = "January 2027 is full. A month can take up to 90,000 corrections."

test "a full month refuses only what would add to it, until one of its corrections is returned" {
  set_time_limit(5m)
  var flooded = flooded_state()
  for line in [revenue, short_payroll] {
    expect flooded.hand_in_one(mistake(line, 1)) fails e and e.message == full
  }

  flooded.revise_one(1, mistake(revenue, 1))
  flooded.revise_one(1, mistake(short_payroll, 1))
  flooded.change_as(:controller, (db, tx) => db.record_month(edit tx, usual_closing(february)))
  flooded.hand_in_one(mistake(short_payroll, 1, february))
  expect flooded.revise_one(90_001, mistake(short_payroll, 1)) fails e and e.message == full

  flooded.change_as(:controller, (db, tx) => db.send_back(edit tx, at_revision(2, 1), "No"))
  flooded.revise_one(90_001, mistake(revenue, 1))
  expect flooded.revise_one(2, mistake(revenue, 1)) fails e and e.message == full
}

// Saves a correction from Bo with no checks, as a release with other limits could have.
fn State.add_saved(edit self, finding: Finding, status: Status = :waiting) {
  number = @corrections.size() + 1
  handed_in_at = Moment.epoch()
  @corrections.insert(number, Correction { number, finding, author_id: "bo", handed_in_at, status })
}

// January has 90,000 of the largest corrections accepted on Revenue, and more waiting on Payroll.
fn overfull_state(waiting_count: Int) -> State {
  var overfull = State {}
  overfull.change_as(:controller, (db, tx) => db.record_month(edit tx, usual_closing(january)))
  for _ in 0..90_000 {
    overfull.add_saved(mistake(revenue, largest), status: :accepted(2))
  }

  for _ in 0..waiting_count { overfull.add_saved(mistake(short_payroll, largest)) }
  overfull
}

test "a month that was saved with over 90,000 takes no more, and can always be added up" {
  set_time_limit(5m)
  var overfull = overfull_state(2_232)
  expect overfull.hand_in_one(mistake(short_payroll, 1)) fails e and e.message == full
  for number in 90_001..=92_231 {
    overfull.revise_one(number, mistake(revenue, largest))
    overfull.change_as(:controller, (db, tx) => db.accept(edit tx, at_revision(number, 2)))
  }

  expect overfull.revise_one(92_232, mistake(revenue, largest)) fails e
    and e.message == "This line already has as many corrections as can be added up."
  overfull.revise_one(92_232, mistake(short_payroll, 1))

  reader = Viewer { id: "ada", rank: 0 }
  basis = overfull.reissue_basis(reader, january)
  overfull.change_as(:controller, (db, tx) => db.reissue(edit tx, basis, "Many mistakes"))
  expect overfull.standing(reader, january).lines[revenue].published == largest * 92_231 + 50_000
}

test "a subtotal holds a full month of the largest corrections, all pushing it one way" {
  set_time_limit(5m)
  var flooded = State {}
  for entered in [statement_for(january), statement_for(december, subtotals: [])] {
    flooded.change_as(:controller, (db, tx) => db.record_month(edit tx, entered))
  }

  for found in [mistake(revenue, largest), mistake(cost_of_sales, -largest)] {
    for _ in 0..45_000 { flooded.add_saved(found, status: :accepted(2)) }
  }

  expect flooded.hand_in_one(mistake(payroll, 1)) fails e and e.message == full
  flooded.hand_in_one(mistake(payroll, 1, december))

  reader = Viewer { id: "ada", rank: 0 }
  expect flooded.standing(reader, january).flagged_lines().size == 5
  basis = flooded.reissue_basis(reader, january)
  flooded.change_as(:controller, (db, tx) => db.reissue(edit tx, basis, "Many mistakes"))
  expect flooded.standing(reader, january).lines[gross_profit].published == 90_000_000_000_039_100
}

test "a month that's full can be given subtotals, but not one that was saved with more" {
  set_time_limit(5m)
  var crowded = State {}
  entered = statement_for(january, subtotals: [])
  crowded.change_as(:controller, (db, tx) => db.record_month(edit tx, entered))
  for _ in 0..90_001 { crowded.add_saved(mistake(revenue, 1)) }
  expect crowded.change_as(
    :controller,
    (db, tx) => db.set_subtotals(edit tx, january, [], usual_subtotals),
  ) fails e and e.message == "January 2027 has over 90,000 corrections, so it can't have subtotals."

  crowded.change_as(:controller, (db, tx) => db.send_back(edit tx, at_revision(1, 1), "No"))
  crowded.change_as(
    :controller,
    (db, tx) => db.set_subtotals(edit tx, january, [], usual_subtotals),
  )
}

test "someone who had over 500 waiting before the limit can add none, and those can still move" {
  var swamped = State {}
  swamped.change_as(:controller, (db, tx) => db.record_month(edit tx, usual_closing(january)))
  for _ in 0..504 { swamped.add_saved(mistake(revenue, 1)) }

  swamped.revise_one(1, mistake(short_payroll, 2))
  swamped.change_as(:bookkeeper, user_id: "bo", (db, tx) => db.withdraw(edit tx, at_revision(2, 1)))
  swamped.change_as(:controller, (db, tx) => db.accept(edit tx, at_revision(3, 1)))
  swamped.change_as(:controller, (db, tx) => db.send_back(edit tx, at_revision(4, 1), "No"))
  expect swamped.own_waiting(Viewer { id: "bo", rank: 1 }).size == 501
  expect swamped.hand_in_as("bo", mistake(revenue, 1)) fails e and e.message.contains("up to 500")
  expect swamped.revise_one(4, mistake(revenue, 2)) fails e and e.message.contains("up to 500")
}
