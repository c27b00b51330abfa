// A line at its fullest. These call the State's methods with no server, which keeps them quick.
import ./office { at_revision, january, march, mistake, payroll, revenue, usual_closing }

const largest: Amount = 999_999_999_999.99

// A fake's ids come from its time, so each change needs a time of its own.
fn State.change_as(edit self, role: Role, change: fn(edit State, edit Tx) fails calls.CallError) {
  now = march.first_day().start_of_day() + 1s * @history.size()
  var tx = saved_state.fake_tx(role.name, now, role.rank())
  change(edit self, edit tx)
}

fn State.hand_in_one(edit self, found: Finding) {
  @change_as(:bookkeeper, (db, tx) => { _ = db.hand_in(edit tx, found) })
}

fn State.revise_one(edit self, number: Int, found: Finding) {
  saved = @numbered_correction(number)
  @change_as(:bookkeeper, (db, tx) => {
    _ = db.revise(edit tx, Seen.of(saved.version()), Edit.of(saved.finding, found))
  })
}

// January's revenue is the largest amount, and so is each correction that it would take.
fn flooded_state() -> State {
  var flooded = State {}, entered = usual_closing(january)
  entered.lines[revenue].total = largest
  flooded.change_as(:controller, (db, tx) => db.record_month(edit tx, entered))
  for _ in 0..93_000 {
    flooded.hand_in_one(mistake(revenue, largest)) catch _ { break }
  }

  flooded
}

test "a month can still be read after a bookkeeper has handed in all that they can" {
  set_time_limit(5m)
  var flooded = flooded_state()
  reader = Viewer { id: "ada", rank: 0 }
  expect flooded.standing(reader, january).lines[revenue].waiting_total == largest * 90_000

  for number in 1..=90_000 {
    flooded.change_as(:controller, (db, tx) => db.accept(edit tx, at_revision(number, 1)))
  }

  basis = flooded.reissue_basis(reader, january)
  flooded.change_as(:controller, (db, tx) => db.reissue(edit tx, basis, "Many mistakes"))
  expect flooded.standing(reader, january).lines[revenue].published == largest * 90_001
  expect flooded.hand_in_one(mistake(revenue, largest)) fails _
}

test "a full line refuses only what would add to it, until one of its corrections is returned" {
  set_time_limit(5m)
  var flooded = flooded_state()
  full = "This line already has 90,000 corrections, which is all that it can take."
  expect flooded.hand_in_one(mistake(revenue, 1)) fails e and e.message == full
  flooded.revise_one(1, mistake(revenue, 1))
  flooded.hand_in_one(mistake(payroll, 1))
  expect flooded.revise_one(90_001, mistake(revenue, 1)) fails e and e.message == full

  flooded.change_as(:controller, (db, tx) => db.send_back(edit tx, at_revision(2, 1), "No"))
  flooded.revise_one(90_001, mistake(revenue, 1))
  expect flooded.revise_one(2, mistake(revenue, 1)) fails e and e.message == full
}
