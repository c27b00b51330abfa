// These tests break each rule on purpose. The mutations never do, so nothing else would notice if
// one were weakened.
import ../share/money { Money }
import ./office { february, january }

fn edition_of(revenue: Money) -> Edition {
  figures: List<Figure> = [Figure { line_name: "Revenue", amount: revenue }]
  Edition { figures, note: "", publisher_name: "Cleo", published_at: Moment.epoch() }
}

fn any_event() -> Event {
  Event { deed: :published(1), actor_id: "cleo", at: Moment.epoch() }
}

// January's revenue was published as 100.
fn sample_state() -> State {
  var sample = State {}
  sample.editions.insert((january, 1), edition_of(100))
  sample.tolerances.insert(january, [10])
  sample.history.insert((january, "first"), any_event())
  sample
}

// Returns the name of the rule that this edit breaks, if any. It's given an entry in January's
// history.
fn broken_by(user_id: Str, role: Role, make_edit: fn(edit State)) -> Text? {
  before = sample_state()
  var after = copy before, tx = saved_state.fake_tx(user_id, Moment.epoch(), role.rank())
  after.history.insert((january, "second"), any_event())
  make_edit(edit after)
  saved_state.run_rules(before, after, edit tx)
  tx.broken_rule.map(rule => "{rule.text()}")
}

fn broken_by_cleo(make_edit: fn(edit State)) -> Text? { broken_by("cleo", :controller, make_edit) }

test "only a controller can set someone else's name" {
  expect broken_by("ann", :auditor, db => db.names.put("ann", "Ann")) is none
  expect broken_by("bo", :bookkeeper, db => db.names.put("ann", "Ann")) is not none
  expect broken_by_cleo(db => db.names.put("ann", "Ann")) is none
}

test "published editions never change" {
  rule = "published editions never change"
  expect broken_by_cleo(db => db.editions.put((january, 1), edition_of(101))) == rule
  expect broken_by_cleo(db => db.editions.remove((january, 1))) == rule
}

test "only a controller publishes or sets a tolerance" {
  (rule, role) =
    ("only a controller publishes or sets a tolerance", each(Role.auditor, Role.bookkeeper))
  expect broken_by_cleo(db => db.tolerances.put(january, [99])) is none
  expect broken_by("bo", role, db => db.tolerances.put(january, [99])) == rule
  expect broken_by("bo", role, db => db.editions.put((february, 1), edition_of(5))) == rule
}

test "the history is never rewritten" {
  expect broken_by_cleo(db => db.history.remove((january, "first")))
    == "the history is never rewritten"
}

test "every change adds to its month's history" {
  rule = "every change adds to its month's history"
  expect broken_by_cleo(db => db.editions.put((february, 1), edition_of(5))) == rule
  expect broken_by_cleo(db => db.tolerances.put(february, [5])) == rule
}
