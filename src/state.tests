// These tests break each rule in `State.rules` on purpose. The mutations never do, so nothing else
// would notice if a rule were weakened or removed.
import ../share/money { Money }
import ./records { Figure }

const january = YearMonth { year: 2027, month: 1 }

fn edition_of(revenue: Money) -> Edition {
  figures: List<Figure> = [Figure { line_name: "Revenue", amount: revenue }]
  Edition { figures, note: "", publisher_name: "Cleo", published_at: Moment.epoch() }
}

// Returns whether the rules let `user_id` make this edit, starting from a State in which January
// has been published.
fn is_allowed(user_id: Str, role: Int = 0, make_edit: fn(edit State)) -> Bool {
  var before = State {}
  before.editions.insert((january, 1), edition_of(100))
  var after = copy before, tx = saved_state.fake_tx(user_id, Moment.epoch(), role)
  make_edit(edit after)
  saved_state.run_rules(before, after, edit tx)
  tx.broken_rule is none  // It's an Error, whose text() is the rule's message, or else its name.
}

test "only a controller can set someone else's name" {
  expect is_allowed("ann", current => current.names.put("ann", "Ann"))
  expect not is_allowed("bo", current => current.names.put("ann", "Ann"))
  expect is_allowed("bo", Role.controller.rank(), current => current.names.put("ann", "Ann"))
}

test "published editions never change" {
  expect not is_allowed("cleo", db => db.editions.put((january, 1), edition_of(101)))
  expect not is_allowed("cleo", db => db.editions.remove((january, 1)))
}
