// These call the State's methods with no server, which makes 90,000 corrections quick.
import ./office { january, march, mistake, revenue, usual_closing }

// A fake's ids come from its time, so each change needs a time of its own.
fn State.next_tx(self, role: Role) -> Tx {
  now = march.first_day().start_of_day() + 1s * @history.size()
  saved_state.fake_tx(role.name, now, role.rank())
}

test "a month can still be read after a bookkeeper has handed in all that they can" {
  set_time_limit(5m)
  var db = State {}
  var tx = db.next_tx(:controller)
  db.record_month(edit tx, usual_closing(january))
  for _ in 0..93_000 {
    tx = db.next_tx(:bookkeeper)
    _ = db.hand_in(edit tx, mistake(revenue, 999_999_999_999.99)) catch _ { break }
  }

  line = db.standing(Viewer { id: "ada", rank: 0 }, january).lines[revenue]
  expect line.waiting_total.units == 999_999_999_999_99 * db.corrections.size()
}
