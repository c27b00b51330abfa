import server/scenarios
import ./helpers/accounts { invited }
import ./helpers/office { close_january, february, january, march, revenue, usual_closing }
import ./main { play }

with scenarios

test "a month is recorded only once" {
  play(() => {
    cleo = close_january()
    expect cleo.send(Server.months.record(usual_closing(january))) fails e
      and e.message == "January 2027 has already been recorded."
  })
}

test "a month can't be recorded until it has ended" {
  play(() => {
    cleo = close_january()
    _ = cleo.send(Server.months.record(usual_closing(february)))
    expect cleo.send(Server.months.record(usual_closing(march))) fails e
      and e.message == "March 2027 hasn't ended yet."
  })
}

test "a month needs lines, and no two may have the same name" {
  play(() => {
    cleo = close_january()
    var entered = usual_closing(february)
    entered.lines[1].name = " REVENUE"
    expect cleo.send(Server.months.record(entered)) fails e
      and e.message == "Two lines are called “REVENUE”."
    entered.lines.clear()
    expect cleo.send(Server.months.record(entered)) fails e
      and e.message == "Add at least one line."
  })
}

test "a tolerance isn't saved over one that the controller hasn't seen" {
  play(() => {
    (cleo, dev) = (close_january(), invited("Dev", :controller))
    _ = dev.send(Server.months.set_tolerance(january, revenue, Edit.of(1_000, 500)))
    expect cleo.send(Server.months.set_tolerance(january, revenue, Edit.of(1_000, 2_000))) fails e
      and e.code == "changed_elsewhere"
  })
}

test "only a controller records a month or sets a tolerance" {
  play(() => {
    (_, other) = (close_january(), invited("Bo", each(:bookkeeper, :auditor)))
    expect other.send(Server.months.record(usual_closing(february))) fails e
      and e.message == "Only a controller can record a month."
    expect other.send(Server.months.set_tolerance(january, revenue, Edit.of(1_000, 5))) fails e
      and e.message == "Only a controller can change a tolerance."
  })
}

test "a month has ended once it has in the first time zone" {
  midnight_in_utc = march.first_day().start_of_day()
  expect state.current_month(midnight_in_utc - 14h) == march
  expect state.current_month(midnight_in_utc - 14h - 1s) == february
}

test "a new month starts from the latest, and not from the last to be recorded" {
  play(() => {
    cleo = close_january()
    _ = cleo.send(Server.months.record(usual_closing(YearMonth { year: 2026, month: 12 })))
    expect cleo.send(Server.months.template()).latest?.month == january
  })
}
