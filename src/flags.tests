// When a line and its month are flagged. Revenue tolerates 1,000, and Payroll 200.
import server/scenarios { TestClient }
import ../share/money { Money, Tolerance }
import ../share/standing { Level, LineStanding }
import ./corrections
import ./helpers/accounts { invited }
import ./helpers/office {
  close_january, february, get_accepted, hand_in, january, mistake, revenue, short_payroll,
  usual_closing,
}
import ./main { play }
import ./months

fn level_at(drift: Money, tolerance: Tolerance) -> Level {
  LineStanding {
    position: 0,
    name: "Rent",
    published: 0,
    tolerance,
    drift,
    accepted_count: 2,
    waiting_total: 0,
    waiting_count: 0,
  }.level()
}

test "a line is near from three quarters of its tolerance, and flagged a cent beyond it" {
  sign = each(1, -1)
  expect level_at(Money.units(74_99 * sign), 100) is :within
  expect level_at(Money.units(75_00 * sign), 100) is :near
  expect level_at(Money.units(100_00 * sign), 100) is :near
  expect level_at(Money.units(100_01 * sign), 100) is :flagged
  expect level_at(Money.units(sign), 0) is :flagged
  expect level_at(0, 0) is :within
}

// Returns each month's level, newest first.
fn levels(client: TestClient) -> List<Level> {
  client.send(Server.months.list()).map(it => it.level)
}

test "small corrections pile up to a flag, and one of the other sign takes it down" with scenarios {
  play(() => {
    (cleo, bo) = (close_january(), invited("Bo"))
    for _ in 0..4 { get_accepted(bo, cleo, mistake(revenue, -250)) }
    expect levels(bo) == [:near]
    get_accepted(bo, cleo, mistake(revenue, -0.01))
    expect levels(bo) == [:flagged]
    get_accepted(bo, cleo, mistake(revenue, 900))
    expect levels(bo) == [:within]
    expect bo.send(Server.months.one(january)).lines[revenue].drift == -100.01
  })
}

test "corrections don't add up across lines or months" with scenarios {
  play(() => {
    (cleo, bo) = (close_january(), invited("Bo"))
    _ = cleo.send(Server.months.record(usual_closing(february)))
    get_accepted(bo, cleo, mistake(short_payroll, 201))
    get_accepted(bo, cleo, mistake(revenue, -201))
    get_accepted(bo, cleo, mistake(short_payroll, -100, february))
    expect levels(bo) == [:within, :flagged]
  })
}

test "a correction that's waiting, returned or withdrawn raises no flag" with scenarios {
  play(() => {
    (cleo, bo, large) = (close_january(), invited("Bo"), mistake(revenue, 9_000))
    _ = hand_in(bo, large)
    cleo.send(Server.corrections.send_back(hand_in(bo, large), "No"))
    bo.send(Server.corrections.withdraw(hand_in(bo, large)))
    expect levels(bo) == [:clean]
    expect bo.send(Server.months.one(january)).lines[revenue].waiting_total == 9_000
  })
}
