// What the scenes share: an office whose controller, Cleo, has closed January.
import calls { Seen }
import time { YearMonth }
import server/scenarios { TestClient }
import ../../share/closing { Closing, ClosingLine }
import ../../share/finding { Finding }
import ../../share/money { Adjustment }
import ../corrections
import ../editions
import ../months
import ../records { Version }
import ./accounts { signed_in }

// A scene starts on the first of March.
pub const january = YearMonth { year: 2027, month: 1 }
pub const february = YearMonth { year: 2027, month: 2 }
pub const march = YearMonth { year: 2027, month: 3 }

// Revenue is the first line of both the short report below and the statement in statement.tests.
pub const revenue = 0

// Payroll's position in the short report. The statement has Cost of sales there.
pub const short_payroll = 1

// The short report.
pub fn usual_closing(month: YearMonth) -> Closing {
  Closing {
    month,
    lines: [
      ClosingLine { id: 0, name: "Revenue", total: 50_000, tolerance: 1_000 },
      ClosingLine { id: 1, name: "Payroll", total: 20_000, tolerance: 200 },
    ],
  }
}

// Returns Cleo.
pub fn close_january() -> TestClient {
  cleo = signed_in("Cleo")
  _ = cleo.send(Server.months.record(usual_closing(january)))
  cleo
}

pub fn mistake(line: Int, amount: Adjustment, month: YearMonth = january) -> Finding {
  Finding { month, line, amount, reason: "Posted twice" }
}

// Returns the correction as its author then sees it.
pub fn hand_in(bookkeeper: TestClient, found: Finding) -> Seen<Version> {
  at_revision(bookkeeper.send(Server.corrections.hand_in(found)), 1)
}

pub fn at_revision(number: Int, revision: Int) -> Seen<Version> {
  Seen.of(Version { number, revision })
}

pub fn get_accepted(bookkeeper: TestClient, controller: TestClient, found: Finding) {
  controller.send(Server.corrections.accept(hand_in(bookkeeper, found)))
}

pub fn reissue_january(controller: TestClient) {
  basis = controller.send(Server.editions.preview(january)).basis
  controller.send(Server.editions.reissue(basis, "Late invoices"))
}
