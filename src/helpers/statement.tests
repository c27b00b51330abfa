// An income statement of seven lines, three of which are subtotals.
import calls { Edit }
import time { YearMonth }
import server/scenarios { TestClient }
import ../../share/closing { Closing, ClosingLine }
import ../../share/money { Money }
import ../../share/subtotals { Subtotal }
import ../../share/words { LineName }
import ../editions
import ../months
import ./accounts { invited, signed_in }
import ./office { get_accepted, january, mistake, revenue }

pub const december = YearMonth { year: 2026, month: 12 }

// The positions of its lines, after office.tests' `revenue`.
pub const cost_of_sales = 1
pub const gross_profit = 2
pub const payroll = 3
pub const depreciation = 4
pub const net_income = 5
pub const ebitda = 6

pub const usual_subtotals: List<Subtotal> = [
  Subtotal { line: gross_profit, added: [revenue], subtracted: [cost_of_sales] },
  Subtotal { line: net_income, added: [gross_profit], subtracted: [payroll, depreciation] },
  Subtotal { line: ebitda, added: [net_income, depreciation] },
]

pub fn statement_for(month: YearMonth, subtotals: [Subtotal] = usual_subtotals) -> Closing {
  lines: List<ClosingLine> = [
    ClosingLine { id: 0, name: "Revenue", total: 100_000, tolerance: 1_000 },
    ClosingLine { id: 1, name: "Cost of sales", total: 60_000, tolerance: 1_000 },
    ClosingLine { id: 2, name: "Gross profit", total: 40_000, tolerance: 1_500 },
    ClosingLine { id: 3, name: "Payroll", total: 20_000, tolerance: 1_000 },
    ClosingLine { id: 4, name: "Depreciation", total: 5_000, tolerance: 1_000 },
    ClosingLine { id: 5, name: "Net income", total: 15_000, tolerance: 2_000 },
    ClosingLine { id: 6, name: "EBITDA", total: 20_000, tolerance: 3_000 },
  ]
  Closing { month, lines, subtotals }
}

// Records January with its subtotals, and December with none. Returns Cleo and Bo.
pub fn close_statements(payroll_name: LineName = "Payroll") -> (TestClient, TestClient) {
  cleo = signed_in("Cleo")
  var closings = [statement_for(december, subtotals: []), statement_for(january)]
  for edit entered in closings {
    entered.lines[payroll].name = payroll_name
    _ = cleo.send(Server.months.record(entered))
  }

  (cleo, invited("Bo"))
}

// December's first line is Grants, so each position there is a different line from January's.
pub const grants = 0

// Records January with its subtotals, and December with Grants and none. Returns Cleo and Bo.
pub fn close_with_grants() -> (TestClient, TestClient) {
  cleo = signed_in("Cleo")
  var earlier = statement_for(december, subtotals: [])
  earlier.lines.insert(grants, ClosingLine { id: 7, name: "Grants", total: 2_000, tolerance: 500 })
  for entered in [earlier, statement_for(january)] { _ = cleo.send(Server.months.record(entered)) }
  (cleo, invited("Bo"))
}

pub fn close_misspelt() -> (TestClient, TestClient) { close_statements(payroll_name: "Payrol") }

pub fn rename(
  client: TestClient,
  line: Int,
  was: LineName,
  now: LineName,
  month: YearMonth = january,
) {
  saved = client.send(Server.months.rename_line(month, line, Edit.of(was, now)))
  expect saved == now
}

// Takes Gross profit and Net income to just their tolerances.
pub fn drift_to_the_edge(cleo: TestClient, bo: TestClient) {
  for found in [mistake(revenue, -900), mistake(cost_of_sales, 600), mistake(payroll, 500)] {
    get_accepted(bo, cleo, found)
  }
}

// Returns each subtotal's drift and level, as in "-1500.00 near".
pub fn subtotal_drifts(client: TestClient, month: YearMonth) -> List<Text> {
  lines = client.send(Server.months.one(month)).lines
  [gross_profit, net_income, ebitda].map(line => "{lines[line].drift} {lines[line].level().name}")
}

pub fn amounts_in(client: TestClient, month: YearMonth, edition: Int) -> List<Money> {
  client.send(Server.editions.one(month, edition)).report.figures.map(it => it.amount)
}

// ## On the page

// Its names and totals, as they're copied from a spreadsheet.
pub const statement_rows = "Revenue\t100,000\nCost of sales\t60,000\nGross profit\t40,000\nPayroll\t20,000\nDepreciation\t5,000\nNet income\t15,000\nEBITDA\t20,000"

// Its subtotals as a table shows them.
pub const usual_formulas: List<Text> = [
  "Gross profit = Revenue − Cost of sales",
  "Net income = Gross profit − Payroll − Depreciation",
  "EBITDA = Net income + Depreciation",
]

// Their parts as a form lists them.
pub const usual_parts: List<Text> = [
  "Revenue", "Cost of sales", "Gross profit", "Payroll", "Depreciation", "Net income",
  "Depreciation",
]
