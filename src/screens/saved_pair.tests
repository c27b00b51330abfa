// A month that was saved with two names that differ only in spacing. The server can no longer be
// made to save one, so saved_pair/ has the store as commit 3e6f526 wrote it. There, Dev has
// recorded January 2026 and renamed its Payroll to "Cost  of sales". December 2025 has Grants on
// top.
import test_tabs
import time { YearMonth }
import server/scenarios { kill, start }
import ../helpers/accounts { invited, signed_in }
import ../helpers/forms { paste, record, tolerances_in, warnings }
import ../helpers/office { get_accepted, mistake, revenue }
import ../helpers/reading { cells }
import ../helpers/statement { amounts_in, cost_of_sales, payroll, rename, statement_rows }
import ../main { usual_settings }

with scenarios, test_tabs

const with_pair = YearMonth { year: 2026, month: 1 }
const first_file: [u8] = embed "saved_pair/state.0"
const second_file: [u8] = embed "saved_pair/state.1"

fn play_on_saved_pair(scene: fn()) {
  files: [(Str, [u8])] = [("data/state.0", first_file), ("data/state.1", second_file)]
  scenarios.run(main.main, settings: usual_settings(), files: files, scene)
}

test "a month that was saved with such a pair can be corrected, reissued and renamed" {
  set_time_limit(2m)
  play_on_saved_pair(() => {
    (cleo, bo) = (signed_in("Cleo"), invited("Bo"))
    get_accepted(bo, cleo, mistake(payroll, 50, with_pair))
    tab = cleo.open_tab("/months/2026-01/reissue")
    tab.type("Why it's being reissued", "A late payslip")
    tab.click("Publish edition 2")
    expect amounts_in(bo, with_pair, 2) == [100_000, 60_000, 40_000, 20_050, 5_000, 14_950, 19_950]
    expect cells(tab, 2) == ["Cost of sales", "60,000.00", "—", "60,000.00"]
    expect cells(tab, 4)
      == ["Cost of sales was “Payroll” in edition 1", "20,000.00", "+50.00", "20,050.00"]

    kill()
    start([])
    rename(cleo, revenue, "Revenue", "Sales", month: with_pair)
    rename(cleo, payroll, "Cost  of sales", "Payroll", month: with_pair)
    expect rename(cleo, payroll, "Payroll", "Cost  of sales", month: with_pair) fails e
      and e.message == "Another line is already called “Cost of sales”."
  })
}

test "the next month's form keeps the two apart through a paste, and can't be recorded with both" {
  set_time_limit(2m)
  play_on_saved_pair(() => {
    tab = signed_in("Cleo").open_tab("/record")
    tab.type("Tolerance of line 4", "250")
    paste(tab, statement_rows.replace("Payroll", "Cost  of sales"))
    expect tolerances_in(tab, [cost_of_sales, payroll]) == ["1000.00", "250"]
    expect warnings(tab).is_empty()
    record(tab)
    expect tab.is_visible("Two lines are called “Cost of sales”.")
    tab.type("Name of line 4", "Payroll")
    record(tab)
    expect tab.address() == "/months/2026-02"
  })
}
