import test_tabs { css }
import server/scenarios
import ../helpers/accounts { invited }
import ../helpers/office { close_january, get_accepted, hand_in, mistake, revenue, short_payroll }
import ../helpers/reading { bar, cells }
import ../main { play }

with scenarios, test_tabs

test "each line shows its figure, its pile of corrections and its flag" {
  play(() => {
    (cleo, bo) = (close_january(), invited("Bo"))
    get_accepted(bo, cleo, mistake(revenue, -1_700))
    get_accepted(bo, cleo, mistake(revenue, 200))
    get_accepted(bo, cleo, mistake(short_payroll, 100))
    _ = hand_in(bo, mistake(short_payroll, 5_000))
    tab = bo.open_tab("/months/2027-01")

    expect cells(tab, 1)
      == ["Revenue", "50,000.00", "-1,500.00", "48,500.00", "±1,000.00", "", "Flagged"]
    expect cells(tab, 2) == [
      "Payroll",
      "20,000.00",
      "+100.00 +5,000.00 waiting",
      "20,100.00",
      "±200.00",
      "",
      "Within tolerance",
    ]
    expect bar(tab, "Revenue: -1,500.00 of ±1,000.00") == "5% 45%"
    expect bar(tab, "Payroll: +100.00 of ±200.00") == "50% 15%"
    expect tab.texts(css(".alert p"))
      == ["Revenue has drifted by -1,500.00, which is 500.00 beyond its tolerance."]
    expect not tab.is_visible("Change the tolerance of Revenue")
  })
}

test "a lower tolerance raises the flag on everyone's screen" {
  play(() => {
    (cleo, bo) = (close_january(), invited("Bo"))
    get_accepted(bo, cleo, mistake(short_payroll, 100))
    (hers, his) = (cleo.open_tab("/months/2027-01"), bo.open_tab("/months/2027-01"))
    hers.click("Change the tolerance of Payroll")
    hers.type("Tolerance in either direction", "99.99")
    expect hers.texts(css("dialog .badge")) == ["Flagged"]
    hers.click("Save")
    expect test_tabs.becomes_true(15s, () => cells(his, 2)[4..] == ["±99.99", "", "Flagged"])
    expect cells(his, 1)[4..] == ["±1,000.00", "", "As published"]
  })
}

test "a month that hasn't been recorded says so" {
  play(() => {
    expect close_january().open_tab("/months/2026-05").is_visible("May 2026 hasn't been recorded.")
  })
}
