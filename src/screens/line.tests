import test_tabs { css }
import server/scenarios
import ../../share/money { Money }
import ../helpers/accounts { invited }
import ../helpers/office {
  close_january, get_accepted, hand_in, mistake, reissue_january, revenue, short_payroll,
}
import ../helpers/reading { bar }
import ../helpers/statement {
  close_statements, december, depreciation, drift_to_the_edge, ebitda, net_income, usual_subtotals,
}
import ../main { play }
import ../months

with scenarios, test_tabs

test "a line's pile has its own unpublished corrections, and then those that are waiting" {
  play(() => {
    (cleo, bo) = (close_january(), invited("Bo"))
    get_accepted(bo, cleo, mistake(short_payroll, 1_000))
    reissue_january(cleo)
    _ = hand_in(bo, mistake(short_payroll, -650))
    for found in [
      mistake(short_payroll, 150),
      mistake(revenue, 7),
      mistake(short_payroll, 100),
      mistake(short_payroll, -50),
    ] {
      get_accepted(bo, cleo, found)
    }

    tab = bo.open_tab("/months/2027-01")
    tab.click("Payroll")
    expect tab.texts(css(".stats dd")) == ["21,000.00", "+200.00", "21,200.00", "±200.00"]
    expect tab.texts(css(".layer strong")) == ["+150.00", "+250.00", "+200.00", "-450.00"]
    expect tab.texts(css(".layer strong.danger")) == ["+250.00", "-450.00"]

    // The furthest total is 450, so each percent of the width is 10.
    expect tab.attribute(css(".waiting .band"), "width") == "40%"
    expect bar(tab, "From +150.00 to +250.00") == "65% 10%"
    expect bar(tab, "From +200.00 to -450.00") == "5% 65%"
  })
}

test "a line with no corrections says so, and starts one for itself" {
  play(() => {
    (_, tab) = (close_january(), invited("Bo").open_tab("/months/2027-01/lines/1"))
    expect tab.is_visible("Nothing has piled up against this figure.")
    tab.click("Hand in a correction")
    expect tab.value("Month") == "2027-01" and tab.value("Line") == "1"
  })
}

test "a subtotal's pile has the corrections that reach it, each with its line and its effect" {
  play(() => {
    (cleo, bo) = close_statements()
    drift_to_the_edge(cleo, bo)
    get_accepted(bo, cleo, mistake(depreciation, 0.01))
    tab = bo.open_tab("/months/2027-01")
    tab.click("Net income")
    expect tab.is_visible("A subtotal: Gross profit − Payroll − Depreciation")
    expect tab.texts(css(".stats dd")) == ["15,000.00", "-2,000.01", "12,999.99", "±2,000.00"]
    expect tab.texts(css(".layer span.amount"))
      == ["Effect", "Running total", "-900.00", "-600.00", "-500.00", "-0.01"]
    expect tab.texts(css(".layer small"))[1] == "#2 · +600.00 on Cost of sales · Bo · Accepted"
    expect tab.texts(css(".layer strong.danger")) == ["-2,000.01"]
    expect not tab.is_visible("Hand in a correction")

    tab.visit("/months/2027-01/lines/{ebitda}")
    expect tab.texts(css(".layer strong")) == ["-900.00", "-1,500.00", "-2,000.00"]
  })
}

test "a subtotal's pile leaves out its own corrections, from when it was an ordinary line" {
  play(() => {
    (cleo, bo) = close_statements()
    for (line, amount) in [(net_income, Money(-900)), (revenue, 7), (net_income, 900)] {
      get_accepted(bo, cleo, mistake(line, amount, december))
    }

    cleo.send(Server.months.set_subtotals(december, [], usual_subtotals))
    tab = bo.open_tab("/months/2026-12/lines/{net_income}")
    expect tab.texts(css(".layer strong")) == ["+7.00"]
  })
}
