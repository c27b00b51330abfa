// The screen for a recorded month's subtotals.
import test_tabs { becomes_true, css }
import server/scenarios
import ../helpers/accounts { invited }
import ../helpers/forms { choose_parts, chosen_parts }
import ../helpers/office { february, get_accepted, january, mistake, revenue }
import ../helpers/reading { formulas }
import ../helpers/statement {
  close_statements, cost_of_sales, december, net_income, payroll, statement_for, usual_formulas,
  usual_parts, usual_subtotals,
}
import ../main { play }
import ../months

with scenarios, test_tabs

test "a controller gives a month the subtotals of another, and it's flagged at once" {
  play(() => {
    (cleo, bo) = close_statements()
    get_accepted(bo, cleo, mistake(revenue, -900, december))
    get_accepted(bo, cleo, mistake(cost_of_sales, 800, december))
    get_accepted(bo, cleo, mistake(payroll, 500, december))
    tab = invited("Dev", :controller).open_tab("/months/2026-12")
    tab.click("Set subtotals")
    expect tab.texts(css("option")) == ["January 2027"] and chosen_parts(tab).is_empty()
    tab.click("Use its subtotals")
    expect chosen_parts(tab) == usual_parts

    tab.set_network(each(:ok, :lost_reply(1)))
    tab.click("Save the subtotals")
    expect becomes_true(45s, () => tab.address() == "/months/2026-12")
    expect formulas(tab) == usual_formulas
    expect tab.texts(css(".alert p")) == [
      "Gross profit has drifted by -1,700.00, which is 200.00 beyond its tolerance.",
      "Net income has drifted by -2,200.00, which is 200.00 beyond its tolerance.",
    ]
  })
}

test "another month's subtotals are matched by name, and those that don't fit are named" {
  play(() => {
    (cleo, _) = close_statements()
    var entered = statement_for(february, subtotals: [])
    entered.lines[cost_of_sales].name = "Purchases"
    entered.lines.reverse()
    _ = cleo.send(Server.months.record(entered))
    tab = cleo.open_tab("/months/2027-02/subtotals")
    tab.click("Use its subtotals")
    expect tab.is_visible(
      "Left out, since this month doesn't have all of their lines: Gross profit."
    )

    tab.click("Gross profit is a subtotal")
    choose_parts(tab, "Gross profit", "added", ["Revenue"])
    tab.type("Lines subtracted in Gross profit", "Pur")
    tab.press("enter")
    tab.click("Save the subtotals")
    expect formulas(tab)
      == [usual_formulas[2], usual_formulas[1], "Gross profit = Revenue − Purchases"]
  })
}

test "a part can be taken out, and the list then offers every other line again" {
  play(() => {
    tab = close_statements().0.open_tab("/months/2027-01/subtotals")
    tab.click(css(".parts-fields:last-child .chip:first-of-type .chip-remove"))
    choose_parts(tab, "EBITDA", "added", ["Gross profit"])
    tab.press("down")
    expect tab.texts(css("[role=option]")) == ["Revenue", "Cost of sales", "Payroll", "Net income"]
    tab.press("escape")
    choose_parts(tab, "EBITDA", "subtracted", ["Payroll", "Depreciation"])
    tab.click("Save the subtotals")
    expect formulas(tab)[2] == "EBITDA = Depreciation + Gross profit − Payroll − Depreciation"
  })
}

test "a refusal says what to do, and keeps what was chosen" {
  play(() => {
    (cleo, bo) = close_statements()
    get_accepted(bo, cleo, mistake(net_income, -900, december))
    tab = cleo.open_tab("/months/2026-12/subtotals")
    tab.click("Use its subtotals")
    tab.click("Save the subtotals")
    expect tab.has_text(css(".form-error"), "Have a bookkeeper reverse them by handing in +900.00")
    expect chosen_parts(tab) == usual_parts

    get_accepted(bo, cleo, mistake(net_income, 900, december))
    tab.click("Save the subtotals")
    expect formulas(tab) == usual_formulas
  })
}

test "a change that someone else has overtaken isn't saved, until the current ones are opened" {
  play(() => {
    ((cleo, _), dev) = (close_statements(), invited("Dev", :controller))
    (his, hers) = (dev.open_tab("/months/2027-01/subtotals"), cleo.open_tab("/months/2027-01"))
    hers.click("Change subtotals")
    hers.click("Net income is a subtotal")
    hers.click("Save the subtotals")
    expect formulas(hers) == [usual_formulas[0], usual_formulas[2]]

    expect becomes_true(15s, () => his.is_disabled("Save the subtotals"))
    expect chosen_parts(his) == usual_parts
    his.click("Open the current ones")
    for name in ["Gross profit", "EBITDA"] { his.click("{name} is a subtotal") }
    his.click("Save the subtotals")
    expect his.is_visible("Set subtotals") and formulas(his).is_empty()
  })
}

test "a change that overtakes the press gets it refused" {
  play(() => {
    ((cleo, _), dev) = (close_statements(), invited("Dev", :controller))
    tab = dev.open_tab("/months/2027-01/subtotals")
    tab.click("EBITDA is a subtotal")
    tab.set_network(:late_request(5s))
    tab.click("Save the subtotals")
    cleo.send(Server.months.set_subtotals(january, usual_subtotals, []))
    expect becomes_true(30s, () => tab.has_text(css("main"), "so nothing was saved."))
    test_tabs.wait(30s)  // The page has tried again, and its first try is still on the way.
    expect cleo.send(Server.months.one(january)).subtotals.is_empty()
  })
}

test "only a controller is offered the screen" {
  play(() => {
    _ = close_statements()
    tab = invited("Ann", each(:bookkeeper, :auditor)).open_tab("/months/2027-01")
    expect not tab.is_visible("Change subtotals")
    tab.visit("/months/2027-01/subtotals")
    expect tab.is_visible("Only a controller can change a month's subtotals.")
  })
}
