// Recording a month that has subtotals.
import test_tabs { BrowserTab, css, wait }
import server/scenarios
import ../helpers/accounts { signed_in }
import ../helpers/forms { choose_parts, chosen_parts, paste, record, warnings }
import ../helpers/office { january }
import ../helpers/reading { formulas }
import ../helpers/statement {
  close_statements, statement_rows, usual_formulas, usual_parts, usual_subtotals,
}
import ../main { play }
import ../months

with scenarios, test_tabs

fn refusal(tab: BrowserTab) -> List<Text> {
  record(tab)
  tab.texts(css(".form-error"))
}

test "a controller makes lines subtotals as they record the first month" {
  play(() => {
    tab = signed_in("Cleo").open_tab("/record")
    paste(tab, "Margin\t7\t1\nSales\t10\t1\nCosts\t3\t1")
    tab.click("Line 1 is a subtotal")
    choose_parts(tab, "Margin", "added", ["Sales"])
    choose_parts(tab, "Margin", "subtracted", ["Costs"])
    record(tab)
    expect formulas(tab) == ["Margin = Sales − Costs"]
  })
}

test "a new month starts with the latest one's subtotals, keeps them through a paste, and has to add up" {
  set_time_limit(2m)
  play(() => {
    tab = close_statements().0.open_tab("/record")
    expect chosen_parts(tab) == usual_parts
    paste(tab, statement_rows.replace("15,000", "15,000.01").replace("A\t20,000", "A\t20,000.01"))
    expect refusal(tab) == ["“Net income” is 0.01 more than its parts add up to."]
    expect chosen_parts(tab) == usual_parts and tab.value("Total of line 7").ends_with("000.01")
    tab.type("Total of line 6", "15000")
    tab.type("Total of line 7", "20000")

    tab.click("Line 1 is a subtotal")
    choose_parts(tab, "Revenue", "added", ["Gross profit", "Cost of sales"])
    expect refusal(tab) == ["“Revenue” would include itself, through “Gross profit”."]
    tab.click("Line 1 is a subtotal")

    paste(tab, "{statement_rows}\nEighth\t0\t0")
    tab.click("Line 8 is a subtotal")
    expect refusal(tab) == ["“Eighth” is a subtotal with no parts."]
    tab.type("Total of line 8", "140000")
    choose_parts(tab, "Eighth", "added", ["Revenue", "Gross profit"])
    expect refusal(tab) == ["“Eighth” would count “Revenue” twice."]

    paste(tab, "Costs\t85,000\t1,000\n{statement_rows}")
    tab.click("Line 1 is a subtotal")
    choose_parts(tab, "Costs", "added", ["Cost of sales", "Payroll", "Depreciation"])
    record(tab)
    expect tab.address() == "/months/2027-02"
    expect formulas(tab)
      == [Text("Costs = Cost of sales + Payroll + Depreciation")] + usual_formulas
  })
}

test "a new month starts with the subtotals as they are now, and a paste drops one that has lost a part" {
  play(() => {
    (cleo, _) = close_statements()
    cleo.send(Server.months.set_subtotals(january, usual_subtotals, usual_subtotals[..2]))
    tab = cleo.open_tab("/record")
    paste(tab, statement_rows.replace("Cost of sales\t60,000\n", ""))
    record(tab)
    expect formulas(tab) == [usual_formulas[1]]
  })
}

test "the form names a subtotal that a paste drops, until it's a subtotal again" {
  set_time_limit(2m)
  play(() => {
    tab = close_statements().0.open_tab("/record")
    paste(tab, statement_rows)
    expect chosen_parts(tab) == usual_parts and warnings(tab).is_empty()

    for _ in 0..2 {
      paste(tab, statement_rows.replace("Payroll", "Wages"))
      expect warnings(tab)
        == ["Net income is no longer a subtotal, since a paste didn't have all of its lines."]
      expect [3, 6, 7].map(number => tab.is_checked("Line {number} is a subtotal"))
        == [true, false, true]
    }

    tab.click("Line 6 is a subtotal")
    expect warnings(tab).is_empty()
  })
}

test "the form names each dropped subtotal once, even one that has lost its own line or has no name" {
  set_time_limit(2m)
  play(() => {
    tab = close_statements().0.open_tab("/record")
    paste(tab, statement_rows.replace("Payroll", "Wages"))
    tab.click("Line 6 is a subtotal")
    tab.click("Add a line")
    tab.click("Line 8 is a subtotal")
    paste(tab, statement_rows.replace("Net income", "Profit"))
    expect warnings(tab) == [
      "EBITDA, Net income, line 8 are no longer subtotals, since a paste didn't have all of their lines.",
    ]
  })
}

test "the form's subtotals follow a line that's removed or renamed, and outlast a reload" {
  play(() => {
    tab = close_statements().0.open_tab("/record")
    paste(tab, "Spare\t0\t0\n{statement_rows}")
    tab.click("Line 8 is a subtotal")
    tab.click("Remove line 1")
    tab.click("Remove line 4")
    tab.type("Name of line 1", "Sales")
    tab.type("Total of line 5", "35000")
    if each(false, true) {
      tab.reload()
      wait(1s)
    }

    record(tab)
    expect formulas(tab)
      == ["Gross profit = Sales − Cost of sales", "Net income = Gross profit − Depreciation"]
  })
}

test "a half-entered month doesn't pick up subtotals that were set for other lines meanwhile" {
  play(() => {
    (cleo, _) = close_statements()
    cleo.send(Server.months.set_subtotals(january, usual_subtotals, []))
    tab = cleo.open_tab("/record")
    paste(tab, "Sales\t10\t1\nRent\t3\t1\nTax\t2\t1")
    is_away = each(false, true)
    if is_away { tab.click("Months") }
    cleo.send(Server.months.set_subtotals(january, [], usual_subtotals))
    wait(15s)
    if is_away {
      tab.click("Record a month")
      tab.click("Continue here")
    }

    record(tab)
    expect tab.address() == "/months/2027-02" and formulas(tab).is_empty()
    expect tab.is_visible("Rent")
  })
}
