// Lines whose names differ only in their spacing.
import test_tabs { css }
import server/scenarios
import ../helpers/forms {
  chosen_parts, is_dialog_closed, paste, record, rename_on_page, tolerances_in, warnings,
}
import ../helpers/office { january }
import ../helpers/statement {
  close_statements, cost_of_sales, payroll, statement_rows, usual_parts,
}
import ../main { play }
import ../months

with scenarios, test_tabs

test "a line can't be renamed to another's name with other spacing" {
  play(() => {
    (cleo, _) = close_statements()
    (tab, typed) = (cleo.open_tab("/months/2027-01"), each("Cost  of sales", "cost\u{a0}of sales"))
    rename_on_page(tab, "Payroll", typed)
    expect tab.texts(css(".form-error")) == ["Another line is already called “Cost of sales”."]
    expect tab.value("New name") == typed
  })
}

test "a name may lack another's space, or double its own, and is saved as it was typed" {
  play(() => {
    (cleo, _) = close_statements()
    tab = cleo.open_tab("/months/2027-01")
    rename_on_page(tab, "Payroll", "Costof sales")
    rename_on_page(tab, "Cost of sales", "Cost  of sales")
    names = cleo.send(Server.months.one(january)).names()
    expect is_dialog_closed(tab) and names[payroll] == "Costof sales"
    expect names[cost_of_sales] == "Cost  of sales"
  })
}

test "a month isn't recorded with two lines that differ only by a line break" {
  play(() => {
    tab = close_statements().0.open_tab("/record")
    paste(tab, "{statement_rows}\n\"Cost\nof sales\"\t5\t1")
    record(tab)
    expect tab.texts(css(".form-error")) == ["Two lines are called “Cost of sales”."]
  })
}

test "a paste matches a line's tolerance and subtotals whatever its spacing" {
  play(() => {
    tab = close_statements().0.open_tab("/record")
    tab.type("Tolerance of line 2", "700")
    paste(tab, statement_rows.replace("Cost of sales", "Cost  of sales"))
    expect tolerances_in(tab, [cost_of_sales]) == ["700"]
    expect chosen_parts(tab) == usual_parts and warnings(tab).is_empty()
  })
}

test "the warning of a dropped subtotal goes once a line of that name is one, whatever its spacing" {
  play(() => {
    tab = close_statements().0.open_tab("/record")
    paste(tab, statement_rows.replace("Payroll", "Wages").replace("Net income", "Net  income"))
    expect warnings(tab).size == 1
    tab.click("Line 6 is a subtotal")
    expect warnings(tab).is_empty()
  })
}
