import test_tabs { css }
import server/scenarios
import ../helpers/accounts { sign_in_by_form, signed_in }
import ../helpers/forms { paste, paste_in_dialog, record, type_line }
import ../helpers/office { close_january, february, january }
import ../main { play }
import ../months

with scenarios, test_tabs

test "a controller records the first month, once they've confirmed it" {
  play(() => {
    cleo = signed_in("Cleo")
    tab = cleo.open_tab("/record")
    tab.type("Month", "2027-01")
    type_line(tab, 1, "Revenue", "1,250,000.50", "5,000")
    tab.click("Add a line")
    type_line(tab, 2, "Net income", "-300", "0")
    tab.click("Record edition 1")
    tab.click("Check again")
    expect cleo.send(Server.months.list()).is_empty()

    record(tab)
    lines = cleo.send(Server.months.one(january)).lines
    expect lines.map(it => "{it.name} {it.published} {it.tolerance}")
      == ["Revenue 1250000.50 5000.00", "Net income -300.00 0.00"]
    expect tab.address() == "/months/2027-01"
  })
}

test "the next month starts with the same lines and tolerances, but no totals" {
  play(() => {
    cleo = close_january()
    tab = cleo.open_tab("/record")
    expect tab.value("Month") == "2027-02" and tab.value("Total of line 1") == ""
    expect tab.texts(css("option"))[..2] == ["February 2027", "December 2026"]
    tab.click("Remove line 1")
    tab.type("Total of line 1", "21000")
    record(tab)
    lines = cleo.send(Server.months.one(february)).lines
    expect lines.map(it => "{it.name} {it.published} {it.tolerance}") == ["Payroll 21000.00 200.00"]
  })
}

test "a mistake is explained, and what was typed stays" {
  play(() => {
    tab = signed_in("Cleo").open_tab("/record")
    type_line(tab, 1, "Revenue", "100", "-5")
    tab.click("Record edition 1")
    expect tab.is_visible("A tolerance can't be negative.")
    tab.type("Tolerance of line 1", "5")
    tab.click("Add a line")
    type_line(tab, 2, "revenue", "100", "5")
    record(tab)
    expect tab.has_text(css("form"), "Two lines are called “revenue”.")
    expect tab.value("Name of line 1") == "Revenue"
  })
}

test "pasted lines fill the form, and keep last month's tolerances" {
  play(() => {
    cleo = close_january()
    tab = cleo.open_tab("/record")
    paste(tab, "Payroll\t21,000.00\nRent\tsoon")
    expect tab.has_text(css("dialog"), "Row 2 isn't a name, a total and perhaps a tolerance.")
    paste_in_dialog(tab, "Payroll\t21,000.00\n\nRefunds\t(450.25)\t25\n")
    record(tab)
    lines = cleo.send(Server.months.one(february)).lines
    expect lines.map(it => "{it.name} {it.published} {it.tolerance}")
      == ["Payroll 21000.00 200.00", "Refunds -450.25 25.00"]
  })
}

test "where the page shows a decimal comma, pasted amounts are read by it" {
  play(() => {
    (cleo, tab) = (close_january(), test_tabs.open_blank_tab())
    tab.set_language("en-DE")
    tab.visit("/record")
    sign_in_by_form(tab, "cleo", "a-password")
    paste(tab, "Payroll\t0.125")
    expect tab.has_text(css("dialog"), "Row 1 isn't a name, a total and perhaps a tolerance.")
    paste_in_dialog(tab, "Payroll\t21.000,50 €\t1.250")
    record(tab)
    lines = cleo.send(Server.months.one(february)).lines
    expect lines.map(it => "{it.published} {it.tolerance}") == ["21000.50 1250.00"]
  })
}
