// A preview that several changes have overtaken.
import test_tabs { css, wait }
import server/scenarios
import ../editions
import ../helpers/office { get_accepted, january, mistake, revenue }
import ../helpers/statement { close_with_grants, payroll, rename, usual_subtotals }
import ../main { play }
import ../months

with scenarios, test_tabs

test "a refusal gives one reason, and the open preview lists them all" {
  play(() => {
    (cleo, bo) = close_with_grants()
    get_accepted(bo, cleo, mistake(revenue, 10))
    tab = cleo.open_tab("/months/2027-01/reissue")
    reissuing = Server.editions.reissue(cleo.send(Server.editions.preview(january)).basis, "Late")

    rename(cleo, payroll, "Payroll", "Wages")
    cleo.send(Server.months.set_subtotals(january, usual_subtotals, usual_subtotals[..2]))
    expect cleo.send(reissuing) fails e
      and e.message
        == "The subtotals were changed after you opened this preview, so nothing was published."

    get_accepted(bo, cleo, mistake(payroll, 40))
    expect cleo.send(reissuing) fails e
      and e.message
        == "Another correction was accepted after you opened this preview, so nothing was published."

    wait(15s)
    expect tab.texts(css(".alert.danger p")) == [
      "The month's subtotals have been changed since.",
      "A line has been renamed since.",
      "#2 has been accepted since: +40.00 on Wages.",
    ]
  })
}
