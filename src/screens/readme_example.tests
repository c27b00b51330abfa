// The example in README.md, step by step.
import test_tabs { BrowserTab, becomes_true, css, open_tab }
import server/scenarios { checkpoint }
import ../helpers/accounts { mailed_code, sign_in_by_form }
import ../helpers/forms { amount_field, record, type_line }
import ../helpers/reading { cells }
import ../main { play }

with scenarios, test_tabs

// Returns Bo's tab.
fn invite_bo(cleo: BrowserTab) -> BrowserTab {
  since = checkpoint()
  cleo.click("People")
  cleo.type("Their name", "Bo")
  cleo.type("Their email", "bo@example.com")
  cleo.click(css("input[value=bookkeeper]"))
  cleo.click("Send invitation")

  bo = open_tab("/reset#{mailed_code("Bo", since)}", browser: "private")
  bo.type("Password", "a-password")
  bo.click("Set password")
  bo.click("Sign in with it")
  sign_in_by_form(bo, "bo", "a-password")
  bo
}

test "two small corrections flag December, and its second edition has both" {
  set_time_limit(2m)
  play(() => {
    cleo = open_tab("/")
    sign_in_by_form(cleo, "cleo", "a-password")
    cleo.click("Record a month")
    cleo.type("Month", "December 2026")
    type_line(cleo, 1, "Revenue", "50000", "1000")
    cleo.click("Add a line")
    type_line(cleo, 2, "Payroll", "20000", "200")
    record(cleo)

    bo = invite_bo(cleo)
    for (amount, reason) in [("-700", "Invoice raised twice"), ("-600", "Refund left out")] {
      bo.click("Hand in a correction")
      bo.type("Line", "Revenue")
      bo.type(amount_field, amount)
      bo.type("What went wrong", reason)
      bo.click("Hand it in")
    }

    cleo.click(css("nav a[href='/desk']"))
    expect becomes_true(15s, () => cleo.is_visible("Accept #2"))
    for number in [1, 2] {
      cleo.click("Accept #{number}")
      cleo.click("Accept it")
    }

    cleo.click("Months")
    expect cleo.texts(css("article :is(h2, .badge, p)"))
      == ["December 2026", "Flagged", "Revenue -1,300.00 against ±1,000.00"]
    cleo.click("Preview a reissue of December 2026")
    cleo.type("Why it's being reissued", "Revenue was overstated")
    cleo.click("Publish edition 2")
    expect cleo.address() == "/months/2026-12/editions/2"
    expect cells(cleo, 1) == ["Revenue", "50,000.00", "-1,300.00", "48,700.00"]
    expect cells(cleo, 2) == ["Payroll", "20,000.00", "—", "20,000.00"]
    cleo.click("Months")
    expect cells(cleo, 1)[..2] == ["December 2026", "As published"]
  })
}
