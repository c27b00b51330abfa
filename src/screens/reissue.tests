import test_tabs { becomes_true, css }
import server/scenarios { TestClient }
import ../editions
import ../helpers/accounts { invited }
import ../helpers/office {
  close_january, get_accepted, hand_in, january, mistake, reissue_january, revenue, short_payroll,
}
import ../helpers/reading { cells }
import ../main { play }

with scenarios, test_tabs

// Returns Cleo and Bo.
fn flag_january() -> (TestClient, TestClient) {
  (cleo, bo) = (close_january(), invited("Bo"))
  get_accepted(bo, cleo, mistake(revenue, -1_500))
  (cleo, bo)
}

test "a controller previews a flagged month, publishes just that, and the flag clears" {
  play(() => {
    (cleo, bo) = flag_january()
    _ = hand_in(bo, mistake(revenue, 9))
    expect not bo.open_tab("/").is_visible("Preview a reissue of January 2027")
    tab = cleo.open_tab("/")
    tab.click("Preview a reissue of January 2027")
    previewed = cells(tab, 1)
    expect previewed == ["Revenue", "50,000.00", "-1,500.00", "48,500.00"]
    expect tab.texts(css(".included li")) == ["Posted twice #1 · Revenue -1,500.00"]
    expect tab.is_visible("This leaves out 1 correction still waiting for review.")

    tab.type("Why it's being reissued", "An invoice was raised twice.")
    tab.set_network(each(:ok, :lost_reply(1)))
    tab.click("Publish edition 2")
    expect becomes_true(45s, () => tab.address() == "/months/2027-01/editions/2")
    expect cells(tab, 1) == previewed
      and tab.is_visible("Why it was reissued: An invoice was raised twice.")
    tab.click("January 2027")
    expect cells(tab, 1)
      == ["Revenue", "48,500.00", "— +9.00 waiting", "48,500.00", "±1,000.00", "", "As published"]
  })
}

test "an open preview doesn't take in a later acceptance until the controller asks" {
  play(() => {
    (cleo, bo) = flag_january()
    tab = cleo.open_tab("/months/2027-01/reissue")
    tab.type("Why it's being reissued", "Late invoices")
    get_accepted(bo, invited("Dev", :controller), mistake(short_payroll, 40))
    expect becomes_true(15s, () => tab.is_disabled("Publish edition 2"))
    expect tab.texts(css(".alert.danger p")) == ["#2 has been accepted since: +40.00 on Payroll."]
    expect cells(tab, 2) == ["Payroll", "20,000.00", "—", "20,000.00"]

    tab.click("Open a new preview")
    expect cells(tab, 2) == ["Payroll", "20,000.00", "+40.00", "20,040.00"]
    tab.click("Publish edition 2")
    expect tab.is_visible("2 corrections in this edition")
  })
}

test "an acceptance that overtakes the press gets the reissue refused" {
  play(() => {
    ((cleo, bo), dev) = (flag_january(), invited("Dev", :controller))
    tab = cleo.open_tab("/months/2027-01/reissue")
    tab.type("Why it's being reissued", "Late invoices")
    tab.set_network(:late_request(5s))
    tab.click("Publish edition 2")
    get_accepted(bo, dev, mistake(short_payroll, 40))
    refusal =
      "Another correction was accepted after you opened this preview, so nothing was published."
    expect becomes_true(30s, () => tab.is_visible(refusal))
    test_tabs.wait(30s)  // The page has tried again, and its first try is still on the way.
    expect cleo.send(Server.editions.list(january)).size == 1
  })
}

test "a controller is told when another has published first" {
  play(() => {
    tab = flag_january().0.open_tab("/months/2027-01/reissue")
    reissue_january(invited("Dev", :controller))
    expect becomes_true(
      15s,
      () => tab.is_visible("Edition 2 has been published since you opened this preview."),
    )
    tab.click("Open a new preview")
    expect tab.is_visible("There are no accepted corrections to publish.")
  })
}
