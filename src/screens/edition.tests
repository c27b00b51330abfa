import test_tabs { BrowserTab, css, role }
import server/scenarios
import ../helpers/accounts { invited }
import ../helpers/office {
  close_january, get_accepted, mistake, reissue_january, revenue, short_payroll,
}
import ../helpers/reading { cells, downloaded_rows }
import ../main { play }

with scenarios, test_tabs

// January then has three editions, and a correction that's in none of them.
fn open_editions() -> BrowserTab {
  (cleo, bo) = (close_january(), invited("Bo"))
  get_accepted(bo, cleo, mistake(revenue, -1_500))
  reissue_january(cleo)
  get_accepted(bo, cleo, mistake(short_payroll, 300))
  reissue_january(cleo)
  get_accepted(bo, cleo, mistake(revenue, 7))
  tab = invited("Ada", :auditor).open_tab("/months/2027-01")
  tab.click(role(:tab, "Editions"))
  tab
}

test "the editions stand side by side, with each restated figure marked" {
  play(() => {
    tab = open_editions()
    expect cells(tab, 1) == ["Revenue", "50,000.00", "48,500.00", "48,500.00"]
    expect cells(tab, 2) == ["Payroll", "20,000.00", "20,000.00", "20,300.00"]
    expect tab.texts(css(".restated")) == ["48,500.00", "20,300.00"]
    expect tab.texts(css("li:has(.badge) a")) == ["Open edition 3"]
  })
}

test "an old edition reads as it did, and points to the current one" {
  play(() => {
    tab = open_editions()
    tab.click("Open edition 2")
    expect tab.is_visible("This edition has been superseded by edition 3.")
    expect cells(tab, 1) == ["Revenue", "50,000.00", "-1,500.00", "48,500.00"]
    expect cells(tab, 2) == ["Payroll", "20,000.00", "—", "20,000.00"]
    expect tab.texts(css(".included li")) == ["Posted twice #1 · Revenue -1,500.00"]
    tab.click("Download CSV")
    expect downloaded_rows(tab) == ["Revenue,48500.00", "Payroll,20000.00"]

    tab.click("edition 3")
    expect cells(tab, 1) == ["Revenue", "48,500.00", "—", "48,500.00"]
      and tab.count(css(".alert")) == 0
    tab.visit("/months/2027-01/editions/1")
    expect cells(tab, 1) == ["Revenue", "50,000.00"]
    tab.visit("/months/2027-01/editions/4")
    expect tab.is_visible("January 2027 has no edition 4.")
  })
}
