// The page on a large register. Its totals have more cents than a JavaScript number can count.
import test_tabs { BrowserTab, becomes_true, css }
import server/scenarios { TestClient }
import ../../share/closing { Closing, ClosingLine }
import ../helpers/accounts { invited, signed_in }
import ../helpers/office { get_accepted, hand_in, january, mistake }
import ../helpers/reading { cells, downloaded_rows }
import ../main { play }
import ../months

with scenarios, test_tabs

// Records ten years of months with 300 lines. January's last line gets 2,001 of the largest
// corrections, and then each month gets two that are left waiting. Returns Cleo.
fn fill_register() -> TestClient {
  (cleo, bo) = (signed_in("Cleo"), invited("Bo"))
  recorded = List.filled_by(120, back => january.plus_months(-back) else never)
  lines =
    List.filled_by(300, id => ClosingLine { id, name: "Line {id}", total: 100, tolerance: 10 })
  for month in recorded {
    _ = cleo.send(Server.months.record(Closing { month, lines }))
  }

  for _ in 0..2_001 { get_accepted(bo, cleo, mistake(299, 999_999_999_999.99)) }
  for month in recorded + recorded { _ = hand_in(bo, mistake(7, 1, month)) }

  cleo
}

const drift = "+2,000,999,999,999,979.99"
const corrected = "2,001,000,000,000,079.99"

test "each screen of a large register is complete, and exact to the cent" {
  set_time_limit(10m)
  play(() => {
    tab = fill_register().open_tab("/")
    check_overview(tab)
    check_register(tab)
    check_desk(tab)
    check_long_lists(tab)
    check_reissue(tab)
  })
}

fn check_overview(tab: BrowserTab) {
  expect tab.texts(css(".stats dd")) == ["1", "0", "2001", "240"]
  expect tab.texts(css("article p")) == ["Line 299 {drift} against ±10.00"]
  expect cells(tab, 120) == ["February 2017", "As published", "", "", "0", "2", "1"]
  tab.visit("/months/2027-01")
  expect cells(tab, 300) == ["Line 299", "100.00", drift, corrected, "±10.00", "", "Flagged"]
}

fn check_register(tab: BrowserTab) {
  tab.visit("/corrections")
  expect cells(tab, 1)[0] == "#2241"
  tab.click("Download CSV")
  expect downloaded_rows(tab).size == 2_241
  tab.visit("/corrections?filter=month:2017-02")
  expect tab.texts(css("tbody tr > :first-child")) == ["#2241", "#2121"]
}

fn check_desk(tab: BrowserTab) {
  tab.visit("/desk")
  expect tab.is_visible("Waiting for review (240)")
  tab.click("Accept #2241")
  tab.click("Accept it")
  expect tab.is_visible("Waiting for review (239)")
}

// These draw only the rows in view, since drawing thousands took seconds.
fn check_long_lists(tab: BrowserTab) {
  tab.visit("/months/2027-01?tab=history")
  expect tab.count(css(".timeline li")) < 100
  expect ends_with(tab, ".timeline p", "Cleo published edition 1.")
  tab.visit("/months/2027-01/lines/299")
  expect tab.count(css(".layer")) < 100
  expect ends_with(tab, ".layer strong", drift)
}

fn ends_with(tab: BrowserTab, selector: Str, text: Str) -> Bool {
  becomes_true(5s, () => {
    tab.scroll_by(css("html"), 0.0, 1_000_000.0)
    tab.texts(css(selector)).last() == text
  })
}

fn check_reissue(tab: BrowserTab) {
  tab.visit("/months/2027-01/reissue")
  expect cells(tab, 300) == ["Line 299", "100.00", drift, corrected]
  expect tab.count(css(".included li")) == 2_001
  tab.type("Why it's being reissued", "Many mistakes")
  tab.click("Publish edition 2")
  expect tab.address() == "/months/2027-01/editions/2"
  expect cells(tab, 300) == ["Line 299", "100.00", drift, corrected]
}
