// How months, previews, editions and the history show subtotals.
import test_tabs { BrowserTab, becomes_true, css }
import server/scenarios { TestClient }
import ../helpers/office { get_accepted, january, mistake, reissue_january, revenue }
import ../helpers/reading { cells, downloaded_rows, formulas }
import ../helpers/statement {
  close_statements, december, depreciation, drift_to_the_edge, net_income, payroll, usual_formulas,
  usual_subtotals,
}
import ../main { play }
import ../months

with scenarios, test_tabs

fn last_column(tab: BrowserTab) -> List<Text> {
  tab.texts(css("tbody tr[aria-rowindex] > :last-child"))
}

// Returns Cleo and Bo.
fn flag_net_income() -> (TestClient, TestClient) {
  (cleo, bo) = close_statements()
  drift_to_the_edge(cleo, bo)
  get_accepted(bo, cleo, mistake(depreciation, 0.01))
  (cleo, bo)
}

test "a subtotal flags its month, and the preview, the edition and the download all move it" {
  play(() => {
    tab = flag_net_income().0.open_tab("/")
    expect tab.texts(css(".stats dd")) == ["1", "0", "4", "0"]
    expect tab.texts(css("article p")) == ["Net income -2,000.01 against ±2,000.00"]
    tab.visit("/months/2027-01")
    expect formulas(tab) == usual_formulas
    expect cells(tab, 6)[1..] == ["15,000.00", "-2,000.01", "12,999.99", "±2,000.00", "", "Flagged"]

    tab.click("Preview a reissue")
    figures: List<Text> = [
      "99,100.00", "60,600.00", "38,500.00", "20,500.00", "5,000.01", "12,999.99", "18,000.00",
    ]
    expect last_column(tab) == figures and formulas(tab) == usual_formulas
    expect tab.count(css(".included li")) == 4
    tab.type("Why it's being reissued", "Late invoices")
    tab.click("Publish edition 2")
    expect tab.address() == "/months/2027-01/editions/2"
    expect last_column(tab) == figures and formulas(tab) == usual_formulas
    tab.click("Download CSV")
    expect downloaded_rows(tab) == [
      "Revenue,99100.00", "Cost of sales,60600.00", "Gross profit,38500.00", "Payroll,20500.00",
      "Depreciation,5000.01", "Net income,12999.99", "EBITDA,18000.00",
    ]

    tab.visit("/months/2027-01")
    expect last_column(tab) == List.filled(7, Text("As published"))
  })
}

test "each edition shows the subtotals that it was published with" {
  play(() => {
    (cleo, bo) = flag_net_income()
    reissue_january(cleo)
    cleo.send(
      Server.months.set_subtotals(
        january,
        usual_subtotals,
        usual_subtotals.filter(it => it.line != net_income),
      )
    )
    cleo.send(Server.months.set_subtotals(december, [], usual_subtotals))
    get_accepted(bo, cleo, mistake(payroll, 100))
    reissue_january(cleo)

    tab = bo.open_tab("/months/2026-12/editions/1")
    expect formulas(tab).is_empty()
    for number in 1..=2 {
      tab.visit("/months/2027-01/editions/{number}")
      expect formulas(tab) == usual_formulas
    }

    tab.visit("/months/2027-01/editions/3")
    expect formulas(tab) == [usual_formulas[0], usual_formulas[2]]
    tab.visit("/months/2027-01?tab=editions")
    expect formulas(tab)
      == [usual_formulas[0], "{usual_formulas[1]} (in editions 1, 2)", usual_formulas[2]]
  })
}

test "a change of subtotals ends an open preview, and the history says what they were and are" {
  play(() => {
    (cleo, bo) = close_statements()
    get_accepted(bo, cleo, mistake(revenue, -900, december))
    tab = cleo.open_tab("/months/2026-12/reissue")
    cleo.send(Server.months.set_subtotals(december, [], usual_subtotals))
    expect becomes_true(15s, () => tab.is_disabled("Publish edition 2"))
    expect tab.texts(css(".alert.danger p")) == ["The month's subtotals have been changed since."]
    expect formulas(tab).is_empty() and cells(tab, 3)[3] == "40,000.00"
    tab.click("Open a new preview")
    expect formulas(tab) == usual_formulas and cells(tab, 3)[3] == "39,100.00"

    cleo.send(Server.months.set_subtotals(december, usual_subtotals, usual_subtotals[..1]))
    tab.visit("/months/2026-12?tab=history")
    expect tab.texts(css(".timeline p"))[..6] == [
      "Cleo changed the subtotals.",
      "Before: {usual_formulas.join(" ")}",
      "After: {usual_formulas[0]}",
      "Cleo changed the subtotals.",
      "Before: none",
      "After: {usual_formulas.join(" ")}",
    ]
  })
}

test "a phone shows each subtotal's parts too" {
  play(() => {
    tab = flag_net_income().0.open_tab("/")
    tab.resize(390, 800)
    for page in ["", "/reissue", "/editions/1", "?tab=editions"] {
      tab.visit("/months/2027-01{page}")
      expect formulas(tab) == usual_formulas
      expect not tab.overflows_horizontally(css("html, :has(> table), .parts"))
    }
  })
}
