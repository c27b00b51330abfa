// What a rename leaves as it was: published editions, the history and an open preview.
import calls { Edit }
import test_tabs { BrowserTab, becomes_true, css }
import server/scenarios { TestClient }
import ../../share/words { LineName }
import ../corrections
import ../helpers/office {
  at_revision, get_accepted, hand_in, january, mistake, reissue_january, revenue,
}
import ../helpers/reading { cells, downloaded_rows, formulas }
import ../helpers/statement {
  close_misspelt, close_statements, close_with_grants, december, depreciation, net_income, payroll,
  rename, statement_for, usual_formulas, usual_subtotals,
}
import ../main { play }
import ../months

with scenarios, test_tabs

test "a published edition, its corrections and its download read just as they did" {
  play(() => {
    (cleo, bo) = close_misspelt()
    get_accepted(bo, cleo, mistake(payroll, 1_200))
    reissue_january(cleo)
    tab = bo.open_tab("/months/2027-01/editions/{each(1, 2)}")
    tab.click("Download CSV")
    (page, rows) = (tab.texts(css("main")), downloaded_rows(tab))
    expect rows[payroll].starts_with("Payrol,")

    rename(cleo, payroll, "Payrol", "Payroll")
    tab.reload()
    tab.click("Download CSV")
    expect tab.texts(css("main")) == page and downloaded_rows(tab) == rows
  })
}

test "side by side, a line has its current name, and says which editions had another" {
  play(() => {
    (cleo, bo) = close_misspelt()
    for (was, now) in [("Payrol", "Payrol"), ("Payrol", "Wages"), ("Wages", "Payroll")] {
      rename(cleo, payroll, was, now)
      get_accepted(bo, cleo, mistake(payroll, 1))
      reissue_january(cleo)
    }

    tab = bo.open_tab("/months/2027-01?tab=editions")
    expect cells(tab, 4) == [
      "Payroll “Payrol” in editions 1, 2 “Wages” in edition 3",
      "20,000.00",
      "20,001.00",
      "20,002.00",
      "20,003.00",
    ]
    expect cells(tab, 1)[0] == "Revenue" and formulas(tab) == usual_formulas
  })
}

test "each entry in the history keeps the names of its time, even when two lines swap theirs" {
  play(() => {
    (cleo, bo) = close_misspelt()
    seen = hand_in(bo, mistake(payroll, 50))
    cleo.send(Server.months.set_subtotals(january, usual_subtotals, usual_subtotals[..1]))
    rename(cleo, payroll, "Payrol", "Wages")
    cleo.send(Server.corrections.accept(seen))
    rename(cleo, revenue, "Revenue", "Payrol")
    rename(cleo, payroll, "Wages", "Revenue")
    _ = cleo.send(Server.months.set_tolerance(january, payroll, Edit.of(1_000, 5)))

    tab = bo.open_tab("/months/2027-01?tab=history")
    expect tab.texts(css(".timeline p:not(.muted)")) == [
      "Cleo changed the tolerance of Revenue from ±1,000.00 to ±5.00.",
      "Cleo renamed Wages to Revenue.",
      "Cleo renamed Revenue to Payrol.",
      "Cleo accepted #1: +50.00 on Wages.",
      "Cleo renamed Payrol to Wages.",
      "Cleo changed the subtotals.",
      "Bo handed in #1: +50.00 on Payrol.",
      "Cleo published edition 1.",
    ]
    expect tab.texts(css(".timeline p:has(strong)")) == [
      "Before: {usual_formulas.join(" ").replace("Payroll", "Payrol")}",
      "After: Gross profit = Revenue − Cost of sales",
    ]
    expect tab.texts(css(".timeline small")).map(it => it.cut_text(" · ").1 else "") == [
      "",
      "",
      "",
      "The line is now called Revenue.",
      "",
      "",
      "The line is now called Revenue.",
      "",
    ]
  })
}

test "a correction's history has each month's names, and doesn't mention a rename that was undone" {
  play(() => {
    (cleo, bo) = close_misspelt()
    found = mistake(payroll, 50)
    seen = hand_in(bo, found)
    rename(cleo, payroll, "Payrol", "Salaries", month: december)
    _ = bo.send(Server.corrections.revise(seen, Edit.of(found, mistake(payroll, 50, december))))
    rename(cleo, payroll, "Salaries", "Wages", month: december)
    cleo.send(Server.corrections.accept(at_revision(1, 2)))
    rename(cleo, payroll, "Payrol", "Payroll")
    rename(cleo, payroll, "Payroll", "Payrol")

    tab = bo.open_tab("/corrections/1")
    expect tab.texts(css(".timeline p:not(.muted)")) == [
      "Cleo accepted #1: +50.00 on Wages.",
      "Bo revised #1: +50.00 on Salaries.",
      "Bo moved #1 to December 2026.",
      "Bo handed in #1: +50.00 on Payrol.",
    ]
    expect tab.texts(css(".timeline small")).map(it => it.cut_text(" · ").1 else "")
      == ["", "The line is now called Wages.", "", ""]
  })
}

test "an open preview doesn't take in a new name until the controller asks" {
  play(() => {
    (cleo, bo) = close_misspelt()
    get_accepted(bo, cleo, mistake(payroll, 1_200))
    tab = cleo.open_tab("/months/2027-01/reissue")
    rename(cleo, payroll, "Payrol", "Payroll")
    expect becomes_true(15s, () => tab.is_disabled("Publish edition 2"))
    expect tab.texts(css(".alert.danger p")) == ["A line has been renamed since."]
    expect cells(tab, 4)[0] == "Payrol"
    tab.click("Open a new preview")
    expect cells(tab, 4)[0] == "Payroll was “Payrol” in edition 1"
    expect not tab.is_disabled("Publish edition 2")
  })
}

// ## What a line was called in the edition before

fn renamed_rows(tab: BrowserTab) -> List<Text> {
  rows = tab.texts(css("tbody tr[aria-rowindex] > :first-child"))
  rows.filter(it => it.contains(" in edition ")).map(it => it.cut_text(" = ").0)
}

// Tabs of one browser would share their downloads.
fn open_edition(client: TestClient, number: Int) -> BrowserTab {
  client.open_tab("/months/2027-01/editions/{number}", browser: "reading {number}")
}

test "a new edition says what its lines were called in the one before, even if two have swapped" {
  set_time_limit(2m)
  play(() => {
    (cleo, bo) = close_statements()
    rename(cleo, payroll, "Payroll", "Spare")
    rename(cleo, depreciation, "Depreciation", "Payroll")
    rename(cleo, payroll, "Spare", "Depreciation")
    get_accepted(bo, cleo, mistake(revenue, 10))
    preview = cleo.open_tab("/months/2027-01/reissue")
    reissue_january(cleo)
    (first, second) = (open_edition(bo, 1), open_edition(bo, 2))
    printed = bo.open_tab(second.address(), browser: "printing")
    printed.set_printing(true)
    for tab in [preview, second, printed] {
      expect cells(tab, 4)
        == ["Depreciation was “Payroll” in edition 1", "20,000.00", "—", "20,000.00"]
      expect cells(tab, 5)
        == ["Payroll was “Depreciation” in edition 1", "5,000.00", "—", "5,000.00"]
      expect renamed_rows(tab).size == 2
    }

    expect renamed_rows(first).is_empty()
    for tab in [first, second] { tab.click("Download CSV") }
    expect downloaded_rows(first)[3..5] == ["Payroll,20000.00", "Depreciation,5000.00"]
    expect downloaded_rows(second)[3..5] == ["Depreciation,20000.00", "Payroll,5000.00"]

    page = second.texts(css("main"))
    rename(cleo, revenue, "Revenue", "Sales")
    second.reload()
    expect second.texts(css("main")) == page
    get_accepted(bo, cleo, mistake(revenue, 10))
    reissue_january(cleo)
    third = open_edition(bo, 3)
    expect renamed_rows(third) == ["Sales was “Revenue” in edition 2"]
    expect cells(third, 1)[3] == "100,020.00"
  })
}

test "each edition gives a subtotal and its parts the names that it was published with" {
  play(() => {
    (cleo, bo) = close_with_grants()
    rename(cleo, net_income, "Net income", "Profit")
    rename(cleo, payroll, "Payroll", "Wages")
    get_accepted(bo, cleo, mistake(payroll, 100))
    reissue_january(cleo)

    second = open_edition(bo, 2)
    expect cells(second, 6) == [
      "Profit was “Net income” in edition 1 = Gross profit − Wages − Depreciation",
      "15,000.00",
      "-100.00",
      "14,900.00",
    ]
    expect cells(second, 7)
      == ["EBITDA = Profit + Depreciation", "20,000.00", "-100.00", "19,900.00"]
    expect formulas(open_edition(bo, 1))[1..] == [
      "Net income = Gross profit − Payroll − Depreciation",
      "EBITDA = Net income + Depreciation",
    ]
  })
}

type Renamed = Int where payroll <= it <= depreciation
type Choice = Int where 0 <= it < 5

const new_names: List<LineName> = ["PAYROLL", "Payroll ", "Payroll", "Depreciation", "Wages"]

// The renames that come before each reissue.
type Rounds = List<List<(Renamed, Choice)>> where 1 <= it.size <= 3

// A page's text is read without the spaces at its ends.
fn heading_for(was: Str, now: Str, edition: Int) -> Text {
  if was == now { now.trim() } else { "{now.trim()} was “{was}” in edition {edition - 1}" }
}

fn expect_quoted(tab: BrowserTab, published: [List<Text>], edition: Int) {
  (was, now) = (published[max(edition - 2, 0)], published[edition - 1])
  for line in [revenue, payroll, depreciation] {
    expect cells(tab, line + 1)[0] == heading_for(was[line], now[line], edition)
  }
}

test "after any renames, each earlier figure is shown with the name that it was published under" (
  rounds: Rounds,
) {
  set_time_limit(5m)
  play(() => {
    (cleo, bo) = close_statements()
    var names = statement_for(january).lines.map(it => Text(it.name))
    var published: List<List<Text>> = [names]
    tab = cleo.open_tab("/")
    for renames in rounds {
      for (line, choice) in renames {
        rename(cleo, line, names[line], new_names[choice]) catch _ { continue }
        names[line] = new_names[choice]
      }

      get_accepted(bo, cleo, mistake(revenue, 10))
      published.push(names)
      tab.visit("/months/2027-01/reissue")
      expect_quoted(tab, published, published.size)
      reissue_january(cleo)
    }

    rename(cleo, revenue, "Revenue", "Sales")
    for edition in 1..=published.size {
      tab.visit("/months/2027-01/editions/{edition}")
      expect_quoted(tab, published, edition)
    }
  })
}
