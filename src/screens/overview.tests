import test_tabs { css }
import time { YearMonth }
import server/scenarios
import ../helpers/accounts { invited }
import ../helpers/office {
  close_january, february, get_accepted, hand_in, mistake, reissue_january, revenue, short_payroll,
  usual_closing,
}
import ../helpers/reading { bar, cells }
import ../main { play }
import ../months

with scenarios, test_tabs

test "an empty register says what comes first" {
  play(() => {
    tab = invited("Bo").open_tab("/")
    expect tab.is_visible("No month has been recorded yet") and not tab.is_visible("Record a month")
  })
}

test "the overview counts and lists the months, and singles out the flagged lines" {
  play(() => {
    (cleo, bo) = (close_january(), invited("Bo"))
    for month in [february, YearMonth { year: 2026, month: 12 }] {
      _ = cleo.send(Server.months.record(usual_closing(month)))
    }

    get_accepted(bo, cleo, mistake(revenue, 5_000))
    reissue_january(cleo)
    get_accepted(bo, cleo, mistake(revenue, 900))
    get_accepted(bo, cleo, mistake(short_payroll, -2_000))
    get_accepted(bo, cleo, mistake(revenue, 500, february))
    for _ in 0..2 { _ = hand_in(bo, mistake(revenue, 1, february)) }

    tab = bo.open_tab("/")
    expect tab.texts(css(".stats dd")) == ["1", "0", "3", "2"]
    expect tab.texts(css("article h2, article p"))
      == ["January 2027", "Payroll -2,000.00 against ±200.00"]
    expect cells(tab, 1) == ["February 2027", "Within tolerance", "Revenue", "", "1", "2", "1"]
    expect cells(tab, 2) == ["January 2027", "Flagged", "Payroll", "", "2", "0", "2"]
    expect cells(tab, 3) == ["December 2026", "As published", "", "", "0", "0", "1"]
    expect bar(tab, "Revenue: +500.00 of ±1,000.00") == "50% 15%"

    get_accepted(bo, cleo, mistake(revenue, 300, february))
    expect test_tabs.becomes_true(15s, () => tab.texts(css(".stats dd")) == ["1", "1", "4", "2"])
  })
}
