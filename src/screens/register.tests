import test_tabs { BrowserTab, css, role }
import server/scenarios
import ../corrections
import ../helpers/accounts { invited }
import ../helpers/office {
  close_january, february, get_accepted, hand_in, mistake, reissue_january, revenue, short_payroll,
  usual_closing,
}
import ../helpers/reading { cells, downloaded_rows }
import ../main { play }
import ../months

with scenarios, test_tabs

// Gives January a correction at each stage but waiting, and February one that's waiting.
fn open_as_auditor(address: Str) -> BrowserTab {
  (cleo, bo) = (close_january(), invited("Bo"))
  _ = cleo.send(Server.months.record(usual_closing(february)))
  get_accepted(bo, cleo, mistake(revenue, 1_500))
  reissue_january(cleo)
  get_accepted(bo, cleo, mistake(revenue, 2))
  cleo.send(Server.corrections.send_back(hand_in(bo, mistake(revenue, 3)), "No"))
  bo.send(Server.corrections.withdraw(hand_in(bo, mistake(revenue, 4))))
  _ = hand_in(invited("Cy"), mistake(short_payroll, -5.25, february))
  invited("Ada", :auditor).open_tab(address)
}

test "the register lists every correction, newest first, with what became of it" {
  play(() => {
    tab = open_as_auditor("/corrections")
    expect cells(tab, 1)
      == ["#5", "Posted twice", "February 2027", "Payroll", "-5.25", "Cy Mar 1, 2027", "Waiting"]
    expect tab.texts(css("tbody .badge"))
      == ["Waiting", "Withdrawn", "Returned", "Accepted", "In edition 2"]
  })
}

test "the download has the rows that the search found" {
  play(() => {
    tab = open_as_auditor("/corrections")
    tab.type("Search", "payroll")
    test_tabs.wait(1s)
    tab.click("Download CSV")
    expect downloaded_rows(tab) == ["5,2027-02,Payroll,-5.25,Posted twice,,Cy,Waiting,"]
  })
}

test "the download names an edition only once it's published" {
  play(() => {
    tab = open_as_auditor("/corrections")
    tab.click("Download CSV")
    expect downloaded_rows(tab)[3..] == [
      "2,2027-01,Revenue,2.00,Posted twice,,Bo,Accepted,",
      "1,2027-01,Revenue,1500.00,Posted twice,,Bo,Published,2",
    ]
  })
}

test "a month lists only its own corrections" {
  play(() => {
    tab = open_as_auditor("/months/2027-01")
    tab.click(role(:tab, "Corrections"))
    expect tab.texts(css("tbody tr > :first-child")) == ["#4", "#3", "#2", "#1"]
  })
}

test "a filter is still on after a visit to one of its rows" {
  play(() => {
    tab = open_as_auditor("/corrections")
    tab.type("Search", "payroll")
    test_tabs.wait(1s)
    tab.click("#5")
    tab.back()
    expect tab.texts(css("tbody tr > :first-child")) == ["#5"]
    tab.visit("/corrections?filter=month:2027-01,entry.stage:returned,entry.stage:waiting")
    expect tab.texts(css("tbody tr > :first-child")) == ["#3"]
  })
}

test "a correction is found by its number, as the app writes it" {
  play(() => {
    tab = open_as_auditor("/corrections")
    tab.type("Search", "#3")
    test_tabs.wait(1s)
    expect tab.texts(css("tbody tr > :first-child")) == ["#3"]
  })
}

test "whatever a cell shows, a search for that finds its row" {
  set_time_limit(5m)
  play(() => {
    tab = open_as_auditor("/corrections")
    var missed = List<Text>()
    for shown in List.filled_by(5, i => cells(tab, i + 1)) {
      for text in shown {
        tab.type("Search", text)
        test_tabs.wait(1s)
        if not tab.texts(css("tbody tr > :first-child")).has(shown[0]) { missed.push(text) }
      }
    }

    expect missed == []
  })
}
