import calls { Edit }
import test_tabs { css, role }
import server/scenarios
import ../corrections
import ../helpers/accounts { invited }
import ../helpers/office {
  at_revision, close_january, february, hand_in, january, mistake, revenue, short_payroll,
  usual_closing,
}
import ../main { play }
import ../months

with scenarios, test_tabs

test "the history keeps what a correction said at each step, even once it has changed months" {
  play(() => {
    (cleo, bo) = (close_january(), invited("Bo"))
    _ = cleo.send(Server.months.record(usual_closing(february)))
    cleo.send(Server.corrections.send_back(hand_in(bo, mistake(revenue, 80)), "Wrong month"))
    change = Edit.of(mistake(revenue, 80), mistake(short_payroll, -8, february))
    _ = bo.send(Server.corrections.revise(at_revision(1, 2), change))
    cleo.send(Server.corrections.accept(at_revision(1, 3)))
    _ = cleo.send(Server.months.set_tolerance(january, short_payroll, Edit.of(200, 350)))

    tab = invited("Ada", :auditor).open_tab("/months/2027-01")
    tab.click(role(:tab, "History"))
    expect tab.texts(css(".timeline p")) == [
      "Cleo changed the tolerance of Payroll from ±200.00 to ±350.00.",
      "Bo moved #1 to February 2027.",
      "Cleo returned #1: +80.00 on Revenue.",
      "“Wrong month”",
      "Bo handed in #1: +80.00 on Revenue.",
      "“Posted twice”",
      "Cleo published edition 1.",
    ]

    tab.visit("/corrections/1")
    expect tab.texts(css(".timeline p:not(.muted)")) == [
      "Cleo accepted #1: -8.00 on Payroll.",
      "Bo revised #1: -8.00 on Payroll.",
      "Bo moved #1 to February 2027.",
      "Cleo returned #1: +80.00 on Revenue.",
      "Bo handed in #1: +80.00 on Revenue.",
    ]
  })
}

test "a correction that has moved to an earlier month still has its newest step first" {
  play(() => {
    (cleo, bo) = (close_january(), invited("Bo"))
    _ = cleo.send(Server.months.record(usual_closing(february)))
    found = mistake(revenue, 5, february)
    _ = bo.send(Server.corrections.revise(hand_in(bo, found), Edit.of(found, mistake(revenue, 6))))
    cleo.send(Server.corrections.accept(at_revision(1, 2)))

    expect bo.open_tab("/corrections/1").texts(css(".timeline p:not(.muted)")) == [
      "Cleo accepted #1: +6.00 on Revenue.",
      "Bo revised #1: +6.00 on Revenue.",
      "Bo moved #1 to January 2027.",
      "Bo handed in #1: +5.00 on Revenue.",
    ]
  })
}
