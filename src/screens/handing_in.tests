import test_tabs { BrowserTab, css, wait }
import server/scenarios
import ../helpers/accounts { invited }
import ../helpers/forms { amount_field }
import ../helpers/office {
  close_january, february, get_accepted, mistake, short_payroll, usual_closing,
}
import ../main { play }
import ../months
import ../register

with scenarios, test_tabs

fn describe_mistake(tab: BrowserTab, amount: Str) {
  tab.type("Line", "Payroll")
  tab.type(amount_field, amount)
  tab.type("What went wrong", "Paid twice")
}

test "a bookkeeper sees what a correction would do, hands it in, and is warned of its twin" {
  play(() => {
    (cleo, bo) = (close_january(), invited("Bo"))
    get_accepted(bo, cleo, mistake(short_payroll, -150))
    tab = bo.open_tab("/months/2027-01")
    tab.click("Hand in a correction")
    describe_mistake(tab, "-150")
    tab.type("Reference (optional)", "JE-7")
    expect tab.texts(css("output, .impact")) == [
      "By itself, this lowers Payroll from 20,000.00 to 19,850.00.",
      "This would flag the line. If accepted, its drift goes from -150.00 to -300.00, against ±200.00.",
    ]

    tab.click("Hand it in")
    expect tab.texts(css("article :is(h2, hgroup p, .badge, .figure, .alert)")) == [
      "Payroll, January 2027",
      "#2 · Bo · Mar 1, 2027 · JE-7",
      "Waiting",
      "-150.00",
      "Possible duplicate. The same month, line and amount are in #1.",
    ]
  })
}

test "zero is refused, and choosing another month asks for the line again" {
  play(() => {
    _ = close_january().send(Server.months.record(usual_closing(february)))
    tab = invited("Bo").open_tab("/hand-in")
    describe_mistake(tab, "0")
    tab.click("Hand it in")
    expect tab.is_visible("A correction can't be zero.")
    tab.type("Month", "January 2027")
    expect tab.value("Line") == "" and tab.value("What went wrong") == "Paid twice"
  })
}

test "a correction is handed in once, whatever the network does" {
  play(() => {
    (_, bo) = (close_january(), invited("Bo"))
    tab = bo.open_tab("/hand-in")
    describe_mistake(tab, "5")
    tab.set_network(each(:lost_request(1), :lost_reply(1), :repeat(5s)))
    tab.click("Hand it in")
    wait(45s)
    expect bo.send(Server.register.all()).size == 1 and tab.address() == "/corrections/1"
  })
}

test "an auditor isn't offered the form" {
  play(() => {
    (_, tab) = (close_january(), invited("Ada", :auditor).open_tab("/"))
    expect not tab.is_visible("Hand in a correction")
    tab.visit("/hand-in")
    expect tab.is_visible("Only a bookkeeper can hand in a correction.")
  })
}
