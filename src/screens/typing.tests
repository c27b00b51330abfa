// What someone has entered in a long form outlasts a look at another screen, or a reload.
import test_tabs { BrowserTab, css }
import server/scenarios
import ../cases
import ../helpers/accounts { invited, sign_in_by_form }
import ../helpers/detours { Detour, take_detour }
import ../helpers/forms { amount_field, paste, record }
import ../helpers/office {
  close_january, february, hand_in, mistake, revenue, short_payroll, usual_closing,
}
import ../main { play }
import ../months

with scenarios, test_tabs

fn enter_february(tab: BrowserTab) {
  paste(tab, "Payroll\t21,000.00\nRent\t500")
  tab.type("Tolerance of line 2", "17")
}

fn enter_mistake(tab: BrowserTab) {
  tab.type("Month", "January 2027")
  tab.type("Line", "Payroll")
  tab.type(amount_field, "-81")
  tab.type("What went wrong", "Posted twice")
}

test "a month's lines are still there to record" {
  play(() => {
    cleo = close_january()
    tab = cleo.open_tab("/record")
    enter_february(tab)
    take_detour(tab, each(Detour.all))
    expect tab.value("Name of line 2") == "Rent"
    record(tab)
    lines = cleo.send(Server.months.one(february)).lines
    expect lines.map(it => "{it.name} {it.published} {it.tolerance}")
      == ["Payroll 21000.00 200.00", "Rent 500.00 17.00"]
  })
}

test "a correction is still there to hand in" {
  play(() => {
    _ = close_january().send(Server.months.record(usual_closing(february)))
    bo = invited("Bo")
    tab = bo.open_tab("/hand-in")
    enter_mistake(tab)
    take_detour(tab, each(Detour.all))
    expect tab.value("Month") == "2027-01"
    tab.click("Hand it in")
    expect bo.send(Server.cases.one(1)).entry.finding == mistake(short_payroll, -81)
  })
}

test "a revision is still there to hand in" {
  play(() => {
    _ = close_january().send(Server.months.record(usual_closing(february)))
    bo = invited("Bo")
    _ = hand_in(bo, mistake(revenue, 80, february))
    tab = bo.open_tab("/corrections/1/revise")
    enter_mistake(tab)
    take_detour(tab, each(Detour.all))
    tab.click("Hand it in again")
    expect bo.send(Server.cases.one(1)).entry.finding == mistake(short_payroll, -81)
  })
}

type Ending = saved | canceled | signed_out

fn end_form(tab: BrowserTab, ending: Ending, name: Str, buttons: [Str]) {
  address = tab.address()
  match ending {
    :saved => for button in buttons { tab.click(button) }
    :canceled => tab.click("Cancel")
    :signed_out => {
      tab.click("{name}'s menu")
      tab.click("Sign out")
      sign_in_by_form(tab, name, "a-password")
    }
  }

  tab.visit(address)
}

test "a month's totals don't come back once they're recorded or given up" {
  play(() => {
    cleo = close_january()
    tab = cleo.open_tab("/record")
    enter_february(tab)
    end_form(tab, each(Ending.all), "Cleo", ["Record edition 1", "Record it"])
    expect tab.value("Total of line 1") == ""
    expect tab.texts(css("main"))
      == invited("Dev", :controller).open_tab("/record").texts(css("main"))
  })
}

test "a correction doesn't come back once it's handed in or given up" {
  play(() => {
    (_, tab) = (close_january(), invited("Bo").open_tab("/hand-in"))
    blank = tab.screen()
    enter_mistake(tab)
    end_form(tab, each(Ending.all), "Bo", ["Hand it in"])
    expect tab.screen() == blank
  })
}

test "totals that were typed for one month aren't put back under another" {
  play(() => {
    (cleo, dev) = (close_january(), invited("Dev", :controller))
    tab = cleo.open_tab("/record")
    tab.type("Total of line 1", "111")
    tab.click("Months")
    _ = dev.send(Server.months.record(usual_closing(february)))
    tab.click("Record a month")
    expect tab.value("Month") == "2026-12" and tab.value("Total of line 1") == ""
    expect tab.is_visible("Continue here")
  })
}
