import calls { Edit }
import test_tabs { becomes_true, css }
import server/scenarios
import ../cases
import ../corrections
import ../helpers/accounts { invited }
import ../helpers/forms { amount_field }
import ../helpers/office {
  close_january, february, get_accepted, hand_in, mistake, revenue, short_payroll, usual_closing,
}
import ../main { play }
import ../months

with scenarios, test_tabs

test "a correction is returned, revised and accepted, and each desk follows along" {
  play(() => {
    (cleo, bo) = (close_january(), invited("Bo"))
    _ = hand_in(bo, mistake(short_payroll, 500))
    (hers, his) = (cleo.open_tab("/desk"), bo.open_tab("/desk"))
    expect hers.texts(css("nav .badge")) == ["1"] and his.count(css("nav .badge")) == 0
    hers.click("Return #1")
    hers.type("Tell Bo why", "The sign is wrong.")
    hers.click("Return it")
    expect hers.is_visible("Your desk is clear")

    expect becomes_true(15s, () => his.texts(css("nav .badge")) == ["1"])
    his.click("Revise #1")
    expect his.is_visible("Returned: The sign is wrong.")
    his.type(amount_field, "-500")
    his.click("Hand it in again")

    expect becomes_true(15s, () => hers.is_visible("-500.00"))
    hers.click("Accept #1")
    expect hers.is_visible("Accept -500.00 on Payroll, January 2027?")
    hers.click("Accept it")
    expect becomes_true(15s, () => his.texts(css("article .badge")) == ["Accepted"])
    expect his.count(css(".moves")) == 0
  })
}

test "an acceptance is stopped if the amount changes while the controller is confirming" {
  play(() => {
    (cleo, bo) = (close_january(), invited("Bo"))
    seen = hand_in(bo, mistake(revenue, 80))
    tab = cleo.open_tab("/desk")
    tab.click("Accept #1")
    _ = bo.send(
      Server.corrections.revise(seen, Edit.of(mistake(revenue, 80), mistake(revenue, 8_000)))
    )
    test_tabs.wait(each(0s, 15s))
    tab.click("Accept it")
    expect tab.has_text(css("body"), "changed since")
    expect cleo.send(Server.cases.one(1)).entry.stage is :waiting
  })
}

test "a revision doesn't undo a return that came after its form was opened" {
  play(() => {
    (cleo, bo) = (close_january(), invited("Bo"))
    seen = hand_in(bo, mistake(revenue, 80))
    tab = bo.open_tab("/corrections/1/revise")
    tab.type(amount_field, "81")
    cleo.send(Server.corrections.send_back(seen, "This was put right in December."))
    test_tabs.wait(each(0s, 15s))
    tab.click("Hand it in again")
    expect cleo.send(Server.cases.one(1)).entry.stage is :returned
    expect tab.has_text(css("form"), "changed since")
    expect tab.is_visible("Returned: This was put right in December.")

    // Now that Bo has been told, what he typed goes through.
    tab.click("Hand it in again")
    saved = cleo.send(Server.cases.one(1)).entry
    expect saved.stage is :waiting and saved.finding.amount == 81
  })
}

test "the desk says what each correction would do to its line's flag" {
  play(() => {
    (cleo, bo) = (close_january(), invited("Bo"))
    get_accepted(bo, cleo, mistake(short_payroll, 250))
    for found in [
      mistake(short_payroll, -50),
      mistake(short_payroll, -49),
      mistake(revenue, 1_000),
    ] {
      _ = hand_in(bo, found)
    }

    expect cleo.open_tab("/desk").texts(css(".impact strong")) == [
      "This would clear the line's flag.",
      "The line would stay flagged.",
      "The line would stay within tolerance.",
    ]
  })
}

test "a bookkeeper's desk has only their own, which they can withdraw" {
  play(() => {
    (_, bo) = (close_january(), invited("Bo"))
    _ = hand_in(invited("Cy"), mistake(revenue, 1))
    _ = hand_in(bo, mistake(revenue, 1))
    tab = bo.open_tab("/desk")
    expect tab.count(css("article")) == 1 and tab.texts(css(".moves > *")) == ["Revise", "Withdraw"]
    tab.click("Withdraw #2")
    tab.click("Withdraw it")
    expect tab.is_visible("Your desk is clear")

    // Cy's is no longer called a duplicate, and Bo can do nothing to it.
    tab.visit("/corrections/1")
    expect tab.count(css(".moves, .alert")) == 0
  })
}

test "the desk is oldest first, and weighs each correction against its own month and line" {
  play(() => {
    (cleo, bo) = (close_january(), invited("Bo"))
    _ = cleo.send(Server.months.record(usual_closing(february)))
    get_accepted(bo, cleo, mistake(short_payroll, 190))
    for found in [
      mistake(short_payroll, 20, february),
      mistake(short_payroll, 20),
      mistake(revenue, 20),
    ] {
      _ = hand_in(bo, found)
    }

    tab = cleo.open_tab("/desk")
    expect tab.texts(css("article hgroup p a")) == ["#2", "#3", "#4"]
    expect tab.texts(css(".impact strong")).map(it => it.contains("would flag"))
      == [false, true, false]
    expect not tab.has_text(css("main"), "Possible duplicate")
  })
}
