// What the form and the desk say that a correction would do to subtotals.
import test_tabs { BrowserTab, css }
import server/scenarios
import ../../share/closing { ClosingLine }
import ../../share/subtotals { Subtotal }
import ../cases
import ../corrections
import ../helpers/forms { amount_field }
import ../helpers/office { february, get_accepted, hand_in, mistake, revenue }
import ../helpers/statement {
  close_statements, cost_of_sales, december, drift_to_the_edge, gross_profit, payroll,
  statement_for, usual_subtotals,
}
import ../main { play }
import ../months

with scenarios, test_tabs

fn effects(tab: BrowserTab) -> List<Text> { tab.texts(css(".impact, .unreached")) }

test "the form and then the desk warn that a correction would flag a subtotal" {
  play(() => {
    (cleo, bo) = close_statements()
    drift_to_the_edge(cleo, bo)
    his = bo.open_tab("/hand-in")
    expect his.texts(css("option:disabled"))
      == ["Gross profit (a subtotal)", "Net income (a subtotal)", "EBITDA (a subtotal)"]
    his.type("Line", "Depreciation")
    his.type(amount_field, "0.01")
    his.type("What went wrong", "Rounded down")
    told: List<Text> = [
      "The line would stay within tolerance. If accepted, its drift goes from 0.00 to +0.01, against ±1,000.00.",
      "This would flag Net income. If accepted, its drift goes from -2,000.00 to -2,000.01, against ±2,000.00.",
      "It has no effect on Gross profit or EBITDA.",
    ]
    expect effects(his) == told
    his.click("Hand it in")

    hers = cleo.open_tab("/desk")
    expect effects(hers) == told
      and hers.texts(css(".impact .danger:is(strong)")) == ["This would flag Net income."]
    expect hers.texts(css("nav .badge")) == ["1"]
  })
}

test "the desk says what would become of each subtotal's flag, and names a few that don't move" {
  play(() => {
    (cleo, bo) = close_statements()
    var entered = statement_for(february)
    for id in 7..12 {
      entered.lines.push(ClosingLine { id, name: "Staff {id}", total: 20_000, tolerance: 0 })
      entered.subtotals.push(Subtotal { line: id, added: [payroll] })
    }

    _ = cleo.send(Server.months.record(entered))
    get_accepted(bo, cleo, mistake(revenue, -2_500, february))
    _ = hand_in(bo, mistake(cost_of_sales, -500, february))
    expect cleo.open_tab("/desk").texts(css(".impact strong, .unreached"))[1..] == [
      "Gross profit would stay flagged.",
      "This would clear Net income's flag.",
      "EBITDA would stay within tolerance.",
      "It has no effect on Staff 7, Staff 8, Staff 9 or 2 other subtotals.",
    ]
  })
}

test "a returned correction whose line has become a subtotal can only be revised onto another" {
  play(() => {
    (cleo, bo) = close_statements()
    cleo.send(
      Server.corrections.send_back(hand_in(bo, mistake(gross_profit, -900, december)), "No")
    )
    cleo.send(Server.months.set_subtotals(december, [], usual_subtotals))
    tab = bo.open_tab("/desk")
    advice = "Gross profit is now a subtotal, so this correction can only go on another line."
    expect tab.is_visible(advice) and effects(tab).is_empty()

    tab.click("Revise #1")
    expect tab.is_visible(advice)
    tab.click("Hand it in again")
    expect bo.send(Server.cases.one(1)).entry.stage is :returned
    tab.type("Line", "Revenue")
    tab.click("Hand it in again")
    expect bo.send(Server.cases.one(1)).entry.finding == mistake(revenue, -900, december)
  })
}
