// Setting, changing and removing the subtotals of a month that's already recorded.
import calls { Edit }
import tasks
import server/scenarios { TestClient }
import ../share/subtotals { Subtotal }
import ./corrections
import ./editions
import ./helpers/accounts { invited }
import ./helpers/office {
  at_revision, get_accepted, hand_in, january, mistake, reissue_january, revenue,
}
import ./helpers/racing { race_each_way, send_both }
import ./helpers/statement {
  amounts_in, close_statements, cost_of_sales, december, depreciation, drift_to_the_edge,
  gross_profit, net_income, payroll, subtotal_drifts, usual_subtotals,
}
import ./history
import ./main { play }
import ./months
import ./records { SubtotalsChange }

with scenarios

fn give_december_subtotals(controller: TestClient) {
  controller.send(Server.months.set_subtotals(december, [], usual_subtotals))
}

fn reissue_december(controller: TestClient) {
  basis = controller.send(Server.editions.preview(december)).basis
  controller.send(Server.editions.reissue(basis, "Late invoices"))
}

const late_preview =
  "The subtotals were changed after you opened this preview, so nothing was published."

test "new subtotals flag a month at once, go in its history, make no edition and end its previews" {
  play(() => {
    ((cleo, bo), dev) = (close_statements(), invited("Dev", :controller))
    get_accepted(bo, cleo, mistake(revenue, -900, december))
    get_accepted(bo, cleo, mistake(cost_of_sales, 800, december))
    get_accepted(bo, cleo, mistake(payroll, 500, december))
    expect bo.send(Server.months.one(december)).level() is :near
    (reports, happenings) =
      (bo.send(Server.editions.list(december)), bo.send(Server.history.of_month(december)))
    basis = cleo.send(Server.editions.preview(december)).basis

    give_december_subtotals(dev)
    expect subtotal_drifts(bo, december)
      == ["-1700.00 flagged", "-2200.00 flagged", "-2200.00 within"]
    [entry] = bo.send(Server.history.of_month(december))[happenings.size..] else never
    expect entry.actor == "Dev"
      and entry.deed == :changed_subtotals(SubtotalsChange { was: [], now: usual_subtotals })
    expect bo.send(Server.editions.list(december)) == reports and reports[0].subtotals.is_empty()

    expect cleo.send(Server.editions.reissue(basis, "Late")) fails e and e.message == late_preview
    reissue_december(cleo)
    expect amounts_in(bo, december, 2) == [99_100, 60_800, 38_300, 20_500, 5_000, 12_800, 17_800]
  })
}

test "a preview ends even if the subtotals are changed back, but not if the same ones are saved" {
  play(() => {
    (cleo, bo) = close_statements()
    get_accepted(bo, cleo, mistake(revenue, 1))
    basis = cleo.send(Server.editions.preview(january)).basis
    cleo.send(Server.months.set_subtotals(january, usual_subtotals, usual_subtotals.reversed()))
    give_december_subtotals(cleo)
    expect cleo.send(Server.editions.preview(january)).basis == basis
    expect cleo.send(Server.history.of_month(january)).size == 3

    cleo.send(Server.months.set_subtotals(january, usual_subtotals, []))
    cleo.send(Server.months.set_subtotals(january, [], usual_subtotals))
    expect cleo.send(Server.editions.reissue(basis, "Late")) fails e and e.message == late_preview
  })
}

test "a line becomes a subtotal only once its own corrections are settled, and cancel" {
  play(() => {
    (cleo, bo) = close_statements()
    for line in [revenue, net_income] { get_accepted(bo, cleo, mistake(line, -900, december)) }
    returned = mistake(gross_profit, -900, december)
    cleo.send(Server.corrections.send_back(hand_in(bo, returned), "No"))
    expect give_december_subtotals(cleo) fails e
      and e.message
        == "“Net income” can't become a subtotal while its own accepted corrections add up to -900.00. Have a bookkeeper reverse them by handing in +900.00 to that line, and accept it first."
    expect bo.send(Server.months.one(december)).subtotals.is_empty()

    reversal = hand_in(bo, mistake(net_income, 900, december))
    expect give_december_subtotals(cleo) fails e
      and e.message
        == "“Net income” can't become a subtotal while a correction to it is waiting. Accept or return #4 first."
    cleo.send(Server.corrections.accept(reversal))
    give_december_subtotals(cleo)
    expect subtotal_drifts(bo, december) == ["-900.00 within", "-900.00 within", "-900.00 within"]
    expect bo.send(Server.months.list())[1].accepted_count == 3

    seen = at_revision(3, 2)
    for line in [gross_profit, net_income] {
      change = Edit.of(returned, mistake(line, -900, december))
      expect bo.send(Server.corrections.revise(seen, change)) fails e
        and e.message.contains("is a subtotal")
    }

    if each(true, false) {
      bo.send(Server.corrections.withdraw(seen))
    } else {
      _ = bo.send(Server.corrections.revise(seen, Edit.of(returned, mistake(payroll, 9, december))))
    }

    expect cleo.send(Server.editions.preview(december)).corrections.size == 3
    reissue_december(cleo)
    expect amounts_in(bo, december, 2) == [99_100, 60_000, 39_100, 20_000, 5_000, 14_100, 19_100]
  })
}

test "corrections that have been published don't stop their line from becoming a subtotal" {
  play(() => {
    (cleo, bo) = close_statements()
    for line in [revenue, gross_profit] { get_accepted(bo, cleo, mistake(line, -900, december)) }
    reissue_december(cleo)
    cleo.send(Server.months.set_subtotals(december, [], usual_subtotals[..1]))
  })
}

test "a subtotal that's made ordinary stops following, and old editions keep it" {
  play(() => {
    ((cleo, bo), dev) = (close_statements(), invited("Dev", :controller))
    drift_to_the_edge(cleo, bo)
    get_accepted(bo, cleo, mistake(depreciation, 0.01))
    reissue_january(cleo)
    fewer: List<Subtotal> = usual_subtotals.filter(it => it.line != net_income)
    cleo.send(Server.months.set_subtotals(january, usual_subtotals, fewer))
    expect dev.send(Server.months.set_subtotals(january, usual_subtotals, [])) fails e
      and e.message
        == "The subtotals of January 2027 were changed after you opened them, so nothing was saved."
    for other in [bo, invited("Ada", :auditor)] {
      expect other.send(Server.months.set_subtotals(january, fewer, [])) fails e
        and e.message == "Only a controller can change a month's subtotals."
    }

    get_accepted(bo, cleo, mistake(payroll, 100))
    reissue_january(cleo)
    expect amounts_in(bo, january, 3)
      == [99_100, 60_600, 38_500, 20_600, 5_000.01, 12_999.99, 18_000]
    expect bo.send(Server.editions.list(january)).map(it => it.subtotals)
      == [usual_subtotals, usual_subtotals, fewer]
    expect cleo.send(Server.months.set_subtotals(january, fewer, usual_subtotals)) fails e
      and e.message == "“Net income” is 100.00 more than its parts add up to."
  })
}

// ## At the same time

test "of a correction to a line and a change that makes it a subtotal, exactly one goes through" {
  play(() => {
    (cleo, bo) = close_statements()
    race_each_way(cleo, (month, delays) => {
      statuses = send_both(
        delays,
        () => cleo.post_call(Server.months.set_subtotals(month, [], usual_subtotals)).status(),
        () => bo.post_call(Server.corrections.hand_in(mistake(net_income, 5, month))).status(),
      )
      expect statuses.sorted() == [200, 400]
      whole = bo.send(Server.months.one(month))
      expect (whole.subtotals.size, whole.waiting_count)
        == if statuses[0] == 200 { (3, 0) } else { (0, 1) }
      statuses[0] == 200
    })
  })
}

test "of two controllers' changes, exactly one goes through" {
  play(() => {
    ((cleo, _), dev) = (close_statements(), invited("Dev", :controller))
    race_each_way(cleo, (month, delays) => {
      statuses = send_both(
        delays,
        () => cleo.post_call(Server.months.set_subtotals(month, [], usual_subtotals)).status(),
        () => dev.post_call(Server.months.set_subtotals(month, [], usual_subtotals[..1])).status(),
      )
      expect statuses.sorted() == [200, 400]
      expect dev.send(Server.months.one(month)).subtotals.size
        == if statuses[0] == 200 { 3 } else { 1 }
      statuses[0] == 200
    })
  })
}

test "a reissue and a change of subtotals don't both go through, if the figures would then differ" {
  play(() => {
    ((cleo, bo), dev) = (close_statements(), invited("Dev", :controller))
    race_each_way(cleo, (month, delays) => {
      get_accepted(bo, cleo, mistake(revenue, 5, month))
      basis = cleo.send(Server.editions.preview(month)).basis
      statuses = send_both(
        delays,
        () => cleo.post_call(Server.editions.reissue(basis, "Late")).status(),
        () => dev.post_call(Server.months.set_subtotals(month, [], usual_subtotals)).status(),
      )
      expect statuses.sorted() == [200, 400]
      published = bo.send(Server.editions.list(month)).map(it => it.figures[gross_profit].amount)
      expect published == List.filled(if statuses[0] == 200 { 2 } else { 1 }, 40_000)
      statuses[0] == 200
    })
  })
}
