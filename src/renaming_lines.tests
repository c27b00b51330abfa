// Renaming a line of a month that's already recorded.
import calls { Edit }
import time { YearMonth }
import server/scenarios { TestClient, kill, start }
import ../share/subtotals { Subtotal }
import ../share/words { LineName }
import ./corrections
import ./editions
import ./helpers/accounts { invited }
import ./helpers/office {
  february, get_accepted, hand_in, january, mistake, reissue_january, revenue,
}
import ./helpers/racing { race_each_way, send_both }
import ./helpers/statement {
  amounts_in, close_misspelt, cost_of_sales, december, ebitda, net_income, payroll, rename,
  usual_subtotals,
}
import ./history
import ./main { play }
import ./months
import ./records { NameChange }
import ./register

with scenarios

fn line_names_now(client: TestClient, month: YearMonth = january) -> List<Text> {
  client.send(Server.months.one(month)).names()
}

test "a rename changes one name in one month, goes in its history, and outlasts a restart" {
  play(() => {
    (cleo, bo) = close_misspelt()
    get_accepted(bo, cleo, mistake(payroll, 1_200))
    _ = hand_in(bo, mistake(payroll, 50))
    var expected = bo.send(Server.months.one(january))
    expected.lines[payroll].name = "Payroll"
    (reports, happenings) =
      (bo.send(Server.editions.list(january)), bo.send(Server.history.of_month(january)))

    rename(cleo, payroll, "Payrol", "Payroll")
    if each(false, true) {
      kill()
      start([])
    }

    expect bo.send(Server.months.one(january)) == expected
    expect bo.send(Server.register.all()).map(it => it.line_name) == ["Payroll", "Payroll"]
    [entry] = bo.send(Server.history.of_month(january))[happenings.size..] else never
    expect entry.actor == "Cleo"
      and entry.deed == :renamed_line(NameChange { line: payroll, was: "Payrol", now: "Payroll" })
    expect bo.send(Server.editions.list(january)) == reports
    expect line_names_now(bo, month: december)[payroll] == "Payrol"
  })
}

test "the next edition has the new name, and the first keeps the old one" {
  play(() => {
    (cleo, bo) = close_misspelt()
    get_accepted(bo, cleo, mistake(payroll, 1_200))
    waiting = hand_in(bo, mistake(payroll, 50))
    rename(cleo, payroll, "Payrol", "Payroll")
    cleo.send(Server.corrections.accept(waiting))
    reissue_january(cleo)
    expect amounts_in(bo, january, 2) == [100_000, 60_000, 40_000, 21_250, 5_000, 13_750, 18_750]
    expect bo.send(Server.editions.list(january)).map(it => it.figures[payroll].line_name)
      == ["Payrol", "Payroll"]
  })
}

test "a name has to differ from what the other lines are called now" {
  play(() => {
    (cleo, _) = close_misspelt()
    expect rename(cleo, payroll, "Payrol", each("revenue", " REVENUE ")) fails e
      and e.message == "Another line is already called “Revenue”."
    rename(cleo, revenue, "Revenue", "Sales")
    expect rename(cleo, cost_of_sales, "Cost of sales", "sales") fails e
      and e.message == "Another line is already called “Sales”."
    rename(cleo, payroll, "Payrol", "revenue")
    rename(cleo, ebitda, "EBITDA", "Ebitda")
    expect line_names_now(cleo) == [
      "Sales", "Cost of sales", "Gross profit", "revenue", "Depreciation", "Net income", "Ebitda",
    ]
  })
}

test "a rename is refused unless a controller replaces the name that a line has" {
  play(() => {
    (cleo, bo) = close_misspelt()
    for other in [bo, invited("Ada", :auditor)] {
      expect rename(other, payroll, "Payrol", "Payroll") fails e
        and e.message == "Only a controller can rename a line."
    }

    for line in [-1, 7] {
      expect rename(cleo, line, "Payrol", "Payroll") fails e
        and e.message == "January 2027 has no such line."
    }

    expect rename(cleo, payroll, "Payrol", "Payroll", month: february) fails e
      and e.message == "February 2027 hasn't been recorded."
    rename(cleo, payroll, "Payrol", "Payroll")
    expect rename(invited("Dev", :controller), payroll, "Payrol", "Wages") fails e
      and e.message == "This line has been renamed “Payroll” since you saw it."
    expect line_names_now(bo)[payroll] == "Payroll"
  })
}

test "a rename ends a preview even if it's undone, but saving the same name changes nothing" {
  play(() => {
    (cleo, bo) = close_misspelt()
    get_accepted(bo, cleo, mistake(revenue, 1))
    basis = cleo.send(Server.editions.preview(january)).basis
    rename(cleo, payroll, "Payrol", "Payrol")
    rename(cleo, payroll, "Payrol", "Payroll", month: december)
    expect cleo.send(Server.editions.preview(january)).basis == basis
    expect cleo.send(Server.history.of_month(january)).size == 3

    rename(cleo, payroll, "Payrol", "Payroll")
    if each(false, true) { rename(cleo, payroll, "Payroll", "Payrol") }
    expect cleo.send(Server.editions.reissue(basis, "Late")) fails e
      and e.message == "A line was renamed after you opened this preview, so nothing was published."
  })
}

test "other refusals call a line by its new name" {
  play(() => {
    (cleo, bo) = close_misspelt()
    rename(cleo, net_income, "Net income", "Profit")
    expect hand_in(bo, mistake(net_income, 5)) fails e
      and e.message.starts_with("“Profit” is a subtotal.")
    no_parts = Subtotal { line: net_income }
    expect cleo.send(Server.months.set_subtotals(january, usual_subtotals, [no_parts])) fails e
      and e.message == "“Profit” is a subtotal with no parts."
  })
}

// ## At the same time

fn status_of(client: TestClient, month: YearMonth, line: Int, was: LineName, now: LineName) -> Int {
  client.post_call(Server.months.rename_line(month, line, Edit.of(was, now))).status()
}

test "of two renames to the same name, or of the same line, exactly one goes through" {
  (line, was, now): (Int, LineName, LineName) =
    each((cost_of_sales, "Cost of sales", "sales"), (revenue, "Revenue", "Income"))
  play(() => {
    ((cleo, _), dev) = (close_misspelt(), invited("Dev", :controller))
    race_each_way(cleo, (month, delays) => {
      var expected = line_names_now(cleo, month: month)
      statuses = send_both(
        delays,
        () => status_of(cleo, month, revenue, "Revenue", "Sales"),
        () => status_of(dev, month, line, was, now),
      )
      expect statuses.sorted() == [200, 400]
      if statuses[0] == 200 { expected[revenue] = "Sales" } else { expected[line] = now }
      expect line_names_now(dev, month: month) == expected
      statuses[0] == 200
    })
  })
}

test "renames of different lines both go through, and neither undoes the other" {
  play(() => {
    ((cleo, _), dev) = (close_misspelt(), invited("Dev", :controller))
    statuses = send_both(
      [0s, 0s],
      () => status_of(cleo, january, revenue, "Revenue", "Sales"),
      () => status_of(dev, january, cost_of_sales, "Cost of sales", "Purchases"),
    )
    expect statuses == [200, 200] and line_names_now(dev)[..2] == ["Sales", "Purchases"]
  })
}

test "a reissue that races a rename never publishes a name that its preview didn't show" {
  play(() => {
    ((cleo, bo), dev) = (close_misspelt(), invited("Dev", :controller))
    race_each_way(cleo, (month, delays) => {
      get_accepted(bo, cleo, mistake(revenue, 5, month))
      basis = cleo.send(Server.editions.preview(month)).basis
      statuses = send_both(
        delays,
        () => cleo.post_call(Server.editions.reissue(basis, "Late")).status(),
        () => status_of(dev, month, revenue, "Revenue", "Sales"),
      )
      expect statuses == [200, 200] or statuses == [400, 200]
      published =
        bo.send(Server.editions.list(month)).map(it => Text(it.figures[revenue].line_name))
      expect published == List.filled(if statuses[0] == 200 { 2 } else { 1 }, "Revenue")
      expect line_names_now(bo, month: month)[revenue] == "Sales"
      statuses[0] == 200
    })
  })
}
