// Subtotals follow their parts, from the first edition to the next.
import calls { Edit }
import server/scenarios { kill, start }
import ../share/closing { Closing, ClosingLine }
import ../share/money { Amount }
import ../share/subtotals { Subtotal }
import ./corrections
import ./editions
import ./helpers/office {
  february, get_accepted, hand_in, january, mistake, reissue_january, revenue,
}
import ./helpers/statement {
  amounts_in, close_statements, cost_of_sales, december, depreciation, drift_to_the_edge, ebitda,
  gross_profit, net_income, payroll, statement_for, subtotal_drifts, usual_subtotals,
}
import ./main { play }
import ./months

with scenarios

test "a subtotal drifts by its parts' corrections, and flags its month a cent beyond its tolerance" {
  play(() => {
    (cleo, bo) = close_statements()
    drift_to_the_edge(cleo, bo)
    expect subtotal_drifts(bo, january) == ["-1500.00 near", "-2000.00 near", "-2000.00 within"]
    expect bo.send(Server.months.list())[0].level is :near

    get_accepted(bo, cleo, mistake(depreciation, 0.01))
    summary = bo.send(Server.months.list())[0]
    expect summary.flagged.map(it => "{it.name} {it.drift}") == ["Net income -2000.01"]
    expect summary.level is :flagged and summary.accepted_count == 4
  })
}

test "a reissue moves subtotals with their parts, and that outlasts a restart" {
  play(() => {
    (cleo, bo) = close_statements()
    first = bo.send(Server.editions.list(january))[0]
    drift_to_the_edge(cleo, bo)
    get_accepted(bo, cleo, mistake(depreciation, 0.01))
    preview = cleo.send(Server.editions.preview(january))
    previewed = preview.standing.lines.map(it => it.corrected())
    expect previewed == [99_100, 60_600, 38_500, 20_500, 5_000.01, 12_999.99, 18_000]
    expect preview.corrections.size == 4
    reissue_january(cleo)

    if each(false, true) {
      kill()
      start([])
    }

    reports = bo.send(Server.editions.list(january))
    expect amounts_in(bo, january, 2) == previewed and reports[1].subtotals == usual_subtotals
    expect reports[0] == first
    expect bo.send(Server.months.one(january)).lines.all(it => it.level() is :clean)
  })
}

test "corrections that cancel leave a subtotal within tolerance, and one that's added back doesn't reach it" {
  play(() => {
    (cleo, bo) = close_statements()
    get_accepted(bo, cleo, mistake(depreciation, 5))
    expect subtotal_drifts(bo, january) == ["0.00 clean", "-5.00 within", "0.00 clean"]
    reissue_january(cleo)

    get_accepted(bo, cleo, mistake(cost_of_sales, -1_200))
    get_accepted(bo, cleo, mistake(payroll, 1_200))
    expect subtotal_drifts(bo, january) == ["1200.00 near", "0.00 within", "0.00 within"]
    expect bo.send(Server.months.list())[0].flagged.map(it => it.position)
      == [cost_of_sales, payroll]
  })
}

test "what's waiting reaches a subtotal too, and the month counts it once" {
  play(() => {
    (_, bo) = close_statements()
    for line in [cost_of_sales, depreciation] { _ = hand_in(bo, mistake(line, 10)) }
    whole = bo.send(Server.months.one(january))
    expect [gross_profit, net_income, ebitda].map(
      line => "{whole.lines[line].waiting_count} {whole.lines[line].waiting_total}"
    ) == ["1 -10.00", "2 -20.00", "1 -10.00"]
    expect whole.waiting_count == 2
  })
}

test "nobody hands in or revises a correction onto a subtotal" {
  play(() => {
    (_, bo) = close_statements()
    refusal =
      "“Net income” is a subtotal. Correct the line that the mistake is in, and it will follow."
    onto = mistake(net_income, 5)
    expect hand_in(bo, onto) fails e and e.message == refusal
    for found in [mistake(payroll, 5), mistake(net_income, 5, december)] {
      revising = Server.corrections.revise(hand_in(bo, found), Edit.of(found, onto))
      expect bo.send(revising) fails e and e.message == refusal
    }
  })
}

test "a month is only recorded if its subtotals add up, and count each line once" {
  play(() => {
    (cleo, _) = close_statements()
    var off = statement_for(february)
    (off.lines[net_income].total, off.lines[ebitda].total) = (15_000.01, 20_000.01)
    circle = Subtotal { line: revenue, added: [gross_profit, cost_of_sales] }
    for (entered, refusal) in [
      (off, "“Net income” is 0.01 more than its parts add up to."),
      (
        statement_for(february, subtotals: usual_subtotals + [circle]),
        "“Revenue” would include itself, through “Gross profit”.",
      ),
      (with_eighth_line(140_000, [revenue, gross_profit]), "“Eighth” would count “Revenue” twice."),
      (with_eighth_line(0, []), "“Eighth” is a subtotal with no parts."),
    ] {
      expect cleo.send(Server.months.record(entered)) fails e and e.message == refusal
    }

    expect cleo.send(Server.months.list()).size == 2
  })
}

fn with_eighth_line(total: Amount, added: [Int]) -> Closing {
  var entered = statement_for(february)
  entered.lines.push(ClosingLine { id: 7, name: "Eighth", total, tolerance: 0 })
  entered.subtotals.push(Subtotal { line: 7, added })
  entered
}
