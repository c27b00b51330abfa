import calls { Edit }
import tasks
import server/scenarios { TestClient, kill, start }
import ../share/money { Money }
import ./corrections
import ./helpers/accounts { invited }
import ./helpers/office {
  close_january, february, get_accepted, hand_in, january, mistake, reissue_january, revenue,
  short_payroll, usual_closing,
}
import ./main { play }
import ./months

with scenarios

// Returns a line's amount in each of January's editions.
fn published(client: TestClient, line: Int) -> List<Money> {
  client.send(Server.editions.list(january)).map(it => it.figures[line].amount)
}

fn open_preview(controller: TestClient) -> Basis {
  controller.send(Server.editions.preview(january)).basis
}

test "each reissue adds an edition beside the old ones, and counts a correction once" {
  play(() => {
    (cleo, bo) = (close_january(), invited("Bo"))
    first = cleo.send(Server.editions.list(january))
    get_accepted(bo, cleo, mistake(revenue, -1_200))
    get_accepted(bo, cleo, mistake(short_payroll, 30))
    still_waiting = hand_in(bo, mistake(revenue, 0.5))
    reissue_january(cleo)
    expect cleo.send(Server.months.one(january)).level() is :clean

    kill()
    start([])
    cleo.send(Server.corrections.accept(still_waiting))
    reissue_january(cleo)
    expect published(bo, revenue) == [50_000, 48_800, 48_800.5]
    expect published(bo, short_payroll) == [20_000, 20_030, 20_030]
    expect cleo.send(Server.editions.list(january))[0] == first[0]
  })
}

test "a reissue is refused after later acceptances, even if they cancel out" {
  play(() => {
    (cleo, bo) = (close_january(), invited("Bo"))
    get_accepted(bo, cleo, mistake(revenue, 1_200))
    seen = open_preview(cleo)
    get_accepted(bo, cleo, mistake(short_payroll, 40))
    get_accepted(bo, cleo, mistake(short_payroll, -40))
    expect cleo.send(Server.editions.reissue(seen, "Late")) fails e
      and e.message.starts_with("Another correction was accepted after you opened this preview")
    expect published(bo, revenue) == [50_000]
  })
}

test "a preview outlasts a hand-in, a return, a new tolerance and another month's acceptance" {
  play(() => {
    (cleo, bo) = (close_january(), invited("Bo"))
    get_accepted(bo, cleo, mistake(revenue, 1_200))
    seen = open_preview(cleo)
    _ = hand_in(bo, mistake(revenue, 1))
    cleo.send(Server.corrections.send_back(hand_in(bo, mistake(revenue, 2)), "No"))
    _ = cleo.send(Server.months.set_tolerance(january, revenue, Edit.of(1_000, 5_000)))
    _ = cleo.send(Server.months.record(usual_closing(february)))
    get_accepted(bo, cleo, mistake(revenue, 4, february))
    cleo.send(Server.editions.reissue(seen, "Late"))
    expect published(bo, revenue) == [50_000, 51_200]
  })
}

test "a reissue takes a controller, something to publish, and a preview of the next edition" {
  play(() => {
    (cleo, bo) = (close_january(), invited("Bo"))
    expect reissue_january(cleo) fails e and e.message.contains("no accepted corrections")
    get_accepted(bo, cleo, mistake(revenue, 1_200))
    reissuing = Server.editions.reissue(open_preview(cleo), "Late")
    for other in [bo, invited("Ada", :auditor)] {
      expect other.send(reissuing) fails e and e.message == "Only a controller can reissue a month."
    }

    invited("Dev", :controller).send(reissuing)
    expect cleo.send(reissuing) fails e and e.message.contains("was reissued after you opened")
  })
}

test "two reissues and an acceptance race, and no correction is lost or published unseen" {
  play(() => {
    (cleo, dev, bo) = (close_january(), invited("Dev", :controller), invited("Bo"))
    get_accepted(bo, cleo, mistake(revenue, 1_200))
    accepting = Server.corrections.accept(hand_in(bo, mistake(revenue, 7)))
    reissuing = Server.editions.reissue(open_preview(cleo), "Late")
    simulate(only: [], () => {
      replies = tasks.map_index(3, i => match i {
        0 => cleo.post_call(reissuing)
        1 => dev.post_call(reissuing)
        else => dev.post_call(accepting)
      })

      reissues = replies[..2].count(reply => reply.status() == 200)
      expect reissues <= 1
      expected: List<Money> = if reissues == 1 { [50_000, 51_200] } else { [50_000] }
      expect published(bo, revenue) == expected
      expect bo.send(Server.months.one(january)).lines[revenue].corrected() == 51_207
    })
  })
}

test "a reissue is saved once, even if the server crashes or its disk fails" {
  play(() => {
    (cleo, bo) = (close_january(), invited("Bo"))
    get_accepted(bo, cleo, mistake(revenue, 1_200))
    reissuing = Server.editions.reissue(open_preview(cleo), "Late")
    same_call = cleo.with_header("idempotency-key", "reissue")
    _ = simulate(() => same_call.post_call(reissuing))
    same_call.send(reissuing)
    expect published(bo, revenue) == [50_000, 51_200]
  })
}
