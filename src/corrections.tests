import tasks
import server/scenarios
import ./helpers/accounts { id_of, invited }
import ./helpers/office { at_revision, close_january, february, hand_in, mistake, revenue }
import ./main { play }
import ./people

with scenarios

fn to_8000() -> Edit<Finding> { Edit.of(mistake(revenue, 80), mistake(revenue, 8_000)) }

test "a correction has to name a line of a recorded month" {
  play(() => {
    (_, bo) = (close_january(), invited("Bo"))
    expect hand_in(bo, mistake(revenue, 5, february)) fails e
      and e.message == "February 2027 hasn't been recorded."
    seen = hand_in(bo, mistake(revenue, 5))
    for line in [-1, 2] {
      expect hand_in(bo, mistake(line, 5)) fails e and e.message == "January 2027 has no such line."
      change = Edit.of(mistake(revenue, 5), mistake(line, 5))
      expect bo.send(Server.corrections.revise(seen, change)) fails e and e.kind is :not_found
    }
  })
}

test "a controller who saw 80 doesn't accept 8,000" {
  play(() => {
    (cleo, bo) = (close_january(), invited("Bo"))
    seen = hand_in(bo, mistake(revenue, 80))
    _ = bo.send(Server.corrections.revise(seen, to_8000()))
    expect cleo.send(Server.corrections.accept(seen)) fails e
      and e.message.contains("has changed since you saw it")
    cleo.send(Server.corrections.accept(at_revision(1, 2)))
  })
}

test "a returned correction can't be accepted until it's handed in again" {
  play(() => {
    (cleo, bo) = (close_january(), invited("Bo"))
    cleo.send(Server.corrections.send_back(hand_in(bo, mistake(revenue, 80)), "Which invoice?"))
    expect cleo.send(Server.corrections.accept(at_revision(1, 2))) fails e
      and e.message == "This correction has been returned to its author."
    _ = bo.send(Server.corrections.revise(at_revision(1, 2), to_8000()))
    cleo.send(Server.corrections.accept(at_revision(1, 3)))
  })
}

test "accepting and withdrawing are final" {
  play(() => {
    (cleo, bo, is_accepted) = (close_january(), invited("Bo"), each(true, false))
    first = hand_in(bo, mistake(revenue, 80))
    if is_accepted {
      cleo.send(Server.corrections.accept(first))
    } else {
      bo.send(Server.corrections.withdraw(first))
    }

    (seen, why) = (at_revision(1, 2), if is_accepted { "been accepted" } else { "been withdrawn" })
    expect bo.send(Server.corrections.revise(seen, to_8000())) fails e and e.message.contains(why)
    expect bo.send(Server.corrections.withdraw(seen)) fails e and e.message.contains(why)
    expect cleo.send(Server.corrections.accept(seen)) fails e and e.message.contains(why)
    expect cleo.send(Server.corrections.send_back(seen, "No")) fails e and e.message.contains(why)
  })
}

test "only a bookkeeper hands in, and only the author revises or withdraws" {
  play(() => {
    (cleo, bo, auditor) = (close_january(), invited("Bo"), invited("Ada", :auditor))
    seen = hand_in(bo, mistake(revenue, 80))
    for other in [copy cleo, copy auditor] {
      expect hand_in(other, mistake(revenue, 5)) fails e and e.kind is :forbidden
    }

    for other in [cleo, auditor, invited("Cy")] {
      expect other.send(Server.corrections.revise(seen, to_8000())) fails e and e.kind is :forbidden
      expect other.send(Server.corrections.withdraw(seen)) fails e and e.kind is :forbidden
    }
  })
}

test "only a controller decides, and never on their own correction" {
  play(() => {
    (cleo, bo) = (close_january(), invited("Bo"))
    seen = hand_in(bo, mistake(revenue, 80))
    cleo.send(Server.people.set_role(id_of(cleo, "Bo"), :controller))
    for other in [bo, invited("Cy"), invited("Ada", :auditor)] {
      expect other.send(Server.corrections.accept(seen)) fails e and e.kind is :forbidden
      expect other.send(Server.corrections.send_back(seen, "No")) fails e and e.kind is :forbidden
    }
  })
}

test "of three people who act on a correction at once, only one succeeds" {
  play(() => {
    (cleo, dev, bo) = (close_january(), invited("Dev", :controller), invited("Bo"))
    seen = hand_in(bo, mistake(revenue, 80))
    simulate(only: [], () => {
      replies = tasks.map_index(3, i => match i {
        0 => cleo.post_call(Server.corrections.accept(seen))
        1 => dev.post_call(Server.corrections.send_back(seen, "No"))
        else => bo.post_call(Server.corrections.withdraw(seen))
      })

      expect replies.count(reply => reply.status() == 200) == 1
    })
  })
}

test "an author who has become an auditor can't change their correction" {
  play(() => {
    (cleo, bo) = (close_january(), invited("Bo"))
    seen = hand_in(bo, mistake(revenue, 80))
    cleo.send(Server.people.set_role(id_of(cleo, "Bo"), :auditor))
    expect bo.send(Server.corrections.revise(seen, to_8000())) fails e and e.kind is :forbidden
    expect bo.send(Server.corrections.withdraw(seen)) fails e and e.kind is :forbidden
  })
}
