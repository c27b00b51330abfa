// Nobody can swamp the controllers' desk.
import calls { Edit }
import tasks
import test_tabs
import server/scenarios { TestClient }
import ./cases
import ./corrections
import ./helpers/accounts { invited }
import ./helpers/forms { amount_field }
import ./helpers/office {
  at_revision, close_january, february, hand_in, january, mistake, revenue, usual_closing,
}
import ./history
import ./main { play }
import ./months

const too_many =
  "You can have up to 500 corrections waiting. A controller has to review some first."

// Bo hands in 300 for January and then 200 for February. Returns Cleo and Bo.
fn fill_desk() -> (TestClient, TestClient) {
  (cleo, bo) = (close_january(), invited("Bo"))
  _ = cleo.send(Server.months.record(usual_closing(february)))
  for i in 0..500 {
    _ = hand_in(bo, mistake(revenue, 5, if i < 300 { january } else { february }))
  }

  (cleo, bo)
}

test "each person may have 500 corrections waiting, across all months" with scenarios {
  set_time_limit(5m)
  play(() => {
    (cleo, bo) = fill_desk()
    expect hand_in(bo, mistake(revenue, 5)) fails e and e.message == too_many
    expect hand_in(invited("Bea"), mistake(revenue, 5)).value.number == 501
    moving = Edit.of(mistake(revenue, 5), mistake(revenue, 5, february))
    expect bo.send(Server.corrections.revise(at_revision(1, 1), moving)).month == february

    cleo.send(Server.corrections.accept(at_revision(2, 1)))
    bo.send(Server.corrections.withdraw(at_revision(3, 1)))
    for number in [502, 503] {
      expect hand_in(bo, mistake(revenue, 5)).value.number == number
    }

    expect hand_in(bo, mistake(revenue, 5)) fails e and e.message == too_many
  })
}

test "a returned correction stays as it is until its author has room for it" with scenarios {
  set_time_limit(5m)
  play(() => {
    (cleo, bo) = fill_desk()
    cleo.send(Server.corrections.send_back(at_revision(1, 1), "Which invoice?"))
    expect hand_in(bo, mistake(revenue, 5)).value.number == 501
    change = Edit.of(mistake(revenue, 5), mistake(revenue, each(5, 6)))
    revising = Server.corrections.revise(at_revision(1, 2), change)
    expect bo.send(revising) fails e and e.message == too_many
    shown = bo.send(Server.cases.one(1)).entry
    expect shown.stage is :returned and shown.return_note == "Which invoice?"
    expect bo.send(Server.history.of_correction(1)).map(it => it.actor) == ["Bo", "Cleo"]

    cleo.send(Server.corrections.accept(at_revision(2, 1)))
    _ = bo.send(revising)
    expect bo.send(Server.cases.one(1)).entry.stage is :waiting
  })
}

test "of several corrections that are sent together, only one gets the last place" with scenarios {
  set_time_limit(5m)
  play(() => {
    (cleo, bo) = fill_desk()
    cleo.send(Server.corrections.send_back(at_revision(1, 1), "Which invoice?"))
    (change, revising_at) = (Edit.of(mistake(revenue, 5), mistake(revenue, 6)), each(0, 2))
    replies = tasks.map_index(3, i => {
      if i == revising_at {
        return bo.post_call(Server.corrections.revise(at_revision(1, 2), change))
      }

      bo.post_call(Server.corrections.hand_in(mistake(revenue, 5)))
    })

    expect replies.map(it => it.status()).sorted() == [200, 400, 400]
    expect cleo.send(Server.cases.count_needing_me()) == 500
  })
}

test "a form that's refused for the limit says so, and keeps what was typed"
    with scenarios, test_tabs {
  set_time_limit(5m)
  play(() => {
    (cleo, bo) = fill_desk()
    cleo.send(Server.corrections.send_back(at_revision(1, 1), "Which invoice?"))
    _ = hand_in(bo, mistake(revenue, 5))
    (address, button, number) =
      each(("/hand-in", "Hand it in", 502), ("/corrections/1/revise", "Hand it in again", 1))
    tab = bo.open_tab(address)
    tab.type("Line", "Payroll")
    tab.type(amount_field, "-75.25")
    tab.type("What went wrong", "Paid twice")
    tab.click(button)
    expect tab.is_visible(too_many)
    expect ["Line", amount_field, "What went wrong"].map(it => tab.value(it))
      == ["1", "-75.25", "Paid twice"]

    cleo.send(Server.corrections.accept(at_revision(2, 1)))
    tab.click(button)
    expect tab.address() == "/corrections/{number}" and tab.is_visible("-75.25")
  })
}
