import server/access_test { Customer }
import server/scenarios { anonymous }
import server/two_worlds
import ./corrections
import ./editions
import ./helpers/accounts { id_of, invited, signed_in }
import ./helpers/office {
  at_revision, close_january, get_accepted, hand_in, january, mistake, reissue_january, revenue,
}
import ./main { play }
import ./people

// This finds each export by itself. Everyone works on the one register, so every route is shared,
// and what's tested is that each role is refused all that isn't listed for it below.
test "each route refuses those who may not use it" with scenarios {
  set_time_limit(5m)
  access_test.run(play_after_closing, set_up_users, [:shared("/*")])
}

// This plays a scene twice, changing only a secret, and fails if any route then sends an outsider
// something different.
test "only a controller can tell what someone's email address is" with scenarios {
  set_time_limit(5m)
  two_worlds.run(play, worlds => {
    (cleo, bo) = (signed_in("Cleo"), invited("Bo"))
    _ = worlds.secretly_either(
      owner: cleo,
      outsiders: [bo, anonymous()],
      () => cleo.post_call(Server.people.invite("Ann", "ann@example.com", :auditor)),
      () => cleo.post_call(Server.people.invite("Ann", "amy@example.com", :auditor)),
    )
    basis = Basis { month: january, edition: 2, corrections: [] }
    expect bo.send(Server.editions.reissue(basis, "ann@example.com")) fails _
  })
}

const not_for_visitors = """
  /_calls/* except /_calls/account/sign_in /_calls/reset/* /_calls/session /_calls/sign_out
  """

// Each list says what a role may use, so that an export that's added later has to refuse them.
const not_for_auditors = """
  /_calls/* except /_calls/account/* /_calls/reset/* /_calls/session /_calls/sign_out
  /_calls/cases/* /_calls/history/* /_calls/register/* /_calls/editions/list /_calls/editions/one
  /_calls/months/list /_calls/months/one /_calls/months/one_line
  """

const not_for_bookkeepers = """
  {not_for_auditors} /_calls/months/to_correct
  /_calls/corrections/hand_in /_calls/corrections/revise /_calls/corrections/withdraw
  """

fn play_after_closing(scene: fn()) {
  play(() => {
    _ = close_january()
    scene()
  })
}

// This is called with each of two names, on one server.
fn set_up_users(name: Str) -> Customer {
  (cleo, bookkeeper, auditor) =
    (signed_in("Cleo"), invited(name), invited("audit-{name}", :auditor))
  (signed_out, leaver) = (invited("old-{name}"), invited("left-{name}", :controller))
  expect signed_out.post("/_calls/sign_out", "").status() == 204
  cleo.send(Server.people.set_disabled(id_of(cleo, "left-{name}"), true))

  get_accepted(bookkeeper, cleo, mistake(revenue, 5))
  reissue_january(cleo)
  returned = hand_in(bookkeeper, mistake(revenue, 6))
  cleo.send(Server.corrections.send_back(returned, "No"))
  change = Edit.of(mistake(revenue, 6), mistake(revenue, 7))
  _ = bookkeeper.send(Server.corrections.revise(at_revision(returned.value.number, 2), change))
  Customer {
    people: [copy bookkeeper, copy auditor],
    staff: [cleo],
    staff_only: ["/_calls/people/*"],
    refused: [
      (signed_out, not_for_visitors),
      (leaver, not_for_visitors),
      (auditor, not_for_auditors),
      (bookkeeper, not_for_bookkeepers),
    ],
  }
}
