import server/access_test { Customer }
import server/scenarios { anonymous }
import server/two_worlds
import ./account { signed_in }
import ./main { play }
import ./people { id_of, invited }

// This finds each export by itself. Everyone works on the one register, so every route is shared,
// and what's tested is that each role is refused all that isn't listed for it below.
test "each route refuses those who may not use it" with scenarios {
  set_time_limit(5m)
  access_test.run(play, set_up_users, [:shared("/*")])
}

// This plays a scene twice, changing only a secret, and fails if any route then sends an outsider
// something different.
test "only a controller can tell what someone's email address is" with scenarios {
  set_time_limit(5m)
  two_worlds.run(play, worlds => {
    (cleo, bo) = (signed_in("Cleo"), invited("Bo"))
    _ = worlds.secretly_either(
      owner: cleo,
      outsiders: [bo, anonymous()],
      () => cleo.post_call(Server.people.invite("Ann", "ann@example.com", :auditor)),
      () => cleo.post_call(Server.people.invite("Ann", "amy@example.com", :auditor)),
    )
  })
}

const not_for_visitors = """
  /_calls/* except /_calls/account/sign_in /_calls/reset/* /_calls/session /_calls/sign_out
  """

// This is called with each of two names, on one server.
fn set_up_users(name: Str) -> Customer {
  (cleo, bookkeeper) = (signed_in("Cleo"), invited(name))
  (signed_out, leaver) = (invited("old-{name}"), invited("left-{name}", :controller))
  expect signed_out.post("/_calls/sign_out", "").status() == 204
  cleo.send(Server.people.set_disabled(id_of(cleo, "left-{name}"), true))
  Customer {
    people: [bookkeeper],
    staff: [cleo],
    staff_only: ["/_calls/people/*"],
    refused: [(signed_out, not_for_visitors), (leaver, not_for_visitors)],
  }
}
