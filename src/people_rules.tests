// Like state.tests, these break rules on purpose. They're the rules that look at accounts, which
// can only be made while a store is open.
import error
import server/members
import server/saved_state { Tx }
import server/scenarios
import ../share/roles { Role }
import ./state { State, database, store_options }

with scenarios

// Cleo invited Dev, who invited Bo and Dana. Only Dana hasn't joined.
data Ids { cleo: Text, dev: Text, bo: Text, dana: Text }

fn add_person(
  edit db: State,
  edit tx: Tx,
  name: Str,
  role: Role,
  password: members.PasswordHash,
) -> Text {
  member = members.add_account(edit tx, "person{db.names.size()}@example.com", password, database)
  members.set_role(edit tx, member.id, role.rank(), members.allowed_by_app(), database)
  db.names.put(member.id, name)
  copy member.id
}

// Returns the name of the first rule that this edit breaks, if any.
fn broken_by_cleo(make_edit: fn(edit State, edit Tx, Ids) fails error.Error) -> Text? {
  with saved_state.Store = database.open(store_options) {
    var before = copy database.state().value
    var tx = saved_state.fake_tx("", Moment.epoch(), Role.controller.rank())
    password = members.hash_password("a-password", database)
    ids = Ids {
      cleo: add_person(edit before, edit tx, "Cleo", :controller, password),
      dev: add_person(edit before, edit tx, "Dev", :controller, password),
      bo: add_person(edit before, edit tx, "Bo", :bookkeeper, password),
      dana: add_person(edit before, edit tx, "Dana", :controller, members.no_password()),
    }

    before.senders.put(ids.dev, ids.cleo)
    for id in [copy ids.bo, copy ids.dana] { before.senders.put(id, ids.dev) }
    saved_state.act_as(edit tx, ids.cleo)
    var after = copy before
    make_edit(edit after, edit tx, ids)
    saved_state.run_rules(before, after, edit tx)
    tx.broken_rule.map(rule => "{rule.text()}")
  }
}

test "an account's sender is whoever last invited it" {
  rule = "an account's sender is whoever last invited it"
  expect broken_by_cleo((db, _, ids) => db.senders.put(ids.dana, ids.cleo)) is none
  expect broken_by_cleo((db, _, ids) => db.senders.put(ids.dana, ids.bo)) == rule
  expect broken_by_cleo((db, _, ids) => db.senders.remove(ids.dana)) == rule
  expect broken_by_cleo((db, _, ids) => db.senders.put(ids.bo, ids.cleo)) == rule
  expect broken_by_cleo((db, _, ids) => db.senders.remove(ids.bo)) == rule
}

test "an unused invitation's sender is still a controller" {
  (is_demoted, is_withdrawn) = (each(true, false), each(true, false))
  broken = broken_by_cleo((db, tx, ids) => {
    if is_demoted {
      members.set_role(edit tx, ids.dev, Role.bookkeeper.rank(), members.allowed_by_app(), database)
    } else {
      members.disable(edit tx, ids.dev, members.allowed_by_app(), database)
    }

    if is_withdrawn {
      members.withdraw_invitation(edit tx, ids.dana, members.allowed_by_app(), database)
      db.names.remove(ids.dana)
      db.senders.remove(ids.dana)
    }
  })

  rule = "an unused invitation's sender is still a controller"
  expect broken == if is_withdrawn { none } else { some(rule) }
}

test "no invitation gives two accounts the same name" {
  rule = "no invitation gives two accounts the same name"
  expect broken_by_cleo((db, _, ids) => db.names.put(ids.dana, "DANA")) is none
  expect broken_by_cleo((db, _, ids) => db.names.put(ids.dana, " bO ")) == rule
  for (name, broken) in [("Eli", none), ("Dana", some(rule))] {
    expect broken == broken_by_cleo((db, tx, _) => {
      _ = add_person(edit db, edit tx, name, :auditor, members.no_password())
    })
  }
}

test "nobody's name changes or goes once they've joined" {
  (rule, is_disabled) = ("nobody's name changes or goes once they've joined", each(false, true))
  name: Text? = each(some("Cy"), some("BO"), none)
  broken = broken_by_cleo((db, tx, ids) => {
    if is_disabled {
      members.disable(edit tx, ids.bo, members.allowed_by_app(), database)
    }

    if name is some(new) { db.names.put(ids.bo, new) } else { db.names.remove(ids.bo) }
  })

  expect broken == rule
  expect broken_by_cleo((db, _, ids) => db.names.put(ids.cleo, "Cy")) == rule
  expect broken_by_cleo((db, _, ids) => db.names.put(ids.dana, "Cy")) is none
}
