// An invitation lasts only while its sender is a controller.
import tasks
import server/members
import server/password_reset
import server/saved_state
import server/scenarios { TestClient, checkpoint, kill, start, wait }
import ../share/roles { Role }
import ./account
import ./helpers/accounts { id_of, invited, joins_by, mailed_code, send_invitation, signed_in }
import ./main { play, usual_settings }
import ./people
import ./state { database, store_options }

with scenarios

// Everyone under People, as "Dana by Dev".
fn listed(controller: TestClient) -> List<Text> {
  controller.send(Server.people.list()).map(person => {
    if person.invited_by is some(sender) { "{person.name} by {sender}" } else { copy person.name }
  })
}

type Removal = disabling | demoting

fn remove(controller: TestClient, name: Str, removal: Removal) {
  id = id_of(controller, name)
  match removal {
    :disabling => controller.send(Server.people.set_disabled(id, true))
    :demoting => controller.send(Server.people.set_role(id, :auditor))
  }
}

test "disabling a controller ends their unused invitations for good, and nobody else's" {
  play(() => {
    (cleo, dev) = (signed_in("Cleo"), invited("Dev", :controller))
    unused = [send_invitation(dev, "Dana", :controller), send_invitation(dev, "Eli", :auditor)]
    expect joins_by(send_invitation(dev, "Fay", :auditor))
    for_gus = send_invitation(cleo, "Gus")

    for is_disabled in [true, false] {
      cleo.send(Server.people.set_disabled(id_of(cleo, "Dev"), is_disabled))
      for code in unused { expect not joins_by(code) }
      expect listed(cleo) == ["Cleo", "Dev by Cleo", "Fay by Dev", "Gus by Cleo"]
      expect signed_in("Fay").send(Server.account.me()).name == "Fay"
    }

    expect joins_by(for_gus)
  })
}

test "demoting a controller ends their invitation, even after a restart, and frees its address" {
  play(() => {
    (cleo, dev) = (signed_in("Cleo"), invited("Dev", :controller))
    from_dev = send_invitation(dev, "Dana", :controller)
    kill()
    start([])
    for role in [Role.auditor, :controller] {
      cleo.send(Server.people.set_role(id_of(cleo, "Dev"), role))
    }

    expect not joins_by(from_dev)
    expect joins_by(send_invitation(cleo, "Dana", :controller))
    expect listed(cleo) == ["Cleo", "Dev by Cleo", "Dana by Cleo"]
  })
}

test "an invitation belongs to the controller who last sent it" {
  play(() => {
    (cleo, dev) = (signed_in("Cleo"), invited("Dev", :controller))
    for_dana = [copy dev, copy cleo].map(sender => send_invitation(sender, "Dana", :controller))
    for_eli = [copy cleo, dev].map(sender => send_invitation(sender, "Eli"))
    remove(cleo, "Dev", :disabling)
    expect for_dana.map(joins_by) == [false, true]
    expect for_eli.map(joins_by) == [false, false]
  })
}

test "someone who uses their link just as its sender is disabled either joins or has no account" {
  play(() => {
    (cleo, dev) = (signed_in("Cleo"), invited("Dev", :controller))
    (code, id) = (send_invitation(dev, "Dana", :controller), id_of(cleo, "Dev"))
    (her_delay, cleos_delay) = each((0s, 1s), (0s, 2ms), (0s, 1ms), (0s, 0s), (1ms, 0s), (1s, 0s))
    simulate(only: [], () => {
      (has_joined, _) = tasks.all(
        () => {
          wait(her_delay)
          joins_by(code)
        },
        () => {
          wait(cleos_delay)
          cleo.send(Server.people.set_disabled(id, true))
        },
      )
      if max(her_delay, cleos_delay) == 1s { expect has_joined == (her_delay < cleos_delay) }
      dana = cleo.send(Server.people.list()).filter(it => it.name == "Dana")
      expect dana.size == if has_joined { 1 } else { 0 }
      expect dana.all(it => it.invited_by == "Dev" and not it.is_invited)
    })
  })
}

test "an invitation that's sent just as its sender is disabled or demoted doesn't stay" {
  play(() => {
    (cleo, dev, removal) = (signed_in("Cleo"), invited("Dev", :controller), each(Removal.all))
    inviting = Server.people.invite("Dana", "dana@example.com", :controller)
    delay = 1ms * each(0..4)
    simulate(only: [], () => {
      _ = tasks.all(
        () => {
          wait(delay)
          dev.post_call(inviting)
        },
        () => remove(cleo, "Dev", removal),
      )
      expect listed(cleo) == ["Cleo", "Dev by Cleo"]
    })
  })
}

// Saves what an earlier release would have: Cleo, and an invitation with no sender.
fn save_old_invitation() {
  with saved_state.Store = database.open(store_options) {
    rank = Role.controller.rank()
    members.add_admin_from_env_with(
      "ADMIN_EMAIL",
      "ADMIN_PASSWORD",
      database,
      rank,
      (draft, cleo) => {
        olga = password_reset.invite(
          edit draft.tx,
          "olga@example.com",
          members.allowed_by_app(),
          database,
        )
        draft.state.names.insert(cleo.id, "Cleo")
        draft.state.names.insert(olga.id, "Olga")
      },
    )
  }
}

fn main_after_old_invitation() -> u8 {
  save_old_invitation() catch _ { return 1 }
  main.main()
}

test "an invitation with no sender ends once any controller is disabled or demoted, and no sooner" {
  scenarios.run(main_after_old_invitation, autostart: false, settings: usual_settings(), () => {
    since = checkpoint()
    start([])
    (code, cleo) = (mailed_code("Olga", since), signed_in("Cleo"))
    _ = (invited("Dev", :controller), invited("Bo"), send_invitation(cleo, "Dana", :controller))
    removal = each(Removal.all)
    for name in ["Bo", "Dana"] { remove(cleo, name, removal) }
    cleo.send(Server.people.set_role(id_of(cleo, "Dev"), :controller))
    cleo.send(Server.people.set_disabled(id_of(cleo, "Dev"), false))
    expect listed(cleo).sorted() == ["Bo by Cleo", "Cleo", "Dana by Cleo", "Dev by Cleo", "Olga"]

    has_joined = each(false, true)
    if has_joined { expect joins_by(code) }
    remove(cleo, "Dev", removal)
    expect not joins_by(code)
    expect listed(cleo).has("Olga") == has_joined and listed(cleo).has("Dana by Cleo")
  })
}
