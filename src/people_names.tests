// The history shows people by their names, so a name has to stand for one account.
import test_tabs { css }
import server/scenarios { TestClient, checkpoint, consistently, start }
import ./helpers/accounts {
  address_of, id_of, invited, joins_by, mailed_code, send_invitation, signed_in,
}
import ./helpers/office { close_january, get_accepted, january, mistake, revenue }
import ./helpers/statement { close_with_grants, payroll, rename }
import ./history
import ./main { play }
import ./people
import ./register

const taken = "Someone already has that name. Add a surname or an initial."

// Returns false if the invitation is refused for its name, and then nothing may be mailed.
fn can_invite(controller: TestClient, name: Str, mailbox: Str) -> Bool {
  since = checkpoint()
  controller.send(Server.people.invite(name, address_of(mailbox), :bookkeeper)) catch e {
    expect e.message == taken
    expect consistently(20s, () => since.outgoing_calls("MAIL").is_empty())
    return false
  }

  _ = mailed_code(mailbox, since)
  true
}

fn all_names(controller: TestClient) -> List<Text> {
  controller.send(Server.people.list()).map(it => it.name)
}

test "an invitation can't take the name of someone joined, disabled or invited" with scenarios {
  play(() => {
    (cleo, _, _) = (signed_in("Cleo"), invited("Bo"), invited("Bea"))
    for is_disabled in [false, true] {
      cleo.send(Server.people.set_disabled(id_of(cleo, "Bo"), is_disabled))
      expect not can_invite(cleo, "Bo", "new") and not can_invite(cleo, " bO ", "new")
    }

    expect can_invite(cleo, "Bo Lind", "new")
    expect not can_invite(cleo, "bo  lind", "other")
    expect can_invite(cleo, "Bo Lind", "new")
    expect not can_invite(cleo, "Bea", "new")
    expect all_names(cleo) == ["Cleo", "Bo", "Bea", "Bo Lind"]

    cleo.send(Server.people.withdraw(id_of(cleo, "Bo Lind")))
    expect can_invite(cleo, "Bo Lind", "other")
  })
}

test "a byte order mark counts as a space in a person's name, but not in a line's" with scenarios {
  play(() => {
    (cleo, _) = close_with_grants()
    expect can_invite(cleo, "Ann Lind", "ann") and not can_invite(cleo, "Ann\u{feff}Lind", "other")
    rename(cleo, payroll, "Payroll", "Net\u{feff}income")
  })
}

test "inviting someone again may change their name, which frees the old one" with scenarios {
  play(() => {
    cleo = signed_in("Cleo")
    expect can_invite(cleo, "Ann", "ann") and can_invite(cleo, "Ann Berg", "ann")
    expect can_invite(cleo, "Ann", "other")
    expect all_names(cleo) == ["Cleo", "Ann Berg", "Ann"]
  })
}

test "the settings add a controller under any name, and whoever had it keeps it" with scenarios {
  play(() => {
    _ = send_invitation(signed_in("Cleo"), "Bo")
    start(["ADMIN_NAME=Bo", "ADMIN_EMAIL=rescue@example.com"])
    rescuer = signed_in("rescue")
    expect not can_invite(rescuer, "Bo", "third")
    expect joins_by(send_invitation(rescuer, "Bo"))
    expect all_names(rescuer) == ["Cleo", "Bo", "Bo"]
  })
}

test "the form says that a name is taken, and keeps what was typed" with scenarios, test_tabs {
  play(() => {
    tab = signed_in("Cleo").open_tab("/people")
    tab.type("Their name", "cleo")
    tab.type("Their email", "new@example.com")
    tab.click(css("input[value=bookkeeper]"))
    tab.click("Send invitation")
    expect tab.is_visible(taken) and tab.value("Their name") == "cleo"
    tab.type("Their name", "Cleo B.")
    tab.click("Send invitation")
    expect tab.is_visible("Bookkeeper · new@example.com") and not tab.is_visible(taken)
  })
}

test "someone keeps their name through a new role, being disabled and being enabled"
    with scenarios {
  play(() => {
    (cleo, bo) = (close_january(), invited("Bo"))
    get_accepted(bo, cleo, mistake(revenue, 5))
    id = id_of(cleo, "Bo")
    for call in [
      Server.people.set_role(id, :auditor),
      Server.people.set_disabled(id, true),
      Server.people.set_disabled(id, false),
    ] {
      cleo.send(call)
      expect all_names(cleo) == ["Cleo", "Bo"]
      expect cleo.send(Server.register.all()).map(it => it.author) == ["Bo"]
      expect cleo.send(Server.history.of_month(january)).map(it => it.actor)
        == ["Cleo", "Bo", "Cleo"]
    }
  })
}
