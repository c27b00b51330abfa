import test_tabs { css }
import server/scenarios { anonymous, checkpoint }
import ./helpers/accounts { id_of, invited, joins_by, mailed_code, send_invitation, signed_in }
import ./main { play }
import ./people
import ./reset

test "a controller invites another, demotes them, and disables them" with scenarios, test_tabs {
  play(() => {
    (tab, since) = (signed_in("Cleo").open_tab("/"), checkpoint())
    tab.click("People")
    tab.type("Their name", "Ann")
    tab.type("Their email", "ann@example.com")
    tab.click(css("input[value=controller]"))
    tab.click("Send invitation")
    anonymous().send(Server.reset.set_password(mailed_code("ann", since), "a-password"))

    ann = signed_in("Ann")
    expect ann.send(Server.people.list()).size == 2
    tab.click("Change ann@example.com")
    tab.click("Make auditor")
    expect ann.send(Server.people.list()) fails e and e.kind is :forbidden
    tab.click("Change ann@example.com")
    tab.click("Disable")
    expect ann.send(Server.people.list()) fails e and e.kind is :signed_out
  })
}

test "People says who last invited each person, also once they've joined"
    with scenarios, test_tabs {
  play(() => {
    (cleo, dev) = (signed_in("Cleo"), invited("Dev", :controller))
    expect joins_by(send_invitation(dev, "Fay", :auditor))
    for sender in [copy cleo, dev] { _ = send_invitation(sender, "Gus") }

    expect cleo.open_tab("/people").texts(css(".list small")) == [
      "Controller · cleo@example.com",
      "Controller · dev@example.com", "Invited by Cleo",
      "Auditor · fay@example.com", "Invited by Dev",
      "Bookkeeper · gus@example.com", "Invited by Dev",
    ]
  })
}

test "only a controller can invite someone or give a role" with scenarios {
  play(() => {
    (cleo, ann) = (signed_in("Cleo"), invited("Ann", each(Role.auditor, Role.bookkeeper)))
    inviting = Server.people.invite("Cy", "cy@example.com", :auditor)
    expect ann.send(inviting) fails e and e.kind is :forbidden
    promoting = Server.people.set_role(id_of(cleo, "Ann"), :controller)
    expect ann.send(promoting) fails e and e.kind is :forbidden
  })
}

test "a controller can disable another, even the first, but not themselves" with scenarios {
  play(() => {
    (ann, first) = (invited("Ann", :controller), signed_in("Cleo"))
    ann.send(Server.people.set_disabled(id_of(ann, "Cleo"), true))
    expect first.send(Server.people.list()) fails e and e.kind is :signed_out
    disabling_herself = Server.people.set_disabled(id_of(ann, "Ann"), true)
    expect ann.send(disabling_herself) fails e and e.kind is :forbidden
  })
}

// The history saves a person's id, so a new name would change whom it blames.
test "someone who has joined can't be renamed or unnamed by way of an invitation" with scenarios {
  play(() => {
    (cleo, _) = (signed_in("Cleo"), invited("Bo"))
    id = id_of(cleo, "Bo")
    if each(false, true) { cleo.send(Server.people.set_disabled(id, true)) }
    inviting = Server.people.invite("Cy", "bo@example.com", :bookkeeper)
    expect cleo.post_call(inviting).status() == 409
    expect cleo.post_call(Server.people.withdraw(id)).status() == 409
    expect id_of(cleo, "Bo") == id
  })
}
