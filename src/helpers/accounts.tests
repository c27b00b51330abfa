// Inviting people and signing them in.
import test_tabs { BrowserTab }
import server/scenarios {
  Checkpoint, TestClient, anonymous, as_user, becomes_true, checkpoint, last_as_reply,
}
import ../../share/roles { Role }
import ../account
import ../people
import ../reset

// The settings in `play` add the first controller, who is `signed_in("Cleo")`.
pub fn signed_in(name: Str) -> TestClient {
  signing_in = Server.account.sign_in("{name.lower_ascii()}@example.com", "a-password")
  as_user(name).with_login(anonymous().post_call(signing_in))
}

pub fn sign_in_by_form(tab: BrowserTab, name: Str, password: Str) {
  tab.type("Email", "{name}@example.com")
  tab.type("Password", password)
  tab.click("Sign in")
}

// Returns someone whom Cleo has invited, and who has signed in.
pub fn invited(name: Str, role: Role = :bookkeeper) -> TestClient {
  expect joins_by(send_invitation(signed_in("Cleo"), name, role))
  signed_in(name)
}

// Returns the code in the link that they're mailed.
pub fn send_invitation(sender: TestClient, name: Str, role: Role = :bookkeeper) -> Text {
  since = checkpoint()
  sender.send(Server.people.invite(name, address_of(name), role))
  mailed_code(name, since)
}

// Returns false if the link is refused as one that doesn't work.
pub fn joins_by(code: Str) -> Bool {
  anonymous().send(Server.reset.set_password(code, "a-password")) catch e {
    expect e.code == "bad-link"
    return false
  }

  true
}

// Returns the code in the newest mail to them, which starts with a link that ends in it.
pub fn mailed_code(name: Str, since: Checkpoint) -> Text {
  to_them: Text = "MAIL {name.lower_ascii()}@example.com"
  expect becomes_true(20s, () => not since.outgoing_calls(to_them).is_empty())
  line = copy last_as_reply(since.outgoing_calls(to_them)).body.lines()[0]
  Text(line.cut('#').1 else line)
}

pub fn address_of(name: Str) -> Text { "{name.lower_ascii()}@example.com" }

pub fn id_of(controller: TestClient, name: Str) -> Text {
  everyone = controller.send(Server.people.list())
  copy (everyone.first_where(it => it.name == name) else panic("not listed")).id
}
