// What controllers do to other people's accounts. They can demote or disable each other, but nobody
// can change their own, so a controller is always left.
//
// Nothing here sets a password or an address, since whoever can do that can sign in as anyone, and
// read what's private to them. People choose their own passwords, by a link that's mailed to them.
import calls
import settings
import server/backend { After, Staff, Tx }
import server/config
import server/members
import server/password_reset
import ../share/roles { Role }
import ../share/words { UserName }
import ./account_mail
import ./state { database, has_joined, State }

// If the role went to whoever came first, a stranger could take over a new server. If no controller
// can sign in, a new ADMIN_EMAIL adds another, who can then disable the old ones.
pub fn add_first_controller() {
  name = UserName.of("{settings.text("ADMIN_NAME") else "Controller"}")
    else fail config.invalid("ADMIN_NAME", "set it to a name of up to 100 characters")

  members.add_admin_from_env_with(
    "ADMIN_EMAIL",
    "ADMIN_PASSWORD",
    database,
    Role.controller.rank(),
    (draft, controller) => { draft.state.names.insert(controller.id, name) },
  )
}

pub data Person {
  key id: Text,
  name: Text,
  email: Text,
  role: Role,
  invited_by: Text?,
  is_invited: Bool,
  is_disabled: Bool,
  is_me: Bool,
}

export query list(staff: Staff) -> List<Person> {
  // The accounts are read first, so that someone who is invited meanwhile isn't listed unnamed.
  accounts = database.members().list().items
  db = database.state()
  accounts.map(member => Person {
    id: member.id,
    name: db.person_name(member.id),
    email: member.name,
    role: roles.with_rank(member.role),
    invited_by: db.senders.get(member.id).map(sender_id => db.person_name(sender_id)),
    is_invited: member.invited,
    is_disabled: member.disabled,
    is_me: member.id == staff.id,
  })
}

// Adds a member, and mails them a link. Until they've used it, inviting them again sends a new one.
// Checking the mail settings needs a port, which a transaction can't use. So this returns `After`,
// and Invitation's `save` is the transaction.
export mutation invite(_: Staff, name: UserName, email: Text, role: Role) -> After<Invitation, ()> {
  account_mail.check_can_send()
  After(Invitation { name, email, role })
}

data Invitation { name: UserName, email: Text, role: Role }

Invitation is backend.Change {
  fn save(self, staff: Staff, edit db: State, edit tx: Tx) {
    member = password_reset.invite(edit tx, @email, members.as_staff(staff), database)
    if not db.is_person_key_free_for(member.id, @name) {
      fail calls.invalid(
        "Someone already has that name. Add a surname or an initial.",
        field: "name",
      )
    }

    members.set_role(edit tx, member.id, @role.rank(), members.as_staff(staff), database)
    if has_joined(tx, member.id) { panic("only someone who hasn't joined can be invited") }
    db.names.put(member.id, @name)
    db.senders.put(member.id, tx.user_id)
  }
}

export mutation withdraw(staff: Staff, edit db: State, edit tx: Tx, id: Text) {
  end_invitations(staff, edit db, edit tx, [id])
}

export mutation set_role(staff: Staff, edit db: State, edit tx: Tx, id: Text, role: Role) {
  was_controller = is_joined_controller(tx, id)
  members.set_role(edit tx, id, role.rank(), members.as_staff(staff), database)
  if was_controller and role is not :controller {
    end_invitations_from(staff, edit db, edit tx, id)
  }
}

// For someone who has left. They're signed out and can't sign in, and their rows stay.
export mutation set_disabled(
  staff: Staff,
  edit db: State,
  edit tx: Tx,
  id: Text,
  is_disabled: Bool,
) {
  if is_disabled {
    members.disable(edit tx, id, members.as_staff(staff), database)
    if is_joined_controller(tx, id) { end_invitations_from(staff, edit db, edit tx, id) }
  } else {
    members.enable(edit tx, id, members.as_staff(staff), database)
  }
}

fn is_joined_controller(tx: Tx, id: Str) -> Bool {
  has_joined(tx, id) and tx.members.get(id)?.role == Role.controller.rank()
}

// An invitation with no sender ends too, since it may be theirs.
fn end_invitations_from(staff: Staff, edit db: State, edit tx: Tx, sender_id: Str) {
  unused = tx.members.list().items.filter(it => it.invited).map(it => it.id)
  theirs = unused.filter(id => not db.senders.has(id) or db.senders.get(id) == sender_id)
  end_invitations(staff, edit db, edit tx, theirs)
}

// Removes people who haven't accepted, which ends their links and frees their names and addresses.
fn end_invitations(staff: Staff, edit db: State, edit tx: Tx, ids: [Text]) {
  for id in ids {
    members.withdraw_invitation(edit tx, id, members.as_staff(staff), database)
  }

  for id in ids {
    if has_joined(tx, id) { panic("only an unused invitation can be withdrawn") }
    db.names.remove(id)
    db.senders.remove(id)
  }
}
