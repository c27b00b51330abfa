// Plays generated comings and goings against the server, and against a plain list of people.
import server/scenarios { checkpoint }
import ../share/roles { Role }
import ./helpers/accounts { address_of, joins_by, mailed_code, signed_in }
import ./main { play }
import ./people

// Each stands for an address.
type Who = cleo | dev | dana | eli

// Two names are the same if they have the same `plain`.
table Name            | typed: Str        | plain: Str {
  cleo                | " cLEO "          | "cleo"
  dev                 | "Dev"             | "dev"
  asa                 | "Åsa Lind"        | "åsa lind"
  asa_in_other_case   | "åSA LIND"        | "åsa lind"
  asa_with_spaces     | " Åsa   Lind "    | "åsa lind"
  asa_with_odd_spaces | "Åsa\u{a0}\tLind" | "åsa lind"
  asa_in_one_word     | "ÅsaLind"         | "åsalind"
  asa_with_no_ring    | "Asa Lind"        | "asa lind"
}

type Move = invite(Name, Role) | join | withdraw | set_role(Role) | set_disabled(Bool)

// `actor` chooses among the controllers who can sign in.
data Turn { actor: u8, move: Move, who: Who }

type Turns = List<Turn> where it.size <= 30

data Account {
  who: Who,
  name: Text,
  plain_name: Text,
  role: Role,
  sender: Who? = none,
  has_joined: Bool = false,
  is_disabled: Bool = false,
  code: Text = "",
}

data Roster {
  accounts: List<Account> = [
    Account { who: :cleo, name: "Cleo", plain_name: "cleo", role: :controller, has_joined: true },
  ],
  mailed: List<(Who, Text)> = [],
}

fn Roster.account(self, who: Who) -> Account? { @accounts.first_where(it => it.who == who) }

fn Roster.take_turn(edit self, turn: Turn) {
  controllers =
    @accounts.filter(it => it.role is :controller and it.has_joined and not it.is_disabled)
  actor = controllers[Int(turn.actor) % controllers.size].who
  match turn.move {
    :invite(name, role) => @invite(actor, turn.who, name, role)
    :join => @try_links(turn.who)
    :withdraw => @withdraw(actor, turn.who)
    :set_role(role) => @set_role(actor, turn.who, role)
    :set_disabled(is_disabled) => @set_disabled(actor, turn.who, is_disabled)
  }

  @compare(actor)
}

fn Roster.invite(edit self, actor: Who, who: Who, name: Name, role: Role) {
  (since, earlier) = (checkpoint(), @account(who))
  inviting = Server.people.invite(name.typed, address_of(who.name), role)
  reply = signed_in(actor.name).post_call(inviting)
  is_address_taken = earlier is some(held) and (held.has_joined or held.is_disabled)
  is_name_taken = @accounts.any(it => it.who != who and it.plain_name == name.plain)
  expect reply.status() == if is_address_taken { 409 } else if is_name_taken { 400 } else { 200 }
  if reply.status() != 200 { return }

  code = mailed_code(who.name, since)
  @mailed.push((who, code))
  @accounts.retain(it => it.who != who)
  @accounts.push(Account {
    who,
    name: name.typed,
    plain_name: name.plain,
    role,
    sender: actor,
    code,
  })
}

// Tries every link that they've ever been sent, oldest first.
fn Roster.try_links(edit self, who: Who) {
  for (_, code) in @mailed.filter(it => it.0 == who) {
    position = @accounts.find_where(it => it.code == code and not it.has_joined)
    expect joins_by(code) == (position is not none)
    if position is some(found) { @accounts[found].has_joined = true }
  }
}

fn Roster.withdraw(edit self, actor: Who, who: Who) {
  target = @other_than(actor, who) else return
  reply = signed_in(actor.name).post_call(Server.people.withdraw(id_at(actor, who)))
  expect reply.status() == if @accounts[target].has_joined { 409 } else { 200 }
  @accounts.retain(it => it.who != who or it.has_joined)
}

fn Roster.set_role(edit self, actor: Who, who: Who, role: Role) {
  target = @other_than(actor, who) else return
  signed_in(actor.name).send(Server.people.set_role(id_at(actor, who), role))
  @accounts[target].role = role
  if role is not :controller { @accounts.retain(it => it.has_joined or it.sender != who) }
}

fn Roster.set_disabled(edit self, actor: Who, who: Who, is_disabled: Bool) {
  target = @other_than(actor, who) else return
  signed_in(actor.name).send(Server.people.set_disabled(id_at(actor, who), is_disabled))
  @accounts[target].is_disabled = is_disabled
  if is_disabled {
    @accounts[target].code = ""
    @accounts.retain(it => it.has_joined or it.sender != who)
  }
}

// Where their account is in the list, unless it's the actor's own.
fn Roster.other_than(self, actor: Who, who: Who) -> Int? {
  @accounts.find_where(it => it.who == who and who != actor)
}

fn id_at(actor: Who, who: Who) -> Text {
  everyone = signed_in(actor.name).send(Server.people.list())
  copy (everyone.first_where(it => it.email == address_of(who.name)) else panic("not listed")).id
}

fn Roster.compare(self, actor: Who) {
  everyone = signed_in(actor.name).send(Server.people.list())
  expect everyone.size == @accounts.size
  for expected in @accounts {
    shown = everyone.filter(it => it.email == address_of(expected.who.name))
    sender = @accounts.first_where(it => it.who == expected.sender)
    expect shown.map(it => (it.name, it.role, it.invited_by, it.is_invited, it.is_disabled)) == [
      (expected.name, expected.role, sender?.name, not expected.has_joined, expected.is_disabled),
    ]
  }
}

// There are then two controllers, who each have an invitation out.
const opening: List<Turn> = [
  Turn { actor: 0, move: :invite(:dev, :controller), who: :dev },
  Turn { actor: 0, move: :join, who: :dev },
  Turn { actor: 1, move: :invite(:asa, :controller), who: :dana },
  Turn { actor: 0, move: :invite(:asa_with_no_ring, :bookkeeper), who: :eli },
]

test "People and every link agree with a plain list" (turns: Turns) with scenarios {
  set_time_limit(5m)
  play(() => {
    var roster = Roster {}
    for turn in opening + turns { roster.take_turn(turn) }
    for who in Who.all { roster.take_turn(Turn { actor: 0, move: :join, who }) }
  })
}
