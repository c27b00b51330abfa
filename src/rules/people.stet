// The rules on people's names, and on who invited them.
part of state

fn guard_people_rules(before: State, after: State, edit tx: Tx) {
  State { names, senders, .. } = after
  is_controller = tx.role == Role.controller.rank()

  // Someone who has joined stays so, since package.stet rules out the calls that would undo it.
  people_keep_names = names.all_changes(before.names, (member_id, was, _) => {
    was is none or not has_joined(tx, member_id)
  })

  kept_names = tx.keeps_rule("nobody's name changes or goes once they've joined", people_keep_names)
  proved require kept_names

  // This is only guarded. It's `Staff` that stops others, and the proof doesn't get from that to
  // `is_controller`.
  only_own_name = names.all_changes(before.names, (member_id, _, _) => member_id == tx.user_id)
  tx.guard_rule("only a controller can set someone else's name", only_own_name or is_controller)

  // Only the server's settings add an account in a change that's its own.
  people_differ = names.all_changes(before.names, (member_id, was, now) => {
    name = now else return true
    (was is none and member_id == tx.user_id)
      or after.count_with_person_key(name) <= max(before.count_with_person_key(name), 1)
  })

  kept_apart = tx.keeps_rule("no invitation gives two accounts the same name", people_differ)
  proved require kept_apart

  // This is only guarded, since the proof doesn't know enough of what Stet's sign-in does to an
  // account as it's invited or withdrawn.
  true_senders = senders.all_changes(before.senders, (member_id, _, now) => {
    member = tx.members.get(member_id) else return now is none
    member.invited and now == tx.user_id
  })

  tx.guard_rule("an account's sender is whoever last invited it", true_senders)

  // This is only guarded, since it's about all the accounts, and `is_valid` can't see those.
  senders_remain = has_only_live_invitations(after, tx)
  tx.guard_rule("an unused invitation's sender is still a controller", senders_remain)
}

// A rule isn't told which accounts have changed, so this looks at every sender. It runs on each
// change, so it skips from one to the next, and only reads the rows of those who have gone.
fn has_only_live_invitations(db: State, tx: Tx) -> Bool {
  var previous: Text? = none
  loop {
    [sender_id] =
      db.senders.all_by(it => it.sender).after(previous).limit(1).values() else return true
    if not is_active_controller(tx, sender_id) {
      theirs = db.senders.all_with_key(it => it.sender, sender_id).keys()
      if theirs.any(id => tx.members.get(id)?.invited == true) { return false }
    }

    previous = sender_id
  }
}

fn is_active_controller(tx: Tx, member_id: Str) -> Bool {
  tx.members.get(member_id) is some(member)
    and member.role == Role.controller.rank()
    and not member.disabled
}
