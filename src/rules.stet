// The rules that every change has to follow. If one is broken, nothing is saved. Each
// `proved require` also has `stet prove` show that no mutation can break that rule.
part of state

pub State is saved_state.Stored {
  keeps_members = true
  keeps_jobs = true
  staff_role = Role.controller.rank()  // The lowest rank for an export that takes `Staff`.

  fn rules(before: State, after: State, edit tx: Tx) {
    State { names, senders, editions, tolerances, subtotals, current_names, corrections, history } =
      after

    is_controller = tx.role == Role.controller.rank()

    // Someone who has joined stays so, since package.stet rules out the calls that would undo it.
    people_keep_names = names.all_changes(before.names, (member_id, was, _) => {
      was is none or not has_joined(tx, member_id)
    })

    kept_names =
      tx.keeps_rule("nobody's name changes or goes once they've joined", people_keep_names)
    proved require kept_names

    only_own_name = names.all_changes(before.names, (member_id, _, _) => member_id == tx.user_id)
    tx.guard_rule("only a controller can set someone else's name", only_own_name or is_controller)

    // Only the server's settings add an account in a change that's its own.
    people_differ = names.all_changes(before.names, (member_id, was, now) => {
      name = now else return true
      (was is none and member_id == tx.user_id)
        or after.count_with_person_key(name) <= max(before.count_with_person_key(name), 1)
    })

    kept_apart = tx.keeps_rule("no invitation gives two accounts the same name", people_differ)
    proved require kept_apart

    true_senders = senders.all_changes(before.senders, (member_id, _, now) => {
      member = tx.members.get(member_id) else return now is none
      member.invited and now == tx.user_id
    })

    tx.guard_rule("an account's sender is whoever last invited it", true_senders)

    senders_remain = has_only_live_invitations(after, tx)
    tx.guard_rule("an unused invitation's sender is still a controller", senders_remain)

    editions_stay = editions.all_old_rows(before.editions, _ => false)
    kept_editions = tx.keeps_rule("published editions never change", editions_stay)
    proved require kept_editions

    by_controller = editions.all_changes(before.editions, (_, _, _) => is_controller)
      and tolerances.all_changes(before.tolerances, (_, _, _) => is_controller)
    kept_controller =
      tx.keeps_rule("only a controller publishes or sets a tolerance", by_controller)
    proved require kept_controller

    in_order =
      editions.all_changes(before.editions, (key, _, _) => is_next_edition(before, key.0, key.1))
    kept_order = tx.keeps_rule("editions are numbered with no gaps", in_order)
    proved require kept_order

    add_up = editions.all_changes(before.editions, (key, _, now) => {
      key.1 == 1 or (now is some(edition) and adds_up(before, key.0, key.1, edition))
    })

    kept_sums = tx.keeps_rule("an edition is the one before it plus its corrections", add_up)
    proved require kept_sums

    has_current = editions.all_changes(before.editions, (key, _, now) => {
      now is some(edition) and edition.subtotals == after.subtotals_of(key.0)
    })

    kept_current = tx.keeps_rule("an edition has its month's subtotals", has_current)
    proved require kept_current

    has_names = editions.all_changes(before.editions, (key, _, now) => {
      now is some(edition) and edition.line_names() == after.line_names_now(key.0)
    })

    tx.guard_rule("an edition has its month's names", has_names)
    if not tx.skips_proof {
      proved require if before.is_valid() { has_names }
    }

    // The rule on sums goes line by line, so it would miss a correction to a line that doesn't
    // exist.
    none_left_out = editions.all_changes(before.editions, (key, _, now) => {
      now is some(edition) and has_lines_for(before.accepted_for(key.0, key.1), edition.figures)
    })

    tx.guard_rule("an edition leaves out none of its corrections", none_left_out)
    if not tx.skips_proof {
      proved require if before.is_valid() { none_left_out }
    }

    // A subtotal takes none of its own corrections into an edition, so those have to cancel.
    own_cancelled = editions.all_changes(before.editions, (key, _, now) => {
      now is some(edition)
        and (key.1 == 1 or own_cancel(edition.subtotals, before.accepted_for(key.0, key.1)))
    })

    tx.guard_rule("an edition's subtotals leave out only corrections that cancel", own_cancelled)

    set_by_controller = subtotals.all_changes(before.subtotals, (_, _, _) => is_controller)
    kept_setter = tx.keeps_rule("only a controller changes subtotals", set_by_controller)
    proved require kept_setter

    subtotals_revised = subtotals.all_changes(before.subtotals, (_, was, now) => {
      now is some(saved) and saved.revision > (was?.revision else 0)
    })

    kept_revised = tx.keeps_rule("changed subtotals have a new revision", subtotals_revised)
    proved require kept_revised

    can_follow = subtotals.all_changes(before.subtotals, (month, _, now) => {
      now is some(saved) and can_follow_parts(before, month, saved.subtotals)
    })

    kept_following =
      tx.keeps_rule("subtotals are only set where they can follow their parts", can_follow)
    proved require kept_following

    once_each = subtotals.all_changes(before.subtotals, (month, _, now) => {
      now is some(saved) and count_lines_once(saved.subtotals, after.line_count(month) else 0)
    })

    tx.guard_rule("no subtotal counts a line twice", once_each)
    if not tx.skips_proof {
      proved require if before.is_valid() { once_each }
    }

    renamed_by_controller =
      current_names.all_changes(before.current_names, (_, _, _) => is_controller)
    kept_renamer = tx.keeps_rule("only a controller renames a line", renamed_by_controller)
    proved require kept_renamer

    names_revised = current_names.all_changes(before.current_names, (_, was, now) => {
      now is some(saved) and saved.revision > (was?.revision else 0)
    })

    kept_names_revised = tx.keeps_rule("changed names have a new revision", names_revised)
    proved require kept_names_revised

    renames_alone =
      current_names.all_changes(before.current_names, (_, _, _) => has_same_figures(before, after))
    kept_alone =
      tx.keeps_rule("a rename changes no edition, tolerance, subtotal or correction", renames_alone)
    proved require kept_alone

    settled_stay = corrections.all_changes(before.corrections, (_, was, now) => {
      now is not none and was?.status is not some(:accepted(_) | :withdrawn)
    })

    kept_settled =
      tx.keeps_rule("a settled correction never changes, and none is removed", settled_stay)
    proved require kept_settled

    by_right_person = corrections.all_changes(before.corrections, (_, was, now) => {
      now is some(saved) and may_save(tx.user_id, tx.role, was, saved)
    })

    kept_persons = tx.keeps_rule("only the right person moves a correction", by_right_person)
    proved require kept_persons

    revisions_rise = corrections.all_changes(before.corrections, (_, was, now) => {
      (now?.revision else 0) > (was?.revision else 0)
    })

    kept_revisions = tx.keeps_rule("a changed correction has a new revision", revisions_rise)
    proved require kept_revisions

    for_next = corrections.all_changes(before.corrections, (_, _, now) => {
      now is some(saved) and is_for_next_edition(after, saved)
    })

    kept_next = tx.keeps_rule("a correction is accepted for the next edition", for_next)
    proved require kept_next

    totals_fit = corrections.all_changes(before.corrections, (_, _, now) => {
      now is some(saved)
        and after.count_on_line(saved.finding)
          <= max(before.count_on_line(saved.finding), addable_count)
    })

    kept_totals = tx.keeps_rule("a line gets no more corrections than can be added up", totals_fit)
    proved require kept_totals

    // A month may already have more, from when the limit was for each line.
    months_fit = corrections.all_changes(before.corrections, (_, _, now) => {
      now is some(saved)
        and after.count_in_month(saved.finding.month)
          <= max(before.count_in_month(saved.finding.month), 90_000)
    })

    kept_months = tx.keeps_rule("no month's corrections rise above 90,000", months_fit)
    proved require kept_months

    // Someone may already have more, from before there was a limit.
    few_waiting = corrections.all_changes(before.corrections, (_, _, now) => {
      now is some(saved)
        and after.count_waiting_from(saved.author_id)
          <= max(before.count_waiting_from(saved.author_id), 500)
    })

    kept_few = tx.keeps_rule("nobody's waiting corrections rise above 500", few_waiting)
    proved require kept_few

    history_stays = history.all_old_rows(before.history, _ => false)
    kept_history = tx.keeps_rule("the history is never rewritten", history_stays)
    proved require kept_history

    kept_trail =
      tx.keeps_rule("every change adds to its month's history", tells_every_change(before, after))
    proved require kept_trail

    is_signed = history.all_changes(before.history, (_, _, now) => {
      now is some(event) and event.actor_id == tx.user_id and event.at == tx.now
    })

    kept_signed = tx.keeps_rule("an entry says who made the change, and when", is_signed)
    proved require kept_signed

    is_true = history.all_changes(before.history, (key, _, now) => {
      now is some(event) and has_happened(before, after, key.0, event.deed)
    })

    kept_true = tx.keeps_rule("an entry says only what happened", is_true)
    proved require kept_true

    kept_once = tx.keeps_rule("no deed is entered twice", tells_nothing_twice(before, after))
    proved require kept_once

    // These five are part of `is_valid`, which is proved below.
    balanced = editions.all_changes(before.editions, (_, _, now) => {
      now is some(edition) and are_balanced(edition.subtotals, edition.figures)
    })

    tx.guard_rule("an edition's subtotals equal their parts", balanced)

    fit_latest = editions.all_changes(before.editions, (key, _, _) => after.subtotals_fit(key.0))
      and subtotals.all_changes(before.subtotals, (month, _, _) => after.subtotals_fit(month))
    tx.guard_rule("a month's subtotals equal their parts in its latest edition", fit_latest)

    none_waiting = corrections.all_changes(before.corrections, (_, _, now) => {
      now is some(saved) and not (saved.status is :waiting and after.is_on_subtotal(saved.finding))
    })
      and subtotals.all_changes(
        before.subtotals,
        (month, _, _) => not after.has_waiting_on_subtotal(month),
      )
    tx.guard_rule("no correction waits on a subtotal", none_waiting)

    one_name_each = current_names.all_changes(before.current_names, (month, _, now) => {
      now is some(saved) and after.line_count(month) == saved.names.size
    })

    tx.guard_rule("a month has one name for each line", one_name_each)

    saved_lines_differ = editions.all_changes(before.editions, (_, _, now) => {
      now is some(edition) and are_distinct_by_saved_line_key(edition.line_names())
    })
      and current_names.all_changes(before.current_names, (_, _, now) => {
        now is some(saved) and are_distinct_by_saved_line_key(saved.names)
      })

    tx.guard_rule("no two lines of a month have the same name", saved_lines_differ)

    // A month may already have two that differ only in spacing, from before that was refused.
    new_lines_differ = editions.all_changes(
      before.editions,
      (key, _, _) => new_names_differ_by_line_key(before, after, key.0),
    )
      and current_names.all_changes(
        before.current_names,
        (month, _, _) => new_names_differ_by_line_key(before, after, month),
      )
    kept_new_names =
      tx.keeps_rule("a line's new name differs by more than case or spacing", new_lines_differ)
    proved require kept_new_names

    if not tx.skips_proof {
      // Each mutation keeps the tables in agreement by itself, and not because a guard stops it.
      proved require if before.is_valid() { after.is_valid() }

      // The claim that a reissue publishes its preview rests on this.
      proved require after.has_grown_from(before)
    }
  }

  // A new release also tests these on the rows that it starts with.
  fn invariants(before: State, after: State, edit checks: saved_state.Checks) {
    State { editions, tolerances, corrections, .. } = after

    same_lines = editions.all_changes(before.editions, (key, _, now) => {
      now is some(edition) and after.line_count(key.0) == edition.figures.size
    })

    checks.guard_rule("an edition has as many lines as its month's first", same_lines)

    no_gaps = editions.all_changes(before.editions, (key, _, _) => {
      key.1 == 1 or (key.1 > 1 and editions.has((key.0, key.1 - 1)))
    })

    checks.guard_rule("an edition has the one before it", no_gaps)

    one_each = editions.all_changes(
      before.editions,
      (key, _, _) => after.tolerance_count(key.0) == after.line_count(key.0),
    )
      and tolerances.all_changes(
        before.tolerances,
        (month, _, _) => after.tolerance_count(month) == after.line_count(month),
      )
    checks.guard_rule("a month has one tolerance for each line", one_each)

    lines_exist = corrections.all_changes(before.corrections, (_, _, now) => {
      now is some(saved) and after.has_line(saved.finding)
    })

    checks.guard_rule("a correction names a line that its month has", lines_exist)

    own_numbers = corrections.all_changes(before.corrections, (number, _, now) => {
      now?.number == number and 1 <= number <= corrections.size()
    })

    checks.guard_rule("corrections are under their own numbers, with no gaps", own_numbers)

    // These are for a start, when `before` is empty. `rules` tests the same of each change.
    all_agree = before.editions.size() > 0 or after.all_subtotals_agree()
    checks.guard_rule("the saved subtotals agree with the other tables", all_agree)

    names_agree = before.editions.size() > 0 or after.all_names_agree()
    checks.guard_rule("the saved names are one for each line, and all differ", names_agree)

    // The editions take the longest search, so they're proved by themselves first.
    proved require if before.is_valid() and checks.have_passed() { after.has_valid_editions() }
    proved require if before.is_valid() and checks.have_passed() { after.is_valid() }
  }
}

// A rule isn't told which accounts have changed, so this looks at every sender. It runs on each
// change, so it skips from one to the next, and only reads the rows of those who have gone.
fn has_only_live_invitations(db: State, tx: Tx) -> Bool {
  var previous: Text? = none
  loop {
    [sender_id] =
      db.senders.all_by(it => it.sender).after(previous).limit(1).values() else return true
    if not is_active_controller(tx, sender_id) {
      theirs = db.senders.all_with_key(it => it.sender, sender_id).keys()
      if theirs.any(id => tx.members.get(id)?.invited == true) { return false }
    }

    previous = sender_id
  }
}

fn is_active_controller(tx: Tx, member_id: Str) -> Bool {
  tx.members.get(member_id) is some(member)
    and member.role == Role.controller.rank()
    and not member.disabled
}

// This leaves subtotals to the rule that they equal their parts, so it shares none of their
// arithmetic with a reissue.
fn adds_up(before: State, month: YearMonth, number: Int, edition: Edition) -> Bool {
  figures = edition.figures
  earlier = (before.editions.get((month, number - 1)) else return false).figures
  accepted = before.accepted_for(month, number)
  if figures.size != earlier.size { return false }
  for line, figure in figures {
    if is_subtotal(edition.subtotals, line) { continue }
    if figure.amount - earlier[line].amount != total_on(line, accepted) { return false }
  }

  true
}

// Each name is new in a month that's only now being recorded.
fn new_names_differ_by_line_key(before: State, after: State, month: YearMonth) -> Bool {
  only_old_names_share_line_key(before.line_names_now(month), after.line_names_now(month))
}

fn only_old_names_share_line_key(was: [LineName], now: [LineName]) -> Bool {
  claim result == every i in 0..now.size {
    every j in 0..i {
      line_key(now[i]) != line_key(now[j]) or (was.get(i) == now[i] and was.get(j) == now[j])
    }
  }

  var keys = Set<Text>(), new_keys = Set<Text>()
  for at, name in now {
    invariant every i in 0..at {
      keys.has(line_key(now[i])) and (was.get(i) == now[i] or new_keys.has(line_key(now[i])))
    }

    invariant every key in keys {
      any i in 0..at { line_key(now[i]) == key }
    }

    invariant every key in new_keys {
      any i in 0..at { line_key(now[i]) == key and was.get(i) != now[i] }
    }

    invariant every i in 0..at {
      every j in 0..i {
        line_key(now[i]) != line_key(now[j]) or (was.get(i) == now[i] and was.get(j) == now[j])
      }
    }

    (key, is_new) = (line_key(name), was.get(at) != name)
    if new_keys.has(key) or (is_new and keys.has(key)) { return false }
    if is_new { new_keys.add(key) }
    keys.add(key)
  }

  true
}

// Every figure and flag is worked out from these tables.
fn has_same_figures(before: State, after: State) -> Bool {
  after.editions.all_changes(before.editions, (_, _, _) => false)
    and after.tolerances.all_changes(before.tolerances, (_, _, _) => false)
    and after.subtotals.all_changes(before.subtotals, (_, _, _) => false)
    and after.corrections.all_changes(before.corrections, (_, _, _) => false)
}

fn own_cancel(subtotals: [Subtotal], accepted: [Correction]) -> Bool {
  subtotals.all(it => total_on(it.line, accepted) == 0)
}

// A month that's only now being recorded has no corrections.
fn can_follow_parts(before: State, month: YearMonth, subtotals: [Subtotal]) -> Bool {
  latest = before.latest_number(month) catch _ { return true }
  (subtotals.is_empty() or before.count_in_month(month) <= 90_000)
    and own_cancel(subtotals, before.accepted_for(month, latest + 1))
}

fn has_lines_for(accepted: [Correction], figures: [Figure]) -> Bool {
  accepted.all(it => 0 <= it.finding.line < figures.size)
}

// This is written apart from `refusal`, so that a slip in one is caught by the other.
fn may_save(user_id: Str, rank: Int, was: Correction?, now: Correction) -> Bool {
  (is_bookkeeper, is_controller) = (rank == Role.bookkeeper.rank(), rank == Role.controller.rank())
  is_author = now.author_id == user_id
  earlier = was else return is_bookkeeper and is_author and now.status is :waiting
  if now.author_id != earlier.author_id { return false }

  match now.status {
    :waiting => is_author and is_bookkeeper
    :withdrawn => is_author and (is_bookkeeper or is_controller)
    :accepted(_) | :returned(_) => is_controller
      and not is_author
      and earlier.status is :waiting
      and now.finding == earlier.finding
  }
}

fn is_for_next_edition(db: State, correction: Correction) -> Bool {
  :accepted(number) = correction.status else return true
  is_next_edition(db, correction.finding.month, number)
}

fn is_next_edition(db: State, month: YearMonth, number: Int) -> Bool {
  not db.editions.has((month, number))
    and (number == 1 or (number > 1 and db.editions.has((month, number - 1))))
}
