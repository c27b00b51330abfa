// The rules that every change has to follow. If one is broken, nothing is saved. Each
// `proved require` also has `stet prove` show that no mutation can break that rule.
part of state

pub State is saved_state.Stored {
  keeps_members = true
  keeps_jobs = true
  staff_role = Role.controller.rank()  // The lowest rank for an export that takes `Staff`.

  fn rules(before: State, after: State, edit tx: Tx) {
    State { names, editions, tolerances, history } = after
    is_controller = tx.role == Role.controller.rank()

    only_own_name = names.all_changes(before.names, (member_id, _, _) => member_id == tx.user_id)
    tx.guard_rule("only a controller can set someone else's name", only_own_name or is_controller)

    editions_stay = editions.all_old_rows(before.editions, _ => false)
    kept_editions = tx.keeps_rule("published editions never change", editions_stay)
    proved require kept_editions

    by_controller = editions.all_changes(before.editions, (_, _, _) => is_controller)
      and tolerances.all_changes(before.tolerances, (_, _, _) => is_controller)
    kept_controller =
      tx.keeps_rule("only a controller publishes or sets a tolerance", by_controller)
    proved require kept_controller

    history_stays = history.all_old_rows(before.history, _ => false)
    kept_history = tx.keeps_rule("the history is never rewritten", history_stays)
    proved require kept_history

    kept_trail =
      tx.keeps_rule("every change adds to its month's history", leaves_trail(before, after))
    proved require kept_trail
  }
}

fn leaves_trail(before: State, after: State) -> Bool {
  after.editions.all_changes(before.editions, (key, _, _) => history_grew(before, after, key.0))
    and after.tolerances.all_changes(
      before.tolerances,
      (month, _, _) => history_grew(before, after, month),
    )
}

fn history_grew(before: State, after: State, month: YearMonth) -> Bool {
  after.history.count_under(month) > before.history.count_under(month)
}
