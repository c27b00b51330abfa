// The rules on lines' names, both a month's current ones and those that an edition is published
// with.
part of state

fn guard_line_name_rules(before: State, after: State, edit tx: Tx) {
  State { editions, current_names, .. } = after
  is_controller = tx.role == Role.controller.rank()

  // The proof needs valid data, where a month has one name for each line.
  has_names = editions.all_changes(before.editions, (key, _, now) => {
    now is some(edition) and edition.line_names() == after.line_names_now(key.0)
  })

  tx.guard_rule("an edition has its month's names", has_names)
  if not tx.skips_proof {
    proved require if before.is_valid() { has_names }
  }

  renamed_by_controller =
    current_names.all_changes(before.current_names, (_, _, _) => is_controller)
  kept_renamer = tx.keeps_rule("only a controller renames a line", renamed_by_controller)
  proved require kept_renamer

  names_revised = current_names.all_changes(before.current_names, (_, was, now) => {
    now is some(saved) and saved.revision > (was?.revision else 0)
  })

  kept_names_revised = tx.keeps_rule("changed names have a new revision", names_revised)
  proved require kept_names_revised

  renames_alone =
    current_names.all_changes(before.current_names, (_, _, _) => has_same_figures(before, after))
  kept_alone =
    tx.keeps_rule("a rename changes no edition, tolerance, subtotal or correction", renames_alone)
  proved require kept_alone

  // Proved as part of `is_valid`.
  one_name_each = current_names.all_changes(before.current_names, (month, _, now) => {
    now is some(saved) and after.line_count(month) == saved.names.size
  })

  tx.guard_rule("a month has one name for each line", one_name_each)

  // Proved as part of `is_valid`.
  saved_lines_differ = editions.all_changes(before.editions, (_, _, now) => {
    now is some(edition) and are_distinct_by_saved_line_key(edition.line_names())
  })
    and current_names.all_changes(before.current_names, (_, _, now) => {
      now is some(saved) and are_distinct_by_saved_line_key(saved.names)
    })

  tx.guard_rule("no two lines of a month have the same name", saved_lines_differ)

  // A month may already have two that differ only in spacing, from before that was refused.
  new_lines_differ = editions.all_changes(
    before.editions,
    (key, _, _) => new_names_differ_by_line_key(before, after, key.0),
  )
    and current_names.all_changes(
      before.current_names,
      (month, _, _) => new_names_differ_by_line_key(before, after, month),
    )
  kept_new_names =
    tx.keeps_rule("a line's new name differs by more than case or spacing", new_lines_differ)
  proved require kept_new_names
}

fn guard_line_name_invariants(before: State, after: State, edit checks: saved_state.Checks) {
  // This is for a start, when `before` is empty. The rules above test the same of each change.
  names_agree = before.editions.size() > 0 or after.all_names_agree()
  checks.guard_rule("the saved names are one for each line, and all differ", names_agree)
}

// Every figure and flag is worked out from these tables.
fn has_same_figures(before: State, after: State) -> Bool {
  after.editions.all_changes(before.editions, (_, _, _) => false)
    and after.tolerances.all_changes(before.tolerances, (_, _, _) => false)
    and after.subtotals.all_changes(before.subtotals, (_, _, _) => false)
    and after.corrections.all_changes(before.corrections, (_, _, _) => false)
}

// Each name is new in a month that's only now being recorded.
fn new_names_differ_by_line_key(before: State, after: State, month: YearMonth) -> Bool {
  only_old_names_share_line_key(before.line_names_now(month), after.line_names_now(month))
}

fn only_old_names_share_line_key(was: [LineName], now: [LineName]) -> Bool {
  claim result == every i in 0..now.size {
    every j in 0..i {
      line_key(now[i]) != line_key(now[j]) or (was.get(i) == now[i] and was.get(j) == now[j])
    }
  }

  var keys = Set<Text>(), new_keys = Set<Text>()
  for at, name in now {
    invariant every i in 0..at {
      keys.has(line_key(now[i])) and (was.get(i) == now[i] or new_keys.has(line_key(now[i])))
    }

    invariant every key in keys {
      any i in 0..at { line_key(now[i]) == key }
    }

    invariant every key in new_keys {
      any i in 0..at { line_key(now[i]) == key and was.get(i) != now[i] }
    }

    invariant every i in 0..at {
      every j in 0..i {
        line_key(now[i]) != line_key(now[j]) or (was.get(i) == now[i] and was.get(j) == now[j])
      }
    }

    (key, is_new) = (line_key(name), was.get(at) != name)
    if new_keys.has(key) or (is_new and keys.has(key)) { return false }
    if is_new { new_keys.add(key) }
    keys.add(key)
  }

  true
}
