// The rules that every change has to follow. Each subject has a file in rules/, with its rules
// first and then their helpers, in the order in which they're used.
//
// Each named rule is guarded: it's tested after every change, and if it's broken, nothing is saved
// and the log names the first that was. Most are also proved, so that no request can get that far.
// A rule's form says which:
//
// - `keeps_rule` and then `proved require` is the usual form. It's proved whatever the tables hold.
// - `guard_rule` and then `proved require if before.is_valid()` is for a rule whose proof needs
//   tables that agree with one another, as validity.stet has it. `if not tx.skips_proof` leaves out
//   the tests that break it on purpose.
// - `guard_rule` alone has a comment, which says either that it's proved as part of `is_valid`, or
//   why it's only guarded.
// - `checks.guard_rule` is an invariant, which is also tested on the saved rows when a new release
//   starts. Together, those are proved to show that the tables agree.
part of state

pub State is saved_state.Stored {
  keeps_members = true
  keeps_jobs = true
  staff_role = Role.controller.rank()  // The lowest rank for an export that takes `Staff`.

  fn rules(before: State, after: State, edit tx: Tx) {
    // A new table won't compile until it's listed here, as a reminder to give it rules.
    State {
      names: _,
      senders: _,
      editions: _,
      tolerances: _,
      subtotals: _,
      current_names: _,
      corrections: _,
      history: _,
    } = after

    guard_people_rules(before, after, edit tx)
    guard_edition_rules(before, after, edit tx)
    guard_correction_rules(before, after, edit tx)
    guard_subtotal_rules(before, after, edit tx)
    guard_line_name_rules(before, after, edit tx)
    guard_history_rules(before, after, edit tx)

    // These two speak of every row, so they're only proved, and never run.
    if not tx.skips_proof {
      // Each mutation keeps the tables in agreement by itself, and not because a guard stops it.
      proved require if before.is_valid() { after.is_valid() }

      // The claim that a reissue publishes its preview rests on this.
      proved require after.has_grown_from(before)
    }
  }

  fn invariants(before: State, after: State, edit checks: saved_state.Checks) {
    guard_edition_invariants(before, after, edit checks)
    guard_correction_invariants(before, after, edit checks)
    guard_subtotal_invariants(before, after, edit checks)
    guard_line_name_invariants(before, after, edit checks)

    // The editions take the longest search, so they're proved by themselves first.
    proved require if before.is_valid() and checks.have_passed() { after.has_valid_editions() }
    proved require if before.is_valid() and checks.have_passed() { after.is_valid() }
  }
}
