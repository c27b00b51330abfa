// What the server saves, and the rules that every change has to follow. The register's tables are
// private to this module, so other code reaches them only through its parts.
part access

import time { YearMonth }
import server/backend { User }
import server/members
import server/saved_state { Tx }
import server/store
import ../share/roles { Role }
import ../share/words { UserName }
import ./records { Edition }

pub type State {
  // By user id. Show these to others, and not email addresses.
  pub names: store.Table<Text, UserName> = store.Table(),
  editions: store.Table<(YearMonth, Int), Edition> = store.Table(),  // by month and number
}

pub State is store.Tables

pub const database = saved_state.Database<State>.new()

// Users sign in with an email address that they've shown is theirs. Their session is in a cookie.
pub const store_options: saved_state.Options = saved_state.Options {
  members: members.Options {
    token_transport: :cookie,
    names: :confirmed_emails,
    // This lets one controller disable another who has left.
    top_role: Role.controller.rank(),
  },
}

pub State is saved_state.Stored {
  keeps_members = true
  keeps_jobs = true
  staff_role = Role.controller.rank()  // The lowest rank for an export that takes `Staff`.

  // This runs after every change, and nothing is saved if a rule is broken. Each `proved require`
  // has `stet prove` show that no mutation can break that rule.
  fn rules(before: State, after: State, edit tx: Tx) {
    State { names, editions } = after

    only_own_name = names.all_changes(before.names, (member_id, _, _) => member_id == tx.user_id)
    tx.guard_rule(
      "only a controller can set someone else's name",
      only_own_name or tx.role >= Role.controller.rank(),
    )

    editions_stay = editions.all_old_rows(before.editions, _ => false)
    kept_editions = tx.keeps_rule("published editions never change", editions_stay)
    proved require kept_editions
  }
}

pub fn State.name_of(self, user_id: Str) -> UserName { @names.get(user_id) else "Someone" }
