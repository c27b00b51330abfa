// A correction's life, from being handed in until it's accepted or withdrawn.
part of state

// Returns the new correction's number.
pub fn State.hand_in(edit self, edit tx: Tx, finding: Finding) -> Int {
  claim succeeds
    == (is_by(old tx, :bookkeeper)
      and old @has_line(finding)
      and not old @is_on_subtotal(finding)
      and old @has_room_for(finding)
      and old @has_room_on_desk(tx.user_id))
  claim if succeeds {
    (old @corrections).row(result) is none and @has_only_saved(old self, Correction {
      number: result,
      finding,
      author_id: old tx.user_id,
      handed_in_at: old tx.now,
      status: :waiting,
    })
  }

  permit(tx.role, :hand_in)
  @check_line_exists(finding)
  @check_line_is_ordinary(finding)
  @check_desk_has_room(tx.user_id)
  @check_month_has_room(finding)
  number = @corrections.size() + 1
  correction = Correction { number, finding, author_id: tx.user_id, handed_in_at: tx.now }
  @corrections.insert(number, correction)
  @add_step(edit tx, finding.month, correction, :handed_in)
  number
}

// This also puts a returned correction back before the controller.
pub fn State.revise(edit self, edit tx: Tx, seen: Seen<Version>, change: Edit<Finding>) -> Finding {
  spec sent = change.stand_in()
  spec number = seen.value.number
  claim succeeds
    == (is_by(old tx, :bookkeeper)
      and old @is_open_to_author(tx.user_id, number)
      and old @is_current(seen.value)
      and (old @corrections).row(number)?.finding == sent.was
      and old @has_line(sent.now)
      and not old @is_on_subtotal(sent.now)
      and old @has_room_to_revise(number, sent.now)
      and (old @has_room_on_desk(tx.user_id) or old @is_waiting(number)))
  claim if succeeds {
    result == sent.now
      and (old @corrections).row(number) is some(was)
      and @corrections.row(number) is some(now)
      and @has_only_saved(old self, Correction {
        ..was,
        finding: sent.now,
        status: :waiting,
        revision: now.revision,
      })
  }

  saved = @correction_as_seen(tx, :revise, seen)
  finding = change.over(saved.finding)
  @check_line_exists(finding)
  @check_line_is_ordinary(finding)
  if finding == saved.finding and saved.status is :waiting { return finding }

  if saved.status is not :waiting { @check_desk_has_room(saved.author_id) }
  if saved.status is not :waiting or finding.month != saved.finding.month {
    @check_month_has_room(finding)
  } else if finding.line != saved.finding.line {
    @check_line_has_room(finding)
  }

  revised = Correction { ..saved, finding, status: :waiting }
  if finding.month != saved.finding.month {
    @add_step(edit tx, saved.finding.month, revised, :moved)
  }

  @save_step(edit tx, revised, :revised)
  finding
}

pub fn State.withdraw(edit self, edit tx: Tx, seen: Seen<Version>) {
  claim succeeds
    == ((is_by(old tx, :bookkeeper) or is_by(old tx, :controller))
      and old @is_open_to_author(tx.user_id, seen.value.number)
      and old @is_current(seen.value))
  claim if succeeds {
    @has_only_set_status(old self, seen.value.number, :withdrawn)
  }

  saved = @correction_as_seen(tx, :withdraw, seen)
  @save_step(edit tx, Correction { ..saved, status: :withdrawn }, :withdrew)
}

pub fn State.accept(edit self, edit tx: Tx, seen: Seen<Version>) {
  claim if succeeds { old @is_current(seen.value) }
  claim if old @is_valid() { succeeds == old @can_be_decided(tx, seen.value) }
  claim if succeeds {
    (old @corrections).row(seen.value.number) is some(was)
      and @corrections.row(seen.value.number)?.status is some(:accepted(edition))
      and is_next_edition(self, was.finding.month, edition)
      and @has_only_set_status(old self, seen.value.number, :accepted(edition))
  }

  saved = @correction_as_seen(tx, :decide, seen)
  next_edition = @latest_number(saved.finding.month) + 1
  @save_step(edit tx, Correction { ..saved, status: :accepted(next_edition) }, :accepted)
}

pub fn State.send_back(edit self, edit tx: Tx, seen: Seen<Version>, note: Reason) {
  claim succeeds == old @can_be_decided(tx, seen.value)
  claim if succeeds {
    @has_only_set_status(old self, seen.value.number, :returned(note))
  }

  saved = @correction_as_seen(tx, :decide, seen)
  @save_step(edit tx, Correction { ..saved, status: :returned(note) }, :returned(note))
}

fn State.check_line_exists(self, finding: Finding) {
  count = @line_count(finding.month) else fail unrecorded(finding.month)
  if not (0 <= finding.line < count) { fail no_such_line(finding.month) }
}

fn State.check_line_is_ordinary(self, finding: Finding) {
  if @is_on_subtotal(finding) {
    name = quoted(@line_name_now(finding.month, finding.line))
    fail calls.invalid(
      "{name} is a subtotal. Correct the line that the mistake is in, and it will follow."
    )
  }
}

fn State.save_step(edit self, edit tx: Tx, changed: Correction, take step: Step) {
  @corrections.put(changed.number, Correction { ..changed, revision: changed.revision + 1 })
  @add_step(edit tx, changed.finding.month, changed, step)
}

fn State.add_step(
  edit self,
  edit tx: Tx,
  month: YearMonth,
  correction: Correction,
  take step: Step,
) {
  taken = CorrectionStep { number: correction.number, step, finding: correction.finding }
  @add_to_history(edit tx, month, :correction(taken))
}

// ## What the claims mean
// These follow NOTES.md, and don't ask access.stet, so that a slip there is caught.

spec fn State.is_current(self, version: Version) -> Bool {
  @corrections.row(version.number)?.revision == version.revision
}

spec fn State.is_open_to_author(self, user_id: Str, number: Int) -> Bool {
  @corrections.row(number) is some(saved)
    and saved.author_id == user_id
    and saved.status is :waiting | :returned(_)
}

spec fn State.has_room_for(self, found: Finding) -> Bool { @count_in_month(found.month) < 90_000 }

spec fn State.has_room_on_desk(self, user_id: Str) -> Bool { @count_waiting_from(user_id) < 500 }

spec fn State.is_waiting(self, number: Int) -> Bool {
  @corrections.row(number)?.status is some(:waiting)
}

// One that's waiting adds nothing to its own month.
spec fn State.has_room_to_revise(self, number: Int, found: Finding) -> Bool {
  saved = @corrections.row(number) else return false
  if saved.status is not :waiting or saved.finding.month != found.month {
    return @has_room_for(found)
  }

  saved.finding.line == found.line or @count_on_line(found) < 92_231
}

spec fn State.can_be_decided(self, tx: Tx, version: Version) -> Bool {
  is_by(tx, :controller)
    and @is_current(version)
    and @corrections.row(version.number) is some(saved)
    and saved.author_id != tx.user_id
    and saved.status is :waiting
}

// No other correction has changed, and no edition, tolerance, subtotal or line's name.
spec fn State.has_only_saved(self, before: State, correction: Correction) -> Bool {
  @corrections.row(correction.number) == correction
    and @corrections.differs_only_at(before.corrections, correction.number)
    and identical(@editions, before.editions)
    and identical(@tolerances, before.tolerances)
    and identical(@subtotals, before.subtotals)
    and identical(@current_names, before.current_names)
}

spec fn State.has_only_set_status(self, before: State, number: Int, status: Status) -> Bool {
  before.corrections.row(number) is some(was)
    and @corrections.row(number) is some(now)
    and @has_only_saved(before, Correction { ..was, number, status, revision: now.revision })
}
