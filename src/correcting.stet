// A correction's life, from being handed in until it's accepted or withdrawn.
part of state

// Returns the new correction's number.
pub fn State.hand_in(edit self, edit tx: Tx, finding: Finding) -> Int {
  permit(tx.role, :hand_in)
  @check_line_exists(finding)
  number = @corrections.size() + 1
  correction = Correction { number, finding, author_id: tx.user_id, handed_in_at: tx.now }
  @corrections.insert(number, correction)
  @add_step(edit tx, finding.month, correction, :handed_in)
  number
}

// This also puts a returned correction back before the controller.
pub fn State.revise(edit self, edit tx: Tx, number: Int, change: Edit<Finding>) -> Finding {
  saved = @correction_to(tx, :revise, number)
  finding = change.over(saved.finding)
  @check_line_exists(finding)
  if finding == saved.finding and saved.status is :waiting { return finding }

  revised = Correction { ..saved, finding, status: :waiting }
  if finding.month != saved.finding.month {
    @add_step(edit tx, saved.finding.month, revised, :moved)
  }

  @save_step(edit tx, revised, :revised)
  finding
}

pub fn State.withdraw(edit self, edit tx: Tx, seen: Seen<Version>) {
  claim if succeeds { old @is_current(seen.value) }

  saved = @correction_as_seen(tx, :withdraw, seen)
  @save_step(edit tx, Correction { ..saved, status: :withdrawn }, :withdrew)
}

pub fn State.accept(edit self, edit tx: Tx, seen: Seen<Version>) {
  claim if succeeds { old @is_current(seen.value) }

  saved = @correction_as_seen(tx, :decide, seen)
  next_edition = @latest_number(saved.finding.month) + 1
  @save_step(edit tx, Correction { ..saved, status: :accepted(next_edition) }, :accepted)
}

pub fn State.send_back(edit self, edit tx: Tx, seen: Seen<Version>, note: Reason) {
  claim if succeeds { old @is_current(seen.value) }

  saved = @correction_as_seen(tx, :decide, seen)
  @save_step(edit tx, Correction { ..saved, status: :returned(note) }, :returned(note))
}

spec fn State.is_current(self, version: Version) -> Bool {
  @corrections.row(version.number)?.revision == version.revision
}

fn State.check_line_exists(self, finding: Finding) {
  first = @editions.get((finding.month, 1)) else fail unrecorded(finding.month)
  if not (0 <= finding.line < first.figures.size) { fail no_such_line(finding.month) }
}

fn State.correction_as_seen(self, tx: Tx, move: Move, seen: Seen<Version>) -> Correction {
  saved = @correction_to(tx, move, seen.value.number)
  seen.check_unchanged(
    saved.version(),
    "This correction has changed since you saw it. Please look again.",
  )
  saved
}

fn State.save_step(edit self, edit tx: Tx, changed: Correction, take step: Step) {
  @corrections.put(changed.number, Correction { ..changed, revision: changed.revision + 1 })
  @add_step(edit tx, changed.finding.month, changed, step)
}

fn State.add_step(
  edit self,
  edit tx: Tx,
  month: YearMonth,
  correction: Correction,
  take step: Step,
) {
  taken = CorrectionStep { number: correction.number, step, finding: correction.finding }
  @add_to_history(edit tx, month, :correction(taken))
}
