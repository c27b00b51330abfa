// These tests break each rule on purpose. The mutations never do, so nothing else would notice if
// one were weakened.
import ../share/money { Adjustment, Money }
import ./helpers/office { february, january, mistake }

fn edition_of(revenue: Money) -> Edition {
  figures: List<Figure> = [Figure { line_name: "Revenue", amount: revenue }]
  Edition { figures, note: "", publisher_name: "Cleo", published_at: Moment.epoch() }
}

// Adds an entry to a month's history.
fn enter(edit db: State, actor_id: Str, deed: Deed, month: YearMonth = january) {
  db.history.insert((month, "{db.history.size()}"), Event { deed, actor_id, at: Moment.epoch() })
}

fn step_of(number: Int, step: Step, found: Finding) -> Deed {
  :correction(CorrectionStep { number, step, finding: found })
}

fn new_tolerance(line: Int, was: Tolerance, now: Tolerance) -> Deed {
  :changed_tolerance(ToleranceChange { line, was, now })
}

fn by_bo(number: Int, amount: Adjustment, status: Status) -> Correction {
  Correction {
    number,
    finding: mistake(0, amount),
    author_id: "bo",
    handed_in_at: Moment.epoch(),
    status,
  }
}

// January's revenue was published as 100. A correction of 5 is waiting, and one of 7 is accepted.
fn sample_state() -> State {
  var sample = State {}
  sample.editions.insert((january, 1), edition_of(100))
  sample.tolerances.insert(january, [10])
  enter(edit sample, "cleo", :published(1))
  sample.corrections.insert(1, by_bo(1, 5, :waiting))
  sample.corrections.insert(2, by_bo(2, 7, :accepted(2)))
  sample
}

// Returns the name of the first rule that this edit breaks, if any. `told` goes into January's
// history with it.
fn broken_by(user_id: Str, role: Role, make_edit: fn(edit State), told: [Deed] = []) -> Text? {
  broken_from(sample_state(), user_id, role, db => {
    for deed in told { enter(edit db, user_id, deed) }
    make_edit(edit db)
  })
}

fn broken_from(before: State, user_id: Str, role: Role, make_edit: fn(edit State)) -> Text? {
  var after = copy before, tx = saved_state.fake_tx(user_id, Moment.epoch(), role.rank())
  make_edit(edit after)
  saved_state.run_rules(before, after, edit tx)
  tx.broken_rule.map(rule => "{rule.text()}")
}

fn broken_by_cleo(make_edit: fn(edit State), told: [Deed] = []) -> Text? {
  broken_by("cleo", :controller, make_edit, told: told)
}

// Bo saves a new correction under this key, and enters that in the history.
fn broken_by_handing_in(key: Int, correction: Correction) -> Text? {
  broken_by("bo", :bookkeeper, db => {
    db.corrections.put(key, correction)
    enter(
      edit db,
      "bo",
      step_of(key, :handed_in, correction.finding),
      month: correction.finding.month,
    )
  })
}

test "only a controller can set someone else's name" {
  expect broken_by("ann", :auditor, db => db.names.put("ann", "Ann")) is none
  expect broken_by("bo", :bookkeeper, db => db.names.put("ann", "Ann")) is not none
  expect broken_by_cleo(db => db.names.put("ann", "Ann")) is none
}

test "published editions never change" {
  rule = "published editions never change"
  expect broken_by_cleo(db => db.editions.put((january, 1), edition_of(101))) == rule
  expect broken_by_cleo(db => db.editions.remove((january, 1))) == rule
}

test "only a controller publishes or sets a tolerance" {
  (rule, role) =
    ("only a controller publishes or sets a tolerance", each(Role.auditor, Role.bookkeeper))
  expect broken_by_cleo(db => db.tolerances.put(january, [99]), told: [new_tolerance(0, 10, 99)])
    is none
  expect broken_by("bo", role, db => db.tolerances.put(january, [99])) == rule
  expect broken_by("bo", role, db => db.editions.put((february, 1), edition_of(5))) == rule
}

test "the history is never rewritten" {
  expect broken_by_cleo(db => db.history.remove((january, "0"))) == "the history is never rewritten"
}

test "every change adds to its month's history" {
  rule = "every change adds to its month's history"
  expect broken_by_cleo(db => db.editions.put((february, 1), edition_of(5))) == rule
  expect broken_by_cleo(db => db.tolerances.put(february, [5])) == rule
  expect broken_by_cleo(db => db.tolerances.put(january, [99])) == rule
  expect broken_by_cleo(db => set_status(edit db, 1, :accepted(2))) == rule
}

test "no entry can account for adding or removing a recorded month's tolerance" {
  rule = "every change adds to its month's history"
  expect broken_by_cleo(db => db.tolerances.put(january, [])) == rule
  expect broken_by_cleo(db => db.tolerances.put(january, [10, 10])) == rule
  expect broken_by_cleo(db => db.tolerances.remove(january)) == rule
}

test "an entry with the wrong deed, number, line or amount doesn't count" {
  rule = "every change adds to its month's history"
  for deed in [
    step_of(1, :returned("Other words"), mistake(0, 5)),
    step_of(1, :accepted, mistake(0, 5)),
    step_of(2, :returned("No"), mistake(0, 5)),
    step_of(1, :returned("No"), mistake(1, 5)),
    step_of(1, :returned("No"), mistake(0, -5)),
  ] {
    expect broken_by_cleo(db => set_status(edit db, 1, :returned("No")), told: [deed]) == rule
  }

  for deed in [new_tolerance(0, 99, 10), new_tolerance(0, 11, 99), new_tolerance(1, 10, 99)] {
    expect broken_by_cleo(db => db.tolerances.put(january, [99]), told: [deed]) == rule
  }

  expect broken_by_cleo(db => db.editions.put((january, 2), edition_of(107)), told: [:published(1)])
    == rule
}

test "a correction that moves is in the history of both months" {
  var before = sample_state()
  before.editions.insert((february, 1), edition_of(100))
  before.tolerances.insert(february, [10])
  (found, tells_january) = (mistake(0, 5, february), each(true, false))
  broken = broken_from(before, "bo", :bookkeeper, db => {
    db.corrections.put(1, Correction { ..by_bo(1, 5, :waiting), finding: found, revision: 2 })
    enter(edit db, "bo", step_of(1, :revised, found), month: february)
    if tells_january { enter(edit db, "bo", step_of(1, :moved, found)) }
  })

  expect broken
    == if tells_january { none } else { some("every change adds to its month's history") }
}

test "an entry says who made the change, and when" {
  (actor_id, at) = each(("dev", Moment.epoch()), ("cleo", Moment.epoch() + 1s))
  broken = broken_by_cleo(db => {
    db.tolerances.put(january, [99])
    db.history.insert((january, "new"), Event { deed: new_tolerance(0, 10, 99), actor_id, at })
  })

  expect broken == "an entry says who made the change, and when"
}

test "an entry says only what happened" {
  for deed in [
    Deed.published(1),
    Deed.published(2),
    new_tolerance(0, 10, 10),
    new_tolerance(0, 10, 99),
    new_tolerance(0, 99, 10),
    step_of(2, :accepted, mistake(0, 7)),
    step_of(3, :handed_in, mistake(0, 5)),
  ] {
    expect broken_by_cleo(_ => {}, told: [deed]) == "an entry says only what happened"
  }
}

test "a true entry can't bring a false one with it, or a copy of itself" {
  accepted = step_of(1, :accepted, mistake(0, 5))
  for (extra, rule) in [
    (step_of(1, :accepted, mistake(0, 50)), "an entry says only what happened"),
    (step_of(1, :moved, mistake(0, 5)), "an entry says only what happened"),
    (accepted, "no deed is entered twice"),
  ] {
    expect broken_by_cleo(db => set_status(edit db, 1, :accepted(2)), told: [accepted, extra])
      == rule
  }
}

fn set_status(edit db: State, number: Int, status: Status) {
  _ = db.corrections.update(number, correction => {
    correction.status = status
    correction.revision += 1
  })
}

test "a settled correction never changes, and none is removed" {
  rule = "a settled correction never changes, and none is removed"
  expect broken_by_cleo(db => set_status(edit db, 2, :returned("No"))) == rule
  expect broken_by("bo", :bookkeeper, db => db.corrections.remove(1)) == rule
}

test "only the right person moves a correction" {
  rule = "only the right person moves a correction"
  expect broken_by_cleo(db => set_status(edit db, 1, :accepted(2)), told: [
    step_of(1, :accepted, mistake(0, 5)),
  ]) is none
  expect broken_by("cy", :bookkeeper, db => set_status(edit db, 1, :accepted(2))) == rule
  expect broken_by("bo", :controller, db => set_status(edit db, 1, :accepted(2))) == rule
  expect broken_by_cleo(db => set_status(edit db, 1, :withdrawn)) == rule
  expect broken_by_cleo(db => db.corrections.put(1, by_bo(1, 999, :accepted(2)))) == rule
  expect broken_by_handing_in(3, by_bo(3, 1, :waiting)) is none
  expect broken_by("cy", :bookkeeper, db => db.corrections.put(3, by_bo(3, 1, :waiting))) == rule
  expect broken_by("bo", :auditor, db => db.corrections.put(3, by_bo(3, 1, :waiting))) == rule
}

test "a correction is accepted for the next edition" {
  expect broken_by_cleo(db => set_status(edit db, 1, :accepted(each(1, 3))))
    == "a correction is accepted for the next edition"
}

test "editions are numbered with no gaps" {
  expect broken_by_cleo(db => db.editions.put((january, each(0, 3)), edition_of(107)))
    == "editions are numbered with no gaps"
}

test "an edition is the one before it plus its corrections" {
  expect broken_by_cleo(db => db.editions.put((january, 2), edition_of(107)), told: [:published(2)])
    is none
  expect broken_by_cleo(db => db.editions.put((january, 2), edition_of(each(100, 112, 114))))
    == "an edition is the one before it plus its corrections"
}

test "a changed correction has a new revision" {
  expect broken_by("bo", :bookkeeper, db => db.corrections.put(1, by_bo(1, 999, :waiting)))
    == "a changed correction has a new revision"
}

fn on_line(line: Int, correction: Correction) -> Correction {
  Correction { ..correction, finding: Finding { ..correction.finding, line } }
}

test "an edition leaves out none of its corrections" {
  var damaged = sample_state()
  damaged.corrections.insert(3, on_line(each(-1, 1), by_bo(3, 50, :accepted(2))))
  expect broken_from(
    damaged,
    "cleo",
    :controller,
    db => db.editions.put((january, 2), edition_of(107)),
  ) == "an edition leaves out none of its corrections"
}

test "an edition has as many lines as its month's first" {
  var damaged = sample_state(), longer = edition_of(107)
  longer.figures.push(Figure { line_name: "Rent", amount: 1 })
  damaged.editions.insert((january, 2), longer)
  damaged.current_names.insert(january, CurrentNames { names: longer.line_names(), revision: 1 })
  broken = broken_from(damaged, "cleo", :controller, db => {
    db.editions.put((january, 3), longer)
    enter(edit db, "cleo", :published(3))
  })

  expect broken == "an edition has as many lines as its month's first"
}

test "a month has one tolerance for each line" {
  count = each(0..=2)
  broken = broken_by_cleo(db => {
    db.editions.put((february, 1), edition_of(5))
    if count > 0 { db.tolerances.put(february, List.filled(count, 10)) }
    enter(edit db, "cleo", :published(1), month: february)
  })

  expect broken == if count == 1 { none } else { some("a month has one tolerance for each line") }
}

test "a correction names a line that its month has" {
  found = each(mistake(-1, 1), mistake(1, 1), mistake(0, 1, february))
  expect broken_by_handing_in(3, Correction { ..by_bo(3, 1, :waiting), finding: found })
    == "a correction names a line that its month has"
}

test "corrections are under their own numbers, with no gaps" {
  (key, number) = each((3, 4), (4, 4), (0, 0))
  expect broken_by_handing_in(key, by_bo(number, 1, :waiting))
    == "corrections are under their own numbers, with no gaps"
}

// January has this many corrections to its first line, counting the two in the sample.
fn crowded_state(count: Int) -> State {
  var crowded = sample_state()
  for number in 3..=count {
    author_id: Text = "bookkeeper {number / 500}"
    crowded.corrections.insert(number, Correction { ..by_bo(number, 1, :waiting), author_id })
  }

  crowded
}

test "a line gets no more corrections than can be added up" {
  set_time_limit(5m)
  count = each(92_231, 92_232)
  var crowded = crowded_state(count)
  crowded.corrections.put(1, on_line(1, by_bo(1, 5, :waiting)))
  broken = broken_from(crowded, "bo", :bookkeeper, db => {
    db.corrections.put(1, Correction { ..by_bo(1, 5, :waiting), revision: 2 })
    enter(edit db, "bo", step_of(1, :revised, mistake(0, 5)))
  })

  rule = "a line gets no more corrections than can be added up"
  expect broken == if count == 92_231 { none } else { some(rule) }
}

test "no month's corrections rise above 90,000" {
  set_time_limit(5m)
  count = each(90_000, 90_001)
  broken = broken_from(crowded_state(count - 1), "bo", :bookkeeper, db => {
    db.corrections.insert(count, by_bo(count, 1, :waiting))
    enter(edit db, "bo", step_of(count, :handed_in, mistake(0, 1)))
  })

  rule = "no month's corrections rise above 90,000"
  expect broken == if count == 90_000 { none } else { some(rule) }
}

test "nobody's waiting corrections rise above 500" {
  waiting = each(499, 500, 600)
  var crowded = sample_state()
  crowded.corrections.put(2, by_bo(2, 7, :returned("No")))
  for number in 3..=waiting + 1 {
    crowded.corrections.insert(number, by_bo(number, 1, :waiting))
  }

  // Bo revises a waiting one or a returned one, or hands in another.
  (number, step) = each((1, Step.revised), (2, Step.revised), (waiting + 2, Step.handed_in))
  broken = broken_from(crowded, "bo", :bookkeeper, db => {
    db.corrections.put(number, Correction { ..by_bo(number, 9, :waiting), revision: 2 })
    enter(edit db, "bo", step_of(number, step, mistake(0, 9)))
  })

  rule = "nobody's waiting corrections rise above 500"
  expect broken == if waiting == 499 or number == 1 { none } else { some(rule) }
}

// ## Subtotals

const total_of_both: Subtotals = [Subtotal { line: 2, added: [0, 1] }]

fn edition_with(amounts: [Money], subtotals: Subtotals) -> Edition {
  figures = List.filled_by(amounts.size, i => Figure { line_name: "Line {i}", amount: amounts[i] })
  Edition { ..edition_of(0), figures, subtotals }
}

fn record_january(edit db: State, amounts: [Money], subtotals: Subtotals) {
  db.editions.insert((january, 1), edition_with(amounts, subtotals))
  db.tolerances.insert(january, List.filled(amounts.size, 10))
  if not subtotals.is_empty() {
    db.subtotals.insert(january, CurrentSubtotals { subtotals, revision: 1 })
  }

  enter(edit db, "cleo", :published(1))
}

// January was published as 100, 20 and 120, and a correction of 7 to its first line is accepted.
fn totaled_state(subtotals: Subtotals = total_of_both) -> State {
  var totaled = State {}
  record_january(edit totaled, [100, 20, 120], subtotals)
  totaled.corrections.insert(1, by_bo(1, 7, :accepted(2)))
  totaled
}

fn broken_by_reissuing(before: State, edition: Edition) -> Text? {
  broken_from(before, "cleo", :controller, db => {
    db.editions.insert((january, 2), edition)
    enter(edit db, "cleo", :published(2))
  })
}

fn broken_by_recording(amounts: [Money], subtotals: Subtotals) -> Text? {
  broken_from(State {}, "cleo", :controller, db => record_january(edit db, amounts, subtotals))
}

test "an edition's subtotals equal their parts" {
  rule = "an edition's subtotals equal their parts"
  expect broken_by_recording([100, 20, 120], total_of_both) is none
  expect broken_by_recording([100, 20, 120.01], total_of_both) == rule
  expect broken_by_recording([0], [Subtotal { line: 0 }]) == rule
  expect broken_by_reissuing(totaled_state(), edition_with([107, 20, 127], total_of_both)) is none
  expect broken_by_reissuing(totaled_state(), edition_with([107, 20, 120], total_of_both)) == rule
}

test "an edition has its month's subtotals" {
  rule = "an edition has its month's subtotals"
  expect broken_by_reissuing(totaled_state(), edition_with([107, 20, 120], [])) == rule
  expect broken_by_reissuing(
    totaled_state(subtotals: []),
    edition_with([107, 20, 127], total_of_both),
  ) == rule
}

test "no subtotal counts a line twice" {
  expect broken_by_recording([1, 2], [Subtotal { line: 1, added: [0, 0] }])
    == "no subtotal counts a line twice"
}

test "no correction waits on a subtotal" {
  correction = on_line(2, by_bo(2, 1, :waiting))
  broken = broken_from(totaled_state(), "bo", :bookkeeper, db => {
    db.corrections.insert(2, correction)
    enter(edit db, "bo", step_of(2, :handed_in, correction.finding))
  })

  expect broken == "no correction waits on a subtotal"
}

// Saves January's subtotals, and enters that in the history.
fn put_subtotals(edit db: State, actor_id: Str, now: Subtotals, revision: Int = 2) {
  enter(edit db, actor_id, :changed_subtotals(SubtotalsChange {
    was: db.subtotals_of(january),
    now,
  }))

  db.subtotals.put(january, CurrentSubtotals { subtotals: now, revision })
}

fn broken_by_setting(before: State, now: Subtotals, revision: Int = 2) -> Text? {
  broken_from(
    before,
    "cleo",
    :controller,
    db => put_subtotals(edit db, "cleo", now, revision: revision),
  )
}

test "only a controller changes subtotals" {
  role = each(Role.auditor, Role.bookkeeper)
  expect broken_by_setting(totaled_state(), []) is none
  expect broken_from(totaled_state(), "bo", role, db => put_subtotals(edit db, "bo", []))
    == "only a controller changes subtotals"
}

test "changed subtotals have a new revision" {
  rule = "changed subtotals have a new revision"
  expect broken_by_setting(totaled_state(), [], revision: 1) == rule
  expect broken_from(totaled_state(), "cleo", :controller, db => db.subtotals.remove(january))
    == rule
}

test "a month's subtotals equal their parts in its latest edition" {
  var reissued = totaled_state(subtotals: [])
  expect broken_by_setting(reissued, total_of_both) is none
  reissued.editions.insert((january, 2), edition_with([107, 20, 120], []))
  expect broken_by_setting(reissued, total_of_both)
    == "a month's subtotals equal their parts in its latest edition"
}

test "a line with corrections of its own doesn't become a subtotal" {
  var plain = totaled_state(subtotals: [])
  plain.corrections.insert(2, on_line(2, by_bo(2, 7, :accepted(2))))
  expect broken_by_setting(plain, total_of_both)
    == "subtotals are only set where they can follow their parts"
  plain.corrections.insert(3, on_line(2, by_bo(3, -7, :accepted(2))))
  expect broken_by_setting(plain, total_of_both) is none
  plain.corrections.insert(4, on_line(2, by_bo(4, 1, :waiting)))
  expect broken_by_setting(plain, total_of_both) == "no correction waits on a subtotal"
}

test "a month with over 90,000 corrections gets no subtotals" {
  set_time_limit(5m)
  var crowded = totaled_state(subtotals: [])
  for number in 2..=90_001 {
    crowded.corrections.insert(number, by_bo(number, 1, :accepted(2)))
  }

  expect broken_by_setting(crowded, total_of_both)
    == "subtotals are only set where they can follow their parts"
}

test "an edition's subtotals leave out only corrections that cancel" {
  var damaged = totaled_state()
  damaged.corrections.insert(2, on_line(2, by_bo(2, 1, :accepted(2))))
  expect broken_by_reissuing(damaged, edition_with([107, 20, 127], total_of_both))
    == "an edition's subtotals leave out only corrections that cancel"
}

test "a change of subtotals is in the history, with just what they were and are" {
  other: Subtotals = [Subtotal { line: 2, added: [1, 0] }]
  untold = broken_from(totaled_state(), "cleo", :controller, db => {
    db.subtotals.put(january, CurrentSubtotals { subtotals: [], revision: 2 })
    enter(
      edit db,
      "cleo",
      :changed_subtotals(
        each(
          SubtotalsChange { was: other, now: [] },
          SubtotalsChange { was: total_of_both, now: other },
        )
      ),
    )
  })

  expect untold == "every change adds to its month's history"
  for now in [other, total_of_both] {
    made_up = Deed.changed_subtotals(SubtotalsChange { was: total_of_both, now })
    expect broken_from(totaled_state(), "cleo", :controller, db => enter(edit db, "cleo", made_up))
      == "an entry says only what happened"
  }
}

test "a release doesn't start on subtotals that disagree with the other tables" {
  var damaged = totaled_state()
  expect damaged.all_subtotals_agree()
  match each(0..4) {
    0 => damaged.editions.put((january, 1), edition_with([100, 20, 121], total_of_both))
    1 => damaged.editions.insert((january, 2), edition_with([107, 20, 120], []))
    2 => damaged.corrections.insert(2, on_line(2, by_bo(2, 1, :waiting)))
    else => damaged.subtotals.insert(february, CurrentSubtotals { subtotals: [], revision: 1 })
  }

  expect not damaged.all_subtotals_agree()
}

// ## Names of lines

test "an edition has its month's names" {
  var renamed = sample_state(), edition = edition_of(107)
  renamed.current_names.insert(january, CurrentNames { names: ["Sales"], revision: 1 })
  rule = "an edition has its month's names"
  expect broken_by_reissuing(renamed, edition) == rule
  edition.figures[0].line_name = "Sales"
  expect broken_by_reissuing(renamed, edition) is none
  expect broken_by_reissuing(sample_state(), edition) == rule
}

fn new_name(line: Int, was: LineName, now: LineName) -> Deed {
  :renamed_line(NameChange { line, was, now })
}

// Renames the only line of `sample_state`, without entering that in the history.
fn rename_to_sales(edit db: State, revision: Int = 1) {
  db.current_names.put(january, CurrentNames { names: ["Sales"], revision })
}

const told_of_sales: List<Deed> = [new_name(0, "Revenue", "Sales")]

test "only a controller renames a line" {
  role = each(Role.auditor, Role.bookkeeper)
  expect broken_by_cleo(db => rename_to_sales(edit db), told: told_of_sales) is none
  expect broken_by("bo", role, db => rename_to_sales(edit db), told: told_of_sales)
    == "only a controller renames a line"
}

test "changed names have a new revision" {
  rule = "changed names have a new revision"
  expect broken_by_cleo(db => rename_to_sales(edit db, revision: 0), told: told_of_sales) == rule
  var renamed = sample_state()
  rename_to_sales(edit renamed)
  expect broken_from(renamed, "cleo", :controller, db => db.current_names.remove(january)) == rule
}

test "a rename changes no edition, tolerance, subtotal or correction" {
  broken = broken_by_cleo(db => {
    rename_to_sales(edit db)
    match each(0..4) {
      0 => db.editions.put((february, 1), edition_of(5))
      1 => db.tolerances.put(january, [99])
      2 => put_subtotals(edit db, "cleo", [])
      else => set_status(edit db, 1, :accepted(2))
    }
  })

  expect broken == "a rename changes no edition, tolerance, subtotal or correction"
}

test "a rename is in the history, with just the old name and the new" {
  for deed in [
    new_name(0, "Sales", "Revenue"),
    new_name(0, "revenue", "Sales"),
    new_name(0, "Revenue", "sales"),
    new_name(1, "Revenue", "Sales"),
    new_name(0, "Revenue", "Revenue"),
  ] {
    expect broken_by_cleo(db => rename_to_sales(edit db), told: [deed])
      == "every change adds to its month's history"
    expect broken_by_cleo(_ => {}, told: [deed]) == "an entry says only what happened"
  }
}

test "a month has one name for each line" {
  nameless = CurrentNames { names: [], revision: 1 }
  for month in [january, february] {
    expect broken_by_cleo(db => db.current_names.put(month, nameless))
      == "a month has one name for each line"
  }
}

// Only the first broken rule is named, which would be the one above, so this asks the history's.
test "no entry can account for removing a line's name" {
  var nameless = sample_state()
  nameless.current_names.put(january, CurrentNames { names: [], revision: 1 })
  expect not tells_every_change(sample_state(), nameless)
}

test "no two lines of a month have the same name" {
  (name, rule): (LineName, Text?) =
    each(("line 0", "no two lines of a month have the same name"), ("line 1", none))
  by_renaming = broken_from(totaled_state(), "cleo", :controller, db => {
    db.current_names.put(january, CurrentNames { names: ["Line 0", name, "Line 2"], revision: 1 })
    enter(edit db, "cleo", new_name(1, "Line 1", name))
  })

  by_recording = broken_from(State {}, "cleo", :controller, db => {
    record_january(edit db, [1, 2], [])
    _ = db.editions.update((january, 1), first => { first.figures[1].line_name = name })
  })

  expect by_renaming == rule and by_recording == rule
}

fn broken_by_renaming(was: [LineName], line: Int, name: LineName) -> Text? {
  var named = totaled_state(), names = List<LineName>()
  names.extend(was)
  named.current_names.put(january, CurrentNames { names, revision: 1 })
  names[line] = name
  broken_from(named, "cleo", :controller, db => {
    db.current_names.put(january, CurrentNames { names, revision: 2 })
    enter(edit db, "cleo", new_name(line, was[line], name))
  })
}

test "a line's new name differs by more than case or spacing" {
  rule = "a line's new name differs by more than case or spacing"
  expect broken_by_renaming(["A", "B C", "D"], each(0, 2), "b\tc") == rule
  expect broken_by_renaming(["A", "B C", "D"], 1, "b\tc") is none
  expect broken_from(State {}, "cleo", :controller, db => {
    record_january(edit db, [1, 2], [])
    _ = db.editions.update((january, 1), first => { first.figures[1].line_name = "Line  0" })
  }) == rule

  // A pair that's already saved holds up no other change, but can't be respelt as a pair.
  expect broken_by_renaming(["A", "B C", "B  C"], each(0..3), "E") is none
  expect broken_by_renaming(["A", "B C", "B  C"], each(0..3), "B   C") == rule
}

test "a release doesn't start on names that are shared, or aren't one for each line" {
  var damaged = totaled_state()
  expect damaged.all_names_agree()
  match each(0..4) {
    0 => _ = damaged.editions.update((january, 1), it => { it.figures[1].line_name = "line 0" })
    1 => damaged.current_names.put(january, CurrentNames { names: ["A", "B", "a"], revision: 1 })
    2 => damaged.current_names.put(january, CurrentNames { names: ["A", "B"], revision: 1 })
    else => damaged.current_names.put(february, CurrentNames { names: [], revision: 1 })
  }

  expect not damaged.all_names_agree()
}
