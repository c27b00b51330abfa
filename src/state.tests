// These tests break each rule on purpose. The mutations never do, so nothing else would notice if
// one were weakened.
import ../share/money { Adjustment, Money }
import ./office { february, january, mistake }

fn edition_of(revenue: Money) -> Edition {
  figures: List<Figure> = [Figure { line_name: "Revenue", amount: revenue }]
  Edition { figures, note: "", publisher_name: "Cleo", published_at: Moment.epoch() }
}

fn any_event() -> Event {
  Event { deed: :published(1), actor_id: "cleo", at: Moment.epoch() }
}

fn by_bo(number: Int, amount: Adjustment, status: Status) -> Correction {
  Correction {
    number,
    finding: mistake(0, amount),
    author_id: "bo",
    handed_in_at: Moment.epoch(),
    status,
  }
}

// January's revenue was published as 100. A correction of 5 is waiting, and one of 7 is accepted.
fn sample_state() -> State {
  var sample = State {}
  sample.editions.insert((january, 1), edition_of(100))
  sample.tolerances.insert(january, [10])
  sample.history.insert((january, "first"), any_event())
  sample.corrections.insert(1, by_bo(1, 5, :waiting))
  sample.corrections.insert(2, by_bo(2, 7, :accepted(2)))
  sample
}

// Returns the name of the rule that this edit breaks, if any. It's given an entry in January's
// history.
fn broken_by(user_id: Str, role: Role, make_edit: fn(edit State)) -> Text? {
  broken_from(sample_state(), user_id, role, make_edit)
}

fn broken_from(before: State, user_id: Str, role: Role, make_edit: fn(edit State)) -> Text? {
  var after = copy before, tx = saved_state.fake_tx(user_id, Moment.epoch(), role.rank())
  after.history.insert((january, "second"), any_event())
  make_edit(edit after)
  saved_state.run_rules(before, after, edit tx)
  tx.broken_rule.map(rule => "{rule.text()}")
}

fn broken_by_cleo(make_edit: fn(edit State)) -> Text? { broken_by("cleo", :controller, make_edit) }

test "only a controller can set someone else's name" {
  expect broken_by("ann", :auditor, db => db.names.put("ann", "Ann")) is none
  expect broken_by("bo", :bookkeeper, db => db.names.put("ann", "Ann")) is not none
  expect broken_by_cleo(db => db.names.put("ann", "Ann")) is none
}

test "published editions never change" {
  rule = "published editions never change"
  expect broken_by_cleo(db => db.editions.put((january, 1), edition_of(101))) == rule
  expect broken_by_cleo(db => db.editions.remove((january, 1))) == rule
}

test "only a controller publishes or sets a tolerance" {
  (rule, role) =
    ("only a controller publishes or sets a tolerance", each(Role.auditor, Role.bookkeeper))
  expect broken_by_cleo(db => db.tolerances.put(january, [99])) is none
  expect broken_by("bo", role, db => db.tolerances.put(january, [99])) == rule
  expect broken_by("bo", role, db => db.editions.put((february, 1), edition_of(5))) == rule
}

test "the history is never rewritten" {
  expect broken_by_cleo(db => db.history.remove((january, "first")))
    == "the history is never rewritten"
}

test "every change adds to its month's history" {
  rule = "every change adds to its month's history"
  expect broken_by_cleo(db => db.editions.put((february, 1), edition_of(5))) == rule
  expect broken_by_cleo(db => db.tolerances.put(february, [5])) == rule
}

fn set_status(edit db: State, number: Int, status: Status) {
  _ = db.corrections.update(number, correction => {
    correction.status = status
    correction.revision += 1
  })
}

test "a settled correction never changes, and none is removed" {
  rule = "a settled correction never changes, and none is removed"
  expect broken_by_cleo(db => set_status(edit db, 2, :returned("No"))) == rule
  expect broken_by("bo", :bookkeeper, db => db.corrections.remove(1)) == rule
}

test "only the right person moves a correction" {
  rule = "only the right person moves a correction"
  expect broken_by_cleo(db => set_status(edit db, 1, :accepted(2))) is none
  expect broken_by("cy", :bookkeeper, db => set_status(edit db, 1, :accepted(2))) == rule
  expect broken_by("bo", :controller, db => set_status(edit db, 1, :accepted(2))) == rule
  expect broken_by_cleo(db => set_status(edit db, 1, :withdrawn)) == rule
  expect broken_by_cleo(db => db.corrections.put(1, by_bo(1, 999, :accepted(2)))) == rule
  expect broken_by("bo", :bookkeeper, db => db.corrections.put(3, by_bo(3, 1, :waiting))) is none
  expect broken_by("cy", :bookkeeper, db => db.corrections.put(3, by_bo(3, 1, :waiting))) == rule
  expect broken_by("bo", :auditor, db => db.corrections.put(3, by_bo(3, 1, :waiting))) == rule
}

test "a correction is accepted for the next edition" {
  expect broken_by_cleo(db => set_status(edit db, 1, :accepted(each(1, 3))))
    == "a correction is accepted for the next edition"
}

test "editions are numbered with no gaps" {
  expect broken_by_cleo(db => db.editions.put((january, each(0, 3)), edition_of(107)))
    == "editions are numbered with no gaps"
}

test "an edition is the one before it plus its corrections" {
  expect broken_by_cleo(db => db.editions.put((january, 2), edition_of(107))) is none
  expect broken_by_cleo(db => db.editions.put((january, 2), edition_of(each(100, 112, 114))))
    == "an edition is the one before it plus its corrections"
}

test "a changed correction has a new revision" {
  expect broken_by("bo", :bookkeeper, db => db.corrections.put(1, by_bo(1, 999, :waiting)))
    == "a changed correction has a new revision"
}

fn on_line(line: Int, correction: Correction) -> Correction {
  Correction { ..correction, finding: Finding { ..correction.finding, line } }
}

test "an edition leaves out none of its corrections" {
  var damaged = sample_state()
  damaged.corrections.insert(3, on_line(each(-1, 1), by_bo(3, 50, :accepted(2))))
  expect broken_from(
    damaged,
    "cleo",
    :controller,
    db => db.editions.put((january, 2), edition_of(107)),
  ) == "an edition leaves out none of its corrections"
}

test "an edition has as many lines as its month's first" {
  var damaged = sample_state(), longer = edition_of(107)
  longer.figures.push(Figure { line_name: "Rent", amount: 1 })
  damaged.editions.insert((january, 2), longer)
  expect broken_from(damaged, "cleo", :controller, db => db.editions.put((january, 3), longer))
    == "an edition has as many lines as its month's first"
}

test "a month has one tolerance for each line" {
  rule = "a month has one tolerance for each line"
  expect broken_by_cleo(db => db.tolerances.put(january, [])) == rule
  expect broken_by_cleo(db => db.tolerances.put(january, [10, 10])) == rule
  expect broken_by_cleo(db => db.tolerances.remove(january)) == rule
}

test "a correction names a line that its month has" {
  found = each(mistake(-1, 1), mistake(1, 1))
  stray = Correction { ..by_bo(3, 1, :waiting), finding: found }
  expect broken_by("bo", :bookkeeper, db => db.corrections.put(3, stray))
    == "a correction names a line that its month has"
}

test "corrections are under their own numbers, with no gaps" {
  (key, number) = each((3, 4), (4, 4), (0, 0))
  expect broken_by("bo", :bookkeeper, db => db.corrections.put(key, by_bo(number, 1, :waiting)))
    == "corrections are under their own numbers, with no gaps"
}
