// Plays generated days of work against the server, and against a plain model of the brief that
// shares none of the server's arithmetic.
import calls { Edit }
import server/scenarios { TestClient }
import ../share/closing { ClosingLine }
import ../share/money { Adjustment, Money, Tolerance }
import ../share/subtotals { Subtotal }
import ../share/words { LineName }
import ./corrections
import ./editions
import ./helpers/accounts { invited, signed_in }
import ./helpers/office { at_revision, hand_in, january, mistake, usual_closing }
import ./helpers/statement { rename }
import ./history { Happening }
import ./main { play }
import ./months
import ./records { Basis, CorrectionStep, Deed, NameChange, Step, SubtotalsChange, ToleranceChange }
import ./register

// After Revenue and Payroll come two lines that may be subtotals. The second adds Payroll back.
type Line = Int where 0 <= it <= 3

const first_names: List<LineName> = ["Revenue", "Payroll", "Margin", "Before payroll"]
const margin = Subtotal { line: 2, added: [0], subtracted: [1] }
const before_payroll = Subtotal { line: 3, added: [2, 1] }
const choices: List<List<Subtotal>> = [[], [margin], [before_payroll], [margin, before_payroll]]

type Choice = Int where 0 <= it <= 3

// There are few names to rename to, so that they often clash.
const new_names: List<LineName> = [
  "Revenue",
  "revenue",
  "Wages",
  "WAGES",
  "Before  payroll",
  "BEFORE\u{a0}PAYROLL",
]

type NameChoice = Int where 0 <= it < new_names.size

// Amounts are in hundreds, so that totals often land right on a tolerance.
type Hundreds = Int where -6 <= it <= 6 and it != 0

type Work =
  | find(Line, Hundreds)
  | find_and_accept(Line, Hundreds)
  | accept_oldest
  | return_oldest
  | tolerate(Line, Hundreds)
  | subtotal(Choice)
  | rename(Line, NameChoice)
  | preview
  | reissue

data Slip { number: Int, line: Line, hundreds: Int }

data Model {
  editions: List<List<Int>> = [[500, 200, 300, 500]],
  published_with: List<List<Subtotal>>,
  subtotals: List<Subtotal>,
  names: List<LineName> = first_names,
  published_names: List<List<LineName>> = [first_names],
  tolerances: List<Int> = [10, 2, 4, 3],
  waiting: List<Slip> = [],
  unpublished: List<Slip> = [],
  preview: Basis? = none,
  is_preview_current: Bool = false,
  history: List<(Text, Deed)> = [("Cleo", :published(1))],
}

fn in_money(hundreds: Int) -> Money { Money.units(hundreds * 100_00) }

fn Model.own_total(self, line: Int) -> Int {
  @unpublished.filter(it => it.line == line).sum(it => it.hundreds)
}

// The sign with which a correction to `line` reaches `whole`, or else 0.
fn Model.sign(self, whole: Int, line: Int) -> Int {
  found = @subtotals.first_where(it => it.line == whole)
    else return if whole == line { 1 } else { 0 }
  found.added.sum(part => @sign(part, line)) - found.subtracted.sum(part => @sign(part, line))
}

fn Model.drift(self, whole: Int) -> Int {
  @unpublished.sum(it => @sign(whole, it.line) * it.hundreds)
}

fn Model.latest(self, line: Int) -> Int { @editions[@editions.size - 1][line] }

fn Model.enter(edit self, actor: Str, step: Step, slip: Slip) {
  finding = mistake(slip.line, in_money(slip.hundreds))
  @history.push((actor, :correction(CorrectionStep { number: slip.number, step, finding })))
}

fn Model.carry_out(edit self, work: Work, cleo: TestClient, bo: TestClient) {
  match work {
    :find(line, hundreds) | :find_and_accept(line, hundreds)
        if @subtotals.any(it => it.line == line) => {
      expect hand_in(bo, mistake(line, in_money(hundreds))) fails e
        and e.message.contains("is a subtotal")
    }
    :find_and_accept(line, hundreds) => {
      @carry_out(:find(line, hundreds), cleo, bo)
      @waiting.insert(0, @waiting.pop() else never)
      @carry_out(:accept_oldest, cleo, bo)
    }
    :find(line, hundreds) => {
      number = hand_in(bo, mistake(line, in_money(hundreds))).value.number
      slip = Slip { number, line, hundreds }
      @enter("Bo", :handed_in, slip)
      @waiting.push(slip)
    }
    :accept_oldest | :return_oldest if @waiting.is_empty() => {}
    :accept_oldest => {
      slip = @waiting.remove(0)
      cleo.send(Server.corrections.accept(at_revision(slip.number, 1)))
      @enter("Cleo", :accepted, slip)
      @unpublished.push(slip)
      @is_preview_current = false
    }
    :return_oldest => {
      slip = @waiting.remove(0)
      cleo.send(Server.corrections.send_back(at_revision(slip.number, 1), "No"))
      @enter("Cleo", :returned("No"), slip)
    }
    :tolerate(line, hundreds) => {
      (was, now) = (in_money(@tolerances[line]), in_money(hundreds.abs()))
      change: Edit<Tolerance> = Edit.of(was, now)
      _ = cleo.send(Server.months.set_tolerance(january, line, change))
      @tolerances[line] = hundreds.abs()
      if now != was {
        @history.push(("Cleo", :changed_tolerance(ToleranceChange { line, was, now })))
      }
    }
    :subtotal(choice) => @set_subtotals(choices[choice], cleo)
    :rename(line, choice) => @rename(line, new_names[choice], cleo)
    :preview => {
      @preview = cleo.send(Server.editions.preview(january)).basis
      @is_preview_current = true
    }
    :reissue => @reissue(cleo)
  }
}

fn Model.set_subtotals(edit self, now: [Subtotal], cleo: TestClient) {
  is_allowed = now.all(it => {
    @latest(it.line)
        == it.added.sum(part => @latest(part)) - it.subtracted.sum(part => @latest(part))
      and @own_total(it.line) == 0
      and not @waiting.any(slip => slip.line == it.line)
  })

  is_refused = cleo.send(Server.months.set_subtotals(january, @subtotals, now)) fails _
  expect is_refused == not is_allowed
  if is_refused or now == @subtotals { return }
  @history.push(("Cleo", :changed_subtotals(SubtotalsChange { was: @subtotals, now })))
  @subtotals = now
  @is_preview_current = false
}

fn as_read(name: Str) -> Text { name.replace("\u{a0}", " ").replace("  ", " ").lower_ascii() }

fn Model.rename(edit self, line: Line, now: LineName, cleo: TestClient) {
  was = copy @names[line]
  is_taken = @names.any(other => other != was and as_read(other) == as_read(now))
  is_refused = rename(cleo, line, was, now) fails _
  expect is_refused == is_taken
  if is_refused or now == was { return }
  @history.push(("Cleo", :renamed_line(NameChange { line, was, now })))
  @names[line] = now
  @is_preview_current = false
}

fn Model.reissue(edit self, cleo: TestClient) {
  is_refused = cleo.send(Server.editions.reissue(@preview else return, "Late")) fails _
  expect is_refused == (not @is_preview_current or @unpublished.is_empty())
  if is_refused { return }
  @editions.push(List.filled_by(4, line => @latest(line) + @drift(line)))
  @published_with.push(@subtotals)
  @published_names.push(@names)
  @history.push(("Cleo", :published(@editions.size)))
  @unpublished.clear()
  @is_preview_current = false
}

fn Model.compare(self, client: TestClient) {
  reports = client.send(Server.editions.list(january))
  expect reports.map(it => it.subtotals) == @published_with
  expect reports.map(report => report.figures.map(it => it.line_name)) == @published_names
  figures = reports.map(report => report.figures.map(it => it.amount))
  expect figures == @editions.map(edition => edition.map(in_money))
  for i, line in client.send(Server.months.one(january)).lines {
    expect line.name == @names[i]
    expect line.drift == in_money(@drift(i))
    expect line.is_flagged() == (@drift(i).abs() > @tolerances[i])
    expect line.accepted_count == @unpublished.count(it => @sign(i, it.line) != 0)
    expect line.waiting_total == in_money(@waiting.sum(it => @sign(i, it.line) * it.hundreds))
  }

  expect client.send(Server.register.all()).all(it => it.line_name == @names[it.finding.line])
  happenings = client.send(Server.history.of_month(january))
  expect happenings.map(it => (it.actor, it.deed)) == @history
  check_names_of_the_time(happenings)
  counts = client.send(Server.months.list()).map(it => (it.accepted_count, it.waiting_count))
  expect counts == [(@unpublished.size, @waiting.size)]
}

// The server works back from the current names, and this works forward from the first.
fn check_names_of_the_time(happenings: [Happening]) {
  var names = first_names.map(name => Text(name))
  for it in happenings {
    match it.deed {
      :published(_) => {}
      :renamed_line(change) => names[change.line] = change.now
      :changed_tolerance(change) => expect it.line_name == names[change.line]
      :changed_subtotals(_) => expect it.line_names == names
      :correction(taken) => expect it.line_name == names[taken.finding.line]
    }
  }
}

test "the server agrees with a plain model" (first: Choice, day: List<Work>) with scenarios {
  set_time_limit(5m)
  play(() => {
    (cleo, bo) = (signed_in("Cleo"), invited("Bo"))
    var entered = usual_closing(january)
    entered.lines.push(ClosingLine { id: 2, name: "Margin", total: 30_000, tolerance: 400 })
    entered.lines.push(ClosingLine { id: 3, name: "Before payroll", total: 50_000, tolerance: 300 })
    entered.subtotals = choices[first]
    _ = cleo.send(Server.months.record(entered))
    var model = Model { subtotals: choices[first], published_with: [choices[first]] }

    // Every day ends with a reissue from whatever preview is open, and then one from a new preview.
    ending: List<Work> = [:accept_oldest, :reissue, :preview, :reissue]
    for work in day + ending {
      model.carry_out(work, cleo, bo)
      model.compare(bo)
    }
  })
}
