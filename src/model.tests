// Plays generated days of work against the server, and against a plain model of the brief that
// shares none of the server's arithmetic.
import calls { Edit }
import server/scenarios { TestClient }
import ../share/money { Adjustment, Money, Tolerance }
import ./corrections
import ./editions
import ./history
import ./main { play }
import ./months
import ./office { at_revision, close_january, hand_in, january, mistake }
import ./people { invited }
import ./records { Basis, CorrectionStep, Deed, Step, ToleranceChange }

type Line = Int where 0 <= it <= 1

// Amounts are in hundreds, so that totals often land right on a tolerance.
type Hundreds = Int where -6 <= it <= 6 and it != 0

type Work =
  | find(Line, Hundreds)
  | accept_oldest
  | return_oldest
  | tolerate(Line, Hundreds)
  | preview
  | reissue

data Slip { number: Int, line: Line, hundreds: Int }

data Model {
  editions: List<List<Int>> = [[500, 200]],
  tolerances: List<Int> = [10, 2],
  waiting: List<Slip> = [],
  unpublished: List<Slip> = [],
  preview: Basis? = none,
  is_preview_current: Bool = false,
  history: List<(Text, Deed)> = [("Cleo", :published(1))],
}

fn in_money(hundreds: Int) -> Money { Money.units(hundreds * 100_00) }

fn Model.drift(self, line: Int) -> Int {
  @unpublished.filter(it => it.line == line).sum(it => it.hundreds)
}

fn Model.enter(edit self, actor: Str, step: Step, slip: Slip) {
  finding = mistake(slip.line, in_money(slip.hundreds))
  @history.push((actor, :correction(CorrectionStep { number: slip.number, step, finding })))
}

fn Model.carry_out(edit self, work: Work, cleo: TestClient, bo: TestClient) {
  match work {
    :find(line, hundreds) => {
      number = hand_in(bo, mistake(line, in_money(hundreds))).value.number
      slip = Slip { number, line, hundreds }
      @enter("Bo", :handed_in, slip)
      @waiting.push(slip)
    }
    :accept_oldest | :return_oldest if @waiting.is_empty() => {}
    :accept_oldest => {
      slip = @waiting.remove(0)
      cleo.send(Server.corrections.accept(at_revision(slip.number, 1)))
      @enter("Cleo", :accepted, slip)
      @unpublished.push(slip)
      @is_preview_current = false
    }
    :return_oldest => {
      slip = @waiting.remove(0)
      cleo.send(Server.corrections.send_back(at_revision(slip.number, 1), "No"))
      @enter("Cleo", :returned("No"), slip)
    }
    :tolerate(line, hundreds) => {
      (was, now) = (in_money(@tolerances[line]), in_money(hundreds.abs()))
      change: Edit<Tolerance> = Edit.of(was, now)
      _ = cleo.send(Server.months.set_tolerance(january, line, change))
      @tolerances[line] = hundreds.abs()
      if now != was {
        @history.push(("Cleo", :changed_tolerance(ToleranceChange { line, was, now })))
      }
    }
    :preview => {
      @preview = cleo.send(Server.editions.preview(january)).basis
      @is_preview_current = true
    }
    :reissue => @reissue(cleo)
  }
}

fn Model.reissue(edit self, cleo: TestClient) {
  is_refused = cleo.send(Server.editions.reissue(@preview else return, "Late")) fails _
  expect is_refused == (not @is_preview_current or @unpublished.is_empty())
  if is_refused { return }
  @editions.push(List.filled_by(2, line => @editions[@editions.size - 1][line] + @drift(line)))
  @history.push(("Cleo", :published(@editions.size)))
  @unpublished.clear()
  @is_preview_current = false
}

fn Model.compare(self, client: TestClient) {
  figures =
    client.send(Server.editions.list(january)).map(report => report.figures.map(it => it.amount))
  expect figures == @editions.map(edition => edition.map(in_money))
  for i, line in client.send(Server.months.one(january)).lines {
    expect line.drift == in_money(@drift(i))
    expect line.is_flagged() == (@drift(i).abs() > @tolerances[i])
  }

  expect client.send(Server.history.of_month(january)).map(it => (it.actor, it.deed)) == @history
  counts = client.send(Server.months.list()).map(it => (it.accepted_count, it.waiting_count))
  expect counts == [(@unpublished.size, @waiting.size)]
}

test "the server agrees with a plain model" (day: List<Work>) with scenarios {
  set_time_limit(5m)
  play(() => {
    (cleo, bo) = (close_january(), invited("Bo"))
    var model = Model {}

    // Every day ends with a reissue from whatever preview is open, and then one from a new preview.
    ending: List<Work> = [:accept_oldest, :reissue, :preview, :reissue]
    for work in day + ending {
      model.carry_out(work, cleo, bo)
      model.compare(bo)
    }
  })
}
