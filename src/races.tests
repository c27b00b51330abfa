// People act on one month at once. Their replies, and the books that they leave, have to be what a
// plain model gives for some order of the same acts.
//
// A simulation that starts a server gets only a dozen runs, so each scene here holds many races.
import calls { Edit }
import random
import tasks
import time { YearMonth }
import server/scenarios { TestClient }
import ../share/entry { Stage }
import ../share/money { Money }
import ./cases
import ./corrections
import ./editions
import ./helpers/accounts { invited }
import ./helpers/office {
  at_revision, close_january, get_accepted, hand_in, january, mistake, revenue, usual_closing,
}
import ./history
import ./main { play }
import ./months
import ./records { Basis }

with scenarios

// Each race starts with 1,200 accepted, and Bo's correction of 7 waiting. The first five act on
// that correction. A reissue is from a preview without it, or from one with it.
type Act = accept | accept_revised | send_back | withdraw | revise | reissue_without | reissue_with

// `stage`, `revision` and `amount` are the correction's. `actors` are from the month's history.
data Books {
  stage: Stage = :waiting,
  revision: Int = 1,
  amount: Money = 7,
  editions: List<Money> = [50_000],
  drift: Money = 1_200,
  actors: List<Text> = ["Cleo", "Bo", "Cleo", "Bo"],
}

table Act.actor(self) -> Str {
  :accept or :reissue_with => "Dev"
  :withdraw or :revise     => "Bo"
  else                     => "Cleo"
}

// Whatever someone does, it only goes through if things still stand as they saw them.
fn Books.allows(self, act: Act) -> Bool {
  match act {
    :accept | :send_back | :withdraw | :revise => @revision == 1
    :accept_revised => @revision == 2 and @stage is :waiting
    :reissue_without => @editions.size == 1 and @stage is not :accepted
    :reissue_with => @editions.size == 1 and @stage is :accepted
  }
}

fn Books.carry_out(edit self, act: Act) -> Bool {
  if not @allows(act) { return false }
  @actors.push(act.actor())
  if act is not (:reissue_without | :reissue_with) { @revision += 1 }
  match act {
    :accept | :accept_revised => (@stage, @drift) = (:accepted, @drift + @amount)
    :send_back => @stage = :returned
    :withdraw => @stage = :withdrawn
    :revise => (@stage, @amount) = (:waiting, 8_000)
    :reissue_without | :reissue_with => {
      @editions.push(@editions[0] + @drift)
      @drift = 0
      if @stage is :accepted { @stage = :published }
    }
  }

  true
}

// Whether some order of these acts gives each its outcome, and leads from `books` to `end`.
fn can_explain(books: Books, outcomes: [(Act, Bool)], end: Books) -> Bool {
  for i, (act, is_done) in outcomes {
    var next = copy books
    if next.carry_out(act) != is_done { continue }
    if can_explain(next, outcomes[..i] + outcomes[i + 1..], end) { return true }
  }

  outcomes.is_empty() and books == end
}

type Office { cleo: TestClient, dev: TestClient, bo: TestClient, month: YearMonth = january }

fn Office.new() -> Office {
  Office { cleo: close_january(), dev: invited("Dev", :controller), bo: invited("Bo") }
}

// Runs one race, in a month of its own. Each act is sent after its delay.
fn Office.race(edit self, acts: [(Act, Duration)]) -> Books {
  @month = @month.plus_months(-1) else never
  _ = @cleo.send(Server.months.record(usual_closing(@month)))
  get_accepted(@bo, @cleo, mistake(revenue, 1_200, @month))
  basis = @cleo.send(Server.editions.preview(@month)).basis
  number = hand_in(@bo, mistake(revenue, 7, @month)).value.number

  outcomes = tasks.map(acts, ((act, delay)) => {
    scenarios.wait(delay)
    status = @send(act, number, basis)
    expect status is 200 | 400 | 403 | 409
    (act, status == 200)
  })

  books = @read_books(number)
  expect can_explain(Books {}, outcomes, books)
  books
}

// Returns the reply's status.
fn Office.send(self, act: Act, number: Int, basis: Basis) -> Int {
  first = at_revision(number, 1)
  change = Edit.of(mistake(revenue, 7, @month), mistake(revenue, 8_000, @month))
  with_it = Basis { ..basis, corrections: basis.corrections + [number] }
  reply = match act {
    :accept => @dev.post_call(Server.corrections.accept(first))
    :accept_revised => @cleo.post_call(Server.corrections.accept(at_revision(number, 2)))
    :send_back => @cleo.post_call(Server.corrections.send_back(first, "No"))
    :withdraw => @bo.post_call(Server.corrections.withdraw(first))
    :revise => @bo.post_call(Server.corrections.revise(first, change))
    :reissue_without => @cleo.post_call(Server.editions.reissue(basis, "Late"))
    :reissue_with => @dev.post_call(Server.editions.reissue(with_it, "Late"))
  }

  reply.status()
}

fn Office.read_books(self, number: Int) -> Books {
  shown = @bo.send(Server.cases.one(number))
  Books {
    stage: shown.entry.stage,
    revision: shown.version.revision,
    amount: shown.entry.finding.amount,
    editions: @bo.send(Server.editions.list(@month)).map(it => it.figures[revenue].amount),
    drift: shown.line.drift,
    actors: @bo.send(Server.history.of_month(@month)).map(it => it.actor),
  }
}

test "any three acts that are sent together, in any order, end as if they had taken turns" {
  set_time_limit(5m)
  play(() => {
    var office = Office()
    first = each(Act.all)
    for second in Act.all {
      for third in Act.all { _ = office.race([(first, 0s), (second, 0s), (third, 0s)]) }
    }
  })
}

// Each input also gets its own order of the server's tasks.
test "every act at once, each a little late, ends as if they had taken turns" (seed: u64) {
  set_time_limit(5m)
  play(() => {
    var office = Office(), delays = random.new(seed)
    for _ in 0..10 {
      _ = office.race(Act.all.map(act => (act, 1ms * delays.below(4))))
    }
  })
}

// Without this, the races above could all be going the same way.
test "such short delays let either a reissue or an acceptance win" {
  play(() => {
    var office = Office(), endings = Set<(List<Money>, Money)>()
    for delay in 0..4 {
      books = office.race([(:reissue_without, 1ms * delay), (:accept, 1ms * (3 - delay))])
      endings.add((books.editions, books.drift))
    }

    expect endings.size == 2
    expect endings.has(([50_000, 51_200], 7)) and endings.has(([50_000], 1_207))
  })
}
