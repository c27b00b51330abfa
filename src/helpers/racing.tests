// Sending two calls at almost the same time.
import tasks
import time { YearMonth }
import server/scenarios { TestClient }
import ../months
import ./statement { december, statement_for }

// Runs `race` in 16 months that have no subtotals, giving it each pair of short delays. It returns
// whether its first call won, and each has to win sometimes.
pub fn race_each_way(cleo: TestClient, race: fn(YearMonth, [Duration]) -> Bool) {
  var winners = Set<Bool>()
  for i in 0..16 {
    month = december.plus_months(-1 - i) else never
    _ = cleo.send(Server.months.record(statement_for(month, subtotals: [])))
    winners.add(race(month, [1ms * (i / 4), 1ms * (i % 4)]))
  }

  expect winners.size == 2
}

// Sends two calls, each after its delay, and returns their statuses.
pub fn send_both(delays: [Duration], first: fn() -> Int, second: fn() -> Int) -> List<Int> {
  tasks.map_index(2, i => {
    scenarios.wait(delays[i])
    if i == 0 { first() } else { second() }
  })
}
