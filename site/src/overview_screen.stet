// The first screen.
import ../../src/months
import ./layout { Shell }

view OverviewScreen() at "/" in Shell {
  live recorded = await Server.months.list()

  <header>
    <h1>"Closed months"</h1>
  </header>
  <ul class="list">
    for summary in @recorded { <li>"{summary.month}: {summary.level.title}"</li> }
  </ul>
}
