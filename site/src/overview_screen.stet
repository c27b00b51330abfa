// The first screen.
import ../../src/months
import ./layout { Layout }

view OverviewScreen() at "/" in Layout {
  live recorded = await Server.months.list()

  <header>
    <h1>"Closed months"</h1>
    <button on.click={Server.sign_out("/")}>"Sign out"</button>
  </header>
  <ul class="list">
    for month in @recorded key "{month}" { <li>"{month}"</li> }
  </ul>
}
