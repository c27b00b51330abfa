// One line of one month, and the corrections that have piled up against it.
import time { YearMonth }
import ../../share/words { month_title }
import ../../src/account
import ../../src/months
import ../../src/register
import ./amounts { plain, signed }
import ./gauge { LevelBadge }
import ./hand_in_screens { HandInLink }
import ./layout { MonthLink, Shell }
import ./pile { Pile }

view LineScreen(month: YearMonth, position: Int) at "/months/{month}/lines/{position}" in Shell {
  live me = await Server.account.me()
  live line = await Server.months.one_line(month, position)
  live entries = await Server.register.of_month(month)

  <title>"{@line.name}, {month_title(month)}"</title>
  <header>
    <hgroup>
      <MonthLink month={month}/>
      <h1>{@line.name}</h1>
      <p><LevelBadge level={@line.level()}/></p>
    </hgroup>
    if @me.role.may(:hand_in) { <HandInLink href="/hand-in?month={month}&line={position}"/> }
  </header>
  <dl class="stats">
    <div><dt>"Published"</dt><dd>{plain(@line.published)}</dd></div>
    <div><dt>"Unpublished corrections"</dt><dd>{signed(@line.drift)}</dd></div>
    <div><dt>"Corrected"</dt><dd>{plain(@line.corrected())}</dd></div>
    <div><dt>"Tolerance"</dt><dd>"±{plain(@line.tolerance)}"</dd></div>
  </dl>
  <Pile entries={@entries.filter(it => it.finding.line == position)} tolerance={@line.tolerance}/>
}
