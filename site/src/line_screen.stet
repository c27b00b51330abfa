// One line of one month, and the corrections that have piled up against it.
import time { YearMonth }
import ../../share/words { month_title }
import ../../src/account
import ../../src/months
import ../../src/register
import ./amounts { plain, signed }
import ./gauge { LevelBadge }
import ./layout { HandInLink, MonthLink, Shell }
import ./pile { Pile }

view LineScreen(month: YearMonth, position: Int) at "/months/{month}/lines/{position}" in Shell {
  live me = await Server.account.me()
  live full = await Server.months.one_line(month, position)
  live entries = await Server.register.of_month(month)
  live line = @full.standing
  live is_subtotal = @full.formula is not none

  <title>"{@line.name}, {month_title(month)}"</title>
  <header>
    <hgroup>
      <MonthLink month={month}/>
      <h1>{@line.name}</h1>
      if @full.formula is some(parts) { <p>"A subtotal: {parts}"</p> }
      <p><LevelBadge level={@line.level()}/></p>
    </hgroup>
    if @me.role.may(:hand_in) and not @is_subtotal {
      <HandInLink href="/hand-in?month={month}&line={position}"/>
    }
  </header>
  <dl class="stats">
    <div><dt>"Published"</dt><dd>{plain(@line.published)}</dd></div>
    <div><dt>"Unpublished corrections"</dt><dd>{signed(@line.drift)}</dd></div>
    <div><dt>"Corrected"</dt><dd>{plain(@line.corrected())}</dd></div>
    <div><dt>"Tolerance"</dt><dd>"±{plain(@line.tolerance)}"</dd></div>
  </dl>
  <Pile
    entries={@entries}
    signs={@full.signs}
    is_subtotal={@is_subtotal}
    tolerance={@line.tolerance}
  />
}
