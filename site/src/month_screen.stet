// One month, and how far it has drifted.
import time { YearMonth }
import ../../share/standing { MonthStanding }
import ../../share/words { month_title }
import ../../src/account
import ../../src/months
import ./amounts { plain, signed }
import ./gauge { LevelBadge }
import ./layout { Shell }
import ./lines_table { LinesTable }

view MonthScreen(month: YearMonth) at "/months/{month}" in Shell {
  live me = await Server.account.me()
  live whole = await Server.months.one(month)

  <title>{month_title(month)}</title>
  <header>
    <hgroup>
      <h1>{month_title(month)}</h1>
      <p class="row">"Edition {@whole.edition} is current." <LevelBadge level={@whole.level()}/></p>
    </hgroup>
  </header>
  if @whole.level() is :flagged { <FlagAlert whole={@whole}/> }
  <LinesTable whole={@whole} may_set_tolerance={@me.role.may(:set_tolerance)}/>
}

view FlagAlert(whole: MonthStanding) {
  <div class="alert danger">
    <div>
      <strong>"This month has drifted far enough to be reissued."</strong>
      for line in whole.flagged_lines() {
        <p>
          "{line.name} is off by {signed(line.drift)}, which is {plain(line.drift.abs() - line.tolerance)} beyond its tolerance."
        </p>
      }
    </div>
  </div>
}
