// One month, and how far it has drifted.
import time { YearMonth }
import widgets/tabs
import ../../share/standing { MonthStanding }
import ../../share/words { month_title }
import ../../src/account
import ../../src/editions
import ../../src/history
import ../../src/months
import ../../src/register
import ./amounts { plain, signed }
import ./corrections_table { CorrectionsTable }
import ./editions_tab { EditionsTab }
import ./gauge { LevelBadge }
import ./layout { HandInLink, Shell }
import ./lines_table { LinesTable }
import ./timeline { Timeline }

table Tab     | title: Str {
  lines       | "Lines"
  corrections | "Corrections"
  editions    | "Editions"
  history     | "History"
}

view MonthScreen(month: YearMonth, edit tab: Tab = :lines) at "/months/{month}" in Shell {
  live me = await Server.account.me()
  live whole = await Server.months.one(month)
  live entries = await Server.register.of_month(month)
  live reports = await Server.editions.list(month)
  live happenings = await Server.history.of_month(month)

  <title>{month_title(month)}</title>
  <header>
    <hgroup>
      <h1>{month_title(month)}</h1>
      <p class="row">"Edition {@whole.edition} is current." <LevelBadge level={@whole.level()}/></p>
    </hgroup>
    if @me.role.may(:hand_in) { <HandInLink href="/hand-in?month={month}"/> }
    if @me.role.may(:set_subtotals) {
      <a class="button" href="/months/{month}/subtotals">
        if @whole.subtotals.is_empty() { "Set subtotals" } else { "Change subtotals" }
      </a>
    }
    if @me.role.may(:reissue) and @whole.accepted_count > 0 {
      <a class="button" class.primary={@whole.level() is :flagged} href="/months/{month}/reissue">
        "Preview a reissue"
      </a>
    }
  </header>
  if @whole.level() is :flagged { <FlagAlert whole={@whole}/> }
  <tabs.Tabs
    id="month"
    aria-label="This month"
    items={Tab.all}
    selected={@tab}
    on.select={@tab = value}
  >
    view label(item) { "{item.title}" }
  </tabs.Tabs>
  <tabs.Panel id="month" class="stack">
    match @tab {
      :lines => <LinesTable
        whole={@whole}
        may_set_tolerance={@me.role.may(:set_tolerance)}
        may_rename={@me.role.may(:rename_line)}
      />
      :corrections => <CorrectionsTable entries={@entries} is_one_month/>
      :editions => <EditionsTab month={month} names={@whole.names()} reports={@reports}/>
      :history => <Timeline happenings={@happenings}/>
    }
  </tabs.Panel>
}

view FlagAlert(whole: MonthStanding) {
  <div class="alert danger">
    <div>
      <strong>"This month has drifted far enough to be reissued."</strong>
      for line in whole.flagged_lines() {
        <p>
          "{line.name} has drifted by {signed(line.drift)}, which is {plain(line.drift.abs() - line.tolerance)} beyond its tolerance."
        </p>
      }
    </div>
  </div>
}
