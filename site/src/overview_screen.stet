// The first screen: which months need reissuing, and how the rest stand.
import icons { Icon }
import ../../share/words { month_title }
import ../../src/account
import ../../src/months { MonthSummary }
import ./amounts { plain, signed }
import ./gauge { Gauge, LevelBadge }
import ./layout { HandInLink, Shell }
import ./months_table { MonthsTable }

view OverviewScreen() at "/" in Shell {
  live me = await Server.account.me()
  live summaries = await Server.months.list()
  live flagged = @summaries.filter(it => it.level is :flagged)

  <header>
    <hgroup>
      <h1>"Closed months"</h1>
      <p>"How far each published report has drifted from what's now known."</p>
    </hgroup>
    if @me.role.may(:record) {
      <a class="button primary" href="/record"><Icon name={icons.plus}/>"Record a month"</a>
    }
    if @me.role.may(:hand_in) { <HandInLink href="/hand-in"/> }
  </header>
  if @summaries.is_empty() {
    <NoMonths may_record={@me.role.may(:record)}/>
  } else {
    <Counts summaries={@summaries}/>
    if not @flagged.is_empty() {
      <div class="flagged-months">
        for summary in @flagged {
          <FlaggedMonth summary={summary} may_reissue={@me.role.may(:reissue)}/>
        }
      </div>
    }
    <MonthsTable summaries={@summaries}/>
  }
}

view NoMonths(may_record: Bool) {
  <div class="empty">
    <Icon name={icons.calendar_check}/>
    <h2>"No month has been recorded yet"</h2>
    if may_record {
      <p>
        "Record a month's published totals, and then "
        <a href="/people">"invite your bookkeepers"</a> "."
      </p>
    } else {
      <p>"Corrections can be handed in once a controller has recorded one."</p>
    }
  </div>
}

view Counts(summaries: [MonthSummary]) {
  <dl class="stats">
    <div><dt>"Months to reissue"</dt><dd>"{summaries.count(it => it.level is :flagged)}"</dd></div>
    <div><dt>"Months near tolerance"</dt><dd>"{summaries.count(it => it.level is :near)}"</dd></div>
    <div><dt>"Unpublished corrections"</dt><dd>"{summaries.sum(it => it.accepted_count)}"</dd></div>
    <div><dt>"Waiting for review"</dt><dd>"{summaries.sum(it => it.waiting_count)}"</dd></div>
  </dl>
}

view FlaggedMonth(summary: MonthSummary, may_reissue: Bool) {
  <article class="card stack">
    <div class="row">
      <h2><a href="/months/{summary.month}">{month_title(summary.month)}</a></h2>
      <LevelBadge level={summary.level}/>
      if may_reissue {
        <a
          class="button end"
          aria-label="Preview a reissue of {month_title(summary.month)}"
          href="/months/{summary.month}/reissue"
        >
          "Preview a reissue"
        </a>
      }
    </div>
    for line in summary.flagged {
      <div class="flagged-line">
        <p>
          <a href="/months/{summary.month}/lines/{line.position}">{line.name}</a>
          <small class="subline">" {signed(line.drift)} against ±{plain(line.tolerance)}"</small>
        </p>
        <Gauge line={line}/>
      </div>
    }
  </article>
}
