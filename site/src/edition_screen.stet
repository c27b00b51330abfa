// A published edition, to read, print or download.
import icons { Icon }
import locale
import time { YearMonth }
import ../../share/words { month_title }
import ../../src/editions
import ./downloads
import ./layout { MonthLink, Shell }
import ./restatement { IncludedCorrections, Restatement }

view EditionScreen(month: YearMonth, number: Int) at "/months/{month}/editions/{number}" in Shell {
  live full = await Server.editions.one(month, number)
  live report = @full.report

  <title>"{month_title(month)}, edition {number}"</title>
  <header>
    <hgroup>
      <MonthLink month={month}/>
      <h1>"{month_title(month)}, edition {number}"</h1>
      <p>
        if number == 1 { "Recorded" } else { "Reissued" }
        " by {@report.publisher_name} on {locale.moment_date(@report.published_at)}"
      </p>
    </hgroup>
    <div class="row screen-only">
      <button on.click={Window.print()}><Icon name={icons.printer}/>"Print"</button>
      <button on.click={Files.download(downloads.edition_file(month, @report))}>
        <Icon name={icons.download}/>"Download CSV"
      </button>
    </div>
  </header>
  if @full.latest_number > number {
    <div class="alert warning readable">
      <p>
        "This edition has been superseded by "
        <a href="/months/{month}/editions/{@full.latest_number}">
          "edition {@full.latest_number}"
        </a> "."
      </p>
    </div>
  }
  <div class="card stack readable">
    if number > 1 {
      <p class="written"><strong>"Why it was reissued: "</strong> {@report.note}</p>
    }
    <Restatement
      edition={number}
      previous={(@full.previous else @report).figures}
      figures={@report.figures}
      subtotals={@report.subtotals}
    />
    if number > 1 { <IncludedCorrections entries={@full.corrections}/> }
  </div>
}
