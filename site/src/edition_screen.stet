// A published edition, to read, print or download.
import icons { Icon }
import locale
import time { YearMonth }
import ../../share/subtotals { formula_of }
import ../../share/words { month_title }
import ../../src/editions { FullReport }
import ./downloads
import ./layout { MonthLink, Shell }
import ./restatement { IncludedCorrections, Restated, Restatement }

view EditionScreen(month: YearMonth, number: Int) at "/months/{month}/editions/{number}" in Shell {
  live full = await Server.editions.one(month, number)
  live report = @full.report

  <title>"{month_title(month)}, edition {number}"</title>
  <header>
    <hgroup>
      <MonthLink month={month}/>
      <h1>"{month_title(month)}, edition {number}"</h1>
      <p>
        if number == 1 { "Recorded" } else { "Reissued" }
        " by {@report.publisher_name} on {locale.moment_date(@report.published_at)}"
      </p>
    </hgroup>
    <div class="row screen-only">
      <button on.click={Window.print()}><Icon name={icons.printer}/>"Print"</button>
      <button on.click={Files.download(downloads.edition_file(month, @report))}>
        <Icon name={icons.download}/>"Download CSV"
      </button>
    </div>
  </header>
  if @full.latest_number > number {
    <div class="alert warning readable">
      <p>
        "This edition has been superseded by "
        <a href="/months/{month}/editions/{@full.latest_number}">
          "edition {@full.latest_number}"
        </a> "."
      </p>
    </div>
  }
  <div class="card stack readable">
    if number > 1 {
      <p class="written"><strong>"Why it was reissued: "</strong> {@report.note}</p>
    }
    <Restatement edition={number} lines={restated_lines(@full)}/>
    if number > 1 { <IncludedCorrections entries={@full.corrections}/> }
  </div>
}

fn restated_lines(full: FullReport) -> List<Restated> {
  (was, now) = ((full.previous else full.report).figures, full.report.figures)
  names = now.map(it => Text(it.line_name))
  List.filled_by(
    now.size,
    line => Restated(
      names[line],
      was[line].line_name,
      formula_of(full.report.subtotals, line, names),
      was[line].amount,
      now[line].amount,
    ),
  )
}
