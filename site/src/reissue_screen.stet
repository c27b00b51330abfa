// The preview of a month's next edition, from which a controller publishes it.
import router
import time { YearMonth }
import widgets/toasts
import ../../share/words { month_title }
import ../../src/editions { Preview }
import ../../src/records { Figure }
import ./amounts { signed }
import ./layout { MonthLink, Shell }
import ./restatement { IncludedCorrections, Restatement }
import ./stale_notice { StaleNotice }

view ReissueScreen(month: YearMonth) at "/months/{month}/reissue" in Shell {
  live current = await Server.editions.preview(month)

  // Unlike other screens, this one doesn't follow changes until it's asked to. Otherwise a
  // correction could slip into the figures after the controller had read them.
  var opened = @current
  live is_stale = @opened.basis != @current.basis
  live edition = @opened.basis.edition

  <title>"Reissue {month_title(month)}"</title>
  <header>
    <hgroup>
      <MonthLink month={month}/>
      <h1>"Preview of edition {@edition}"</h1>
      <p>"It will stand beside edition {@edition - 1}, and neither can be changed."</p>
    </hgroup>
  </header>
  if @opened.corrections.is_empty() and not @is_stale {
    <p class="empty">"There are no accepted corrections to publish."</p>
  } else {
    <div class="columns with-side">
      <div class="card stack wide">
        <Restatement
          edition={@edition}
          previous={previous_figures(@opened)}
          figures={corrected_figures(@opened)}
          subtotals={@opened.standing.subtotals}
        />
        <IncludedCorrections entries={@opened.corrections}/>
      </div>
      <form
        class="card"
        on.submit={
          // allow(unchecked-edit): the note starts blank, and replaces nothing.
          await Server.editions.reissue(@opened.basis, form)
          toasts.show("Edition {@edition} is published.", kind: :success)
          router.replace("/months/{month}/editions/{@edition}")
        }
      >
        <LeftOut count={@current.standing.waiting_count}/>
        <div>
          <label>"Why it's being reissued" <textarea name="note" required></textarea></label>
        </div>
        if @is_stale {
          <StaleNotice refresh_label="Open a new preview" on.refresh={@opened = @current}>
            <ChangesSince opened={@opened} current={@current}/>
          </StaleNotice>
        }
        <footer>
          <button class="primary" disabled={@is_stale}>"Publish edition {@edition}"</button>
        </footer>
      </form>
    </div>
  }
}

fn previous_figures(preview: Preview) -> List<Figure> {
  preview.standing.lines.map(line => Figure {
    line_name: preview.earlier_names[line.position],
    amount: line.published,
  })
}

fn corrected_figures(preview: Preview) -> List<Figure> {
  preview.standing.lines.map(line => Figure { line_name: line.name, amount: line.corrected() })
}

view LeftOut(count: Int) {
  if count > 0 {
    <div class="alert warning">
      <p>
        "This leaves out {count.with_noun("correction", "corrections")} still "
        <a href="/desk">"waiting for review"</a> "."
      </p>
    </div>
  }
}

view ChangesSince(opened: Preview, current: Preview) {
  if current.basis.edition != opened.basis.edition {
    <strong>
      "Edition {opened.basis.edition} has been published since you opened this preview."
    </strong>
  } else {
    <strong>"This preview is out of date, and can't be published."</strong>
    if current.basis.subtotals_revision != opened.basis.subtotals_revision {
      <p>"The month's subtotals have been changed since."</p>
    }
    if current.basis.names_revision != opened.basis.names_revision {
      <p>"A line has been renamed since."</p>
    }
    for late in current.corrections if not opened.basis.corrections.has(late.number) {
      <p>
        "#{late.number} has been accepted since: {signed(late.finding.amount)} on {late.line_name}."
      </p>
    }
  }
}
