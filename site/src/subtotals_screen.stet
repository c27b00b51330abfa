// Where a controller sets, changes or removes a recorded month's subtotals.
import router
import time { YearMonth }
import widgets/toasts
import ../../share/carrying { carried_over, left_behind }
import ../../share/subtotals { Subtotal }
import ../../share/words { month_title }
import ../../src/months
import ./amounts { plain }
import ./layout { MonthLink, Shell }
import ./stale_notice { StaleNotice }
import ./subtotal_fields { PartsFields, SubtotalBox }

view SubtotalsScreen(month: YearMonth) at "/months/{month}/subtotals" in Shell {
  live sources = await Server.months.with_subtotals()
  live whole = await Server.months.one(month)
  live names = @whole.names()

  // As a preview does, this waits to be asked before it takes in someone else's change. Subtotals
  // are checked as a whole, so two people's can't be merged.
  var opened = @whole.subtotals
  var entered = @whole.subtotals
  live is_stale = @opened != @whole.subtotals

  fn start_again() {
    @opened = @whole.subtotals
    @entered = @whole.subtotals
  }

  <title>"Subtotals of {month_title(month)}"</title>
  <header>
    <hgroup>
      <MonthLink month={month}/>
      <h1>"Subtotals"</h1>
      <p>
        "Each has to equal its parts in edition {@whole.edition}. A change shows in the flags at once and goes into the history, but published editions stay as they are."
      </p>
    </hgroup>
  </header>
  <StartFrom
    sources={@sources.filter(it => it != month)}
    names={@names}
    on.take={@entered = value}
  />
  <form
    class="card readable"
    on.submit={
      await Server.months.set_subtotals(month, @opened, @entered)
      toasts.show("The subtotals are saved.", kind: :success)
      router.push("/months/{month}")
    }
  >
    <div class="stack" style.--gap="0.5rem">
      for line in @whole.lines {
        <div class="choice">
          <span class="written">{line.name}</span>
          <span class="amount">{plain(line.published)}</span>
          <SubtotalBox
            subtotals={@entered}
            line={line.position}
            label="{line.name} is a subtotal"
            on.change={@entered = value}
          />
        </div>
        <PartsFields
          subtotals={@entered}
          line={line.position}
          names={@names}
          on.change={@entered = value}
        />
      }
    </div>
    if @is_stale {
      <StaleNotice refresh_label="Open the current ones" on.refresh={start_again()}>
        <strong>
          "The subtotals have been changed since you opened them, so these can't be saved."
        </strong>
      </StaleNotice>
    }
    <footer>
      <button class="primary" disabled={@is_stale}>"Save the subtotals"</button>
      <button type="button" on.click={router.push("/months/{month}")}>"Cancel"</button>
    </footer>
  </form>
}

// Offers another month's subtotals, matched to these names.
view StartFrom(sources: [YearMonth], names: [Text], on.take: List<Subtotal>) {
  var left_out: List<Text> = []

  fn take_from(source: YearMonth) {
    other = await Server.months.one(source)
    other_names = other.names()
    @left_out = left_behind(other.subtotals, other_names, names).map(line => other_names[line])
    await on.take(carried_over(other.subtotals, other_names, names))
  }

  if sources.is_empty() { return }

  <form class="readable" on.submit={await take_from(form)}>
    <div class="row start-from">
      <label>
        "Start from another month"
        <select name="source">
          for month in sources key "{month}" {
            <option value="{month}">{month_title(month)}</option>
          }
        </select>
      </label>
      <button>"Use its subtotals"</button>
    </div>
    if not @left_out.is_empty() {
      <div class="alert warning" role="status">
        <p>"Left out, since this month doesn't have all of their lines: {@left_out.join(", ")}."</p>
      </div>
    }
  </form>
}
