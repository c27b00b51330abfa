// Where a bookkeeper hands in a new correction.
import drafts
import editing { Draft }
import router
import time { YearMonth }
import ../../share/finding { Finding }
import ../../src/corrections
import ../../src/months
import ./finding_fields { LineAndAmount, MonthField, ReasonFields }
import ./layout { Shell }

view HandInScreen(month: YearMonth? = none, line: Int? = none) at "/hand-in" in Shell {
  live recorded = await Server.months.to_correct()

  // Unlike the form that revises, this follows no saved value. So nothing from elsewhere is merged
  // into it, and its month and line can be two parts, with no need for place.stet's Place.
  var draft = Draft<Finding>.blank().preset((edit new) => {
    if (month else @recorded.first()) is some(chosen) { new.month.set(chosen) }
    if line is some(position) { new.line.set(position) }
  })

  <title>"Hand in a correction"</title>
  <header>
    <hgroup>
      <h1>"Hand in a correction"</h1>
      <p>"It counts against its line once a controller has accepted it."</p>
    </hgroup>
  </header>
  if @recorded.is_empty() {
    <p class="empty">"There's nothing to correct until a controller has recorded a month."</p>
  } else {
    <form
      class="card readable"
      edits={edit @draft}
      key={1}
      on.submit={
        number = await Server.corrections.hand_in(form)
        router.push("/corrections/{number}")
      }
    >
      <drafts.Autosave name="correction"/>
      // Another month may have a different line at the same position.
      <MonthField
        recorded={@recorded}
        value={edit @draft.month}
        on.change={@draft.line = Draft<Int>.blank()}
      />
      if @draft.month.value() is some(chosen) {
        <LineAndAmount
          month={chosen}
          chosen={@draft.line.value()}
          amount={edit @draft.amount}
          value={edit @draft.line}
        />
      }
      <ReasonFields reason={edit @draft.reason} reference={edit @draft.reference}/>
      <footer>
        <button class="primary">"Hand it in"</button>
        <button
          type="button"
          on.click={
            form.reset()
            router.push("/corrections")
          }
        >
          "Cancel"
        </button>
      </footer>
    </form>
  }
}
