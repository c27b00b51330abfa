// Where a bookkeeper hands in a correction, or revises one.
import calls
import drafts
import editing { Draft }
import icons { Icon }
import router
import time { YearMonth }
import ../../share/finding { Finding }
import ../../src/cases
import ../../src/corrections
import ../../src/months
import ./case_card { ReturnNote }
import ./finding_fields { FindingFields }
import ./layout { Shell }

pub view HandInLink(...a) {
  <a class="button primary" ...><Icon name={icons.plus}/>"Hand in a correction"</a>
}

view HandInScreen(month: YearMonth? = none, line: Int? = none) at "/hand-in" in Shell {
  live recorded = await Server.months.to_correct()
  var draft = Draft<Finding>.blank().preset((edit new) => {
    if (month else @recorded.first()) is some(chosen) { new.month.set(chosen) }
    if line is some(position) { new.line.set(position) }
  })

  <title>"Hand in a correction"</title>
  <header>
    <hgroup>
      <h1>"Hand in a correction"</h1>
      <p>"It counts against its line once a controller has accepted it."</p>
    </hgroup>
  </header>
  if @recorded.is_empty() {
    <p class="empty">"There's nothing to correct until a controller has recorded a month."</p>
  } else {
    <form
      class="card readable"
      edits={edit @draft}
      key={1}
      on.submit={
        number = await Server.corrections.hand_in(form)
        router.push("/corrections/{number}")
      }
    >
      <drafts.Autosave name="correction"/>
      <FindingFields found={edit @draft} recorded={@recorded}/>
      <footer>
        <button class="primary">"Hand it in"</button>
        <button
          type="button"
          on.click={
            form.reset()
            router.push("/corrections")
          }
        >
          "Cancel"
        </button>
      </footer>
    </form>
  }
}

view ReviseScreen(number: Int) at "/corrections/{number}/revise" in Shell {
  live recorded = await Server.months.to_correct()
  live shown = await Server.cases.one(number)
  live decision = calls.deciding_on(@shown.version)
  var draft = Draft.of(@shown.entry.finding)

  <title>"Revise correction #{number}"</title>
  <h1>"Revise correction #{number}"</h1>
  <form
    class="card readable"
    edits={edit @draft}
    key={number}
    on.submit={
      await Server.corrections.revise(@decision.seen, form)
      router.push("/corrections/{number}")
    }
  >
    <drafts.Autosave name="revision"/>
    if @shown.entry.return_note is some(note) { <ReturnNote note={note}/> }
    <FindingFields found={edit @draft} recorded={@recorded}/>
    <footer>
      <button class="primary">"Hand it in again"</button>
      <button
        type="button"
        on.click={
          form.reset()
          router.push("/corrections/{number}")
        }
      >
        "Cancel"
      </button>
    </footer>
  </form>
}
