// Where a bookkeeper hands in a correction, or revises one.
import calls { Edit }
import drafts
import editing { Draft }
import form_state
import icons { Icon }
import router
import time { YearMonth }
import ../../share/finding { Finding }
import ../../share/money { Adjustment }
import ../../share/words { Reason, Reference }
import ../../src/cases
import ../../src/corrections
import ../../src/months
import ./case_card { ReturnNote }
import ./finding_fields { LineAndAmount, MonthField, ReasonFields }
import ./layout { Shell }
import ./place { Place }

pub view HandInLink(...a) {
  <a class="button primary" ...><Icon name={icons.plus}/>"Hand in a correction"</a>
}

view HandInScreen(month: YearMonth? = none, line: Int? = none) at "/hand-in" in Shell {
  live recorded = await Server.months.to_correct()
  var draft = Draft<Finding>.blank().preset((edit new) => {
    if (month else @recorded.first()) is some(chosen) { new.month.set(chosen) }
    if line is some(position) { new.line.set(position) }
  })

  <title>"Hand in a correction"</title>
  <header>
    <hgroup>
      <h1>"Hand in a correction"</h1>
      <p>"It counts against its line once a controller has accepted it."</p>
    </hgroup>
  </header>
  if @recorded.is_empty() {
    <p class="empty">"There's nothing to correct until a controller has recorded a month."</p>
  } else {
    <form
      class="card readable"
      edits={edit @draft}
      key={1}
      on.submit={
        number = await Server.corrections.hand_in(form)
        router.push("/corrections/{number}")
      }
    >
      <drafts.Autosave name="correction"/>
      // Another month may have a different line at the same position.
      <MonthField
        recorded={@recorded}
        value={edit @draft.month}
        on.change={@draft.line = Draft<Int>.blank()}
      />
      if @draft.month.value() is some(chosen) {
        <LineAndAmount
          month={chosen}
          chosen={@draft.line.value()}
          amount={edit @draft.amount}
          value={edit @draft.line}
        />
      }
      <ReasonFields reason={edit @draft.reason} reference={edit @draft.reference}/>
      <footer>
        <button class="primary">"Hand it in"</button>
        <button
          type="button"
          on.click={
            form.reset()
            router.push("/corrections")
          }
        >
          "Cancel"
        </button>
      </footer>
    </form>
  }
}

// A Finding as the form that revises it has it, with its month and line as one part.
data Revision { place: Place, amount: Adjustment, reason: Reason, reference: Reference }

fn revision_of(found: Finding) -> Revision {
  Finding { month, line, amount, reason, reference } = found
  Revision { place: Place { month, line }, amount, reason, reference }
}

fn Revision.finding(self) -> Finding? {
  Revision { place, amount, reason, reference } = self
  Finding { month: place.month, line: try place.line, amount, reason, reference }
}

view ReviseScreen(number: Int) at "/corrections/{number}/revise" in Shell {
  live recorded = await Server.months.to_correct()
  live shown = await Server.cases.one(number)
  live decision = calls.deciding_on(@shown.version)
  var draft = Draft.of(revision_of(@shown.entry.finding))
  live place = @draft.place.value() else panic("a place is picked, and never typed")

  fn hand_in_again(change: Edit<Revision>) {
    revised = form_state.typed(change).finding() else fail calls.invalid("Choose a line.")
    _ = await Server.corrections.revise(@decision.seen, Edit.of(@shown.entry.finding, revised))
  }

  <title>"Revise correction #{number}"</title>
  <h1>"Revise correction #{number}"</h1>
  <form
    class="card readable"
    edits={edit @draft}
    key={number}
    on.submit={
      await hand_in_again(form)
      form.reset()
      router.push("/corrections/{number}")
    }
  >
    <drafts.Autosave name="revision"/>
    if @shown.entry.return_note is some(note) { <ReturnNote note={note}/> }
    <MonthField
      recorded={@recorded}
      value={@place.month}
      on.change={@draft.place.set(Place { month: value })}
    />
    <LineAndAmount
      month={@place.month}
      chosen={@place.line}
      amount={edit @draft.amount}
      value={@place.line}
      form-part={edit @draft.place}
      on.change={@draft.place.set(Place { ..@place, line: value })}
    />
    <ReasonFields reason={edit @draft.reason} reference={edit @draft.reference}/>
    <footer>
      <button class="primary">"Hand it in again"</button>
      <button
        type="button"
        on.click={
          form.reset()
          router.push("/corrections/{number}")
        }
      >
        "Cancel"
      </button>
    </footer>
  </form>
}
