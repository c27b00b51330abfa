// Where a bookkeeper revises a correction.
import calls { Edit }
import drafts
import editing { Draft }
import form_state
import router
import ../../src/cases
import ../../src/corrections
import ../../src/months
import ./case_card { ReturnNote }
import ./finding_fields { LineAndAmount, MonthField, ReasonFields }
import ./layout { Shell }
import ./place { Place, PlacedFinding }

view ReviseScreen(number: Int) at "/corrections/{number}/revise" in Shell {
  live recorded = await Server.months.to_correct()
  live shown = await Server.cases.one(number)
  live decision = calls.deciding_on(@shown.version)

  // The form follows the saved correction, which another device may move, so it needs a Place.
  var draft = Draft.of(PlacedFinding.of(@shown.entry.finding))
  live place = @draft.place.value() else panic("a place is picked, and never typed")

  fn hand_in_again(change: Edit<PlacedFinding>) {
    revised = form_state.typed(change).finding() else fail calls.invalid("Choose a line.")
    _ = await Server.corrections.revise(@decision.seen, Edit.of(@shown.entry.finding, revised))
  }

  <title>"Revise correction #{number}"</title>
  <h1>"Revise correction #{number}"</h1>
  <form
    class="card readable"
    edits={edit @draft}
    key={number}
    on.submit={
      await hand_in_again(form)
      form.reset()
      router.push("/corrections/{number}")
    }
  >
    <drafts.Autosave name="revision"/>
    if @shown.entry.return_note is some(note) { <ReturnNote note={note}/> }
    <MonthField
      recorded={@recorded}
      value={@place.month}
      on.change={@draft.place.set(Place { month: value })}
    />
    <LineAndAmount
      month={@place.month}
      chosen={@place.line}
      amount={edit @draft.amount}
      value={@place.line}
      form-part={edit @draft.place}
      on.change={@draft.place.set(Place { ..@place, line: value })}
    />
    <ReasonFields reason={edit @draft.reason} reference={edit @draft.reference}/>
    <footer>
      <button class="primary">"Hand it in again"</button>
      <button
        type="button"
        on.click={
          form.reset()
          router.push("/corrections/{number}")
        }
      >
        "Cancel"
      </button>
    </footer>
  </form>
}
