// The buttons under a correction.
import calls
import icons { Icon }
import widgets/dialog
import widgets/toasts
import ../../share/words { month_title }
import ../../src/cases { Case }
import ../../src/corrections
import ./amounts { signed }

// Each decision passes the version that the person saw, so it's refused if that has changed since.
pub view CaseMoves(shown: Case) {
  live number = shown.entry.number
  live decision = calls.deciding_on(shown.version)
  var is_returning = false

  fn accept() {
    found = shown.entry.finding
    is_sure = await dialog.confirm(
      "Accept {signed(found.amount)} on {shown.entry.line_name}, {month_title(found.month)}?",
      detail: "An acceptance is final. Only another correction can reverse it.",
      accept: "Accept it",
    )
    if not is_sure { return }
    await Server.corrections.accept(@decision.seen)
    toasts.show("Correction #{@number} is accepted.", kind: :success)
  }

  fn withdraw() {
    is_sure = await dialog.confirm(
      "Withdraw correction #{@number}?",
      detail: "It stays in the register, but can't be handed in again.",
      accept: "Withdraw it",
      is_destructive: true,
    )
    if is_sure { await Server.corrections.withdraw(@decision.seen) }
  }

  if @is_returning and shown.moves.has(:decide) {
    <form
      on.submit={
        await Server.corrections.send_back(@decision.seen, form)
        @is_returning = false
      }
    >
      <div>
        <label>
          "Tell {shown.entry.author} why" <textarea name="note" required autofocus></textarea>
        </label>
      </div>
      <div class="row">
        <button class="primary">"Return it"</button>
        <button type="button" on.click={@is_returning = false}>"Cancel"</button>
      </div>
    </form>
  } else if not shown.moves.is_empty() {
    <div class="row moves">
      if shown.moves.has(:decide) {
        <button class="primary" aria-label="Accept #{@number}" on.click={await accept()}>
          <Icon name={icons.check}/>"Accept"
        </button>
        <button aria-label="Return #{@number}" on.click={@is_returning = true}>
          <Icon name={icons.undo_2}/>"Return"
        </button>
      }
      if shown.moves.has(:revise) {
        <a class="button" aria-label="Revise #{@number}" href="/corrections/{@number}/revise">
          <Icon name={icons.pencil}/>"Revise"
        </a>
      }
      if shown.moves.has(:withdraw) {
        <button class="ghost" aria-label="Withdraw #{@number}" on.click={await withdraw()}>
          "Withdraw"
        </button>
      }
    </div>
  }
}
