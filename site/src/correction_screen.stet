// One correction, and its history.
import ../../src/account
import ../../src/cases
import ../../src/history
import ./case_card { CaseCard }
import ./layout { HandInLink, Shell }
import ./timeline { Timeline }

view CorrectionScreen(number: Int) at "/corrections/{number}" in Shell {
  live me = await Server.account.me()
  live shown = await Server.cases.one(number)
  live happenings = await Server.history.of_correction(number)

  <title>"Correction #{number}"</title>
  <header>
    <h1>"Correction #{number}"</h1>
    if @me.role.may(:hand_in) {
      <HandInLink href="/hand-in?month={@shown.entry.finding.month}"/>
    }
  </header>
  <div class="columns with-side">
    <div class="wide"><CaseCard shown={@shown}/></div>
    <div><h2>"History"</h2><Timeline happenings={@happenings}/></div>
  </div>
}
