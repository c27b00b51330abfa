// One correction.
import ../../src/account
import ../../src/cases
import ./case_card { CaseCard }
import ./hand_in_screens { HandInLink }
import ./layout { Shell }

view CorrectionScreen(number: Int) at "/corrections/{number}" in Shell {
  live me = await Server.account.me()
  live shown = await Server.cases.one(number)

  <title>"Correction #{number}"</title>
  <header>
    <h1>"Correction #{number}"</h1>
    if @me.role.may(:hand_in) {
      <HandInLink href="/hand-in?month={@shown.entry.finding.month}"/>
    }
  </header>
  <CaseCard shown={@shown}/>
}
