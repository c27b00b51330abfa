// Every correction, whatever has become of it.
import ../../src/account
import ../../src/register
import ./corrections_table { CorrectionsTable }
import ./hand_in_screens { HandInLink }
import ./layout { Shell }

view RegisterScreen() at "/corrections" in Shell {
  live me = await Server.account.me()
  live entries = await Server.register.all()

  <title>"Corrections"</title>
  <header>
    <hgroup>
      <h1>"Corrections"</h1><p>"Every mistake that has been handed in, and what became of it."</p>
    </hgroup>
    if @me.role.may(:hand_in) { <HandInLink href="/hand-in"/> }
  </header>
  <CorrectionsTable entries={@entries}/>
}
