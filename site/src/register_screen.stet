// Every correction, whatever has become of it.
import ../../src/register
import ./corrections_table { CorrectionsTable }
import ./layout { Shell }

view RegisterScreen() at "/corrections" in Shell {
  live entries = await Server.register.all()

  <title>"Corrections"</title>
  <header>
    <hgroup>
      <h1>"Corrections"</h1><p>"Every mistake that has been handed in, and what became of it."</p>
    </hgroup>
  </header>
  <CorrectionsTable entries={@entries}/>
}
