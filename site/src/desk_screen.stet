// The open corrections that concern the user.
import icons { Icon }
import ../../src/cases { Case }
import ./case_card { CaseCard }
import ./layout { Shell }

view DeskScreen() at "/desk" in Shell {
  live open = await Server.cases.on_my_desk()

  <title>"Your desk"</title>
  <header>
    <hgroup>
      <h1>"Your desk"</h1><p>"The open corrections that concern you, oldest first."</p>
    </hgroup>
  </header>
  if @open.is_empty() {
    <div class="empty"><Icon name={icons.inbox}/><h2>"Your desk is clear"</h2></div>
  }
  <Tray heading="Returned to you" items={@open.filter(it => it.entry.stage is :returned)}/>
  <Tray heading="Waiting for review" items={@open.filter(it => it.entry.stage is :waiting)}/>
}

view Tray(heading: Str, items: [Case]) {
  if not items.is_empty() {
    <div class="stack readable">
      <h2 class="muted">"{heading} ({items.size})"</h2>
      for shown in items key shown.entry.number { <CaseCard shown={shown}/> }
    </div>
  }
}
