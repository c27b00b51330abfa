// What goes around the screens.
import avatar { Avatar }
import drafts
import icons { Icon }
import router
import time { YearMonth }
import widgets/dialog
import widgets/menus
import widgets/toasts
import ../../share/words { month_title }
import ../../src/account { Me }
import ../../src/cases
import ./sign_in { SignInAgain }

// Goes around every screen, including the sign-in form.
pub view Layout(children: view()) {
  <title>"Corrections After Closing"</title>
  if Server.session_ended { <SignInAgain/> }

  // An invisible screen keeps its typing and its scroll position.
  <div class.signed-out={Server.session_ended}>children()</div>
  <dialog.ConfirmDialog/>
  <toasts.ToastList/>

  // The last title wins, and the screen's may be private.
  if Server.session_ended { <title>"Sign in again"</title> }
}

// Goes around the screens that need an account.
pub view Shell(children: view()) in Layout {
  live me = await Server.account.me()
  live to_do = await Server.cases.count_needing_me()

  task live { await Server.follow_changes() }

  <div class="shell">
    <header>
      <Brand/>
      <nav>
        <NavLink href="/" sections={["", "months", "record"]}>
          <Icon name={icons.calendar_check}/>"Months"
        </NavLink>
        if @me.role is not :auditor {
          <NavLink href="/desk" sections={["desk"]}>
            <Icon name={icons.inbox}/>"Your desk"
            if @to_do > 0 { <span class="badge primary">"{@to_do}"</span> }
          </NavLink>
        }
        <NavLink href="/corrections" sections={["corrections"]}>
          <Icon name={icons.list}/>"Corrections"
        </NavLink>
        if @me.role is :controller {
          <NavLink href="/people" sections={["people"]}><Icon name={icons.users}/>"People"</NavLink>
        }
      </nav>
      <div class="row"><AccountMenu me={@me}/></div>
    </header>
    <main class="flow">children() <drafts.UnsavedDrafts/></main>
  </div>
}

// The frame of a screen that a visitor may see.
pub view Doorstep(children: view()) {
  <main class="doorstep stack">
    <Brand/>
    children()
  </main>
}

view Brand() {
  <a class="brand" href="/"><Icon name={icons.book_check}/>"Corrections After Closing"</a>
}

// `sections` are the first segments of the paths at which this is the current link.
view NavLink(sections: [Str], children: view(), ...a) {
  live is_current = sections.has(router.segments().first() else "")

  <a aria-current={if @is_current { "page" }} ...>
    children()
  </a>
}

view AccountMenu(me: Me) {
  <menus.Menu class="ghost" aria-label="{me.name}'s menu">
    view label() {
      <Avatar name={me.name}/>
      <span class="own-name">{me.name} <span class="muted">" · {me.role.title}"</span></span>
    }
    <menus.MenuLink href="/account">"Your account"</menus.MenuLink>
    <menus.MenuItem on.click={Server.sign_out("/")}>"Sign out"</menus.MenuItem>
  </menus.Menu>
}

// Leads from one of a month's screens back up to the month.
pub view MonthLink(month: YearMonth) {
  <a class="back screen-only" href="/months/{month}">
    <Icon name={icons.arrow_left}/>{month_title(month)}
  </a>
}

pub view HandInLink(...a) {
  <a class="button primary" ...><Icon name={icons.plus}/>"Hand in a correction"</a>
}

// An input and its label. If what's typed is refused, Stet puts the reason after the label, inside
// the div.
pub view Field(label: Str, ...input) {<div><label>{label} <input .../></label></div>}
