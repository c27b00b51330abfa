// Revising one correction on two devices.
import calls { Edit }
import test_tabs { BrowserTab, css, wait }
import server/scenarios { TestClient }
import ../../share/finding { Finding }
import ../../share/words { month_title }
import ../cases
import ../corrections
import ../helpers/forms { amount_field }
import ../helpers/office { at_revision, february, hand_in, mistake, revenue }
import ../helpers/statement { close_with_grants, december, grants, payroll, statement_for }
import ../main { play }
import ../months

with scenarios, test_tabs

const form_address = "/corrections/1/revise"
const januarys_payroll = "January 2027: Payroll"
const decembers_grants = "December 2026: Grants"

// Bo has handed in +900 on January's Revenue.
fn bo_with_a_correction() -> TestClient {
  (_, bo) = close_with_grants()
  _ = hand_in(bo, mistake(revenue, 900))
  bo
}

// Picks the month only if the form has another, as a person would.
fn pick(tab: BrowserTab, place: Str) {
  (month, line) = place.cut_text(": ")
  if not place_in_form(tab).starts_with(month) { tab.type("Month", month) }
  if line is some(name) { tab.type("Line", name) }
}

fn place_in_form(tab: BrowserTab) -> Text { tab.texts(css("form option:checked")).join(": ") }

fn saved_place(bo: TestClient) -> Text {
  entry = bo.send(Server.cases.one(1)).entry
  "{month_title(entry.finding.month)}: {entry.line_name}"
}

fn revise_on_phone(bo: TestClient, place: Str) {
  phone = bo.open_tab(form_address, browser: "phone")
  pick(phone, place)
  phone.click("Hand it in again")
  expect saved_place(bo) == place
}

fn keep_pressing(tab: BrowserTab) {
  for _ in 0..4 {
    if tab.address() == form_address { tab.click("Hand it in again") }
  }
}

test "a half-entered revision comes back on its own line, even if the correction has moved" {
  play(() => {
    bo = bo_with_a_correction()
    tab = bo.open_tab(form_address)
    pick(tab, januarys_payroll)
    tab.click("Your desk")
    has_moved = each(false, true)
    if has_moved { revise_on_phone(bo, decembers_grants) }
    wait(15s)

    tab.click("Revise #1")
    expect place_in_form(tab) == januarys_payroll
    keep_pressing(tab)
    expect saved_place(bo) == januarys_payroll
      or (has_moved and saved_place(bo) == decembers_grants)
  })
}

test "an open revision keeps its line when the correction is moved on another device" {
  play(() => {
    bo = bo_with_a_correction()
    tab = bo.open_tab(form_address)
    pick(tab, decembers_grants)
    revise_on_phone(bo, januarys_payroll)
    wait(each(0s, 15s))

    expect place_in_form(tab) == decembers_grants
    keep_pressing(tab)
    expect [decembers_grants, januarys_payroll].has(saved_place(bo))
  })
}

test "the form asks which of two places to keep, and saves the one that's chosen" {
  play(() => {
    bo = bo_with_a_correction()
    tab = bo.open_tab(form_address)
    pick(tab, januarys_payroll)
    tab.click("Your desk")
    revise_on_phone(bo, decembers_grants)
    wait(15s)

    tab.click("Revise #1")
    tab.click("Hand it in again")
    question = "This changed to “December 2026, line 1” while you were editing."
    expect tab.has_text(css("form"), question) and saved_place(bo) == decembers_grants
    (answer, place) = each(("Keep mine", januarys_payroll), ("Use theirs", decembers_grants))
    tab.click(answer)
    tab.click("Hand it in again")
    expect tab.address() == "/corrections/1" and saved_place(bo) == place
  })
}

test "a revision with a month and no line isn't saved, and stays until it's canceled" {
  play(() => {
    bo = bo_with_a_correction()
    tab = bo.open_tab(form_address)
    pick(tab, "December 2026")
    tab.click("Hand it in again")
    expect tab.is_visible("This is required.")
    expect bo.send(Server.cases.one(1)).version.revision == 1

    tab.reload()
    wait(1s)
    expect place_in_form(tab) == "December 2026: Choose a line"
    tab.click("Cancel")
    tab.click("Revise #1")
    expect place_in_form(tab) == "January 2027: Revenue"
  })
}

test "a revision of just the amount follows its correction to another place" {
  play(() => {
    bo = bo_with_a_correction()
    tab = bo.open_tab(form_address)
    tab.type(amount_field, "950")
    revise_on_phone(bo, decembers_grants)
    wait(15s)
    expect place_in_form(tab) == decembers_grants and tab.value(amount_field) == "950"

    for _ in 0..2 {
      tab.click("Hand it in again")
      expect tab.has_text(css("form"), "changed since")
      expect bo.send(Server.cases.one(1)).entry.finding == mistake(grants, 900, december)
    }

    tab.click("Hand it in again")
    expect bo.send(Server.cases.one(1)).entry.finding == mistake(grants, 950, december)
  })
}

type Absence = stays_unaware | stays | leaves | reloads

// The third leaves the form as it opened, and the last leaves its line to be picked.
const picks: [Str] = [
  januarys_payroll,
  decembers_grants,
  "January 2027: Revenue",
  "December 2026: Payroll",
  "December 2026",
]

const moves: List<Finding> = [
  mistake(payroll, 900),
  mistake(grants, 900, december),
  mistake(grants + 2, 900, december),
]

test "whatever is picked on two devices, the form and the correction only have a pair that Bo chose" {
  set_time_limit(5m)
  play(() => {
    bo = bo_with_a_correction()
    (tab, mine, absence) = (bo.open_tab(form_address), each(picks), each(Absence.all))
    pick(tab, mine)
    tab.type("What went wrong", "Paid twice")
    if absence is :leaves { tab.click("Your desk") }
    change = Edit.of(mistake(revenue, 900), each(moves))
    _ = bo.send(Server.corrections.revise(at_revision(1, 1), change))
    chosen: List<Text> = [mine, "{mine}: Choose a line", saved_place(bo)]

    if absence is :reloads { tab.reload() }
    if absence is not :stays_unaware { wait(15s) }
    if absence is :leaves { tab.click("Revise #1") }
    answer = each("Keep mine", "Use theirs")
    for _ in 0..4 {
      if tab.is_visible(answer) { tab.click(answer) }
      shown = place_in_form(tab)
      expect chosen.has(shown) and tab.value("What went wrong") == "Paid twice"
      tab.click("Hand it in again")
      if tab.address() != form_address {
        expect saved_place(bo) == shown
        return
      }
    }

    // Nothing else stops him for good.
    expect place_in_form(tab) == "December 2026: Choose a line" and saved_place(bo) == chosen[2]
  })
}

test "a revision is saved once, even if its reply is lost and the page is reloaded" {
  play(() => {
    bo = bo_with_a_correction()
    tab = bo.open_tab(form_address)
    pick(tab, decembers_grants)
    tab.set_network(:lost_reply(1))
    tab.click("Hand it in again")
    tab.set_network(:ok)
    is_reloaded = each(false, true)
    if is_reloaded { tab.reload() }
    wait(45s)
    if is_reloaded { tab.click("It was saved") }
    expect saved_place(bo) == decembers_grants
    expect bo.send(Server.cases.one(1)).version.revision == 2
      and tab.stored_keys(:unsent).is_empty()
  })
}

test "a new correction keeps its month and line when a later month is recorded" {
  play(() => {
    (cleo, bo) = close_with_grants()
    tab = bo.open_tab("/hand-in")
    pick(tab, januarys_payroll)
    is_away = each(false, true)
    if is_away { tab.click("Your desk") }
    _ = cleo.send(Server.months.record(statement_for(february)))
    wait(15s)
    if is_away {
      tab.visit("/hand-in")
      tab.click("Continue here")
    }

    expect place_in_form(tab) == januarys_payroll
  })
}
