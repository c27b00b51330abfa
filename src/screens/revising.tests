// Revising one correction on two devices.
import test_tabs { BrowserTab, css, wait }
import server/scenarios { TestClient }
import ../../share/words { month_title }
import ../cases
import ../main { play }
import ../office { hand_in, mistake }
import ../statement { close_with_grants, revenue }

with scenarios, test_tabs

const form_address = "/corrections/1/revise"
const januarys_payroll = "January 2027: Payroll"
const decembers_grants = "December 2026: Grants"

// Bo has handed in +900 on January's Revenue.
fn bo_with_a_correction() -> TestClient {
  (_, bo) = close_with_grants()
  _ = hand_in(bo, mistake(revenue, 900))
  bo
}

// Picks the month only if the form has another, as a person would.
fn pick(tab: BrowserTab, place: Str) {
  (month, line) = place.cut_text(": ")
  if not place_in_form(tab).starts_with(month) { tab.type("Month", month) }
  if line is some(name) { tab.type("Line", name) }
}

fn place_in_form(tab: BrowserTab) -> Text { tab.texts(css("form option:checked")).join(": ") }

fn saved_place(bo: TestClient) -> Text {
  entry = bo.send(Server.cases.one(1)).entry
  "{month_title(entry.finding.month)}: {entry.line_name}"
}

fn revise_on_phone(bo: TestClient, place: Str) {
  phone = bo.open_tab(form_address, browser: "phone")
  pick(phone, place)
  phone.click("Hand it in again")
  expect saved_place(bo) == place
}

fn keep_pressing(tab: BrowserTab) {
  for _ in 0..4 {
    if tab.address() == form_address { tab.click("Hand it in again") }
  }
}

test "a half-entered revision comes back on its own line, even if the correction has moved" {
  play(() => {
    bo = bo_with_a_correction()
    tab = bo.open_tab(form_address)
    pick(tab, januarys_payroll)
    tab.click("Your desk")
    has_moved = each(false, true)
    if has_moved { revise_on_phone(bo, decembers_grants) }
    wait(15s)

    tab.click("Revise #1")
    expect place_in_form(tab) == januarys_payroll
    keep_pressing(tab)
    expect saved_place(bo) == januarys_payroll
      or (has_moved and saved_place(bo) == decembers_grants)
  })
}

test "an open revision keeps its line when the correction is moved on another device" {
  play(() => {
    bo = bo_with_a_correction()
    tab = bo.open_tab(form_address)
    pick(tab, decembers_grants)
    revise_on_phone(bo, januarys_payroll)
    wait(each(0s, 15s))

    expect place_in_form(tab) == decembers_grants
    keep_pressing(tab)
    expect [decembers_grants, januarys_payroll].has(saved_place(bo))
  })
}
