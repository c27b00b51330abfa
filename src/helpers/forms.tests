// Filling in the page's forms, and reading back what they hold.
import test_tabs { BrowserTab, css }

// ## Recording a month

pub fn type_line(tab: BrowserTab, number: Int, name: Str, total: Str, tolerance: Str) {
  tab.type("Name of line {number}", name)
  tab.type("Total of line {number}", total)
  tab.type("Tolerance of line {number}", tolerance)
}

pub fn paste(tab: BrowserTab, rows: Str) {
  tab.click("Paste from a spreadsheet")
  paste_in_dialog(tab, rows)
}

// The dialog stays open after a paste that's refused.
pub fn paste_in_dialog(tab: BrowserTab, rows: Str) {
  tab.type("Copied cells", rows)
  tab.click("Use these lines")
}

pub fn record(tab: BrowserTab) {
  tab.click("Record edition 1")
  tab.click("Record it")
}

pub fn tolerances_in(tab: BrowserTab, lines: [Int]) -> List<Text> {
  lines.map(line => tab.value("Tolerance of line {line + 1}"))
}

pub fn warnings(tab: BrowserTab) -> List<Text> { tab.texts(css("form .alert.warning")) }

// ## A subtotal's parts

// `how` is "added" or "subtracted".
pub fn choose_parts(tab: BrowserTab, whole: Str, how: Str, parts: [Str]) {
  for part in parts {
    tab.type("Lines {how} in {whole}", part)
    tab.click(css("[role=option]", text: part))
  }
}

// Returns every part in the form, from the top.
pub fn chosen_parts(tab: BrowserTab) -> List<Text> {
  tab.texts(css(".parts-fields .chip")).map(it => it.replace(" ×", ""))
}

// ## Renaming a line

pub fn start_renaming(tab: BrowserTab, was: Str, now: Str) {
  tab.click("Rename {was}")
  tab.type("New name", now)
}

pub fn save_dialog(tab: BrowserTab) { tab.click(css("dialog button.primary")) }

pub fn rename_on_page(tab: BrowserTab, was: Str, now: Str) {
  start_renaming(tab, was, now)
  save_dialog(tab)
}

pub fn is_dialog_closed(tab: BrowserTab) -> Bool { tab.count(css("dialog input")) == 0 }

// ## Handing in a correction

pub const amount_field = "Amount (negative to lower the figure)"
