// Reading back a screen's tables, drawings and downloads.
import test_tabs { BrowserTab, css }

// Returns the cells of a table's row, counting from 1. A drawing's cell has no text.
pub fn cells(tab: BrowserTab, row: Int) -> List<Text> {
  tab.texts(css("tbody tr[aria-rowindex='{row + 1}'] > *"))
}

// Returns the name and parts of each row that's set apart as a subtotal.
pub fn formulas(tab: BrowserTab) -> List<Text> { tab.texts(css("tr:has(.parts) > :first-child")) }

// Returns where a drawing's bar starts, and its width.
pub fn bar(tab: BrowserTab, label: Str) -> Text {
  target = css("svg[aria-label='{label}'] .bar")
  "{tab.attribute(target, "x") else ""} {tab.attribute(target, "width") else ""}"
}

// Leaves out the headings, and the quotes that a writer is free to put around any cell.
pub fn downloaded_rows(tab: BrowserTab) -> List<Text> {
  tab.downloads()[0].text().lines()[1..].map(row => row.replace("\"", ""))
}
