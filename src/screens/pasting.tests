// What a paste does to a month that's half entered.
import test_tabs { BrowserTab, css }
import server/scenarios
import ../helpers/accounts { sign_in_by_form }
import ../helpers/detours { Detour, take_detour }
import ../helpers/forms { choose_parts, chosen_parts, paste, record, tolerances_in, warnings }
import ../helpers/office { close_january, february, get_accepted, mistake, revenue }
import ../helpers/reading { formulas }
import ../helpers/statement {
  close_statements, close_with_grants, ebitda, net_income, payroll, rename, statement_rows,
  usual_formulas, usual_parts,
}
import ../main { play }
import ../months

with scenarios, test_tabs

// ## Cells

// Returns the text in one field of each of the form's lines.
fn column_of(tab: BrowserTab, field: Str) -> List<Text> {
  count = tab.count(css("input[placeholder={field}]"))
  List.filled_by(count, line => tab.value("{field} of line {line + 1}"))
}

test "a paste that's refused leaves the form as it was, and one that's taken may lose an apostrophe" {
  set_time_limit(2m)
  play(() => {
    tab = close_with_grants().0.open_tab("/record")
    tab.type("Total of line 1", "111")
    for total in ["¥1,250", "\u{2013}", "\u{2212}300"] {
      paste(tab, "Revenue\t5\n\nPayroll\t{total}")
      expect tab.has_text(css("dialog"), "Row 3 isn't a name, a total and perhaps a tolerance.")
      tab.click("Close")
      expect column_of(tab, "Total") == ["111", "", "", "", "", "", ""]
    }

    paste(tab, "'24 bonus\t€1,250\n'Q1\t(£300)\n'Rent\t-")
    expect column_of(tab, "Name") == ["24 bonus", "Q1", "'Rent"]
    expect column_of(tab, "Total") == ["1250.00", "-300.00", "0.00"]
  })
}

// ## Dropped subtotals

fn paste_with_wages(tab: BrowserTab) {
  paste(tab, statement_rows.replace("Payroll\t20,000", "Wages\t20,000\t1,000"))
}

test "the warning of a dropped subtotal outlasts a reload or another screen, until it's restored" {
  set_time_limit(2m)
  play(() => {
    tab = close_statements().0.open_tab("/record")
    paste_with_wages(tab)
    for detour in Detour.all {
      take_detour(tab, detour)
      expect warnings(tab)
        == ["Net income is no longer a subtotal, since a paste didn't have all of its lines."]
    }

    tab.click("Line 6 is a subtotal")
    choose_parts(tab, "Net income", "added", ["Gross profit"])
    choose_parts(tab, "Net income", "subtracted", ["Wages", "Depreciation"])
    expect warnings(tab).is_empty()
    take_detour(tab, :reload)
    expect warnings(tab).is_empty()
    record(tab)
    expect formulas(tab) == usual_formulas.map(it => it.replace("Payroll", "Wages"))
  })
}

test "the warning doesn't stop a month being recorded, and isn't in the next form" {
  set_time_limit(2m)
  play(() => {
    tab = close_statements().0.open_tab("/record")
    paste_with_wages(tab)
    take_detour(tab, :reload)
    is_canceled = each(false, true)
    if is_canceled {
      tab.click("Cancel")
    } else {
      record(tab)
      expect formulas(tab) == [usual_formulas[0], usual_formulas[2]]
    }

    tab.visit("/record")
    expect warnings(tab).is_empty()
    expect chosen_parts(tab)
      == if is_canceled { usual_parts } else { usual_parts[..2] + usual_parts[5..] }
  })
}

test "the warning comes back with a half-entered month that waited to be continued" {
  set_time_limit(2m)
  play(() => {
    (cleo, _) = close_statements()
    tab = cleo.open_tab("/record")
    paste_with_wages(tab)
    shown = warnings(tab)
    tab.click("Months")
    rename(cleo, net_income, "Net income", "Profit")
    tab.visit("/record")
    tab.click("Continue here")
    expect warnings(tab) == shown and shown.size == 1
  })
}

type Line = Int where 0 <= it < 7

// A sheet has January's lines, apart from one that it may call something else.
type Step = paste(renamed: Line?) | tick(Line) | go(Detour)
type Steps = List<Step> where it.size <= 5

fn sheet_with(renamed: Line?) -> Text {
  var rows = statement_rows.lines().map(row => Text(row))
  if renamed is some(line) { rows[line] = "Other {rows[line]}" }
  rows.join("\n")
}

fn subtotals_in(tab: BrowserTab) -> List<Text> {
  numbers = List.filled_by(7, line => line + 1)
  numbers
    .filter(it => tab.is_checked("Line {it} is a subtotal"))
    .map(it => tab.value("Name of line {it}"))
}

fn named_as_dropped(tab: BrowserTab) -> List<Text> {
  [warning] = warnings(tab) else return []
  names = warning.replace(" are no ", " is no ").cut_text(" is no ").0
  names.split_text(", ").map(name => Text(name)).sorted()
}

test "whatever follows a paste, the form names just the subtotals that pastes took and it still lacks" (
  renamed: Line,
  steps: Steps,
  last: Detour,
) {
  set_time_limit(5m)
  play(() => {
    tab = close_statements().0.open_tab("/record")
    var taken = Set<Text>()
    for step in [Step.paste(renamed)] + steps + [Step.go(last)] {
      before = subtotals_in(tab)
      match step {
        :paste(line) => paste(tab, sheet_with(line))
        :tick(line) => tab.click("Line {line + 1} is a subtotal")
        :go(detour) => take_detour(tab, detour)
      }

      after = subtotals_in(tab)
      for name in before {
        if step is not :tick(_) and not after.has(name) { taken.add(name) }
      }

      expect named_as_dropped(tab) == taken.keys().filter(name => not after.has(name)).sorted()
    }
  })
}

// ## Tolerances

test "a row with no tolerance keeps the form's, or else takes the latest month's" {
  set_time_limit(2m)
  play(() => {
    (cleo, bo) = close_statements()
    (tab, rent) = (cleo.open_tab("/record"), 7)
    tab.type("Tolerance of line 4", "250")
    tab.type("Tolerance of line 1", "")
    rows = statement_rows.replace("Payroll", "PAYROLL").replace("EBITDA", "Ebitda") + "\nRent\t500"
    paste(tab, rows)
    expect tolerances_in(tab, [payroll, revenue, ebitda, rent]) == ["250", "1000.00", "3000.00", ""]
    expect subtotals_in(tab) == ["Gross profit", "Net income", "Ebitda"]

    for again in [rows.replace("PAYROLL\t20,000", "PAYROLL\t20,000\t400"), rows] {
      paste(tab, again)
      expect tolerances_in(tab, [payroll]) == ["400.00"]
    }

    tab.type("Tolerance of line 8", "10")
    record(tab)
    get_accepted(bo, cleo, mistake(payroll, 401, february))
    expect bo.send(Server.months.one(february)).flagged_lines().map(it => it.name) == ["PAYROLL"]
  })
}

test "a paste matches the form's lines as they're now named, and not one that was removed" {
  play(() => {
    tab = close_with_grants().0.open_tab("/record")
    tab.type("Tolerance of line 4", "250")
    tab.click("Remove line 4")
    tab.type("Name of line 4", "Wear")
    tab.type("Tolerance of line 4", "75")
    paste(tab, "Wear\t1\nPayroll\t2\nDepreciation\t3\nGrants\t4")
    expect column_of(tab, "Tolerance") == ["75", "1000.00", "1000.00", ""]
    expect warnings(tab) == [
      "Gross profit, Net income, EBITDA are no longer subtotals, since a paste didn't have all of their lines.",
    ]
  })
}

test "a tolerance that was typed with a decimal comma means the same after a paste" {
  play(() => {
    (cleo, tab) = (close_january(), test_tabs.open_blank_tab())
    tab.set_language("en-DE")
    tab.visit("/record")
    sign_in_by_form(tab, "cleo", "a-password")
    tab.type("Tolerance of line 2", "1250,5")
    paste(tab, "Payroll\t1\nRevenue\t2")
    if each(false, true) { take_detour(tab, :reload) }
    record(tab)
    expect cleo.send(Server.months.one(february)).lines.map(it => it.tolerance) == [1_250.50, 1_000]
  })
}

// January has no Rent.
table Name      | spelling: Str   | januarys: Str {
  cost_of_sales | "Cost of sales" | "1000.00"
  net_income    | "Net income"    | "2000.00"
  rent          | "Rent"          | ""
}

type Spelling = same | capitals | padded | spaced

fn Name.spelt(self, how: Spelling) -> Text {
  match how {
    :same => @spelling
    :capitals => @spelling.upper_ascii()
    :padded => "\u{a0}{@spelling} "
    :spaced => @spelling.replace(" ", " \u{a0}")
  }
}

// The form may hold a tolerance that's zero, or that it would refuse.
table Typed | entry: Str {
  nothing   | ""
  zero      | "0"
  amount    | "250"
  negative  | "-5"
}

data Row { name: Name, how: Spelling, tolerance: u8? }

// `typed` goes into the form's lines from the top, and then the rows are pasted.
data Round { typed: List<Typed>, is_reloaded: Bool, first: Row, others: List<Row> }
type Rounds = List<Round> where 1 <= it.size <= 3

test "whatever the form holds, a paste replaces a line's tolerance only with a pasted one" (
  rounds: Rounds,
) {
  set_time_limit(5m)
  play(() => {
    tab = close_statements().0.open_tab("/record")
    for number in [7, 5, 4, 3, 1] { tab.click("Remove line {number}") }
    var held = Map.of([Name.cost_of_sales, :net_income], it => (it, Text(it.januarys)))
    for round in rounds {
      for i, name in held.keys() {
        typed = round.typed.get(i) else continue
        tab.type("Tolerance of line {i + 1}", typed.entry)
        held[name] = typed.entry
      }

      if round.is_reloaded { take_detour(tab, :reload) }
      var expected = Map<Name, Text>(), sheet = ""
      for row in [round.first] + round.others {
        if expected.has(row.name) { continue }
        pasted = row.tolerance.map(it => "{it}.00") else ""
        sheet.add("{row.name.spelt(row.how)}\t1\t{pasted}\n")
        sources: List<Text> = [pasted, held.get(row.name) else "", row.name.januarys]
        expected[row.name] = sources.first_where(it => it != "") else ""
      }

      paste(tab, sheet)
      expect tolerances_in(tab, List.filled_by(expected.size, line => line)) == expected.values()
      held = expected
    }
  })
}
