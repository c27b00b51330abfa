// What a paste does to a month that's half entered.
import test_tabs { BrowserTab }
import server/scenarios
import ../main { play }
import ../statement { close_statements }
import ./record_subtotals {
  choose_parts, chosen_parts, paste, record, statement_rows, usual_parts, warnings,
}
import ./subtotals { formulas, usual_formulas }
import ./typing { Detour, take_detour }

with scenarios, test_tabs

// ## Dropped subtotals

fn paste_with_wages(tab: BrowserTab) {
  paste(tab, statement_rows.replace("Payroll\t20,000", "Wages\t20,000\t1,000"))
}

test "the warning of a dropped subtotal outlasts a reload or another screen, until it's restored" {
  set_time_limit(2m)
  play(() => {
    tab = close_statements().0.open_tab("/record")
    paste_with_wages(tab)
    for detour in Detour.all {
      take_detour(tab, detour)
      expect warnings(tab)
        == ["Net income is no longer a subtotal, since a paste didn't have all of its lines."]
    }

    tab.click("Line 6 is a subtotal")
    choose_parts(tab, "Net income", "added", ["Gross profit"])
    choose_parts(tab, "Net income", "subtracted", ["Wages", "Depreciation"])
    expect warnings(tab).is_empty()
    take_detour(tab, :reload)
    expect warnings(tab).is_empty()
    record(tab)
    expect formulas(tab) == usual_formulas.map(it => it.replace("Payroll", "Wages"))
  })
}

test "the warning doesn't stop a month being recorded, and isn't in the next form" {
  set_time_limit(2m)
  play(() => {
    tab = close_statements().0.open_tab("/record")
    paste_with_wages(tab)
    take_detour(tab, :reload)
    is_canceled = each(false, true)
    if is_canceled {
      tab.click("Cancel")
    } else {
      record(tab)
      expect formulas(tab) == [usual_formulas[0], usual_formulas[2]]
    }

    tab.visit("/record")
    expect warnings(tab).is_empty()
    expect chosen_parts(tab)
      == if is_canceled { usual_parts } else { usual_parts[..2] + usual_parts[5..] }
  })
}
