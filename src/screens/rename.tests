// Renaming a line from its month's page.
import test_tabs { becomes_true, css, role }
import server/scenarios { kill, start }
import ../helpers/accounts { invited }
import ../helpers/forms {
  chosen_parts, is_dialog_closed, rename_on_page, save_dialog, start_renaming,
}
import ../helpers/office { get_accepted, hand_in, january, mistake }
import ../helpers/reading { cells, downloaded_rows, formulas }
import ../helpers/statement { close_misspelt, payroll, rename, usual_formulas, usual_parts }
import ../history
import ../main { play }
import ../months

with scenarios, test_tabs

test "a controller renames a line, and each screen then calls it that" {
  set_time_limit(2m)
  play(() => {
    (cleo, bo) = close_misspelt()
    get_accepted(bo, cleo, mistake(payroll, 1_200))
    _ = hand_in(bo, mistake(payroll, 50))
    tab = cleo.open_tab("/months/2027-01")
    rename_on_page(tab, "Payrol", "Payroll")
    expect is_dialog_closed(tab)
    if each(false, true) {
      kill()
      start([])
      tab.reload()
    }

    expect cells(tab, 4) == [
      "Payroll",
      "20,000.00",
      "+1,200.00 +50.00 waiting",
      "21,200.00",
      "±1,000.00",
      "",
      "Flagged",
    ]
    expect formulas(tab) == usual_formulas
    expect cells(tab, 6)[2..]
      == ["-1,200.00 -50.00 waiting", "13,800.00", "±2,000.00", "", "Within tolerance"]
    tab.click(role(:tab, "History"))
    expect tab.texts(css(".timeline p"))[..2]
      == ["Cleo renamed Payrol to Payroll.", "Bo handed in #2: +50.00 on Payrol."]

    tab.visit("/months/2027-01/lines/3")
    expect tab.texts(css("h1, hgroup .badge")) == ["Payroll", "Flagged"]
    tab.visit("/")
    expect tab.texts(css("article p")) == ["Payroll +1,200.00 against ±1,000.00"]
    tab.visit("/desk")
    expect tab.texts(css("article h2")) == ["Payroll, January 2027"] and tab.is_visible("+50.00")
    expect bo.open_tab("/hand-in").texts(css("option[value='3']")) == ["Payroll"]
    tab.visit("/months/2026-12")
    expect cells(tab, 4)[0] == "Payrol"
  })
}

test "the preview, the next edition and its download have the new name" {
  play(() => {
    (cleo, bo) = close_misspelt()
    get_accepted(bo, cleo, mistake(payroll, 1_200))
    _ = hand_in(bo, mistake(payroll, 50))
    rename(cleo, payroll, "Payrol", "Payroll")
    tab = cleo.open_tab("/desk")
    tab.click("Accept #2")
    tab.click("Accept it")

    tab.visit("/months/2027-01/reissue")
    previewed = [4, 6, 7].map(row => cells(tab, row))
    expect previewed.map(it => "{it[0]}: {it[3]}") == [
      "Payroll was “Payrol” in edition 1: 21,250.00",
      "{usual_formulas[1]}: 13,750.00",
      "{usual_formulas[2]}: 18,750.00",
    ]
    tab.type("Why it's being reissued", "Late payslips")
    tab.click("Publish edition 2")
    expect tab.address() == "/months/2027-01/editions/2"
    expect [4, 6, 7].map(row => cells(tab, row)) == previewed
    expect tab.texts(css(".included small")) == ["#1 · Payroll", "#2 · Payroll"]
    tab.click("Download CSV")
    expect downloaded_rows(tab)[3..]
      == ["Payroll,21250.00", "Depreciation,5000.00", "Net income,13750.00", "EBITDA,18750.00"]
  })
}

test "a refusal says why and keeps what was typed, and the same name changes nothing" {
  play(() => {
    (cleo, _) = close_misspelt()
    tab = cleo.open_tab("/months/2027-01")
    tab.click("Rename Payrol")
    for (typed, why) in [
      (Text("revenue"), "Another line is already called “Revenue”."),
      (Text("   "), "Name the line, in up to 80 characters."),
      (Text(""), "Name the line, in up to 80 characters."),
      ("a".repeat(81), "Name the line, in up to 80 characters."),
    ] {
      tab.type("New name", typed)
      save_dialog(tab)
      expect tab.texts(css(".form-error, .field-error")) == [why] and tab.value("New name") == typed
    }

    tab.type("New name", "Payrol")
    save_dialog(tab)
    expect is_dialog_closed(tab) and cleo.send(Server.history.of_month(january)).size == 1

    rename_on_page(tab, "Payrol", "é".repeat(80))
    rename_on_page(tab, "EBITDA", "Ebitda")
    expect cells(tab, 4)[0] == "é".repeat(80)
    expect formulas(tab)[2] == "Ebitda = Net income + Depreciation"
  })
}

test "only a controller is offered a rename" {
  play(() => {
    _ = close_misspelt()
    tab = invited("Ann", each(:bookkeeper, :auditor)).open_tab("/months/2027-01")
    expect tab.is_visible("Payrol") and not tab.is_visible("Rename Payrol")
  })
}

test "a rename whose reply is lost is saved once" {
  play(() => {
    (cleo, _) = close_misspelt()
    tab = cleo.open_tab("/months/2027-01")
    start_renaming(tab, "Payrol", "Payroll")
    tab.set_network(:lost_reply(1))
    save_dialog(tab)
    expect becomes_true(45s, () => is_dialog_closed(tab))
    expect cells(tab, 4)[0] == "Payroll" and cleo.send(Server.history.of_month(january)).size == 2
  })
}

test "of two controllers who start to rename a line, the second to save is refused" {
  play(() => {
    ((cleo, _), dev) = (close_misspelt(), invited("Dev", :controller))
    (hers, his) = (cleo.open_tab("/months/2027-01"), dev.open_tab("/months/2027-01"))
    start_renaming(his, "Payrol", "Wages")
    rename_on_page(hers, "Payrol", "Payroll")

    // The server refuses it, unless his page has already heard of hers.
    (delay, why) = each(
      (0s, "This line has been renamed “Payroll” since you saw it."),
      (
        15s,
        "That wasn't saved, because this has changed since you opened it. Please check it and try again.",
      ),
    )
    test_tabs.wait(delay)
    save_dialog(his)
    test_tabs.wait(15s)
    expect his.has_text(css("dialog"), "This changed to “Payroll” while you were editing.")
    expect his.texts(css(".form-error")) == [why]
    expect his.value("New name") == "Wages"
    expect cleo.send(Server.months.one(january)).lines[payroll].name == "Payroll"

    his.click("Keep mine")
    save_dialog(his)
    expect is_dialog_closed(his) and cells(his, 4)[0] == "Wages"
  })
}

test "a new month starts with the new names, and another month's subtotals are matched by them" {
  set_time_limit(2m)
  play(() => {
    (cleo, _) = close_misspelt()
    rename(cleo, payroll, "Payrol", "Payroll")
    tab = cleo.open_tab("/record")
    expect tab.value("Name of line 4") == "Payroll"
      and tab.value("Tolerance of line 4") == "1000.00"
    expect chosen_parts(tab) == usual_parts

    tab.visit("/months/2026-12/subtotals")
    tab.click("Use its subtotals")
    expect tab.texts(css(".alert"))
      == ["Left out, since this month doesn't have all of their lines: Net income."]
    tab.click("Cancel")
    rename_on_page(tab, "Payrol", "Payroll")
    tab.click("Set subtotals")
    tab.click("Use its subtotals")
    expect tab.count(css(".alert")) == 0
    tab.click("Save the subtotals")
    expect formulas(tab) == usual_formulas
  })
}

test "a half-entered month keeps what was typed when the latest month's line is renamed" {
  set_time_limit(2m)
  play(() => {
    (cleo, _) = close_misspelt()
    tab = cleo.open_tab("/record")
    tab.type("Total of line 4", "111")
    rename(cleo, payroll, "Payrol", "Payroll")
    test_tabs.wait(15s)
    expect tab.value("Name of line 4") == "Payrol" and tab.value("Total of line 4") == "111"
  })
}
