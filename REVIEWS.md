# Reviews

## 2027-01-08, of a8a39ef
Three small bugs. None gives a wrong figure or flag, loses saved data, or lets someone do what their role may not.

Tried on the built server, in Chromium and in scenes:
- A stranger, each role, a disabled person, and numbers and months out of range.
- Nine callers renaming, accepting and reissuing at once, then a kill and a restart. Two controllers demoting each other. A second server on the same data.
- Double presses, a slow or missing network, Back, and drafts that are left and come back to.
- Odd names, pasted cells, amounts in nine browser languages, filters, sorting, printing and a phone.
- A form of 300 lines with 100 subtotals, and a desk with 500 waiting.

"January" below is the statement in src/statement.tests, with Payroll misspelt as Payrol.

### Bugs, worst first
1. **A month can have two lines that read the same.**
   - Input: rename January's Payrol to `Cost  of sales`, with two spaces or a no-break space. Or record a month by pasting `Cost of sales` and the same words in a cell with a line break.
   - Right: it's refused, as `cost of sales` is. No two lines of a month may have the same name, and nobody can tell these apart. People's names already ignore repeated spaces.
   - Seen: it's saved. With two spaces, the month's page and Bo's list of lines each have "Cost of sales" twice, and so does the next edition, for good. It reads "Net income = Gross profit − Cost of sales − …". Turkish `Satış` and `SATIŞ`, which differ only in case, both go through too.
2. **A paste takes the apostrophe off the start of a name.**
   - Input: paste the row `'24 bonus`, tab, `1`, tab, `1`, and record the month.
   - Right: the line is called `'24 bonus`, as it was in the sheet.
   - Seen: the form and edition 1 have `24 bonus`, and nothing says that it was changed.
3. **A typed 1,250 is refused on a page that shows a decimal point.**
   - Input: with the browser's language set to German (de-DE), type `1,250` as a correction's amount. The page there writes amounts as 100,000.00.
   - Right: it's 1250. NOTES.md says that a pasted or typed 1,250 goes by the mark that the page shows.
   - Seen: "That could be two numbers. Write 1250 or 1,25." A tolerance typed as `1,250.00` is refused too, though both are taken when pasted. French and Swedish browsers don't take a typed `1,250` either.

### For the owner to decide
Each of these was seen. They may be deliberate, but could hurt someone.

1. **Should the warning of a dropped subtotal last as long as the draft?** In February's form, paste January's lines with Wages for Payrol, and then reload or look at another screen. The draft comes back without the warning, as NOTES.md allows, and is recorded without Net income's subtotal. With Revenue -900, Wages +900 and Depreciation +900 accepted, Net income is really 2,700 out, against a tolerance of 2,000. It shows no drift, and the month isn't flagged.
2. **Should a paste keep a tolerance that's in the form?** In February's form, set Payrol's tolerance to 250, and then paste just names and totals. It goes back to January's 1,000 with no warning. It's left blank if January's name differs in case or by a space at the end, though subtotals are matched through both.
3. **Should a new edition say that a line was renamed?** Swap the names of Payrol and Depreciation, by three renames, and reissue. Edition 2's page then has Depreciation at 20,000.00 under "Edition 1", where edition 1 published it at 5,000.00. The Editions tab and the history show the renames, but that page doesn't, and it's the one that's printed. NOTES.md's open question is the other half of this.
4. **Should a half-entered month follow a rename?** Start February's form, leave to rename January's Payrol to Payroll, come back and press "Continue here". The form has Payrol again, and doesn't say so.
5. **Is it enough that accounts are told apart, and not people?** README.md names both of these gaps. Cleo invited a bookkeeper at an address of her own, handed in a correction from it, and accepted it. "Bo" with a Cyrillic "о", or with an invisible character, was invited beside Bo. Starting with a new ADMIN_EMAIL and the same ADMIN_NAME also gave a second controller called Cleo.
6. **Whose is an invitation once its role has been changed?** Cleo invites Eve as an auditor, Dev makes Eve a controller before she joins, and Dev is then disabled. The invitation stands, and People has her as a controller who was invited by Cleo.
7. **Is the desk fast enough with many subtotals?** With 500 waiting in January, it opens in 2 seconds and each acceptance takes 2. With the 100 nested subtotals of test/ten_years.py, that's 16 and 20.
8. **Should the server start on a data file that's cut short?** With half of state.1 gone, as after an unfinished copy, it logs a warning and serves the register without the later corrections. That's how Stet's store starts, and only the log says so.

## 2027-01-08, of 8f9af05
A second review of the same code, where the first didn't look. Two more small bugs. The first can put a correction on the wrong line, but takes one bookkeeper on two devices.

Tried on the built server, through its calls and in Chromium:
- Upgrading data saved by 0c929a6, with pages and an invitation still open, and going back to it and to 77bfd98. The figures and the history held, and the older builds refused a renamed line, as README.md says.
- Odd addresses, a mail relay that's down over a restart or refuses an address, links used after a disabling or a new password, and restarts with other ADMIN settings.
- One revision in two tabs and on two devices, several drafts of a correction, a second person signing in over an ended session, and Back with a confirmation or a preview open.
- 220 random steps in the form for a month (adding, removing, renaming, picking parts, pasting and reloading), whose lines and subtotals matched a plain model.
- Pasted quotes, signs and blank cells, both downloads, Hebrew names, 15 editions, a history of 301 entries, and a month of 2,000 lines.

Backups weren't tried, since this toolchain lacks the tool that `stet deploy docker` needs.

"November" below is the statement in src/statement.tests, recorded for November 2026.

### Bugs, worst first
1. **A half-entered revision can land on a line that nobody chose.**
   - Input: record October with a line called Grants above November's seven, and no subtotals. Bo hands in +900 on November's Revenue. On one device he opens Revise, picks Payroll, and leaves for his desk. On another he revises it to October's Grants. Back on the first, he opens Revise and presses "Hand it in again".
   - Right: it's on a line that he chose, November's Payroll or October's Grants, or he's stopped and asked which. Changing the month in the form does ask for the line again.
   - Seen: the form comes back with October's Gross profit, under "You typed this earlier", and the first press saves it there. Nothing says that the line has changed. The other way round, with October's Grants picked in a form that's still open and November's Payroll saved elsewhere, the line also turns into Gross profit, though the first press is then stopped.
2. **A paste refuses most currency signs, and any dash but a hyphen.**
   - Input: paste `Revenue`, a tab, and one of `¥1,250`, `₹1,250`, `R$ 1,250`, `–` or `—`.
   - Right: the first three are 1,250 and the dashes are zero. NOTES.md says that a pasted amount may have a currency sign, or a dash for zero, and none of these can be read two ways.
   - Seen: the whole paste is refused with "Row 1 isn't a name, a total and perhaps a tolerance.", which doesn't say what to change. `−300`, with a true minus sign, is refused too, though a typed `−50` is taken as a correction's amount.

### For the owner to decide
Each of these was seen. They may be deliberate, but could hurt someone.

1. **Who takes over a correction that's returned to someone who has left?** Cy hands in +5,000 on November's Payroll, whose tolerance is 1,000, and is disabled. Cleo's desk doesn't say that he's gone, and she returns it with "Attach the invoice". It's then on nobody's desk, and neither she nor Bo can do anything to it. The overview has November "As published", with nothing waiting.
2. **Should a possible duplicate still be marked once it's accepted?** NOTES.md doesn't say that the mark ends. With +600 on Payroll handed in and accepted twice, neither the second one's page nor the preview marks it. So a controller who reissues isn't warned of what another accepted.
3. **Should the form say that someone else has just recorded its month?** Cleo has typed December's totals when Dev records December. Her Month goes blank, and the only message is "Choose one of the options.", where the options are other months. A month that's recorded by mistake can't be removed.
4. **Should a paste of blank cells be refused?** Pasting only tabs and line breaks empties the form, with the totals that were typed, and a reload doesn't bring them back.
5. **May a download put an apostrophe before ordinary text?** The references `INV-2041` and `JE 55` come out as `'INV-2041` and `'JE 55`, and the line `- Discounts` as `'- Discounts`. That keeps a spreadsheet from changing them, but they no longer match the ledger's, and `stet doc csv.Writer.for_people` says that Excel shows the apostrophe.
6. **Will a month have thousands of lines?** Nothing limits them. After "Record it", a pasted month of 300 lines is shown in under 3 seconds. With 1,000 that took 9 to 25 seconds, and with 2,000 from 28 to over 100, with the page frozen for long stretches. Where it was timed, the server had saved it within 2.
