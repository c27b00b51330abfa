# Corrections After Closing

A register of errors found in closed months, which shows when many small corrections have become large enough to reissue a report.

- **Controllers** record each month's published totals and tolerances, typed or pasted from a spreadsheet. They can make a line a subtotal of others, then or later, and it follows its parts' corrections. They can rename a recorded month's line, though its published editions and its history keep the old name. They accept or return corrections, and reissue a month from a preview.
- **Bookkeepers** hand in mistakes. They see what each would do to its line and to each subtotal, and whether it looks like one that's already in.
- **Auditors** can only read. Like everyone, they see how each line's corrections pile up, the editions side by side, and who did what.

The history shows people by name, so an invitation can't take a name that's in use. That has two limits. Names that only look alike pass, such as "Bo" with a Cyrillic "о" or with an invisible character in it. And one person can hold two accounts under different names, since an invitation needs no second approval. People shows who invited each account.

No two of a month's lines can be given names that differ only in case or spacing. Look-alike letters, invisible characters and the Turkish i still pass as different, so a month can have both "Satış" and "SATIŞ". A month that was saved with two that differ only in spacing keeps them until one is renamed.

Pasting and typing have these limits:

- A paste takes the currency signs $, € and £, and no others, so ¥, ₹ and R$ are refused.
- The only dash that it takes is the hyphen (-), before a negative amount or alone for zero. An en dash, an em dash and a true minus sign (−) are refused.
- It drops a name's leading apostrophe, without saying so, where a spreadsheet might take the rest for a number, a date or a formula. So `'24 bonus` and `'Q1` lose theirs and have to be put right in the form, though `'Rent` keeps it.
- Some browser languages, such as German, French and Swedish, refuse a typed 1,250, even where the page shows a decimal point. Type 1250 there.

NOTES.md has the rules.

## Starting it

    ADMIN_NAME=Cleo ADMIN_EMAIL=cleo@example.com ADMIN_PASSWORD=a-long-password stet run

Open http://127.0.0.1:8080 and sign in as that first controller. Record a month, and invite a bookkeeper under People. With no mail settings, the invitation's link is printed in the terminal. The server also starts with no settings at all, though nobody can sign in until there's a controller.

To check it, run `stet prove --thorough` and `stet test --thorough --scripts`. They need Node 22.15 or later, Python 3 and Chromium. slow/full_month.py takes a few minutes more, and is run by hand after `stet build`.

## What's proved
These are proved of the server. What the page does with its answers is only tested, and the proofs' other limits are at the end of this section.

Whatever anyone sends (src/rules.stet, with src/rules/ and src/validity.stet):

- Published editions never change, and are numbered with no gaps.
- A correction is only accepted for its month's next edition. There, each ordinary line is its previous figure plus its accepted corrections, with none left out or counted twice.
- A new edition has its month's current names and subtotals.
- A subtotal has parts, and equals them to the cent. That holds in each edition that was published with it, and for a month's current subtotals in its latest edition.
- No subtotal counts a line twice, and no correction waits on a subtotal.
- A line only becomes a subtotal if its own accepted, unpublished corrections add up to zero.
- No two lines of a month have the same name, ignoring case and spaces at the ends.
- No change gives a line a name that differs from another in its month only in case or spacing, though a pair that's already saved stays. Which spellings count as the same is only tested.
- A rename changes no edition, tolerance, subtotal or correction, so no figure or flag.
- An accepted or withdrawn correction never changes, and no correction is removed.
- Only a controller records or reissues a month, sets a tolerance, changes subtotals, renames a line, or accepts or returns a correction. Nobody accepts or returns their own.
- Only a bookkeeper hands in a correction, and only its author revises or withdraws it.
- Each change to a month or a correction is entered once in that month's history, with who did it, when, and just what changed. Nothing else is entered, and no entry is rewritten. Invitations and changes of role have no history.
- The saved data fits together: each line has one name and one tolerance, and each correction has its own number and is on a line that its month has.
- Nothing takes a month above 90,000 corrections, and one that already has more is given no subtotals. No line gets so many that their total could be too large to hold. Counting them, which leaves out those that are returned or withdrawn, is only tested.
- Nothing takes one person above 500 waiting corrections.
- No invitation gives two accounts the same name, though a controller added by the server's settings may share one. Which spellings count as the same is only tested.

When a request goes through (src/correcting.stet, src/recording.stet, src/tolerances.stet, src/renaming.stet, src/subtotaling.stet and src/reissuing.stet):

- Recording a month, setting a tolerance, renaming a line, and handing in, revising, withdrawing, accepting or returning a correction each go through exactly when NOTES.md allows. Working out whether a month has ended is only tested.
- Subtotals are refused if they break a rule above. That all others go through is only tested.
- Acting on a correction is refused if it has changed since the person saw it. A new tolerance, name or set of subtotals is refused unless it replaces the one that they saw.
- Each of these requests saves just what was entered, and changes no other edition, tolerance, subtotal, line's name or correction. Renaming and changing subtotals make no edition, and saving a line's own name changes nothing.
- A controller's reissue goes through exactly when it has a correction to publish and its preview is still current. A preview stops being current once the month is reissued, has another correction accepted, or has its subtotals or names changed, even if they're changed back.

What the server works out for the page (src/drift.stet, src/months.stet, src/editions.stet, src/preview_proofs.stet and share/standing.stet):

- A line is flagged exactly when its accepted, unpublished corrections, with their signs, add up to more than its tolerance in either direction. For a subtotal, those are the corrections that reach it through its parts. A month is flagged exactly when one of its lines is.
- A month's lines have their current names, and the latest edition's figures.
- The overview has every recorded month once, and picks out just the months and lines that are flagged.
- A preview lists just the corrections that its reissue would publish, and they account for all of the change in each figure.
- A preview has the names that the edition before it was published with.
- Whatever happens after a preview is opened, a reissue from it either is refused or publishes just the names, figures and subtotals that it showed. If nothing has happened and it shows a correction, it isn't refused.

These rules are checked as the server runs, and a change that breaks one isn't saved. They aren't fully proved:

- No subtotal includes itself.
- A subtotal's own corrections, from when it was an ordinary line, still add up to zero when its month is reissued.
- Once someone has joined, their name never changes or goes, and only a controller sets someone else's name.
- "Invited by" is whoever last sent the invitation, and stays once the person has joined. An unused invitation's sender is still a controller, and isn't disabled.

Where the proofs stop:

- They rely on Stet's store, on its sign-in for who is calling and in what role, and on its way of comparing names.
- They tell accounts apart, and not people. Someone with two accounts can hand in from one and accept from the other.
- They don't rule out an internal error (a panic). A change then saves nothing, and a screen shows an error. That a full month's totals, subtotals and reissue don't overflow is tested, with 90,000 of the largest corrections (src/limits.tests).
- Several assume that the saved data fits together. For data from an earlier release, the server checks that when it starts, and won't start if it doesn't.

## What's only tested
- Everything on the page: its figures, lists, drawings, downloads and warnings of duplicates, that it keeps and sends what was typed, that it sends the preview that was opened, and that long words don't hide figures.
- Half-entered forms. src/screens/revising.tests moves a correction elsewhere while it's being revised, and checks that it only lands on a month and line that were chosen together. src/screens/pasting.tests draws pastes, typing and reloads, and checks the tolerances and the warning of dropped subtotals.
- That a preview and an edition say what a renamed line was called in the edition before, and that a month which was saved with two names that differ only in spacing can still be worked on (src/screens/saved_pair.tests).
- Pasting. Amounts are written in many styles and read back with each decimal mark, and every short cell of some digits and separators is tried.
- Subtotals: that just the right ones are refused and what each refusal says, which src/subtotal_checks.tests compares with a plain model. Also matching them by name for a paste or from another month and naming those that are dropped, which corrections a subtotal's page piles up, and what the form and the desk say that a correction would do to them.
- That each request is passed on unchanged to the proved code, and that a month's page, a line's page and the desk are sent the right part of its answer.
- The other queries, including the editions as they're read back, whether a correction is shown as published, the history's order and the names that it gives to accounts and lines, the overview's counts, and "near tolerance".
- Signing in, that a stranger or a disabled person gets nothing, and that only controllers see email addresses.
- Invitations: that each saves its sender, that just the right ones end with a controller, including those with no sender, and that a free name goes through. src/people_model.tests compares People and every mailed link with a plain list, and src/invitations.tests races a link against its sender's leaving.
- People acting at once. src/races.tests checks all 343 ways to send three of seven acts together, and 2,000 races of all seven, against a model. src/changing_subtotals.tests races a change of subtotals against a correction, a reissue and another change, and src/renaming_lines.tests races a rename against a reissue and another rename.
- Lost replies, crashes and restarts, and that the server agrees with a plain model on generated work (src/model.tests).
- Size, with 120 months of 300 lines. The built server gets 100 subtotals in each month, 300 renames and 5,000 of the largest corrections (test/ten_years.py), or 90,000 corrections in one month (slow/full_month.py), and the page gets 2,241 corrections (src/screens/large.tests). Timed by hand in Chromium with 5,000 on one line, the preview that lists them all opened in 2 to 4 seconds, and most other screens within 2. A desk with all of them waiting took 10, and that takes ten bookkeepers at their limit of 500. With 90,000 in a month, the overview and the month opened within 2 seconds, but the preview and the new edition took about 20 each. Checking subtotals takes milliseconds for 300 lines, and took 10 seconds for the most that fit in a request, which is 14,000 in 28,000 lines.

## The code
- src/state.stet has the tables, which are private to it and its parts. Reading them takes a `Viewer`, from src/access.stet. The files that src/routes.stet lists export what the page calls.
- share/ has what both sides use, such as the roles and the arithmetic of flags and subtotals. src/subtotal_checks.stet says which subtotals a report can have.
- site/src/ is the page, and src/screens/ has its tests.

The page uses Stet's look, data table, dialogs, drafts, MultiSelect, menus, tabs, toasts, avatars and icons. It leaves these parts:

- **combobox, apart from a subtotal's parts:** a plain select is enough for one of a report's lines, and for months, which come in order.
- **diff_view:** it compares text, and editions differ by amounts.
- **data_table, in three places:** a line's pile is a chart whose running totals can't be sorted. The form for a new month needs blank rows that are checked as it's sent, where the grid edits rows that are already valid. People is the starter's short list.
- **sortable:** lines keep the order in which they're typed or pasted, which is the published one.

## Upgrading
Back up first, as the next section says. An older build won't start on data that uses something it doesn't have, such as a renamed line, a subtotal or an invitation's sender.

An invitation that was saved with no sender outlasts the upgrade, even if the controller who sent it has left. So open People afterward, and withdraw or resend each row that says "Invited" and has no "Invited by".

A revision that was half entered under an earlier release, with another month or line picked, is shown to be copied and isn't put back in its form. A month that was half entered then comes back without its warning of dropped subtotals.

## Putting it online
Stet's pages are experimental.

For a hosting service, run `stet release --verify --target x86_64-linux-gnu` and then `stet deploy docker`, which adds a Dockerfile and out/backup. Ship everything in out/, and give it these settings. `stet doc DEPLOY BACKUPS` has the rest.
- HOST=0.0.0.0 serves other machines, and PORT is 8080 by default. HOSTS lists the names that people call it by, separated by commas, such as notes.example.com or a router's nas.lan or nas.fritz.box. The server refuses any other, apart from an address or a local name such as localhost.
- STET_BEHIND_PROXY=https says that a proxy in front of it handles TLS. With no proxy, as on a local network, set it to `none`. Passwords and cookies then travel unencrypted.
- DATA is the folder that it saves in, which has to be on a disk that lasts. After the first start, set DATA_THERE=1, so that it won't start empty if that disk is missing. Back it up with `out/backup --from FOLDER --to NEW_FOLDER`, and never with cp.
- ADMIN_NAME, ADMIN_EMAIL and ADMIN_PASSWORD add the first controller. Use an address that's yours, since its mail can reset the password. Controllers can demote or disable each other. If none can sign in, a new address adds another.
- SMTP is the mail relay's HOST:PORT, and SMTP_LOGIN is user:password@HOST if it needs a login. MAIL_FROM is the sender's address, and SITE_URL is where a mail's links lead.
