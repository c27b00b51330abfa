# Corrections After Closing

This web app is a register of errors found in closed months. It shows when many small corrections have become large enough to reissue a month's report, and it keeps three rules:

1. A line is flagged when its unpublished corrections, with their signs, add up to more than its tolerance in either direction.
2. Published editions never change.
3. A reissue is refused if another correction was accepted after the controller opened the preview.

A **controller** records each month's published totals, typed or pasted from a spreadsheet, and how large an error each line can tolerate. A **bookkeeper** hands in the mistakes that turn up later, and a controller accepts or returns them. Only accepted ones count. Reissuing a month publishes those as a new numbered edition beside the old one. A controller can also rename a line, or make it a subtotal that follows its parts' corrections. An **auditor** can read the whole register and its history, but changes nothing. NOTES.md has the detailed rules.

## From a new server to a second edition

Start the server from this folder, with Cleo as its first controller:

    ADMIN_NAME=Cleo ADMIN_EMAIL=cleo@example.com ADMIN_PASSWORD=a-long-password stet run

1. Open http://127.0.0.1:8080, and sign in with that address and password.
2. Press **Record a month** and choose December 2026. Enter `Revenue` with a total of `50000` and a tolerance of `1000`. Press **Add a line**, and enter `Payroll` with `20000` and `200`. Press **Record edition 1**, and then **Record it**.
3. Under **People**, invite `Bo` at `bo@example.com` as a bookkeeper. With no mail settings, his link is printed in the terminal. Open it in a private window, choose a password, and sign in as Bo.
4. As Bo, press **Hand in a correction**. Choose Revenue, enter `-700`, say `Invoice raised twice`, and press **Hand it in**. Do the same with `-600` and `Refund left out`.
5. As Cleo, open **Your desk** and accept both. Neither is over the tolerance by itself, but **Months** now shows December 2026 as flagged, with Revenue at "-1,300.00 against ±1,000.00".
6. Press **Preview a reissue**, give the reason `Revenue was overstated`, and press **Publish edition 2**.

The flag clears, edition 1 stays as it was, and edition 2 reads:

| Line | Edition 1 | Change | Edition 2 |
|-|-:|-:|-:|
| Revenue | 50,000.00 | -1,300.00 | 48,700.00 |
| Payroll | 20,000.00 | — | 20,000.00 |

## What's proved

Stet proves the following of the server, whatever anyone sends it. Nothing is proved of the page.

**Flags.** A line is flagged exactly when the first rule says. For a subtotal, the corrections are those that reach it through its parts. A month is flagged exactly when one of its lines is, and the overview has every month once and picks out just the flagged months and lines.

**Editions.** They never change, and are numbered with no gaps. In a new one, each ordinary line is its previous figure plus its accepted corrections, with none left out or counted twice. Each subtotal equals its parts to the cent, and counts no line twice.

**Reissues.** A controller's reissue goes through exactly when it has a correction to publish and its preview is still current. It then publishes just the names, figures and subtotals that the preview showed, and the corrections that the preview listed account for every change.

**Who may do what.** Only a controller changes a month or decides on a correction, and nobody decides on their own correction. Only a bookkeeper hands one in, and only its author revises or withdraws it. An accepted or withdrawn correction never changes, and none is removed.

**Requests.** Recording a month, setting a tolerance, renaming a line and each step of a correction go through exactly when NOTES.md allows. Subtotals are refused if they don't equal their parts, count a line twice or would strand a correction. Each of these requests saves just what was entered, and is refused unless what it replaces is as the person saw it.

**Saved data.** Each change to a month or a correction is entered once in that month's history, with who made it and when, and no entry is invented or rewritten. The tables agree with one another, and nothing takes a month or a person above their limit on corrections. No change gives a line the name of another in its month, and no invitation gives two accounts the same name.

### Where the proofs stop

The proofs rely on Stet's store, on its way of comparing names, and on its sign-in for who is calling and in what role. They tell accounts apart, and not people. Several assume that the saved tables agree, so the server checks that of an earlier release's data, and won't start if they don't. They don't rule out an internal error, after which a change saves nothing and a screen shows an error.

A few things around them are only tested. Those are which spellings count as the same name, whether a month has ended, and how corrections are counted toward a month's or a line's limit. It's also only tested that all valid subtotals go through, and that a full month's totals don't overflow.

These rules aren't fully proved, but they're checked on every change, and a change that breaks one isn't saved:

- No subtotal includes itself, and its own corrections from when it was an ordinary line still add up to zero at a reissue.
- Once someone has joined, their name never changes or goes, and only a controller sets someone else's name.
- "Invited by" is whoever last sent the invitation, and an unused invitation's sender is still a controller who isn't disabled.

## What's only tested

Everything on the page is only tested, including the example above. That covers the figures that it shows, its downloads and warnings, pasting, half-entered forms, and that it sends the preview that was opened.

On the server, signing in and invitations are only tested, as is that strangers get nothing and only controllers see email addresses. So is passing each request to the proved code, and passing on the right part of its answer. So are the other queries, such as the editions and the history as they're read back, the overview's counts and "near tolerance".

The tests also compare the server with plain models on generated work, have several people act at once, lose replies, and crash and restart the server. The largest have 120 months of 300 lines, or 90,000 of the largest corrections in one month.

To check it all, run `stet prove --thorough` and `stet test --thorough --scripts`. They need Node 22.15 or later, Python 3 and Chromium. slow/full_month.py takes a few minutes more, and is run by hand after `stet build`.

## Limits

**People**

- An invitation needs no second approval, so one person can hold two accounts, hand in from one and accept from the other. People shows who invited each account, but invitations and changes of role have no history.
- An invitation stays its sender's, even if another controller changes its role and is then disabled.
- Nobody can take over a correction that's returned to someone who has been disabled. It's on no desk, and doesn't count as waiting.

**Names**

- Names that only look alike count as different, such as "Bo" with a Cyrillic "о", or with most invisible characters. So do "Satış" and "SATIŞ", because of the Turkish i.
- A controller who is added by the server's settings may have the same name as someone else.
- A month that was saved with two names that differ only in spacing keeps them until one is renamed.

**Pasting, typing and downloads**

- A paste takes the currency signs $, € and £, and refuses others such as ¥, ₹ and R$. The only dash that it takes is the hyphen, so an en dash, an em dash and a true minus sign (−) are refused.
- A paste silently drops a name's leading apostrophe where the rest could pass for a number, a date or a formula. So `'24 bonus` and `'Q1` lose theirs, though `'Rent` keeps it.
- Pasting only blank cells empties the form, along with any totals that were typed.
- Some browser languages, such as German, French and Swedish, refuse a typed 1,250, even where the page shows a decimal point. Type 1250 there.
- A download puts an apostrophe before text that a spreadsheet might change, so the reference `INV-2041` comes out as `'INV-2041`.

**Months and corrections**

- A month that's recorded by mistake can't be removed.
- A half-entered month keeps the names that it started with, even if the latest month's lines are renamed meanwhile.
- If someone else records the month that you're entering, the form's Month goes blank and it doesn't say why.
- A possible duplicate is no longer marked once it's accepted, so a preview doesn't warn of it.

**Size and storage**

These times were taken by hand in Chromium.

- With 5,000 corrections on one line, a preview opens in 2 to 4 seconds. With 90,000 in a month, the preview and the new edition take about 20 each.
- A desk takes 2 seconds to open with 500 waiting, and 10 with 5,000. With 500 waiting in a month of 100 nested subtotals it takes 16, and each acceptance takes 20.
- Only a request's size limits a month's lines. Recording 300 takes under 3 seconds, but 1,000 can freeze the page for 25 and 2,000 for over 100.
- If a data file has been cut short, as by an unfinished copy, the server may start without the later changes and only say so in its log.

## The code

src/ has the server. Its tables are in src/state.stet and are private to that module's parts, and the files that src/routes.stet lists export what the page calls. src/rules.stet leads to the rules on every change, and the other proved claims are at the top of the functions that they describe. site/src/ has the page, and src/screens/ has its tests. share/ has what both sides use, such as the roles and the arithmetic of flags and subtotals. AGENTS.md says what to know before changing any of it.

The page uses Stet's look, data table, dialogs, drafts, MultiSelect, menus, tabs, toasts, avatars and icons. It leaves these parts:

- **combobox, apart from a subtotal's parts:** a plain select is enough for one of a report's lines, and for months, which come in order.
- **diff_view:** it compares text, and editions differ by amounts.
- **data_table, in three places:** a line's pile is a chart whose running totals can't be sorted. The form for a new month needs blank rows that are checked as it's sent, where the grid edits rows that are already valid. People is the starter's short list.
- **sortable:** lines keep the order in which they're typed or pasted, which is the published one.

## Upgrading
Back up first, as the next section says. An older build won't start on data that uses something it doesn't have, such as a renamed line, a subtotal or an invitation's sender.

An invitation that was saved with no sender outlasts the upgrade, even if the controller who sent it has left. So open People afterward, and withdraw or resend each row that says "Invited" and has no "Invited by".

A revision that was half entered under an earlier release, with another month or line picked, is shown to be copied and isn't put back in its form. A month that was half entered then comes back without its warning of dropped subtotals.

## Putting it online
Stet's pages are experimental.

For a hosting service, run `stet release --verify --target x86_64-linux-gnu` and then `stet deploy docker`, which adds a Dockerfile and out/backup. Ship everything in out/, and give it these settings. `stet doc DEPLOY BACKUPS` has the rest.
- HOST=0.0.0.0 serves other machines, and PORT is 8080 by default. HOSTS lists the names that people call it by, separated by commas, such as notes.example.com or a router's nas.lan or nas.fritz.box. The server refuses any other, apart from an address or a local name such as localhost.
- STET_BEHIND_PROXY=https says that a proxy in front of it handles TLS. With no proxy, as on a local network, set it to `none`. Passwords and cookies then travel unencrypted.
- DATA is the folder that it saves in, which has to be on a disk that lasts. After the first start, set DATA_THERE=1, so that it won't start empty if that disk is missing. Back it up with `out/backup --from FOLDER --to NEW_FOLDER`, and never with cp.
- ADMIN_NAME, ADMIN_EMAIL and ADMIN_PASSWORD add the first controller. The server starts without them, but nobody can sign in until there is one. Use an address that's yours, since its mail can reset the password. Controllers can demote or disable each other. If none can sign in, a new address adds another.
- SMTP is the mail relay's HOST:PORT, and SMTP_LOGIN is user:password@HOST if it needs a login. MAIL_FROM is the sender's address, and SITE_URL is where a mail's links lead.
