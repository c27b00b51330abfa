# Notes

## Open questions
There are none.

## Rules that always hold
Who may do what:

- Nobody sees anything of the register without signing in, and nobody gets an account without a controller's invitation.
- Everyone who is signed in sees the whole register. Only controllers see email addresses.
- Only a controller records a month, sets a tolerance, changes subtotals, renames a line, accepts or returns a correction, reissues a month, or manages people.
- Only a bookkeeper hands in a correction, and only in their own name. A controller doesn't, even for a total that they mistyped. Only its author revises or withdraws it.
- An auditor changes nothing in the register.
- Nobody accepts or returns their own correction, even after being made a controller.
- Nobody joins by an invitation whose sender has since been disabled or demoted.
- No invitation gives two accounts the same name, and once someone has joined, their name never changes or goes.

The figures:

- A line is flagged when its unpublished corrections, with their signs, add up to more than its tolerance in either direction. Exactly the tolerance isn't more. Only accepted corrections count.
- A subtotal is flagged exactly when the accepted, unpublished corrections that reach it through its parts, each counted once with its sign, add up to more than its tolerance in either direction.
- A subtotal has at least one part, doesn't include itself, and counts no line twice. A line that's added back cancels, and its corrections don't reach that subtotal.
- In every edition, each subtotal that it was published with equals its parts, to the cent. A month's current subtotals equal their parts in its latest edition.
- No correction is handed in or revised onto a subtotal. A line can't become one while it has a correction waiting, or while its own accepted, unpublished corrections don't add up to zero.
- Published editions never change, and are never removed. Each keeps the names and subtotals that it was published with, and renaming a line or changing a month's subtotals makes no edition.
- A month's editions are numbered 1, 2, 3 and so on, with no gaps.
- No two lines of a month have the same name, whatever their case.
- Neither recording nor renaming makes two of a month's lines differ only in case or spacing.
- Renaming changes no figure, tolerance or flag. Each correction stays on its line, and each subtotal keeps its parts.
- A paste replaces a line's tolerance only with a pasted one.
- A subtotal that a paste drops stays named in the form until it's restored, or the month is recorded or given up.
- A recorded month has one tolerance for each line. A correction names a line that its month has, and corrections are numbered with no gaps.
- A month takes up to 90,000 corrections that are waiting, accepted or published, so that they can always be added up. Handing in or revising is refused if it would add one more. A saved month that has more can't have subtotals.
- A line's total is always small enough to hold. So a waiting correction can't be moved onto a line that already has 92,231, which only a saved month with over 90,000 can reach.
- Nothing raises the number of corrections that one person has waiting above 500, across all months.
- A new edition is the one before it plus the corrections accepted since, line by line, and its subtotals move with their parts. So no accepted correction is left out, and none is counted twice.
- A reissue publishes just the names, figures and subtotals that its preview showed, and the corrections that the preview listed account for every change in them.
- A reissue is refused if another correction to that month was accepted after the controller opened the preview, if someone else has reissued the month since, or if its subtotals or its lines' names have been changed since, even if they've been changed back.
- A correction is saved only on a month and line that its author chose together.
- A controller decides on the correction that they saw. If it has been revised since, they have to look again.
- An accepted or withdrawn correction never changes, and no correction is removed.
- Every change to a month, a line's name, a tolerance, a subtotal or a correction adds to that month's history, which is never rewritten. An entry says who did it, when, and just what changed, and nothing is entered twice or without having happened. A correction that moves is in the history of both months.

## Other rules
- An invitation belongs to the controller who last sent it. When they're disabled or given another role, their unused invitations end in that same step, as if withdrawn. Enabling or promoting them again brings none back.
- An unused invitation that was saved with no sender outlasts the upgrade, and ends when any controller is disabled or demoted. Someone who is only invited as a controller doesn't count, since they can't have sent it.
- People shows "Invited by" and the name of the controller who last sent a person's invitation, also after they've joined. It shows nothing where the sender isn't known.
- An invitation needs no second approval. It's refused under a name that another account has, whether that one has joined, is invited or is disabled. Case, spaces at the ends and repeated spaces are ignored.
- Inviting an address again, before its link is used, may change its name or keep it, even one that's already shared. Shared names stay, and a controller whom the server's settings add is never refused for their name.
- A month is flagged when any of its lines is.
- A tolerance is for one line in one month. A new month starts with the latest one's lines, tolerances and subtotals, as they're named and set now.
- A subtotal's parts may be above or below it, and may be subtotals. They're shown with the added ones first. A refusal names the subtotal, and gives the difference if it doesn't equal its parts.
- A line is counted twice if, once every subtotal among the parts is spelled out in ordinary lines and those that cancel are dropped, it's still added twice or subtracted twice.
- Pasting keeps each of the form's subtotals whose own line and parts are all still there, and starting from another month's takes those whose lines this month has. Both go by the lines' current names, and name the subtotals that they drop. Removing a line from the form takes it out of any subtotal.
- A pasted row with no tolerance keeps what the form has for the line of that name, even if that isn't yet a valid one. If that's nothing, it takes the latest month's, or else stays blank. Names match as they do for subtotals.
- The warning of a dropped subtotal lasts through later pastes, reloads and other screens, and doesn't stop the month being recorded. It goes while a line of that name is a subtotal, and is back if none is.
- A controller sets, changes or removes all of a month's subtotals in one step, at any time. That's refused unless it replaces the subtotals that were shown, and its screen doesn't take in someone else's change until it's asked to. Saving the same ones again changes nothing, and a half-entered change isn't kept through a reload.
- A subtotal's page piles up only the corrections that reach it through its parts. Its own, from when it was an ordinary line, are still in the month's counts, its lists and the next edition's. Those have each correction once.
- A returned correction whose line has become a subtotal can be revised onto an ordinary line, or withdrawn.
- The form and the desk show what a correction would do to each subtotal that it reaches, and warn if it would flag one. They name up to three that it doesn't reach, and count the rest.
- An edition's download has each line's name and figure, and doesn't mark subtotals.
- An acceptance is final. It's reversed by a correction of the opposite sign.
- A reissue takes one accepted correction. It needs no flag, a flag never forces one, and an acceptance in another month doesn't stop it.
- A month is recorded once, and only when it has ended somewhere on Earth. The form offers the last ten years.
- A line can't be added once its month is recorded.
- A controller renames a line, ordinary or a subtotal, from its month's page. That's for that month only, and takes no correction, reason or reissue. The month's next edition has the new name.
- A rename doesn't reach what's already published, so an earlier edition, its download and an earlier entry in the history keep the old name. A month with no accepted correction can't be reissued, so its current edition keeps a misspelling.
- A new name isn't blank, has up to 80 characters, and differs from the month's other lines as they're named now. Changing only its case or spacing is fine, and saving the same name changes nothing.
- In recording, renaming and matching by name, case and spaces at the ends are ignored, and any run of spaces, no-break spaces, tabs or line breaks is one space. A name keeps the spacing that it was entered with.
- A month that's already saved with two names that differ only in spacing still opens, and can be corrected, reissued and renamed. Neither of the two can be given another spelling of that name. Where several lines match a name, one that's spelt just the same is taken, or else the last.
- A rename is refused unless it replaces the name that was shown. A refusal says why, and keeps what was typed.
- On a preview and on an edition's page, printed or not, a line whose name differs at all from the previous edition's says what it was called there. Later renames don't alter a published edition's page, and a download has no such note.
- An edition lists its corrections under the names that it was published with. Side by side, the editions go by the current names, and say which of them had another.
- An entry in the history names lines as they were called then. One about a correction or a tolerance also says what its line is called now, if that differs.
- Amounts are in the report's one currency, with two decimals and up to twelve digits before them.
- A correction can't be zero, and has to say what went wrong. Returning one and reissuing a month each take a reason too.
- A waiting or returned correction can be revised in any part, which puts it back before the controllers.
- A half-entered revision keeps the month and line that were picked in it, even if the correction is moved on another device. Handing it in then asks which of the two places to keep. If the page is reloaded before a revision's answer has come, the form may ask its author to check whether it was saved.
- Handing in, or revising a returned correction, is refused if its author already has 500 waiting, and the form keeps what was typed. Revising a waiting one adds none. If saved data has more than 500, those can still be revised, withdrawn, accepted and returned.
- A revision or a withdrawal is refused if the correction has changed since it was shown, as by being returned. A new tolerance is refused unless it replaces the one that was shown.
- Coming back to a preview, even by Back or a reload, opens a new one.
- A month, a correction or a revision that's half entered stays on the device until it's saved or canceled, or its author is signed out.
- A correction with the same month, line and amount as another that's waiting, accepted or published is marked as a possible duplicate. It isn't refused.
- A line is "near tolerance" from three quarters of its tolerance, until it's flagged.
- A pasted amount may have one of the currency signs that README.md lists, a hyphen or parentheses for a negative, or a hyphen alone for zero. One that could be read two ways is refused, apart from the next rule. So thousands are set apart in threes, by one kind of separator and with no leading zero, and a currency sign never stands between digits.
- A pasted 1,250 goes by the decimal mark that the page shows. With a point it's 1250, and with a comma it's refused. A typed one is 1250 or is refused, depending on the browser's language.
