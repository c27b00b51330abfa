# Notes

## Rules that always hold
People:

- Nobody sees anything of the register without signing in. Everyone who is signed in sees all of it, but only controllers see email addresses.
- Only a controller records, changes or reissues a month, accepts or returns a correction, or manages people. Nobody accepts or returns their own correction, even after being made a controller. An auditor changes nothing.
- Only a bookkeeper hands in a correction, and only in their own name. Only its author revises or withdraws it.
- Nobody gets an account without a controller's invitation, or joins by one whose sender has since been disabled or demoted.
- No invitation gives two accounts the same name, and once someone has joined, their name never changes or goes.

Flags and editions:

- A line is flagged when its accepted, unpublished corrections, with their signs, add up to more than its tolerance in either direction. Exactly the tolerance isn't more. A subtotal's are those that reach it through its parts, each counted once.
- Published editions never change and are never removed, so each keeps the names and subtotals that it was published with. A month's are numbered from 1 with no gaps, and only recording or reissuing makes one.
- A new edition is the one before it plus the corrections accepted since, line by line, with none left out or counted twice. It has just the names, figures and subtotals that its preview showed, and the corrections that the preview listed account for every change.
- A reissue is refused if, since its preview was opened, the month has had another correction accepted, been reissued, or had its subtotals or names changed, even if they've been changed back.

Lines and subtotals:

- Each line of a month has one name and one tolerance. No two have the same name, whatever their case, and neither recording nor renaming makes two differ only in spacing.
- Renaming changes no figure, tolerance or flag. Each correction stays on its line, and each subtotal keeps its parts.
- A subtotal has at least one part, doesn't include itself, and counts no line twice. It equals its parts to the cent in each edition that was published with it, and a month's current subtotals do in its latest edition.
- No correction is handed in or revised onto a subtotal. A line can't become one while it has a correction waiting, or while its own accepted, unpublished corrections don't add up to zero.
- A paste replaces a line's tolerance only with a pasted one. A subtotal that it drops stays named in the form until it's restored, or the month is recorded or given up.

Corrections and the history:

- A correction is on a line that its month has, and only on a month and line that its author chose together.
- Corrections are numbered with no gaps. None is removed, and an accepted or withdrawn one never changes.
- Nobody acts on a correction that has changed since they saw it. A new tolerance, name or set of subtotals is refused unless it replaces the one that was shown.
- Nothing takes a month above 90,000 corrections that are waiting, accepted or published, or one person above 500 waiting across all months. Where saved data already has more, whatever adds none still goes through. But such a month can't have subtotals, and none of its lines goes above 92,231, so that a total can always be held.
- Every change to a month or a correction is entered once in that month's history, with who made it, when, and just what changed. Nothing else is entered, and no entry is rewritten. A correction that moves is in the history of both months.

## Other rules
Invitations:

- An invitation belongs to the controller who last sent it, whom People names even after the person has joined. It ends, as if withdrawn, in the step that disables or demotes its sender, and undoing that doesn't bring it back. One that was saved with no sender ends when any controller who has joined is disabled or demoted.
- An invitation is refused under the name of any other account, whether joined, invited or disabled, ignoring case and spacing. Inviting an address again before its link is used may change its name or keep it, even one that's already shared.

Months and names:

- A month is recorded once, when it has ended somewhere on Earth, and with at least one line. None can be added afterward. The form offers the last ten years, and starts with the latest month's lines, tolerances and subtotals as they are now.
- Amounts are in the report's one currency, with two decimals and up to twelve digits before them. A line's name isn't blank, and has up to 80 characters.
- A line is "near tolerance" from three quarters of its tolerance, until it's flagged.
- A new tolerance or name is for that month only, and takes no reason or reissue. A rename may change just a name's case or spacing. Saving the same name or subtotals again changes nothing, and a refusal says why and keeps what was entered.
- Lines' names are compared and matched without their case or the spaces at their ends, and with any run of spaces, no-break spaces, tabs or line breaks as one space. A name keeps the spacing that it was entered with.
- A month that was saved with two names that differ only in spacing can still be worked on, though neither can be given another spelling of that name. Where several lines match a name, one that's spelt just the same is taken, or else the last.
- A preview and an edition's page, printed or not, say what a line was called in the edition before, if that differs at all. An edition lists its corrections under its own names, and its download has just names and figures. Side by side, the editions go by the current names, and say which had another.
- An entry in the history names lines as they were called then. One about a correction or a tolerance also gives the current name, if that differs.

Subtotals:

- A subtotal's parts may be above or below it, may be subtotals, and are shown with the added ones first. Once they're all spelled out in ordinary lines, one that's added back cancels, and one that's still added or subtracted twice is counted twice. A refusal names the subtotal, and gives any difference from its parts.
- A controller changes all of a month's subtotals in one step, at any time. That screen doesn't take in someone else's change until it's asked to, and keeps nothing through a reload.
- A paste keeps, and starting from another month takes, each subtotal whose own line and parts are all there by their current names. Both name those that they drop, and a paste's warning doesn't stop the month being recorded. It goes while a line of that name is a subtotal, and is back if none is. Removing a line from the form takes it out of any subtotal.
- A line that has become a subtotal leaves its own corrections out of its pile, though they're still in the month's counts and lists, and the next edition's, once each. One that was returned can be revised onto an ordinary line, or withdrawn.

Corrections and reissues:

- A correction can't be zero, and has to say what went wrong. Returning one and reissuing a month each take a reason too.
- A waiting or returned correction can be revised in any part, which puts it back before the controllers. An acceptance is final, and is reversed by a correction of the opposite sign.
- The form and the desk show what a correction would do to its line and to each subtotal that it reaches, and warn if it would flag one. They name up to three subtotals that it doesn't reach, and count the rest.
- A correction with the same month, line and amount as another that's waiting, accepted or published is marked as a possible duplicate, but isn't refused.
- A reissue takes at least one accepted correction, so until there is one, a new name isn't published. It needs no flag, a flag never forces one, and an acceptance in another month doesn't stop it. Coming back to a preview, even by Back or a reload, opens a new one.

Forms and pasting:

- A half-entered month, correction or revision stays on the device until it's saved or canceled, or its author is signed out.
- A half-entered revision keeps the month and line that were picked in it, even if the correction is moved on another device, and handing it in then asks which to keep. If the page is reloaded before its answer has come, the form may ask its author to check whether it was saved.
- A pasted row with no tolerance keeps what the form has for the line of that name, even if that isn't yet valid. Failing that it takes the latest month's, or else stays blank.
- A pasted amount may have a hyphen or parentheses for a negative, or a hyphen alone for zero. One that could be read two ways is refused, so thousands are set apart in threes, by one kind of separator and with no leading zero, and a currency sign never stands between digits. A pasted 1,250 is 1250 where the page shows a decimal point, and is refused where it shows a comma.
