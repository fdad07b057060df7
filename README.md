# Change It Before It Fails

Engineers on sister ships report each spare part's running hours when it comes out, and whether it had failed. The app draws those lives as bars. The fleet superintendent drags a replacement interval across them, sees the breakdowns that it would have prevented and the good hours that it would have thrown away, and publishes one for the fleet. If a later breakdown gets past that interval, the part is flagged for review. Ships also enter the parts that they have in service, and the app shows which are due.

## Starting it
    ADMIN_EMAIL=you@example.com ADMIN_PASSWORD=a-long-password stet run --watch

Open http://127.0.0.1:8081 and sign in with those, as the superintendent. Add ships, list a part, and invite an engineer to a ship from People. The invitation's link is printed in the terminal. An engineer can report one removal at a time, or paste a history from a spreadsheet. /example has a replay to try with no account.

On "My ship", an engineer enters a part in service with the machine's hour meter, and reads the meters from time to time. The list shows what's overdue or due soon. When a part comes out, "Change" reports its life and starts the next entry. A part's screen draws what's in service under its lives, on the same scale, and says how many an interval would make overdue.

If the ship reports a removal at an entry's position by form or paste, dated after its fitting, the entry is marked "May have been changed". Change then opens on that report, and refuses to add another.

**The app can't tell when a part that has been changed is reported again with another day or other hours.** That report counts as a second life, whether it comes by form or by paste. Withdraw one of the two.

**Positions are compared without case, spaces or invisible characters, and any other difference counts.** So "No. 2" and "no.2" are one position, but "No 2" and "#2" are others, and a removal that's reported under one of those counts again. If an earlier release saved a removal or an entry twice, as at "No. 2" and "No.2", both are kept and both count. Withdraw one report, or discard one entry.

**A paste can't have ditto marks, or a quoted cell that looks like them.** It's refused if a cell is just a quotation mark. It's also refused if a quoted cell begins or ends with the separator or a line break, as in `"Worn, "`, since a mark then stands alone. That goes for a download that's pasted back too. Write the ditto out, or take off what the cell begins or ends with.

**A replaced hour meter isn't handled.** Hours run are the last reading less the one at fitting, so a meter that's replaced, is reset or rolls over gives a refusal or the wrong hours. Discard that entry, and report the part's hours by the form for one removal when it comes out.

To move a report that's under the wrong part, choose another of the ship's parts in "Correct this report", and each of the two parts gets a record of the move.

Each correction and withdrawal of a report leaves a record, which the whole fleet can read on the part's screen, under "Corrected or withdrawn". A sheet that's pasted again doesn't bring those rows back, or anything that a moved report has said, on any part that it has been on. An interval keeps the names that its part and its publisher had, and a record keeps its author's.

**Data from before records were kept** still opens, but what was corrected or withdrawn back then can't be known. It has no record, and pasting the old row adds it again. Intervals from back then show current names alone. Data from before parts in service were tracked opens with no entries. Once this release has saved to the data, an earlier one may not start on it, so take a backup first.

Anyone can create an account, but sees nothing of the fleet until a superintendent lets them in. Superintendents can demote or disable each other. NOTES.md has the rules.

**Check People after you disable or demote a superintendent.** That withdraws every unaccepted invitation that they were the last to send. It leaves the accounts that have already been accepted, and invitations from before this release, whose sender isn't known. It also leaves any role that they gave to someone else.

## What's proved, and what's tested
`stet prove` proves the first four groups below. The proofs are about calls that return. They take Stet's sign-in and its store on trust, including that the store's indexes have every row. Where they compare positions, they use the same function as the code, and what that ignores is only tested.

**The replay,** for any lives and any interval:
- A failure is counted as prevented exactly when it came after the interval. A sound part is counted as unknown exactly when it came out before it.
- The hours thrown away are the hours run past the interval. A replay loses no life, breakdown or hour, and makes none up. Nor do the totals that the screens read from it.
- A longer interval never prevents more, throws away more, or leaves fewer unknown.
- Of the lives that the page is given, each keeps its hours and condition as a bar, sorting the bars loses none, and each ship's row replays just that ship's.

**What's due,** for any readings and any interval:
- The hours run are the last reading less the one at fitting. A part is overdue exactly when they're past the interval, and due soon exactly when they're from 90% of it up to it.
- The number overdue counts just those parts, and their hours over add up to the total. That the screens pass the right entries and interval to these is only tested.

**The saved data,** for every mutation, including any that's added later. These are also checked as each change is saved:
- A ship's reports are changed or moved only by an engineer who is aboard it, are only added to or moved to parts that it carries, and are never given a day that's still in the future.
- No report is changed, moved or withdrawn without a new record. That has the report's ship, what it said before and after, the account that did it, that account's name and the server's time. No record is saved without such a change, and none is ever changed or removed.
- If one part has a record of a move, so has the other, and each names the other. In the same step the report leaves the old part and joins the new one, in no other report's place. It keeps its ship and who reported it, and whoever moved it is saved as its corrector. That a move is recorded as a move, and not as a withdrawal, is only tested.
- A ship's entries, which are its parts in service, are added, altered or ended only by an engineer who is aboard it. Each alteration is counted, so that an old screen can be told from a current one.
- Changing a part never adds a report if its ship already has one of that part and position, dated after its fitting.
- No entry is given a day in the future, a reading that predates its fitting, or hours run that are below 0, over 300,000 or over 24 for each day.
- A ship enters only parts that it carries. While it has one in service, it isn't taken off that part, and the part isn't removed.
- Only a superintendent publishes an interval, under their own account, and it's never changed or removed afterward. It's saved with its part's name and equipment and its publisher's name. Showing those is only tested.
- A part's intervals are numbered in the order that they're published. Each is saved with the replay of all that part's reports, and no others.
- For the flag for review, a report is newer than all its part's intervals when it's added, is moved, or has its hours or condition corrected. Changing a note, a date or a position doesn't make it new.
- Only a superintendent changes the ships, the parts, who is aboard, or someone else's name. They do choose whom to post, so this doesn't stop one from posting a second account of their own. That only they give roles or disable accounts is left to the sign-in, and is only tested.
- No ship or part that has reports or records is removed, and a part lists only ships that exist.

**Today's queries and mutations.** A new one would need claims of its own, and that a query answers someone who has been let in is only tested.
- A part's list of reports has each of them once, and no other part's. Its figures for the first screen count those same lives, and replay them at the interval in force.
- A part's list of entries has each of them once, and no other part's. Its number overdue counts those that are past the interval in force, and none if there's no interval. For both lists, that each row names the right ship is only tested.
- Changing a part is accepted only if its entry is still as the page sent it, and ends that entry, so no entry is changed twice. Its ship then has a report of that day, condition and position, with the hours that the meter ran. At most that one report is added, and no other is altered. Any entry that it starts begins from that day and meter. That it does start one, and saves the note, is only tested.
- If any report should mark an entry "May have been changed", the server finds the earliest, or of two on one day the one with fewer hours. Otherwise it finds none. That the screens and the refusal show what it found is only tested.
- Fitting, reading, correcting or discarding an entry leaves the reports alone. A reading never adds, ends or moves an entry, or makes its last reading lower or earlier. No reading, and no change's last one, is more than 24 h above the one before for each day from that to it, counting both. A correction can be. A discard needs the entry to be as the page sent it. That a reading or a correction does too is only tested.
- Correcting or moving a report never loses it, and alters no other report, entry or published interval. That it saves the part and the values that were typed, and is refused from an old screen, is only tested.
- A part's list of records misses none, and has what each report said before and after, and whether it was moved. The rest is only tested: that it has no others, their order, and each one's ship, author, time, direction of move and other part.
- A paste changes no saved report. It never brings back an earlier version, which is anything that one of the ship's reports has said, on any part, if it was corrected or withdrawn on this one, or moved to it or from it. That goes by the records. It passes a row over only if it is one.
- If a ship has reported a day and hours with a position, pasting or changing that part never adds them without one, or the other way around. The form for one removal and a move can. Nor does a paste bring back an earlier version in that way, unless its correction kept its day and hours, and didn't move it off that part.
- A superintendent's interval is published exactly when the part exists, and the figures, the number overdue and the number of earlier intervals that their page sent are still right. That the page sends what it showed is only tested.
- A breakdown that's reported by the form or by changing a part, or is moved to the part, or has its hours or condition corrected, and that the interval in force doesn't prevent, flags the part for review. Publishing clears the flag. Neither depends on the clock. That a whole paste raises the flag is only tested.
- Someone who has joined and hasn't been let in gets one fixed refusal from every call about the fleet that an engineer may make, including those for records and entries, and reading or changing their name tells them nothing about it. src/privacy.stet lists those calls.

**Three rules are checked as each change is saved,** and aren't proved of every mutation:
- No report joins another that has the same ship, part, day, hours and position, however it's made. It's proved that the check compares just those five things, and that a report is only taken for a repeat if it is one. A removal that's reported again with any of them different can count twice.
- No entry joins another of its ship's at one part and position.
- No unaccepted invitation is left whose last sender is disabled or isn't a superintendent, apart from those that an earlier release sent.

**The rest is only tested,** by `stet test --scripts`. That includes:
- that a fair report, correction, move, withdrawal or paste is accepted and saves what was asked for, which is compared with a plain model;
- that a fair fitting, reading, correction, discard or change is accepted and saves what was asked for, and which entries are marked "May have been changed", which are compared with a plain model too;
- that a form of readings is saved whole or not at all, that a refusal names its entry, and the order of a ship's entries;
- which parts a correction offers, and that a refused form keeps what was typed;
- the counts in a paste's receipt, and which rows with another condition refuse it;
- how records and earlier names are shown, on a phone too, and that a download has no earlier versions;
- how the screens pass lives to a replay, and every figure, bar and curve that they draw, including that equal hours are at the same place among the lives and the parts in service;
- a ship's own lists of reports and entries, the history of intervals, and that the first screen has every part;
- how pasted text is read into rows, that ditto marks refuse it, and that a download can be pasted back. A line inside a quoted cell is taken as part of that cell if neither its date nor its condition can be read;
- that a suggested interval is the longest of its kind;
- that visitors and disabled accounts are refused, that only superintendents can call their exports, and that engineers don't see email addresses;
- that just the right invitations are withdrawn with their sender, and that their links stop working, which is compared with a plain model;
- that twins from an earlier release can be read, corrected, changed and dealt with;
- that a late decision about a person doesn't undo a newer one;
- old screens, lost replies, crashes and restarts, and people acting at once, including a report that races a publication or a transfer, a paste that races a correction, a move that races a correction, a withdrawal, a paste, a publication or a transfer, an invitation that races its sender's removal, and a change that races another, a report, a paste, a reading or a discard.

Nothing checks whether the time that a reply takes gives anything away.

## Finding your way
- share/replay.stet is the replay, and share/service.stet says what's due. The page and the server run both.
- src/ is the server. state.stet has the data and its rules, and access.stet says who may see and do what. meaning.stet has the plain definitions that claims compare the code with.
- site/src/ is the page. part_screen.stet and workbench.stet are the heart of it.

The page uses Stet's look, data tables, dialogs, menus, tabs, toasts, tooltips and icons. It leaves out a few parts that might have fitted:
- zoomable, since dragging on the bars moves the interval, and they're drawn to fit;
- combobox, since a few sister ships and one ship's parts fit in checkboxes and a select;
- diff_view, since its headings and labels for paragraphs crowd a table's cell. A corrected note is compared by prose_diff, which is what diff_view draws;
- uploads and the data table's grid, since a history is pasted as text and checked as a whole before anything is saved. The form of readings has plain fields too, since it's saved as a whole and has to suit a phone.

A screen loads all of its part's or its ship's reports. With 30,000 on one ship, the server took a quarter of a second to send them. The page is slower: in a test in Chromium, each move of the slider took about 0.4 s with 3,000 lives on a part, and 4 s with 30,000. A part's screen loads all of its records too. 3,000 didn't slow the slider, and 30,000 with the longest notes made a reply of 111 MB, which the server sent in 0.4 s. The largest paste took 20 ms beside 30,000 reports, and 0.6 s when each row had the day and hours of a report that had been moved 3,000 times.

A screen loads all of its entries as well, and the form of readings has a field for each. With 10,000 on one ship, the server sent them in 60 ms, and saved 7,000 readings in 0.1 s. Finding an entry's mark reads its position's reports, which took 20 ms with 30,000 there. The screens were tried with 1,000 entries. A request can have 2 MB, which is over 3,000 readings with the longest positions, and a larger form is refused whole.

## Putting it online
Stet's pages are experimental.

For a hosting service, run `stet release --verify --target x86_64-linux-gnu` and then `stet deploy docker`, which adds a Dockerfile and out/backup. Ship everything in out/, and give it these settings. `stet doc DEPLOY BACKUPS` has the rest.
- HOST=0.0.0.0 serves other machines, and PORT is 8080 by default. HOSTS lists the names that people call it by, separated by commas, such as notes.example.com or a router's nas.lan or nas.fritz.box. The server refuses any other, apart from an address or a local name such as localhost.
- STET_BEHIND_PROXY=https says that a proxy in front of it handles TLS. With no proxy, as on a local network, set it to `none`. Passwords and cookies then travel unencrypted.
- DATA is the folder that it saves in, which has to be on a disk that lasts. After the first start, set DATA_THERE=1, so that it won't start empty if that disk is missing. Back it up with `out/backup --from FOLDER --to NEW_FOLDER`, and never with cp.
- ADMIN_EMAIL and ADMIN_PASSWORD add a superintendent. Use an address that's yours, since its mail can reset the password. If no superintendent can sign in, a new address adds another.
- SMTP is the mail relay's HOST:PORT, and SMTP_LOGIN is user:password@HOST if it needs a login. MAIL_FROM is the sender's address, and SITE_URL is where a mail's links lead. Without these nobody can join or be invited. SMTP=log prints the mail instead.
