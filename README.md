# Change It Before It Fails

Engineers on sister ships report each spare part's running hours when it comes out, and whether it had failed. The app draws those lives as bars. The fleet superintendent drags a replacement interval across them, sees the breakdowns that it would have prevented and the good hours that it would have thrown away, and publishes one for the fleet. If a later breakdown gets past that interval, the part is flagged for review. Ships also enter the parts that they have in service, and the app shows which are due.

## Starting it
    ADMIN_EMAIL=you@example.com ADMIN_PASSWORD=a-long-password stet run --watch

Open http://127.0.0.1:8081 and sign in with those, as the superintendent. Add ships, list a part, and invite an engineer to a ship from People. The invitation's link is printed in the terminal. An engineer can report one removal at a time, or paste a history from a spreadsheet. /example has a replay to try with no account.

On "My ship", an engineer enters a part in service with the machine's hour meter, and reads the meters from time to time. The list shows what's overdue or due soon. When a part comes out, "Change" reports its life and starts the next entry. A part's screen draws what's in service under its lives, on the same scale, and says how many an interval would make overdue.

If the ship reports a removal at an entry's position by form or paste, dated after its fitting, the entry is marked "May have been changed". Change then opens on that report, and refuses to add another.

**The app can't tell when a part that has been changed is reported again with another day or other hours.** That report counts as a second life, whether it comes by form or by paste. Withdraw one of the two.

**A replaced hour meter isn't handled.** Hours run are the last reading less the one at fitting, so a meter that's replaced, is reset or rolls over gives a refusal or the wrong hours. Discard that entry, and report the part's hours by the form for one removal when it comes out.

To move a report that's under the wrong part, choose another of the ship's parts in "Correct this report", and each of the two parts gets a record of the move.

Each correction and withdrawal of a report leaves a record, which the whole fleet can read on the part's screen, under "Corrected or withdrawn". A sheet that's pasted again doesn't bring those rows back, or one that was moved away. An interval keeps the names that its part and its publisher had, and a record keeps its author's.

**Data from before records were kept** still opens, but what was corrected or withdrawn back then can't be known. It has no record, and pasting the old row adds it again. Intervals from back then show current names alone. Data from before parts in service were tracked opens with no entries. Once this release has saved to the data, an earlier one won't start on it, so take a backup first.

Anyone can create an account, but sees nothing of the fleet until a superintendent lets them in. Superintendents can demote or disable each other. NOTES.md has the rules.

## What's proved, and what's tested
`stet prove` proves the first four groups below. The proofs are about calls that return, and take Stet's store and its sign-in on trust.

**The replay,** for any lives and any interval:
- A failure is counted as prevented exactly when it came after the interval. A sound part is counted as unknown exactly when it came out before it.
- The hours thrown away are the hours run past the interval. A replay loses no life, breakdown or hour, and makes none up. Nor do the totals that the screens read from it.
- A longer interval never prevents more, throws away more, or leaves fewer unknown.
- Of the lives that the page is given, each keeps its hours and condition as a bar, sorting the bars loses none, and each ship's row replays just that ship's.

**What's due,** for any readings and any interval:
- The hours run are the last reading less the one at fitting. A part is overdue exactly when they're past the interval, and due soon exactly when they're from 90% of it up to it.
- The number overdue counts just those parts, and their hours over add up to the total. That the screens pass the right entries and interval to these is only tested.

**The saved data,** for every mutation, including any that's added later. These are also checked as each change is saved:
- A ship's reports are changed or moved only by an engineer who is aboard it, are only added to or moved to parts that it carries, and are never given a day that's still in the future.
- No report is changed, moved or withdrawn without a new record. That has the report's ship, what it said before and after, the account that did it, that account's name and the server's time. No record is saved without such a change, and none is ever changed or removed.
- A move has a record on both parts, and each names the other. In the same step the report leaves the old part and joins the new one, in no other report's place. It keeps its ship and who reported it, and whoever moved it is saved as its corrector.
- A ship's entries are added, altered or ended only by an engineer who is aboard it. Each alteration raises the entry's revision.
- No report is added in the step that ends an entry, if its ship has one of that part and position that's dated after its fitting. So changing a marked part never adds a report. This takes the store's word that its indexes have every row.
- No entry is given a day in the future, a reading that predates its fitting, or hours run that are below 0, over 300,000 or over 24 for each day.
- A ship enters only parts that it carries. While it has one in service, it isn't taken off that part, and the part isn't removed.
- Only a superintendent publishes an interval, under their own account, and it's never changed or removed afterward. It's saved with its part's name and equipment and its publisher's name. Showing those is only tested.
- An interval takes its part's next edition, and is saved with the replay of all that part's reports, and no others.
- A life that's added, moved or corrected counts as coming after every interval that its part has had. Changing a note, a date or a position doesn't make it new.
- Only a superintendent changes the ships, the parts, who is aboard, or someone else's name. They do choose whom to post, so this doesn't stop one from posting a second account of their own. That only they give roles or disable accounts is left to the sign-in, and is only tested.
- No ship or part that has reports or records is removed, and a part lists only ships that exist.

**Today's queries and mutations.** A new one would need claims of its own, and that a query answers someone who has been let in is only tested.
- A part's list of reports has each of them once, and no other part's. Its standing counts and replays those same lives, at the interval in force.
- A part's list of entries has each of them once, and no other part's. Its standing counts those that are past the interval in force, and none if there's no interval.
- Changing a part is accepted only if its entry is still as the page sent it, and ends that entry, so no entry is changed twice. Its ship then has a report of that day, condition and position, with the hours that the meter ran. At most that one report is added, and no other is altered. Any entry that it starts begins from that day and meter. That it does start one, and saves the note, is only tested.
- The search for the report that marks an entry finds one exactly when there is one, and finds the earliest, or of two on one day the one with fewer hours. That takes the store's word for its indexes too. That the list, the dialog and the refusal name that report is only tested.
- Fitting, reading, correcting and discarding leave the reports alone. A reading never adds, ends or moves an entry, or makes its last reading lower or earlier. A discard needs the entry to be as the page sent it. That a reading or a correction does too is only tested.
- A correction or a move never loses its report, and alters no other report, entry or published interval. That it saves the part and the values that were typed, and is refused from an old screen, is only tested.
- A part's list of records misses none, and has what each report said before and after, and whether it was moved. Their order, and the ship, the author, the time, the direction of a move and the other part's name that it gives, are only tested.
- A paste changes no saved report, and never adds a removal that a record shows its ship to have corrected, moved or withdrawn on that part. A row is only taken for corrected or withdrawn if there's such a record.
- A paste never adds a row that has the day and hours of another of the ship's reports on that part, where just one of the two has a position, and nor does changing a part. Nor does a paste add a row that matches an earlier version in that way, unless that version's correction kept its day and hours, and left it on that part. These proofs and the last take the store's word that its indexes have every row. That a paste adds the rows that it should is only tested.
- A superintendent's interval is published exactly when the part exists, and the figures, the number overdue and the number of earlier intervals that their page sent are still right. That the page sends what it showed is only tested.
- A breakdown that's reported by the form or by changing a part, or is moved to the part, or has its hours or condition corrected, and that the interval in force doesn't prevent, flags the part for review. Publishing clears the flag. Neither depends on the clock. That a whole paste raises the flag is only tested.
- Someone who has joined and hasn't been let in gets one fixed refusal from every call about the fleet that an engineer may make, including those for records and entries, and reading or changing their name tells them nothing about it. src/privacy.stet lists those calls.

**No removal is reported twice** is checked as each change is saved, by a unique index, and isn't proved of every mutation. What's proved is that the index is given each report's key, that two reports have the same key exactly when NOTES.md calls them the same removal, and that a report is only taken for a repeat if it is one. That index is also what guarantees that changing a part never adds a second report of its removal. **One entry for each ship, part and position** is checked by such an index too.

**The rest is only tested,** by `stet test --scripts`. That includes:
- that a fair report, correction, move, withdrawal or paste is accepted and saves what was asked for, which is compared with a plain model;
- that a fair fitting, reading, correction, discard or change is accepted and saves what was asked for, and which entries are marked "May have been changed", which are compared with a plain model too;
- that a form of readings is saved whole or not at all, that a refusal names its entry, and the order of a ship's entries;
- which parts a correction offers, and that a refused form keeps what was typed;
- the counts in a paste's receipt, and which rows with another condition refuse it;
- how records and earlier names are shown, on a phone too, and that a download has no earlier versions;
- how the screens pass lives to a replay, and every figure, bar and curve that they draw, including that equal hours are at the same place among the lives and the parts in service;
- a ship's own list of reports, the history of intervals, and that the first screen has every part;
- that a suggested interval is the longest of its kind, that a paste loses no row, and that a download can be pasted back;
- that visitors and disabled accounts are refused, that only superintendents can call their exports, and that engineers don't see email addresses;
- that a late decision about a person doesn't undo a newer one;
- old screens, lost replies, crashes and restarts, and people acting at once, including a report that races a publication or a transfer, a paste that races a correction, a move that races a correction, a withdrawal, a paste, a publication or a transfer, and a change that races another, a report, a paste, a reading or a discard.

Nothing checks whether the time that a reply takes gives anything away.

## Finding your way
- share/replay.stet is the replay, and share/service.stet says what's due. The page and the server run both.
- src/ is the server. state.stet has the data and its rules, and access.stet says who may see and do what. meaning.stet has the plain definitions that claims compare the code with.
- site/src/ is the page. part_screen.stet and workbench.stet are the heart of it.

The page uses Stet's look, data tables, dialogs, menus, tabs, toasts, tooltips and icons. It leaves out a few parts that might have fitted:
- zoomable, since dragging on the bars moves the interval, and they're drawn to fit;
- combobox, since a few sister ships and one ship's parts fit in checkboxes and a select;
- diff_view, since its headings and labels for paragraphs crowd a table's cell. A corrected note is compared by prose_diff, which is what diff_view draws;
- uploads and the data table's grid, since a history is pasted as text and checked as a whole before anything is saved. The form of readings has plain fields too, since it's saved as a whole and has to suit a phone.

A screen loads all of its part's or its ship's reports. With 30,000 on one ship, the server took a quarter of a second to send them. The page is slower: in a test in Chromium, each move of the slider took about 0.4 s with 3,000 lives on a part, and 4 s with 30,000. A part's screen loads all of its records too. 3,000 didn't slow the slider, and 30,000 with the longest notes made a reply of 111 MB, which the server sent in 0.4 s.

A screen loads all of its entries as well, and the form of readings has a field for each. With 10,000 on one ship, the server sent them in 60 ms, and saved 7,000 readings in 0.1 s. Finding an entry's mark reads its position's reports, which took 20 ms with 30,000 there. The screens were tried with 1,000 entries. A request can have 2 MB, which is over 3,000 readings with the longest positions, and a larger form is refused whole.

## Putting it online
Stet's pages are experimental.

For a hosting service, run `stet release --verify --target x86_64-linux-gnu` and then `stet deploy docker`, which adds a Dockerfile and out/backup. Ship everything in out/, and give it these settings. `stet doc DEPLOY BACKUPS` has the rest.
- HOST=0.0.0.0 serves other machines, and PORT is 8080 by default. HOSTS lists the names that people call it by, separated by commas, such as notes.example.com or a router's nas.lan or nas.fritz.box. The server refuses any other, apart from an address or a local name such as localhost.
- STET_BEHIND_PROXY=https says that a proxy in front of it handles TLS. With no proxy, as on a local network, set it to `none`. Passwords and cookies then travel unencrypted.
- DATA is the folder that it saves in, which has to be on a disk that lasts. After the first start, set DATA_THERE=1, so that it won't start empty if that disk is missing. Back it up with `out/backup --from FOLDER --to NEW_FOLDER`, and never with cp.
- ADMIN_EMAIL and ADMIN_PASSWORD add a superintendent. Use an address that's yours, since its mail can reset the password. If no superintendent can sign in, a new address adds another.
- SMTP is the mail relay's HOST:PORT, and SMTP_LOGIN is user:password@HOST if it needs a login. MAIL_FROM is the sender's address, and SITE_URL is where a mail's links lead. Without these nobody can join or be invited. SMTP=log prints the mail instead.
