# Change It Before It Fails

This web app helps a fleet decide how often to replace a spare part. Engineers on sister ships report each part's *life*, which is the hours that it ran and whether it had failed when it came out. The fleet's superintendent tries an interval on those lives, sees the breakdowns that it would have prevented and the good hours that it would have thrown away, and publishes one for the fleet.

## Try it
Start the server from this folder. It saves its data in data/, which starts out empty.

    ADMIN_EMAIL=you@example.com ADMIN_PASSWORD=a-long-password stet run

1. Open http://127.0.0.1:8080 and sign in with that address and password. You're the superintendent.
2. Under Ships, press "Add a ship", and add `Tern`.
3. Under Parts, press "List a part". Enter `Pump seal` as the part and `Ballast pump` as the equipment, tick Tern, and save.
4. Under People, press "Invite someone". Invite `Ann`, at `ann@example.com`, as an engineer on the Tern. No mail is sent, and her link is printed in the terminal instead.
5. Open that link in a private window, choose a password, and sign in as Ann.
6. As Ann, open "My ship", press "Paste a history", choose the seal, and paste these rows. Press "Add to the pool", and the app says "Added 5 lives to the pool."

       2024-03-10, 5200, failed, No. 1, Face cracked
       2024-06-02, 2900, failed, No. 2
       2025-01-20, 4600, failed, No. 1
       2025-04-15, 6000, sound, No. 2
       2025-07-01, 1500, sound, No. 1

7. As the superintendent, open Pump seal under Parts, and type `4000` after "Try changing it every". You should see these figures:

   | Figure | Value | Why |
   |-|-|-|
   | Breakdowns prevented | 2 of 3 | The failures at 4,600 h and 5,200 h came after the interval. |
   | Good hours thrown away | 3,800 h | Three seals ran 600 h, 1,200 h and 2,000 h past it. |
   | Would still have failed | 1 | The failure at 2,900 h came before it. |
   | Unknown | 1 | One seal came out sound at 1,500 h, so nobody knows if it would have lasted. |

8. Press "Publish 4,000 h", and then "Publish". The screen says "Fleet interval: 4,000 h", and Ann's ship now says "Change every 4,000 h".

To see a replay without an account, open /example.

## What else it does
- If a later breakdown gets past the published interval, the part is flagged for review.
- Engineers can report one removal at a time, and can correct a report, move it to another part or withdraw it. Each such change leaves a *record* that the whole fleet can read, and pasting the old sheet again doesn't undo it.
- On "My ship", engineers make an *entry* for each part in service, and read its hour meter from time to time. The app shows what's overdue or due soon, and "Change" reports the part's life and starts the next entry. If the ship has already reported a removal there since the fitting, the entry is marked "May have been changed", and Change opens on that report.
- Anyone can create an account, but sees nothing of the fleet until a superintendent lets them in. There may be several superintendents, who have the same rights, and can demote or disable each other.

NOTES.md has the detailed rules.

## Limits
**A life can count twice** in these ways. In each case, withdraw one of the two reports.
- It's reported again with another day or other hours, as when the ship's sheet differs a little from what Change saved.
- Its position is written another way. Case, spaces and invisible characters are ignored, so "No. 2" and "no.2" are one position, but "No 2" and "#2" are others.
- Just one of its two reports has a position. A paste or a change refuses that if the day and hours agree, but the form for one removal, a correction and a move don't. Give a position every time.
- It failed on the day of its fitting. That report doesn't mark its entry, so give Change the same day and hours.
- Its report is moved to another part while Change is open, and the change is then saved.

**Pasting**
- A paste takes up to 300 rows, so split a longer sheet. Write dates as 2026-11-30, since 03/04/2026 could be either of two days.
- A ditto mark is refused, so write it out. So is a quoted cell that begins or ends with the separator or a line break, as `"Worn, "` does, even in a download. Take off what it begins or ends with.
- A quotation mark that's left open can swallow a mistyped row, if neither that row's date nor its condition can be read. These two lines add one life, and the second becomes part of its note. Check the number of lives in the preview, and remove the stray mark.

      2026-01-01, 4000, sound, No. 1, "chatter
      7 Jan 2026, 900, broken, No. 1, scored 2"

- A download's first five columns can be pasted back, but that copies any other ships' or parts' lives in it. Delete their rows first.

**Parts in service**
- A part that's never read never falls due, so read its meter regularly.
- A meter that's replaced, is reset or rolls over gives a refusal or the wrong hours. Discard that entry, and report the part's hours by the form when it comes out.
- Correcting a change's report to a later day marks the new entry "May have been changed". Correct that entry's fitting to the same day, and don't change it.

**People**
- Disabling or demoting a superintendent withdraws the unaccepted invitations that they were the last to send. It leaves the accounts that were accepted and any roles that they gave, so check People afterward.
- A superintendent can't change reports, but can post a second account of their own to a ship. Give the role only to people you trust.

**Older data** still opens, but lacks what the app didn't yet save. Back it up before you upgrade, since an older version may not start on it afterward.
- Corrections and withdrawals from before records were kept have no record, so pasting the old row adds it again. Take such rows out of the sheet.
- Intervals from before names were kept show current names alone, and data from before parts in service were tracked has no entries, so enter those.
- Invitations from before senders were saved aren't withdrawn with their sender. Withdraw them in People.
- Data from when spaces counted in a position may have a removal or an entry twice, as at "No. 2" and "No.2", and both count. Withdraw one report, or discard one entry.

**Size**
- There's no limit on reports, but a screen loads all of its reports, records and entries. Each move of the slider took about 0.4 s with 3,000 lives on a part, and 4 s with 30,000, so with that many, type the interval. The screens were tried with 1,000 entries, and 30,000 records with the longest notes made a reply of 111 MB.
- A request can have 2 MB, which is over 3,000 readings. A larger form is refused whole, so read the meters in batches.

## What's proved, and what's tested
`stet prove` proves what follows, for calls that return. The proofs trust Stet's sign-in, and its store and indexes. They compare positions with the code's own function, and what that ignores is only tested.

**The sums,** for any input:
- A failure is prevented exactly when it came after the interval, and a sound part is unknown exactly when it came out before it. The hours thrown away are those run past it. A replay loses no life, breakdown or hour, and makes none up.
- A part is overdue exactly when its hours are past the interval, and due soon exactly when they're from 90% of it up to it.

**The saved data,** for every mutation, including any that's added later:
- Only an engineer aboard a ship changes its reports or entries. A ship adds them only for parts that it carries, and never with a day in the future.
- No report is corrected, moved or withdrawn without a record of who did it and what it said before and after. That a move is recorded as a move is only tested. No record or published interval is ever changed or removed.
- Only a superintendent changes the ships, the parts or who is aboard, or publishes an interval. That's saved under their own account, with the replay of all its part's reports.
- No ship or part that has reports or records is removed.
- Changing a part never adds a report while its entry is marked.

**Today's calls,** since a new one would need claims of its own:
- A part's lists of reports and entries have each of them once and no other part's, and the first screen is sent figures that count just those. Its list of records misses none.
- An interval is published exactly when its part exists, and the figures and the count of earlier intervals that the page sent are still right.
- A breakdown that gets past the interval flags its part when it's reported by the form or a change, is moved there, or has its hours or condition corrected. Publishing clears the flag.
- A paste changes no saved report, and adds nothing that the records show its ship has corrected or withdrawn on that part, or moved off it. If the ship has reported a day and hours on a part with a position, neither a paste nor a change adds them there without one, or the other way around.
- Correcting or moving a report never loses it, or alters another.
- An entry is changed at most once, and its ship then has a report of the hours that its meter ran. A reading never sets a meter back, or adds more than 24 h for each day since the last, counting both.
- Someone who has joined and hasn't been let in gets one fixed refusal from each call about the fleet that an engineer may make.

**Three rules are checked as each change is saved,** and aren't proved. No report joins another with the same ship, part, day, hours and position. No entry joins another of its ship's at one part and position. No unaccepted invitation outlasts its sender's right to send it, if the sender is known.

**The rest is only tested,** by `stet test --scripts`. That includes:
- that a fair request is accepted and saves what was typed, which is compared with plain models;
- how pasted text is read, the counts in its receipt, and that a paste raises the flag;
- which ship each listed row names, which lives and entries the screens pass to the sums, all that they draw and send, and the example above;
- roles and invitations, that visitors and disabled accounts are refused, and that engineers don't see email addresses;
- lost replies, crashes, restarts and people acting at once, and old screens except as said above.

Nothing checks whether the time that a reply takes gives anything away.

## Finding your way
src/ is the server, site/src/ is the page, and share/ has the sums that both run. AGENTS.md says where the main things are.

The page uses Stet's look, data tables, dialogs, menus, tabs, toasts, tooltips and icons. It leaves out a few parts that might have fitted:
- zoomable, since dragging on the bars moves the interval, and they're drawn to fit;
- combobox, since a few sister ships and one ship's parts fit in checkboxes and a select;
- diff_view, since its headings and labels for paragraphs crowd a table's cell. A corrected note is compared by prose_diff, which is what diff_view draws;
- uploads and the data table's grid, since a history is pasted as text and checked as a whole before anything is saved. The form of readings has plain fields too, since it's saved as a whole and has to suit a phone.

## Putting it online
Stet's pages are experimental.

For a hosting service, run `stet release --verify --target x86_64-linux-gnu` and then `stet deploy docker`, which adds a Dockerfile and out/backup. Ship everything in out/, and give it these settings. `stet doc DEPLOY BACKUPS` has the rest.
- HOST=0.0.0.0 serves other machines, and PORT is 8080 by default. HOSTS lists the names that people call it by, separated by commas, such as notes.example.com or a router's nas.lan or nas.fritz.box. The server refuses any other, apart from an address or a local name such as localhost.
- STET_BEHIND_PROXY=https says that a proxy in front of it handles TLS. With no proxy, as on a local network, set it to `none`. Passwords and cookies then travel unencrypted.
- DATA is the folder that it saves in, which has to be on a disk that lasts. After the first start, set DATA_THERE=1, so that it won't start empty if that disk is missing. Back it up with `out/backup --from FOLDER --to NEW_FOLDER`, and never with cp.
- ADMIN_EMAIL and ADMIN_PASSWORD add a superintendent. Use an address that's yours, since its mail can reset the password. If no superintendent can sign in, a new address adds another.
- SMTP is the mail relay's HOST:PORT, and SMTP_LOGIN is user:password@HOST if it needs a login. MAIL_FROM is the sender's address, and SITE_URL is where a mail's links lead. Without these nobody can join or be invited. SMTP=log prints the mail instead.
