# Reviews

## 2027-01-09, at 7f994ca

### What was tried
- **On the page:** odd pastes, hours typed in three languages, the longest names, reloads with a form open, and a shipmate who moves, corrects or reads while a form is open. In Chromium, the figures for 300 lives with many ties matched a plain count at eight intervals from 1 to 300,000 h.
- **On the built server:** moves by a visitor, another ship and a superintendent, and with values past each limit, were all refused. Six callers then moved eight reports at once until the server was killed. After a restart it had all eight, and two records for each of the 812 moves that it had accepted.
- **Not tried:** data from older releases, a real mail relay, and README.md's timings.

### Bugs
**1. A paste loses a row, and saves another wrongly, if a ditto mark is followed by one in the next row's hours.** Paste this history for a part. It does the same with tabs, as a spreadsheet copies it.

    2025-01-06, 4000, sound, No. 1
    2025-07-06, 4000, sound, "
    2026-01-07, ", failed

- *The right answer* is a refusal that names the row, as other ditto marks get. NOTES.md says that no pasted row is left out without a word, and that a quoted cell can't have a later line that reads as a removal.
- *What it did:* the preview said "2 lives, from 4,000 h to 4,000 h: 0 failed and 2 still sound", and the receipt "Added 2 lives to the pool." The breakdown of 2026-01-07 wasn't saved, so it's in no replay. The second life was saved with the position "2026-01-07," and the note "failed".
- With tabs, a third row that has a date and then three ditto marks is lost too.

**2. A good pasted row is refused for a false reason if its note has many semicolons or commas.** This is minor, since nothing is saved. Paste either of these by itself:

    2020-01-01, 4100, failed, No. 1, cracked; worn; scored; leaking; hot; bad
    2020-01-13;4,100;FAILED;;a, b, c, d, e, f

- *The right answer* is one life. Each has just the five columns that the form asks for, and rows like them are accepted when the note has one such mark.
- *What it did:* "Row 1: it has more than five columns", and the paste couldn't be sent.

### For the owner to decide
None of these goes against the detailed rules in NOTES.md, but each could mislead the fleet. All were seen. The first three start from TICKET.md's cases.

1. **A paste can bring a moved report back to its old part.** Ann moves the 5,200 h report to the fire seal, and corrects it to 3,200 h in the same save. She fixes the hours in her ballast sheet too, and pastes it again. `2025-11-01,3200,failed,No. 1` is added, so the breakdown counts on both seals and flags the ballast seal. Had she corrected it first and then moved it, the row would have been passed over.
2. **A paste can bring a corrected mistake back on the new part.** This is NOTES.md's open question. After 5,200 h is corrected to 3,200 h and then moved, the 5,200 h row is added if it's pasted on the fire seal. That seal then says 3 of 3 prevented, where there were two breakdowns.
3. **Change can report again what has just been moved.** Cy opens Change on the marked ballast seal, which is filled in from the 2,900 h report, and types a note. Ann moves that report to the fire seal. Cy's first press is accepted, and the breakdown counts on both seals.
4. **A position that's left blank or spelled differently counts one breakdown twice, with no warning.**
   - A failure at 4,200 h is reported with no position, which the form calls optional. The entry at No. 1 isn't marked, and changing it with the next day's date adds 4,200 h again.
   - The form and a move both accept a removal that the ship already has on that part, if just one of the two has a position.
   - A report at "No. 2" is added again by a paste that has "No.2", two spaces or a no-break space. The last two look the same as "No. 2" on the screen.
5. **A part that fails on the day that it's fitted can count twice.** Its report of 3 h doesn't mark its entry, so Change opens on today's date and adds 3 h again.
6. **A changed part counts twice if the ship's sheet differs a little,** as README.md warns. After a change at 4,200 h, a pasted row with that day and position and 4,210 h is added.
7. **Pasting back a part's download copies other ships' lives.** Ann pastes its first five columns, and the Skua's 4,500 h is added as the Tern's. The receipt only says that one life was added.
8. **A mistyped row between two ditto marks is lost.** If neither its date nor its condition can be read, as with "7 Jan 2026" and "broken", it's saved as the note of the row above.
9. **A replaced hour meter can hide an overdue part,** as README.md warns. If a part was fitted at 500, and a new meter reads 900 eleven months later, the list says 400 h run and 3,600 h left.
10. **A superintendent can remove evidence under an engineer's name.** They invite a second account to the Tern, name it "Ann", and withdraw a breakdown. The record says that Ann did it.
11. **"Withdraw this report?" doesn't say which seal it is.** It gives "Pump seal, 2,900 h on Dec 1, 2025", with no equipment or position, so two copies of one removal look alike there.

## 2027-01-09, second review, at 8ee7720

### What was tried
This looked where the review above didn't, on the built server and in Chromium. The code hasn't changed since, so that review's two bugs are still open.
- **Older data:** six earlier releases (3d97122, df9f915, f7af006, f67e523, 4b7b418 and be3e48e) were built and given data. That was opened by this one, both directly and through each release in turn. Reports, records, entries, intervals, flags and people all came through. Going back to an earlier release was refused, and so was a data file that was cut short.
- **Mail,** to a stand-in relay with no TLS that was down, stalled, or refused an address. No bad address held up the rest, and an invitation that was waiting outlasted a restart. A new ADMIN_EMAIL added a superintendent, and an invited engineer's didn't.
- **Size:** the slider took 0.4 s with 3,000 lives, as README.md says. A ship with 500 parts, 2,000 entries and 33,000 reports opened in under a second. Publishing on 30,000 lives took 0.3 s.
- **The page:** the forms for readings, changes, parts and publishing while someone else alters what they show, Back and reloads, a 45 s outage, a session that ends, editing and dragging the interval, searches, six locales and time zones, and a dark phone. No reading went to the wrong entry, and nothing was saved twice.
- **Not tried:** a relay with TLS or a login, other browsers, and the Dockerfile and out/backup, since this toolchain lacks the tool that `stet deploy` needs.

### Bugs
**1. A pasted row with ditto marks for both its position and its note is saved at the wrong position, so a breakdown can count twice.** The Tern has a seal in service at No. 1, fitted on 2026-01-01 at 0. Paste this history for that part:

    2026-01-01, 4000, failed, No. 1, Face cracked
    2026-07-06, 3100, failed, ", "

- *The right answer* is a refusal, as that row gets if only its position is a ditto mark, or else a life at No. 1. Nobody gave "," as a position, and rule 11 says that a removal isn't counted twice.
- *What it did:* the preview said "2 lives, from 3,100 h to 4,000 h: 2 failed and 0 still sound", and the second was saved at the position ",". The entry wasn't marked. Changing it on 2026-07-06 at 3,100, as failed, was then accepted, and the pool had that breakdown twice.
- With tabs, the row is saved with no position, also without a word. The entry isn't marked, but that change is refused.
- This differs from the first review's bug 1, since both marks are in one row and no row is lost. So README.md's advice to check the number of lives doesn't catch it.

**2. Searching the reports for hours as the table shows them finds nothing.** This is minor. With a report of 3,002 h on a part's screen, search for `3,002 h`.
- *The right answer* is that report, since those are the words in its row. `3,002` and `3002` both find it.
- *What it did:* it listed no reports.

**3. "Edit this part" can't be saved if a ship that was just ticked is removed.** This is minor too. Tick a new ship, the Gannet, and have it removed from another session before saving.
- *The right answer* is a form that can be put right and saved.
- *What it did:* the Gannet's box went, and each press said "That ship isn't in the fleet", though the only ships ticked were in it.

### For the owner to decide
None of these goes against the detailed rules in NOTES.md. All were seen.

1. **Correcting the day of a change leads to a change that never happened.** A seal fitted on 2025-01-01 at 20,000 is changed at 24,200, with 2026-01-05 typed for 2027-01-05. Correcting the report's day marks the new seal "May have been changed". Its Change opens at 28,400, and says that saving adds no second life. Once that's saved, the entry starts from 28,400, which the meter never read, and a true reading of 24,290 is refused.
2. **A superintendent who has been disabled can come back.** Eve invites a second address of hers as a superintendent, and is then disabled. That invitation still works. She accepted it afterward, and disabled Bo. It's listed in People, but nothing there says who sent it.
3. **Pasting back a ship's own download copies one part's lives to another.** "My ship" downloads every part's reports, and a paste of the first five columns on the ballast seal added the fire seal's 700 h breakdown. The receipt was "Added 1 life to the pool. 4 were already there."
4. **A meter can gain 4,010 h in a day.** The limit of 24 h a day goes by the fitting, and not by the last reading. A seal fitted on 2026-01-01 at 1,000 reads 1,500 on 2027-01-07, and fails the next day, with 5,510 typed for 1,510. That's accepted, so a breakdown at 510 h counts as prevented by 4,000 h, and raises no flag.
5. **A part that's never read never falls due.** One that was fitted in 2019 shows "0 h run, 4,000 h left" on its part's screen, where the day of its last reading is only in a tooltip. Publishing says "0 parts in service would be overdue", with no caution about old readings.
6. **A part that's reported as out still counts as overdue.** An entry that was read at 4,100 h, and is marked by a report of 4,200 h, is in the number overdue until someone changes it.
7. **An interval can be published for other equipment than its publisher saw.** The dialog doesn't name the part. "Ballast pump" was renamed "Bilge pump" while it was open, and the first press published for the bilge pump.
8. **An interval isn't flagged when the lives that it rests on go.** After its only life was withdrawn, a part still said "Published" on the first screen.
9. **An invitation that the relay refuses seems to have been sent.** Only the server's log says that it wasn't.
