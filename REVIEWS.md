# Reviews

## 2027-01-09, at 7f994ca

### What was tried
- **On the page:** odd pastes, hours typed in three languages, the longest names, reloads with a form open, and a shipmate who moves, corrects or reads while a form is open. In Chromium, the figures for 300 lives with many ties matched a plain count at eight intervals from 1 to 300,000 h.
- **On the built server:** moves by a visitor, another ship and a superintendent, and with values past each limit, were all refused. Six callers then moved eight reports at once until the server was killed. After a restart it had all eight, and two records for each of the 812 moves that it had accepted.
- **Not tried:** data from older releases, a real mail relay, and README.md's timings.

### Bugs
**1. A paste loses a row, and saves another wrongly, if a ditto mark is followed by one in the next row's hours.** Paste this history for a part. It does the same with tabs, as a spreadsheet copies it.

    2025-01-06, 4000, sound, No. 1
    2025-07-06, 4000, sound, "
    2026-01-07, ", failed

- *The right answer* is a refusal that names the row, as other ditto marks get. NOTES.md says that no pasted row is left out without a word, and that a quoted cell can't have a later line that reads as a removal.
- *What it did:* the preview said "2 lives, from 4,000 h to 4,000 h: 0 failed and 2 still sound", and the receipt "Added 2 lives to the pool." The breakdown of 2026-01-07 wasn't saved, so it's in no replay. The second life was saved with the position "2026-01-07," and the note "failed".
- With tabs, a third row that has a date and then three ditto marks is lost too.

**2. A good pasted row is refused for a false reason if its note has many semicolons or commas.** This is minor, since nothing is saved. Paste either of these by itself:

    2020-01-01, 4100, failed, No. 1, cracked; worn; scored; leaking; hot; bad
    2020-01-13;4,100;FAILED;;a, b, c, d, e, f

- *The right answer* is one life. Each has just the five columns that the form asks for, and rows like them are accepted when the note has one such mark.
- *What it did:* "Row 1: it has more than five columns", and the paste couldn't be sent.

### For the owner to decide
None of these goes against the detailed rules in NOTES.md, but each could mislead the fleet. All were seen. The first three start from TICKET.md's cases.

1. **A paste can bring a moved report back to its old part.** Ann moves the 5,200 h report to the fire seal, and corrects it to 3,200 h in the same save. She fixes the hours in her ballast sheet too, and pastes it again. `2025-11-01,3200,failed,No. 1` is added, so the breakdown counts on both seals and flags the ballast seal. Had she corrected it first and then moved it, the row would have been passed over.
2. **A paste can bring a corrected mistake back on the new part.** This is NOTES.md's open question. After 5,200 h is corrected to 3,200 h and then moved, the 5,200 h row is added if it's pasted on the fire seal. That seal then says 3 of 3 prevented, where there were two breakdowns.
3. **Change can report again what has just been moved.** Cy opens Change on the marked ballast seal, which is filled in from the 2,900 h report, and types a note. Ann moves that report to the fire seal. Cy's first press is accepted, and the breakdown counts on both seals.
4. **A position that's left blank or spelled differently counts one breakdown twice, with no warning.**
   - A failure at 4,200 h is reported with no position, which the form calls optional. The entry at No. 1 isn't marked, and changing it with the next day's date adds 4,200 h again.
   - The form and a move both accept a removal that the ship already has on that part, if just one of the two has a position.
   - A report at "No. 2" is added again by a paste that has "No.2", two spaces or a no-break space. The last two look the same as "No. 2" on the screen.
5. **A part that fails on the day that it's fitted can count twice.** Its report of 3 h doesn't mark its entry, so Change opens on today's date and adds 3 h again.
6. **A changed part counts twice if the ship's sheet differs a little,** as README.md warns. After a change at 4,200 h, a pasted row with that day and position and 4,210 h is added.
7. **Pasting back a part's download copies other ships' lives.** Ann pastes its first five columns, and the Skua's 4,500 h is added as the Tern's. The receipt only says that one life was added.
8. **A mistyped row between two ditto marks is lost.** If neither its date nor its condition can be read, as with "7 Jan 2026" and "broken", it's saved as the note of the row above.
9. **A replaced hour meter can hide an overdue part,** as README.md warns. If a part was fitted at 500, and a new meter reads 900 eleven months later, the list says 400 h run and 3,600 h left.
10. **A superintendent can remove evidence under an engineer's name.** They invite a second account to the Tern, name it "Ann", and withdraw a breakdown. The record says that Ann did it.
11. **"Withdraw this report?" doesn't say which seal it is.** It gives "Pump seal, 2,900 h on Dec 1, 2025", with no equipment or position, so two copies of one removal look alike there.
