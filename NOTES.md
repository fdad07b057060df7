# Notes

## Open questions
- Should a paste refuse every quoted cell of several lines? For now they're accepted, since notes have them. So one row can still be lost, against rule 14: if a cell opens a quote and doesn't close it, as `"chatter` does, the next row ends in a mark of inches, and neither that row's date nor its condition can be read. It's then saved as a line of that cell.

## Rules that always hold
Who may see and do what:

| Person | Sees | Does |
|-|-|-|
| A visitor, or someone who has joined and hasn't been let in | Nothing about the fleet | Looks after their own account |
| An engineer ashore | Every ship, part, report, record, entry and published interval | Tries intervals |
| An engineer aboard a ship | The same | Also adds, corrects, moves and withdraws that ship's reports, and keeps its entries |
| A superintendent | The same, and people's email addresses | Lists ships and parts, posts engineers to ships, and publishes intervals |

1. A ship's reports are changed or moved only by an engineer who is aboard that ship now.
2. Only a superintendent publishes an interval, and only in their own name.
3. A published interval is never rewritten or removed. A newer one takes its place.
4. Only a superintendent lists ships and parts, and says who is aboard which ship.
5. A failure counts as prevented only if it came after the interval.
6. A sound part that was removed before the interval is counted separately as unknown, and never as a success.
7. Every life is counted exactly once in a replay.
8. Nobody publishes on figures that have changed since they saw them, or over an interval that they haven't seen.
9. No report is lost because its ship or its part was removed.
10. A ship reports only the parts that it carries, and never a removal that's still in the future.
11. The same removal isn't counted twice, however its position is spaced.
12. Someone who hasn't been let in learns nothing about the fleet, or of its records or entries.
13. No report is changed, moved or withdrawn without a true record of it, and no record is ever changed or removed.
14. A paste never loses a row without a word, or brings back what its ship corrected, moved or withdrew.
15. A part that's changed becomes exactly one life, with the hours that its meter ran, whatever is retried or done at once.
16. Only engineers who are aboard a ship now alter its entries.
17. Changing a part never adds a report while its ship has a current one of that part and position, dated after its fitting.
18. A move is saved whole or not at all. It never loses its report, or alters another.
19. No invitation outlasts its sender's right to send it.

## Other rules
- Anyone may create an account. It stays in People for good, since an account can only be disabled.
- There may be several superintendents, who have the same rights.
- A superintendent can't correct, move or withdraw reports, and has to ask the ship.
- There's no limit on reports, and they're withdrawn one at a time.
- A failure at exactly the interval isn't prevented. A sound part that came out at exactly the interval isn't unknown, and loses no hours.
- The hours thrown away are all that a part really ran past the interval, whether it later failed or came out sound.
- Hours are whole numbers, up to 300,000. A life may be 0 hours long, and an interval is at least 1.
- Two reports are the same removal if they have the same ship, part, day, hours and position. So two parts that come out of one position on one day, after the same hours, are one life.
- Wherever positions are compared, case, spaces of any kind and invisible characters are ignored. A position with nothing else is blank. Each is shown as it was typed.
- Two reports of one removal, or two entries in one place, that an earlier release saved both stay until the ship deals with one. A row or a change may agree with either report, and a report's condition and note can still be corrected. Either entry can still be read, corrected in place or changed.
- A removal may be dated from 1950 up to the latest day that has begun anywhere on Earth.
- A paste has up to 300 rows, and is saved whole or not at all. Its dates have to be written as 2026-11-30, since 03/04/2026 could be either of two days.
- No pasted row is left out without a word, apart from blank rows and a heading. A heading is a first row that has no digit in its first two cells, and no condition in its third. A quoted cell may have several lines, unless a later one reads as a removal.
- A paste is refused if any cell is just a quotation mark, straight or curly, double or single, or if its text could be read that way. The refusal names the first such row, and no other problem.
- A paste's cells are separated by tabs if it has any, and otherwise by the comma, semicolon or bar that follows its first date.
- A pasted row that agrees with the ship's current report of that removal is "already there", and its note isn't updated.
- If its condition differs from that report's, the paste is refused, unless an earlier version of the same removal had that condition. Then it's "passed over as corrected or withdrawn".
- So is a row that has no current report, and is the same removal as any earlier version of that ship's reports on that part, whatever its condition.
- A paste is refused if a row that it would add has the day and hours of a current report of that ship and part, or of another row that it would add, and only one of the two has a position. A blank position is none.
- It's also refused if such a row matches an earlier version in that way, unless that version's correction kept its day and hours, and didn't move the report off the part that's pasted on.
- The form for one removal ignores earlier versions, so it can undo a mistaken withdrawal. It also takes the same day and hours both with a position and without one.
- The first five columns of a download can be pasted back, unless a cell could be a ditto mark. A download puts a `'` before text that a spreadsheet would run or change, such as -P1 or 1-2, and a paste takes such a mark off.
- Reports belong to the ship. An engineer who moves can no longer change them, and their relief can.
- Each withdrawal, and each correction that changes anything, leaves a record: the ship, who did it, when, and the report's day, hours, condition, position and note, before and after.
- A part's screen lists its records with the last saved first, whatever the clock said, and marks what each correction changed.
- A report's earlier versions count in no replay, flag for review or download.
- A ship can't be taken off a part while it has one in service. If it's taken off, its reports stay in the pool, and it can still correct or withdraw them, or move them to a part that it carries.
- No two ships have the same name, and no two parts have the same name and equipment, whatever the case.
- A ship can't be removed while it has reports, records, engineers or parts.
- A part can't be removed once it has a report, a record or a published interval, or while a ship has one in service.
- A part may be renamed at any time. An interval keeps the part's name and equipment from when it was published, and wherever the part's screen shows it, it gives those too if either now differs. Other screens use the current names.
- People may take any name, even a colleague's, and the screens don't tell two such accounts apart. An interval or a record keeps the name that its author had then, and shows both if theirs now differs, as in "Bo (then Sam)". A report shows only current names, and a record shows its ship's current name.
- An interval may be published before there are any lives, as when a fleet starts from the maker's.
- An interval is flagged for review when a breakdown that it doesn't prevent is reported, is moved to its part, or has its hours or condition corrected, after it was published. That goes by the order in which they were saved, whatever the clock said. Publishing again, even the same hours, clears the flag.
- An interval from a release that didn't save that order is also flagged by a breakdown whose saved time isn't earlier than its own, until it's published again.
- A replay opens at the fleet's interval, or else the maker's, or else the middle life.
- The suggested intervals are the longest stops of the slider that prevent all, three quarters and half of the breakdowns.
- A move, a change of role, disabling, enabling or withdrawing an invitation is refused if another decision about that person was saved after the screen showed them, even one that has since been undone.
- Someone whose role changes, or whose account is disabled, is put ashore.
- When a superintendent is disabled or made an engineer, every unaccepted invitation that they were the last to send is withdrawn in the same step. Enabling or promoting them again brings none back.

### Moving a report
- A correction may move one report to another part that its ship carries, and correct the rest within the usual limits. The report keeps its ship and who reported it, and shows who corrected it.
- It then counts only on the new part: in the reports, the bars, the replay, the download, the flag for review and the mark "May have been changed". Published intervals keep their figures.
- A move is refused if the ship has a current report of the same removal on the new part. Like any correction, it ignores earlier versions, and takes the same day and hours both with a position and without one.
- Each of the two parts gets one record, with what the report said before and after. The old part's says "Moved to" and the new part's "Moved from", with the other's current name and equipment.
- For a paste, all that a report has ever said is an earlier version on every part that it has been on, and so is what it says now on another part. Its records stay with the parts that they were made on.
- A correction or a move is refused if the report's part or anything that it says is no longer as the form showed it. The form keeps what was typed, and stays open even if the report has been moved or withdrawn.
- A refusal for a report that's now on another part names that part.

### Parts in service
- An entry is one part in service on a ship that carries it: an optional position, the day that it was fitted, the machine's hour meter then, and its last reading. Until it's read, its fitting is its last reading, so correcting the one corrects the other.
- A ship has at most one entry for each part and position. Positions are compared as for removals, so a blank one is a position too.
- Meters are whole numbers from 0 to 9,999,999. Days have a removal's limits, and no reading predates its fitting.
- The hours run are the last reading less the one at fitting. They're from 0 to 300,000, and at most 24 for each day from fitting to reading, counting both.
- Except by correction, no reading is lower or earlier than the last. One may be on the same day, or at the same meter.
- Nor is one more than 24 h above the last for each day from that to it, counting both. The refusal gives the last reading and its day, and advises correcting that if it's wrong.
- A form of readings has one day, skips the entries that are left blank, and is saved whole or not at all. A refusal names the entry.
- Correcting or discarding an entry leaves no report or record.
- An entry is "Overdue" past the fleet's interval, and "Due soon" from 90% of it up to exactly it. Without a fleet interval it's neither, whatever the maker says.
- A ship's entries are listed with the fewest hours left first, and those with no interval last. Ties go by part and then position.
- The number that an interval would make overdue is one of the figures of rule 8. The hours that they'd be overdue by aren't.
- A part's entries are drawn on its lives' scale, and never alter that scale, the slider's stops or the suggested intervals. A bar that runs past the end is cut short there, and its words give the true hours. With no lives, they have a scale of their own.
- Entries count in no replay, flag for review or download.
- Changing a part takes a last reading. In one step it ends the entry, saves an ordinary report of the hours run at that position, and starts a new entry from that day and meter, unless none was fitted.
- If the ship has a current report of that removal, a change saves no second and leaves that one's note, and is refused if their conditions differ. Otherwise it's refused if its entry is marked, or if a current report has that day and those hours, and only one of the two has a position. Like the form for one removal, it ignores earlier versions.
- Adding, pasting, correcting, moving or withdrawing a report alters no entry. An entry is marked "May have been changed" while its ship has a current report of that part and position that's dated after its fitting.
- A change goes by the mark as it is at saving. Its refusal names the earliest report that marks the entry, by day, hours and condition, and of two on one day, the one with fewer hours. It advises correcting the entry's fitting if the meter has been read since, or the report's day or position if that's of another part. A last reading that's outside a reading's limits is refused for that first.
- On a marked entry, Change names the same report and gives the same advice. It opens with that report's day and condition, and the meter at fitting plus its hours. If the mark changes while it's open, the fields follow until someone types in them.
- A reading, correction, discard or change is refused if its entry has been altered since the screen showed it, even if that has since been undone.
