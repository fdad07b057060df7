# Notes

## Rules that always hold
Who may see and do what:

| Person | Sees | Does |
|-|-|-|
| A visitor, or someone who has joined and hasn't been let in | Nothing about the fleet | Looks after their own account |
| An engineer ashore | Every ship, part, report, record, entry and published interval | Tries intervals |
| An engineer aboard a ship | The same | Also adds, corrects, moves and withdraws that ship's reports, and keeps its entries |
| A superintendent | The same, and people's email addresses | Lists ships and parts, posts engineers to ships, and publishes intervals |

1. A ship's reports and entries are changed only by an engineer who is aboard it now, whoever made them.
2. Only a superintendent lists ships and parts, says who is aboard which ship, or publishes an interval, which is always in their own name.
3. Someone who hasn't been let in learns nothing about the fleet.
4. No invitation outlasts its sender's right to send it.
5. A replay counts every life exactly once. A failure is prevented only if it came after the interval. A sound part that was removed before it is counted separately as unknown, and never as a success.
6. Nobody publishes on figures that have changed since they saw them, or over an interval that they haven't seen.
7. A published interval is never rewritten or removed. A newer one takes its place.
8. A ship reports only the parts that it carries, and never a removal that's still in the future.
9. The same removal isn't counted twice, however its position is spaced.
10. No report is lost because it was moved, or its ship or its part was removed. A move is saved whole or not at all, and alters no other report.
11. No report is changed, moved or withdrawn without a true record of it, and no record is ever changed or removed.
12. A paste never loses a row without a word, or brings back what its ship corrected, moved or withdrew. A line that's read as part of a quoted cell isn't a row.
13. A part that's changed becomes exactly one life, with the hours that its meter ran, whatever is retried or done at once. So a change never adds a report while its entry is marked "May have been changed".

## Other rules

### People, ships and parts
- An account stays in People for good, since it can only be disabled.
- Someone whose role changes, or whose account is disabled, is put ashore. Enabling or promoting a superintendent again brings back none of their invitations.
- A posting, a change of role, disabling, enabling or withdrawing an invitation is refused if another decision about that person was saved after the screen showed them, even one that has since been undone.
- People may take any name, even a colleague's, and the screens don't tell two such accounts apart. An interval or a record shows its author's name from then too if it now differs, as in "Bo (then Sam)".
- Wherever a part's screen shows an interval, it gives the part's name and equipment from when that was published too, if either now differs. All other names are shown as they are now.
- No two ships have the same name, and no two parts have the same name and equipment, whatever the case.
- A ship can't be removed while it has reports, records, engineers or parts. A part can't be removed while it has reports, records, intervals or entries.
- A ship can't be taken off a part while it has one in service. If it's taken off, its reports stay in the pool, and it can still correct or withdraw them, or move them to a part that it carries.

### Replays and intervals
- A replay, the flag for review and a download count only current reports, and never entries or earlier versions.
- A failure at exactly the interval isn't prevented. A sound part that came out at exactly the interval isn't unknown, and loses no hours.
- The hours thrown away are all that a part really ran past the interval, whether it later failed or came out sound.
- A replay opens at the fleet's interval, or else the maker's, or else the middle life.
- The suggested intervals are the longest stops of the slider that prevent all, three quarters and half of the breakdowns.
- An interval may be published before there are any lives, as when a fleet starts from the maker's.
- The number of parts that an interval would make overdue is one of the figures of rule 6. The hours that they'd be overdue by aren't.
- An interval is flagged for review when a breakdown that it doesn't prevent is reported, is moved to its part, or has its hours or condition corrected, after it was published. That goes by the order in which they were saved, whatever the clock said. Publishing again, even the same hours, clears the flag.
- An interval from data that didn't save that order is also flagged by a breakdown whose saved time isn't earlier than its own, until it's published again.

### Reports
- Hours are whole numbers, up to 300,000. A life may be 0 hours long, and an interval is at least 1.
- A removal may be dated from 1950 up to the latest day that has begun anywhere on Earth.
- Two reports are *twins*, or the same removal, if they have the same ship, part, day, hours and position. They're *loose twins* if they have the same day and hours, and only one has a position.
- A position that has only spaces or invisible characters is blank. Each is shown as it was typed.
- The form for one removal, a correction and a move are refused if they'd give a current report a twin. They accept a loose twin and ignore earlier versions, so the form can undo a mistaken withdrawal.
- If older data has twins, a pasted row or a change may agree with either, and each one's condition and note can be corrected. If it has two entries in one place, each can be read, corrected in place or changed.
- A correction may move a report to another part that its ship carries, where alone it then counts. It keeps its ship and who reported it, and shows who corrected it.
- A correction or a move is refused if the report's part or anything that it says is no longer as the form showed it, and the refusal names any part that it has moved to. The form keeps what was typed, and stays open even if the report has gone.
- Each withdrawal, and each correction that changes anything, leaves a record: the ship, who did it, when, and the report's day, hours, condition, position and note, before and after. A move leaves one on each part, which says "Moved to" or "Moved from" and names the other.
- Records stay with the part that they were made on. Its screen lists the last saved first, whatever the clock said, and marks what each correction changed.

### Pasting
- A paste is saved whole or not at all. Its cells are separated by tabs if it has any, and otherwise by the comma, semicolon or bar that follows its first date.
- Only blank rows and a heading are skipped. A heading is a first row that has no digit in its first two cells, and no condition in its third.
- A quoted cell may have several lines, unless a later one reads as a removal.
- A ditto mark is any quotation mark by itself, straight or curly, double or single. Its refusal names the first such row, and no other problem.
- A download puts a `'` before text that a spreadsheet would run or change, such as -P1 or 1-2, and a paste takes such a mark off.
- A part's *earlier versions* are all that its ship's reports have said, on any part, if they were corrected or withdrawn on this one, or moved to it or from it. Each row goes by the first line that fits, and the first row that's refused gives the reason:

| The row | Is |
|-|-|
| has a day that hasn't come | refused |
| has a current twin with its condition | "already there", and that report keeps its note |
| has a current twin with the other condition | "passed over" if an earlier version is its twin and has its condition, and otherwise refused |
| is an earlier version's twin, whatever the condition | "passed over" |
| is the loose twin of a current report, or of a row that the paste adds | refused |
| is an earlier version's loose twin, unless that version's correction kept its day and hours, and didn't move it off this part | refused |
| is anything else | added |

### Parts in service
- An *entry* is one part in service: an optional position, the day that it was fitted, the machine's hour meter then, and its last reading. Until it's read, its fitting is its last reading, so correcting the one corrects the other.
- A ship has at most one entry for each part and position, and a blank position is one too.
- Meters are whole numbers from 0 to 9,999,999. Days have a removal's limits, and no reading predates its fitting.
- The hours run are the last reading less the one at fitting. They're from 0 to 300,000, and at most 24 for each day from fitting to reading, counting both.
- Except by correction, no reading is earlier than the last, lower than it, or more than 24 h above it for each day from that to it, counting both. The refusal is for the first of those, and gives the last reading's day, its meter or both. For the third, it advises correcting that reading if it's wrong.
- A form of readings has one day, skips the entries that are left blank, and is saved whole or not at all. A refusal names the entry.
- A reading, correction, discard or change is refused if its entry has been altered since the screen showed it, even if that has since been undone.
- Only a change touches both an entry and the reports. Correcting or discarding an entry leaves no record.
- An entry is "Overdue" past the fleet's interval, and "Due soon" from 90% of it up to exactly it. Without a fleet interval it's neither, whatever the maker says.
- A ship's entries are listed with the fewest hours left first, and those with no interval last. Ties go by part and then position.
- A part's entries are drawn on its lives' scale, and never alter that scale, the slider's stops or the suggested intervals. A bar that runs past the end is cut short there, and its words give the true hours. With no lives, they have a scale of their own.

### Changing a part
- A change takes a last reading, which is refused first if it's outside a reading's limits. In one step it ends the entry, saves an ordinary report of the hours run at that position, and starts a new entry from that day and meter, unless none was fitted.
- If that report has a current twin, the change saves no second and leaves that one's note, and is refused if their conditions differ. Otherwise it's refused if its entry is marked as it's saved, or if the report has a current loose twin. It ignores earlier versions.
- An entry is *marked* "May have been changed" while its ship has a current report of that part and position that's dated after its fitting.
- On a marked entry, Change and its refusal both name the earliest such report, by day, hours and condition, and of two on one day, the one with fewer hours. They advise correcting the entry's fitting if the meter has been read since, or the report's day or position if that's of another part.
- Change opens with that report's day and condition, and the meter at fitting plus its hours. If the mark changes while it's open, the fields follow until someone types in them.
