// What the saved rows mean, for claims to compare the code with. None of this is built, and it
// calls none of the code that it judges, so that one slip can't change both.
import unicode
import server/private_rows { Private }
import ../share/removal { Removal }
import ../share/replay { Life }
import ./state { Report, ReportKey, State }

pub spec fn opened(stored: Private<Report>) -> Report {
  stored.read(private_rows.read_as(stored.owner)) else never
}

pub spec fn life_in(stored: Private<Report>) -> Life {
  Life { hours: opened(stored).removal.hours, condition: opened(stored).removal.condition }
}

// All of a part's reports, and no others, each once.
pub spec fn pool(db: State, part_id: Str) -> List<(ReportKey, Private<Report>)> {
  db.reports.entries().filter(entry => entry.0.0 == part_id)
}

pub spec fn lives(db: State, part_id: Str) -> List<Life> {
  pool(db, part_id).map(entry => life_in(entry.1))
}

// NOTES.md's definition, for two of one ship's reports on one part.
pub spec fn are_same_removal(one: Removal, other: Removal) -> Bool {
  one.removed_on == other.removed_on
    and one.hours == other.hours
    and unicode.name_key(one.position) == unicode.name_key(other.position)
}
