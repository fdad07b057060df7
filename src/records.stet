// The records that corrections, moves and withdrawals leave. reports.stet saves them, and everyone
// who reads a part's reports can read these.
import server/backend { User }
import ../share/removal { Removal }
import ./access { Viewer }
import ./meaning
import ./state { Move, State }

// Each case has the other part's title as it is now.
pub type ListedMove = to(Text) | from(Text)

// `after` is none for a withdrawal. A part's first record is its number 1.
pub data ListedRecord {
  key number: Int,
  ship: Text,
  author: Text,
  saved_at: Moment,
  before: Removal,
  after: Removal?,
  move: ListedMove?,
}

// The last that was saved is first.
export query of_part(user: User, db: State, part_id: Text) -> List<ListedRecord> {
  // A change whose record was left out here would go unseen after all.
  claim if succeeds {
    every number: Int {
      if db.records.row((part_id, number)) is some(stored) {
        any listed in result {
          listed.number == number
            and listed.before == meaning.opened(stored).before
            and listed.after == meaning.opened(stored).after
            and (listed.move is none) == (meaning.opened(stored).move is none)
        }
      }
    }
  }

  viewer = access.viewer(db, user)
  access.records_of_part(db, viewer, part_id).map(found => ListedRecord {
    number: found.number,
    ship: access.ship(db, viewer, found.ship_id).name,
    author: db.name_now_and_then(found.record.author_id, found.record.author_name),
    saved_at: found.record.saved_at,
    before: found.record.before,
    after: found.record.after,
    move: found.record.move.map(move => ListedMove(db, viewer, move)),
  })
}

fn ListedMove.new(db: State, viewer: Viewer, move: Move) -> ListedMove {
  match move {
    :to(part_id) => :to(access.part(db, viewer, part_id).details.title())
    :from(part_id) => :from(access.part(db, viewer, part_id).details.title())
  }
}
