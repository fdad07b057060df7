// The intervals that the superintendent publishes for the fleet.
import calls { Seen }
import server/backend { Staff, Tx, User }
import ../share/fleet { PartDetails }
import ../share/removal { Note }
import ../share/replay { Interval, Replay, replay }
import ../share/service { backlog }
import ./access { Viewer }
import ./meaning
import ./parts { Part }
import ./state { NamesThen, Publication, State }

pub data PartName { name: Text, equipment: Text }

// `result` is the replay as it stood on that day. A part's first interval is its edition 1.
// `part_then` is what the part was called that day, if that's known and it's now called otherwise.
pub data Published {
  key edition: Int,
  interval: Interval,
  reason: Text,
  part_then: PartName?,
  publisher: Text,
  published_at: Moment,
  result: Replay,
}

// What the superintendent was looking at when they chose to publish. `overdue` counts the parts in
// service that the interval would make so.
pub data Proposal {
  part_id: Text,
  interval: Interval,
  result: Replay,
  overdue: Int,
  earlier_editions: Int,
}

// The interval that's in force. `result` replays the pool as it is now, and `missed_since` counts
// the breakdowns that it doesn't prevent and that weren't known of when it was published.
pub data InForce { published: Published, result: Replay, missed_since: Int }

// `overdue` counts the parts in service that have run past the interval in force.
pub data Standing { part: Part, lives: Int, failures: Int, overdue: Int, in_force: InForce? }

spec fn Standing.is_true_of(self, db: State) -> Bool {
  lives = meaning.lives(db, @part.id)
  @lives == lives.size
    and @failures == lives.count(life => life.condition is :failed)
    and @in_force?.published.interval == meaning.in_force(db, @part.id)?.interval
    and if @in_force is some(in_force) {
      in_force.missed_since == meaning.missed(db, @part.id)
        and in_force.result == replay(lives, in_force.published.interval)
        and @overdue == meaning.overdue(db, @part.id, in_force.published.interval)
    } else {
      @overdue == 0
    }
}

export query standings(user: User, db: State) -> List<Standing> {
  claim if succeeds {
    every standing in result { standing.is_true_of(db) }
  }

  viewer = access.viewer(db, user)
  access.parts(db, viewer).map(((id, _)) => standing_of(db, viewer, id))
}

export query standing(user: User, db: State, part_id: Text) -> Standing {
  claim if succeeds { result.part.id == part_id and result.is_true_of(db) }

  standing_of(db, access.viewer(db, user), part_id)
}

// The newest is first.
export query history(user: User, db: State, part_id: Text) -> List<Published> {
  viewer = access.viewer(db, user)
  access.publications(db, viewer, part_id).map(((edition, saved)) => {
    Published(db, access.part(db, viewer, part_id).details, edition, saved)
  })
}

export mutation publish(
  staff: Staff,
  edit db: State,
  edit tx: Tx,
  seen: Seen<Proposal>,
  reason: Note,
) {
  // It's published exactly when the figures and the earlier intervals are still what they saw.
  spec shown = seen.value
  claim succeeds
    == ((old db).parts.has(shown.part_id)
      and shown.result == replay(meaning.lives(old db, shown.part_id), shown.interval)
      and shown.overdue == meaning.overdue(old db, shown.part_id, shown.interval)
      and shown.earlier_editions == (old db).publications.count_under(shown.part_id))

  claim if succeeds {
    db.publications.row((shown.part_id, shown.earlier_editions + 1)) is some(saved)
      and saved.interval == shown.interval
      and saved.result == shown.result
  }

  // It takes force at once, and clears the flag, whatever the clock says.
  claim if succeeds {
    meaning.in_force(db, shown.part_id)?.interval == shown.interval
  }

  claim if succeeds and meaning.is_in_order(old db) { meaning.missed(db, shown.part_id) == 0 }

  Proposal { part_id, interval, .. } = seen.value
  proof meaning.none_is_later(db, part_id)
  viewer = access.staff_viewer(staff)
  details = access.part(db, viewer, part_id).details
  lives = access.reports_of_part(db, viewer, part_id).map(found => found.report.removal.life())
  result = replay(lives, interval)
  overdue = overdue_at(db, viewer, part_id, interval)
  earlier_editions = db.publications.count_under(part_id)
  seen.check_unchanged(Proposal { part_id, interval, result, overdue, earlier_editions })

  publication = Publication {
    interval,
    reason,
    publisher_id: tx.user_id,
    published_at: tx.now,
    result,
    goes_by_clock: false,
    names_then: NamesThen {
      part: details.name,
      equipment: details.equipment,
      publisher: db.name_of(tx.user_id),
    },
  }

  db.publications.insert((part_id, earlier_editions + 1), publication)
  prove meaning.editions(db, part_id) == earlier_editions + 1
  prove identical(meaning.pool(db, part_id), meaning.pool(old db, part_id))
  prove meaning.in_force(db, part_id)?.goes_by_clock == false
}

fn Published.new(db: State, details: PartDetails, edition: Int, saved: Publication) -> Published {
  part_now = PartName { name: details.name, equipment: details.equipment }
  part_then =
    saved.names_then.map(names => PartName { name: names.part, equipment: names.equipment })
  Published {
    edition,
    interval: saved.interval,
    reason: saved.reason,
    part_then: if part_then == part_now { none } else { part_then },
    publisher: db.name_now_and_then(saved.publisher_id, saved.names_then?.publisher),
    published_at: saved.published_at,
    result: saved.result,
  }
}

fn standing_of(db: State, viewer: Viewer, part_id: Str) -> Standing {
  claim if succeeds { result.part.id == part_id and result.is_true_of(db) }

  pool = access.reports_of_part(db, viewer, part_id).map(found => found.report)
  latest = access.latest_publication(db, viewer, part_id)
  details = access.part(db, viewer, part_id).details
  Standing {
    part: Part { id: part_id, details },
    lives: pool.size,
    failures: pool.count(report => report.removal.condition is :failed),
    overdue: if latest is some((_, saved)) {
      overdue_at(db, viewer, part_id, saved.interval)
    } else {
      0
    },
    in_force: latest.map(((edition, saved)) => InForce(db, details, edition, saved, pool)),
  }
}

fn overdue_at(db: State, viewer: Viewer, part_id: Str, interval: Interval) -> Int {
  claim result == meaning.overdue(db, part_id, interval)

  services = access.entries_of_part(db, viewer, part_id).map(found => found.entry.service)
  backlog(services, interval).overdue
}

fn InForce.new(
  db: State,
  details: PartDetails,
  edition: Int,
  saved: Publication,
  pool: [state.Report],
) -> InForce {
  claim result.published.interval == saved.interval
  claim result.result == replay(pool.map(report => report.removal.life()), saved.interval)
  claim result.missed_since == pool.count(report => meaning.is_missed(report, edition, saved))

  // A clock can stand still or be set back, so editions say which came first.
  news = pool.filter(report => {
    report.editions_before >= edition
      or (saved.goes_by_clock and report.life_saved_at >= saved.published_at)
  })

  InForce {
    published: Published(db, details, edition, saved),
    result: replay(pool.map(report => report.removal.life()), saved.interval),
    missed_since: replay(news.map(report => report.removal.life()), saved.interval).not_prevented,
  }
}
