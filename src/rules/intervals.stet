// The rules about published intervals.
part of state

fn check_intervals(before: State, after: State, edit tx: saved_state.Tx) {
  State { parts, publications, .. } = after
  is_superintendent = roles.is_superintendent(tx.role)

  only_own_intervals = publications.all_changes(before.publications, (_, _, publication) => {
    is_superintendent and publication?.publisher_id == tx.user_id
  })

  kept_publishers =
    tx.keeps_rule("only a superintendent publishes, in their own name", only_own_intervals)
  proved require kept_publishers

  history_is_fixed = publications.all_old_rows(before.publications, _ => false)
  kept_history = tx.keeps_rule("a published interval is never changed", history_is_fixed)
  proved require kept_history

  figures_are_true = publications.all_changes(before.publications, (key, _, publication) => {
    added = publication else return true
    added.result == replay(after.lives_of(key.0), added.interval)
  })

  kept_figures = tx.keeps_rule("an interval has its part's true figures", figures_are_true)
  proved require kept_figures

  takes_next_edition = publications.all_changes(before.publications, (key, _, _) => {
    key.1 == before.publications.count_under(key.0) + 1
  })

  kept_editions = tx.keeps_rule("an interval takes its part's next edition", takes_next_edition)
  proved require kept_editions

  names_are_true = publications.all_changes(before.publications, (key, _, publication) => {
    added = publication else return true
    details = parts.get(key.0)?.details else return false
    added.names_then == NamesThen {
      part: details.name,
      equipment: details.equipment,
      publisher: before.names.get(tx.user_id) else "",
    }
  })

  kept_names_then = tx.keeps_rule("an interval keeps the names of its day", names_are_true)
  proved require kept_names_then
}

fn State.lives_of(self, part_id: Str) -> List<Life> {
  claim result == meaning.lives(self, part_id)

  @rows_of_part(part_id).map(((_, stored)) => report_in(stored).removal.life())
}
