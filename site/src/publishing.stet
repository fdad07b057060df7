// The interval that's in force, those before it, and the dialog that publishes the next.
import calls
import icons { Icon }
import locale
import widgets/toasts
import ../../share/replay { Replay }
import ../../src/intervals { InForce, Proposal, Published }
import ./controls { FormButtons, FormDialog }
import ./wording { hours_text }
import ./workbench { Figures }

pub view InForceNotice(in_force: InForce) {
  live published = in_force.published

  <div class="in-force">
    <Icon name={icons.badge_check}/>
    <div>
      <p>
        <strong>"Fleet interval: {headline(@published)}"</strong>
        <span class="muted">" · {byline(@published)}"</span>
      </p>
      if not @published.reason.is_blank() { <p class="reason">{@published.reason}</p> }
    </div>
  </div>
  if in_force.missed_since > 0 {
    count = in_force.missed_since.with_noun("breakdown has", "breakdowns have")
    <p class="alert warning">
      "Due for review: {count} been reported since then that this interval doesn't prevent."
    </p>
  }
}

pub view History(history: List<Published>) {
  if history.is_empty() {
    <p class="empty">"No interval has been published for this part."</p>
  }
  <ol class="list history">
    for i, published in history {
      <li>
        <div>
          <strong>{headline(published)}</strong>
          <span class="muted">" · {byline(published)}"</span>
          if not published.reason.is_blank() { <p class="reason">{published.reason}</p> }
          <small>{grounds(published.result)}</small>
        </div>
        <span class="badge" class.success={i == 0}>
          if i == 0 { "In force" } else { "Replaced" }
        </span>
      </li>
    }
  </ol>
}

fn headline(published: Published) -> Text {
  "{hours_text(published.interval)}{renaming_remark(published)}"
}

// This follows an interval's hours, and is empty unless the part has been renamed since.
pub fn renaming_remark(published: Published) -> Text {
  part = published.part_then else return ""
  equipment = if part.equipment.is_blank() { "" } else { " on {part.equipment}" }
  ", published for {part.name}{equipment}"
}

fn byline(published: Published) -> Text {
  "{published.publisher}, {locale.moment_date(published.published_at)}"
}

fn grounds(result: Replay) -> Text {
  if result.lives() == 0 { return "No lives had been reported." }
  prevented =
    "{result.prevented} of {result.failures().with_noun("breakdown", "breakdowns")} prevented"
  cost = "{hours_text(result.hours_thrown_away)} thrown away"
  "From {result.lives().with_noun("life", "lives")}: {prevented}, {cost}, {result.unknown} unknown."
}

pub view PublishDialog(proposal: Proposal, current: Published?, on.close) {
  live decision = calls.deciding_on(proposal)
  live hours = hours_text(proposal.interval)

  <FormDialog title="Publish {@hours} for the fleet?" class="publish" on.close={on.close()}>
    <form
      on.submit={
        await Server.intervals.publish(@decision.seen, form)
        toasts.show("The fleet interval is now {@hours}.", kind: :success)
        on.close()
      }
    >
      <p>
        "Every ship that carries this part will see it."
        if current is some(published) {
          " It replaces {headline(published)} ({byline(published)})."
        }
      </p>
      if proposal.result.lives() > 0 { <Figures result={proposal.result}/> }
      <p>"{proposal.overdue.with_noun("part", "parts")} in service would be overdue."</p>
      if caution(proposal.result) is some(text) { <p class="alert warning">{text}</p> }
      <label>
        "Why this interval"
        <textarea name="reason" placeholder="Optional. The engineers will read it."></textarea>
      </label>
      <FormButtons submit="Publish" on.cancel={on.close()}/>
    </form>
  </FormDialog>
}

const few_lives = 5

// The figures can look perfect when they rest on very little, which is worth saying first.
fn caution(result: Replay) -> Text? {
  if result.lives() == 0 {
    return "No lives have been reported, so nothing here tests this interval."
  }

  if result.prevented + result.reached == 0 { return "No part has been seen to survive this long." }
  if result.lives() < few_lives {
    return "This rests on only {result.lives().with_noun("life", "lives")}."
  }

  none
}

expect caution(Replay { unknown: 9 }) == "No part has been seen to survive this long."
expect caution(Replay { prevented: 4 }) == "This rests on only 4 lives."
expect caution(Replay { reached: 1, not_prevented: 4 }) is none
