// Turns what the coordinator wants into the messages that bring it about.
import ./letter { Letter }
import ./notice { Notice, Person, Plan, Revision }
import ./series { Series }

// Why something can't be done, to follow the name of the series.
pub data Refusal { reason: Text }

// Even a reply's number is passed, or a stray answer could confirm someone for the new revision.
fn next_revision(notices: [Notice]) -> Revision {
  highest = notices.map(each => each.revision).max() else return 0
  Revision.of(highest + 1) else fail Refusal { reason: "its revision numbers have run out" }
}

fn organizer_of(plan: Plan) -> Person {
  plan.organizer else fail Refusal { reason: "its invitation names no ORGANIZER" }
}

// Starts a series, or starts a canceled one again. `notices` is all that's known of it.
pub fn invite(notices: [Notice], id: Str, plan: Plan, now: Moment) -> Letter {
  if Series.of(notices) is some(series) and not series.is_canceled() {
    fail Refusal { reason: "there's already a series with this name" }
  }

  Letter {
    purpose: :invitation,
    series: id,
    revision: next_revision(notices),
    sent: now,
    organizer: organizer_of(plan),
    plan,
    date: none,
    event: plan.usual_event(plan.first),
    to: plan.duty.people,
  }
}
