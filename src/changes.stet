// Turns what the coordinator wants into the messages that bring it about.
import time { Date }
import ./letter { Letter, Purpose }
import ./notice { Notice, Person, Plan, Revision }
import ./series { Series }

// Why something can't be done, to follow the name of the series.
pub data Refusal { reason: Text }

// Even a reply's number is passed, or a stray answer could confirm someone for the new revision.
fn next_revision(notices: [Notice]) -> Revision {
  highest = notices.map(each => each.revision).max() else return 0
  Revision.of(highest + 1) else fail Refusal { reason: "its revision numbers have run out" }
}

fn organizer_of(plan: Plan) -> Person {
  plan.organizer else fail Refusal { reason: "its invitation names no ORGANIZER" }
}

// Starts a series, or starts a canceled one again. `notices` is all that's known of it.
pub fn invite(notices: [Notice], id: Str, plan: Plan, now: Moment) -> Letter {
  if Series.of(notices) is some(series) and not series.is_canceled() {
    fail Refusal { reason: "there's already a series with this name" }
  }

  Letter {
    purpose: :invitation,
    series: id,
    revision: next_revision(notices),
    sent: now,
    organizer: organizer_of(plan),
    plan,
    date: none,
    event: plan.usual_event(plan.first),
    to: plan.duty.people,
  }
}

fn live_series(notices: [Notice]) -> Series {
  series = Series.of(notices)
    else fail Refusal { reason: "the folder has no invitation to this series" }
  if series.is_canceled() { fail Refusal { reason: "it has been canceled" } }
  series
}

// Starts a letter that states the series, or one date of it, as it now stands.
fn draft(purpose: Purpose, series: Series, date: Date?, revision: Revision, now: Moment) -> Letter {
  plan = series.current_plan()
  event = match date {
    some(one) => plan.event_on(one) else fail no_service(plan, one)
    none => plan.usual_event(plan.first)
  }

  to = if date is none { plan.everyone() } else { event.duty.people }
  Letter {
    purpose,
    series: series.id,
    revision,
    sent: now,
    organizer: organizer_of(plan),
    plan,
    date,
    event,
    to,
  }
}

fn no_service(plan: Plan, date: Date) -> Refusal {
  if plan.repeats_on(date) { return Refusal { reason: "{date} has been canceled" } }
  Refusal { reason: "{date} isn't one of its dates. A moved service is known by its original date" }
}

pub fn cancel(notices: [Notice], date: Date?, now: Moment) -> Letter {
  var letter = draft(:cancellation, live_series(notices), date, next_revision(notices), now)
  letter.event.duty.people = letter.to
  letter
}

// Takes people off one date, or off every date.
pub fn drop(notices: [Notice], date: Date?, people: [Person], now: Moment) -> Letter {
  var letter = draft(:removal, live_series(notices), date, next_revision(notices), now)
  letter.to = notice.each_once(people.map(person => find_among(letter.to, person, date)))
  letter.event.duty.people = letter.to
  letter
}

fn find_among(people: [Person], wanted: Person, date: Date?) -> Person {
  people.first_where(person => person.address == wanted.address)
    else fail Refusal { reason: "{wanted.address} isn't on {scope_name(date)}" }
}

fn scope_name(date: Date?) -> Text {
  if date is some(one) { "{one}" } else { "the series" }
}
