// Turns a change of plan, or an answer, into the messages that say so.
part proofs/effects

import time { Date, TimeOfDay }
import zone { LocalTime }
import ./answers
import ./history { History, Service, Slot, is_new_to }
import ./letter { Letter, Occurrence, Purpose, Subject }
import ./notice {
  Duty, Event, Need, Notice, Person, Plan, Response, Revision, has_gained, includes,
}
import ./series {
  Saving, Series, agrees_with, all_give, answers_change_only_theirs, are_merged,
  canceled_on_every_date, concerns, current_plan_is_current, date_is_untouched, has_plan,
  invited_again_keeps_status, is_just_for, new_plan_is_current, newcomer_is_not_confirmed,
  start_can_be_restated, plan_is_kept, plan_is_newest, planned, service_from, takes_nobody_from,
  weekly_slot, written_plan_is_current, written_removal_takes_off, written_service_is_current,
}
import ./times { TimeZone }

// Why something can't be done.
pub data Refusal { reason: Text }

// The refusals in this module don't say which series they're about until it's named.
pub fn Refusal.naming(self, series: Str) -> Refusal { Refusal { reason: "{series}: {@reason}" } }

// Even a reply's number is passed, or a stray answer could confirm someone for the new revision.
pub fn next_revision(notices: [Notice]) -> Revision {
  highest = notices.map(each => each.revision).max() else return 0
  revision_after(highest)
}

pub fn revision_after(revision: Revision) -> Revision {
  Revision.of(revision + 1) else fail Refusal { reason: "its revision numbers have run out" }
}

pub spec fn outranks(letter: Letter, notices: [Notice]) -> Bool {
  every each in notices { each.revision < letter.revision }
}

// The letter names its dates by the same clocks as the series does.
spec fn is_in_zone_of(letter: Letter, notices: [Notice]) -> Bool {
  notices.size <= Size.max_items()
    and Series.of(notices) is some(series)
    and identical(letter.zone(), series.plan.zone)
}

fn organizer_of(plan: Plan) -> Person {
  plan.organizer else fail Refusal { reason: "its invitation names no ORGANIZER" }
}

// Starts a series, or starts a canceled one again. `notices` is all that's known of it.
pub fn invite(notices: [Notice], id: Str, plan: Plan, now: Moment) -> Letter {
  claim if succeeds { outranks(result, notices) }

  if Series.of(notices) is some(series) and not series.is_canceled() {
    fail Refusal { reason: "there's already a series with this name" }
  }

  Letter {
    purpose: :invitation,
    series: id,
    revision: next_revision(notices),
    sent: now,
    organizer: organizer_of(plan),
    subject: :whole(plan),
    event: plan.usual_event(plan.first),
    to: plan.duty.people,
  }
}

fn live_series(notices: [Notice]) -> Series {
  series = Series.of(notices)
    else fail Refusal { reason: "the folder has no invitation to this series" }
  if series.is_canceled() { fail Refusal { reason: "it has been canceled" } }
  series
}

// Starts a letter that states the series, or one date of it, as it now stands.
fn draft(purpose: Purpose, series: Series, date: Date?, revision: Revision, now: Moment) -> Letter {
  draft_from(series.current_plan(), purpose, series.id, date, revision, now)
}

fn draft_from(
  take plan: Plan,
  purpose: Purpose,
  id: Str,
  date: Date?,
  revision: Revision,
  now: Moment,
) -> Letter {
  event = match date {
    some(one) => plan.event_on(one) else fail no_service(plan, one)
    none => plan.usual_event(plan.first)
  }

  to = if date is none { plan.everyone() } else { event.duty.people }
  organizer = organizer_of(plan)
  subject: Subject = match date {
    some(one) => :single(Occurrence.of(plan, one, plan.earliest_start()))
    none => :whole(plan)
  }

  Letter { purpose, series: id, revision, sent: now, organizer, subject, event, to }
}

fn no_service(plan: Plan, date: Date) -> Refusal {
  if plan.repeats_on(date) { return Refusal { reason: "{date} has been canceled" } }
  Refusal { reason: "{date} isn't one of its dates. A moved service is known by its original date" }
}

pub fn cancel(notices: [Notice], date: Date?, now: Moment) -> Letter {
  claim if succeeds { result.date() == date and outranks(result, notices) }
  claim if succeeds { is_in_zone_of(result, notices) }

  var letter = draft(:cancellation, live_series(notices), date, next_revision(notices), now)
  letter.event.duty.people = letter.to
  letter
}

// Takes people off one date, or off every date.
pub fn drop(notices: [Notice], date: Date?, people: [Person], now: Moment) -> Letter {
  claim if succeeds { result.date() == date and outranks(result, notices) }
  claim if succeeds { is_in_zone_of(result, notices) }
  claim if succeeds {
    result.purpose is :removal and every address: Text {
      includes(result.event.duty.people, address) == includes(people, address)
    }
  }

  var letter = draft(:removal, live_series(notices), date, next_revision(notices), now)
  letter.to = notice.each_once(people.map(person => find_among(letter.to, person, date)))
  letter.event.duty.people = letter.to
  letter
}

fn find_among(people: [Person], wanted: Person, date: Date?) -> Person {
  claim if succeeds { result.address == wanted.address }

  people.first_where(person => person.address == wanted.address)
    else fail Refusal { reason: "{wanted.address} isn't on {scope_name(date)}" }
}

fn scope_name(date: Date?) -> Text {
  if date is some(one) { "{one}" } else { "the series" }
}

// Puts people on one date, or on every date. Only they need to be told.
pub fn add(notices: [Notice], date: Date?, people: [Person], now: Moment) -> Letter {
  claim if succeeds { result.date() == date and outranks(result, notices) }
  claim if succeeds { is_in_zone_of(result, notices) }

  var letter = draft(:invitation, live_series(notices), date, next_revision(notices), now)
  if people.first_where(person => letter.event.duty.has(person.address)) is some(person) {
    fail Refusal { reason: "{person.address} is already on {scope_name(date)}" }
  }

  letter.to = notice.each_once(people)
  letter.event.duty.add(people)
  if edit letter.subject is :whole(plan) { add_to_every_date(edit plan, people) }
  letter
}

// Writes what `add` would for one date. It doesn't work out the series' other dates, since `cover`
// may write to hundreds of them.
pub fn add_stand_ins(
  series: Series,
  date: Date,
  people: [Person],
  revision: Revision,
  now: Moment,
) -> Letter {
  claim if succeeds {
    result.series == series.id and result.date() == date and result.revision == revision
  }

  claim if succeeds {
    every person in result.to { includes(people, person.address) }
  }

  service = series.history(date).current() else fail no_service(series.plan, date)
  var event = series.event_of(service)
  event.duty.add(people)
  Letter {
    purpose: :invitation,
    series: series.id,
    revision,
    sent: now,
    organizer: organizer_of(series.plan),
    subject: :single(Occurrence.of(series.plan, date, series.plan.first_start())),
    event,
    to: notice.each_once(people),
  }
}

fn add_to_every_date(edit plan: Plan, people: [Person]) {
  claim identical(plan, Plan { ..old plan, duty: plan.duty, exceptions: plan.exceptions })
  claim has_gained(old plan.duty, plan.duty, people)
  claim every date: Date {
    is_joined(planned(old plan, date, plan.zone), planned(plan, date, plan.zone), people)
  }

  plan.duty.add(people)
  spec before = plan
  dates = plan.exceptions.keys()
  for at, date in dates {
    invariant every each: Date {
      if dates[..at].has(each) and before.exceptions.get(each) is some(some(was)) {
        plan.exceptions.get(each) is some(some(now))
          and now == Event { ..was, duty: now.duty }
          and has_gained(was.duty, now.duty, people)
      } else {
        plan.exceptions.get(each) == before.exceptions.get(each)
      }
    }

    if edit plan.exceptions[date] is some(event) { event.duty.add(people) }
  }
}

// Sets how many people one date needs, or each date that has no number of its own. No volunteer's
// duty changes, so nobody needs to be told.
pub fn need(notices: [Notice], date: Date?, people: Need, now: Moment) -> Letter {
  claim if succeeds { result.date() == date and outranks(result, notices) }
  claim if succeeds { is_in_zone_of(result, notices) }

  series = live_series(notices)
  var letter = draft(:invitation, series, date, next_revision(notices), now)
  if series.plan.need_for(letter.event.duty) == people {
    fail Refusal { reason: "{scope_name(date)} already needs {people}" }
  }

  if edit letter.subject is :whole(plan) {
    plan.need = people
  } else {
    letter.event.duty.own_need = people
  }

  letter.to = []
  letter
}

// Brings a canceled date back, at the series' time and with its people and its number.
pub fn restore(notices: [Notice], date: Date, now: Moment) -> Letter {
  claim if succeeds { result.date() == date and outranks(result, notices) }
  claim if succeeds { is_in_zone_of(result, notices) }

  series = live_series(notices)
  revision = next_revision(notices)
  plan = series.current_plan()
  organizer = organizer_of(plan)
  if plan.event_on(date) is not none { fail Refusal { reason: "{date} isn't canceled" } }
  if not plan.repeats_on(date) { fail no_service(plan, date) }
  Letter {
    purpose: :invitation,
    series: series.id,
    revision,
    sent: now,
    organizer,
    subject: :single(Occurrence.of(plan, date, plan.earliest_start())),
    event: plan.usual_event(date),
    to: plan.duty.people,
  }
}

// Whatever is none stays as it is.
pub data Timing { day: Date? = none, starts_at: TimeOfDay? = none, length: Duration? = none }

pub fn move_date(notices: [Notice], date: Date, timing: Timing, now: Moment) -> Letter {
  claim if succeeds { result.date() == date and outranks(result, notices) }
  claim if succeeds { is_in_zone_of(result, notices) }

  series = live_series(notices)
  var letter = draft(:invitation, series, date, next_revision(notices), now)
  before = series.slot_of(letter.event)
  if timing.day is not none or timing.starts_at is not none {
    wall = series.plan.zone.wall_at(before.start)
    letter.event.start = series.plan.zone.time(LocalTime {
      date: timing.day else wall.date,
      time: timing.starts_at else wall.time,
    })
  }

  letter.event.length = timing.length else before.length
  if series.slot_of(letter.event) == before {
    fail Refusal { reason: "{date} is already at that time" }
  }

  letter
}

// Changes the weekly time. The stand-ins' letters come first, so a run that's cut short can be run
// again.
pub fn move_series(
  notices: [Notice],
  starts_at: TimeOfDay?,
  length: Duration?,
  now: Moment,
) -> List<Letter> {
  claim if succeeds {
    every letter in result { outranks(letter, notices) }
  }

  claim if succeeds {
    Series.of(notices) is some(series)
      and series.is_canceled() returns _
      and not series.is_canceled()
      and result.first_where(letter => letter.date() is none) is some(whole)
      and whole.subject is :whole(plan)
      and series.current_plan() returns _
      and is_moved(series.current_plan(), plan, starts_at, length)
      and every letter in result {
        goes_with(letter, whole.revision, plan) or follows(letter, whole.revision, plan)
      }
  }

  series = live_series(notices)
  before = series.current_plan()
  plan = moved_plan(before, starts_at, length)
  var whole = draft_from(plan, :invitation, series.id, none, next_revision(notices), now)
  if plan.starts_at == before.starts_at and plan.length == before.length {
    fail Refusal { reason: "it's already at that time" }
  }

  whole.to = plan.duty.people
  updates = updates_for_stand_ins(whole, before, plan)
  removals = removals_after(whole, plan)
  updates + [whole] + removals
}

// A date that has been given its own time keeps it.
fn moved_plan(before: Plan, starts_at: TimeOfDay?, length: Duration?) -> Plan {
  claim is_moved(before, result, starts_at, length)

  var plan = Plan {
    ..before,
    starts_at: starts_at else before.starts_at,
    length: length else before.length,
  }

  spec started = plan
  dates = before.exceptions.keys()
  for at, date in dates {
    invariant identical(plan, Plan { ..started, exceptions: plan.exceptions })
    invariant every each: Date {
      if dates[..at].has(each) {
        planned(plan, each, before.zone)
          == moved_service(planned(before, each, before.zone), before, started, each)
      } else {
        plan.exceptions.get(each) == before.exceptions.get(each)
      }
    }

    event = before.exceptions[date] else continue
    if is_at_weekly_time(event, before, date) {
      plan.exceptions[date] = some(Event { ..plan.usual_event(date), duty: event.duty })
    }
  }

  plan
}

fn is_at_weekly_time(event: Event, plan: Plan, date: Date) -> Bool {
  plan.zone.moment_of(event.start) == plan.zone.moment_of(plan.usual_start(date))
    and event.length == plan.length
}

// Someone who stands in on a date that moves is sent only that date, or their calendar would show
// them the whole series. `whole` is the invitation that changes the plan from `before`.
fn updates_for_stand_ins(whole: Letter, before: Plan, plan: Plan) -> List<Letter> {
  claim every letter in result {
    letter.date() is not none and goes_with(letter, whole.revision, plan)
  }

  zone_from = plan.earliest_start()
  var letters = List<Letter>()
  for date, exception in plan.exceptions {
    event = exception else continue
    stand_ins = event.duty.people.filter(person => not plan.duty.has(person.address))
    if stand_ins.is_empty() { continue }
    has_moved = before.event_on(date) is some(was) and is_at_weekly_time(was, before, date)
    if not has_moved { continue }
    subject = Subject.single(Occurrence.of(plan, date, zone_from))
    letters.push(Letter { ..whole, purpose: :invitation, subject, event, to: stand_ins })
  }

  letters
}

// A regular's calendar shows every date in an invitation to the series, even one that they're off.
fn removals_after(whole: Letter, plan: Plan) -> List<Letter> {
  claim if succeeds {
    every letter in result { follows(letter, whole.revision, plan) }
  }

  zone_from = plan.first_start()
  var letters = List<Letter>()
  for date in plan.exceptions.keys().sorted() {
    var event = plan.event_on(date) else continue
    absent = plan.duty.people.filter(person => not event.duty.has(person.address))
    if absent.is_empty() { continue }
    event.duty.people = absent
    revision = revision_after(whole.revision)
    subject = Subject.single(Occurrence.of(plan, date, zone_from))
    letters.push(Letter { ..whole, purpose: :removal, revision, subject, event, to: absent })
  }

  letters
}

// Writes someone's answer to the newest invitation, for one date or for the series.
pub fn reply(
  notices: [Notice],
  date: Date?,
  who: Person,
  response: Response,
  now: Moment,
) -> Letter {
  claim if succeeds { result.date() == date and is_in_zone_of(result, notices) }

  series = live_series(notices)
  revision = if date is some(one) and series.history(one).newest() is some(version) {
    version.revision
  } else {
    series.plan_revision
  }

  var letter = draft(:reply, series, date, revision, after_answers_from(who, notices, now))
  letter.event.duty.people = [find_among(letter.event.duty.people, who, date)]
  letter.response = response
  letter.to = [letter.organizer]
  letter
}

// Stamps count whole seconds and clocks differ, but a new answer has to come after the earlier
// ones.
fn after_answers_from(who: Person, notices: [Notice], now: Moment) -> Moment {
  var stamp = now
  for each in notices {
    if each.body is :reply(earlier) and earlier.address == who.address {
      stamp = max(stamp, each.sent + 1s)
    }
  }

  if stamp.ms() > time.max_millis {
    fail Refusal { reason: "{who.address} has an answer that's dated the last second of 9999" }
  }

  stamp
}
