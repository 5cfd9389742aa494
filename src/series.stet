// The notices of one series, sorted by the date that each concerns.
part proofs/filing, proofs/restating, proofs/saving

import time { Date, TimeOfDay }
import zone { LocalTime }
import ./answers
import ./history {
  Answer, History, Removal, Service, Slot, Terms, Version, WeeklyTime, highest_versions_decide,
  is_new_to, newer_versions_decide, plan_wins_its_ties, removals_take_off,
  same_history_same_service, without,
}
import ./notice { Duty, Event, Notice, Person, Plan, Reply, Revision, includes, is_weekly_date }
import ./times { Time, TimeZone }

pub type Series {
  pub readonly id: Text,
  // The newest invitation to the whole series. Dates are reckoned in its zone.
  pub readonly plan: Plan,
  pub readonly plan_revision: Revision,
  for_every_date: List<Notice>,  // the first is that invitation
  for_one_date: Map<Date, List<Notice>> = Map(),
}

// Plans that tie in revision and time are told apart by what they say. If that ties too, the
// Mailbox's standard order decides.
fn tie_breaker(plan: Plan) -> (Moment, Duration, notice.DutyKey, Int, Text) {
  last = if plan.last is some(date) { date.text() } else { "never" }
  (plan.first_start(), plan.length, plan.duty.key(), plan.weeks_apart, last)
}

fn plan_in(invitation: Notice) -> read Plan {
  :plan(plan, _) = invitation.body else panic("only invitations to the series were kept")
  plan
}

fn find_newest(invitations: [Notice]) -> Int? {
  claim (result is none) == invitations.is_empty()
  claim if result is some(at) {
    0 <= at < invitations.size and every other in invitations {
      (other.revision, other.sent) <= (invitations[at].revision, invitations[at].sent)
    }
  }

  ranks = invitations.map(each => (each.revision, each.sent, tie_breaker(plan_in(each))))
  ranks.find(try ranks.max())
}

// Takes the notices of one series. Returns none if its invitation isn't among them.
pub fn Series.of(take notices: List<Notice>) -> Series? {
  claim (result is none) == every each in old notices { each.body is not :plan(_, _) }
  claim if result is some(series) { series.holds(old notices) }

  var invitations = notices.filter(each => each.body is :plan(_, _))
  invitations.swap(0, try find_newest(invitations))
  var series = Series {
    id: invitations[0].series,
    plan: plan_in(invitations[0]),
    plan_revision: invitations[0].revision,
    for_every_date: invitations,
  }

  spec started = series
  prove is_permutation(started.for_every_date, invitations_in(notices))
  for at, each in take notices {
    invariant identical(series.plan, started.plan)
    invariant series.id == started.id and series.plan_revision == started.plan_revision
    invariant series.has_filed(started.for_every_date, (old notices)[..at])

    spec before = series
    if each.body is not :plan(_, _) { series.add(each) }

    // This makes the proof much quicker.
    proof filing_adds_one(before, series, started.for_every_date, old notices, at)
  }

  // So does this.
  proof all_are_filed(series, started.for_every_date, old notices)
  series
}

// Returns the date that a notice is about, or none if it's about them all. A date that has been
// moved is still known by the day that the weekly rule gave it.
fn Series.date_of(self, added: Notice) -> Date? { @plan.zone.date_of(try added.recurrence) }

fn Series.add(edit self, take added: Notice) {
  // A message about one date, such as its cancellation, changes nothing about any other.
  claim identical(@plan, old @plan)
  claim if (old self).date_of(old added) is some(date) {
    every other: Date {
      other == date or identical(@history(other), (old self).history(other))
    }
  }

  claim @has_added(old self, old added)

  match @date_of(added) {
    some(date) => @for_one_date.get_or_insert(date, []).push(added)
    none => @for_every_date.push(added)
  }
}

pub fn Series.history(self, date: Date) -> History {
  history_of(date, @plan.zone, @for_every_date, @for_one_date.get(date) else [])
}

fn history_of(date: Date, zone: TimeZone, for_every_date: [Notice], for_date: [Notice]) -> History {
  claim is_record_of(result, for_every_date + for_date, date, zone)

  var history = History {}
  for at, each in for_every_date {
    invariant is_record_of(history, for_every_date[..at], date, zone)

    record(edit history, each, date, zone)
  }

  for at, each in for_date {
    invariant is_record_of(history, for_every_date + for_date[..at], date, zone)

    record(edit history, each, date, zone)
  }

  history
}

pub fn Series.is_canceled(self) -> Bool { @history(@plan.first).is_series_canceled() }

fn record(edit history: History, told: Notice, date: Date, zone: TimeZone) {
  claim history.versions == old history.versions + versions_in(told, date, zone)
  claim history.removals == old history.removals + removals_in(told)
  claim history.answers == old history.answers + answers_in(told, zone)

  blank = Version {
    revision: told.revision,
    sent: told.sent,
    source: :date_cancellation,
    service: none,
    bystanders: told.bystanders(),
  }

  match told.body {
    :plan(plan, extras) => {
      service = plan.event_on(date).map(event => service_of(event, zone))
      usual = plan.usual_event(date)
      is_in_rule = plan.repeats_on(date)
      has_own_time = not is_in_rule or service?.slot != slot_of(usual, zone)
      terms = Terms {
        time: weekly_time(plan, date, zone),
        regulars: take usual.duty.people,
        first_start: zone.moment_of(plan.usual_start(plan.first)),
        is_in_rule,
        has_own_time,
        has_exdate: extras.exdates.has(date),
        carried: extras.carried.get(date),
      }

      history.versions.push(Version { ..blank, source: :series_invitation(terms), service })
    }
    :event(event, _) => history.versions.push(Version {
      ..blank,
      source: :date_invitation,
      service: service_of(event, zone),
    })
    :cancellation if told.recurrence is none => {
      history.versions.push(Version { ..blank, source: :series_cancellation })
    }
    :cancellation => history.versions.push(blank)
    :removal(addresses) => for address in addresses {
      history.removals.push(Removal {
        revision: told.revision,
        address,
        is_for_date: told.recurrence is not none,
      })
    }
    :reply(reply) => history.answers.push(answer_of(told, reply, zone))
  }
}

fn answer_of(told: Notice, reply: Reply, zone: TimeZone) -> Answer {
  Answer {
    address: reply.address,
    response: reply.response,
    revision: told.revision,
    sent: told.sent,
    is_for_date: told.recurrence is not none,
    quoted_start: reply.quoted_start.map(start => zone.moment_of(start)),
    quoted_length: reply.quoted_length,
  }
}

// Says whether a notice is an answer to an invitation in which its sender takes no part.
pub fn Series.is_from_bystander(self, told: Notice) -> Bool {
  :reply(reply) = told.body else return false
  @history(@date_of(told) else @plan.first).is_from_bystander(answer_of(told, reply, @plan.zone))
}

const noon = TimeOfDay { hour: 12, minute: 0, second: 0, ms: 0 }

// The start is counted from noon, or 01:30 and 02:30 would be alike on the day that one is skipped.
fn weekly_time(plan: Plan, date: Date, zone: TimeZone) -> WeeklyTime {
  at_noon = zone.moment_of(plan.zone.time(LocalTime { date, time: noon }))
  start = at_noon + (date.at(plan.starts_at) - date.at(noon))
  WeeklyTime { weekday: plan.first.weekday(), start, length: plan.length }
}

fn slot_of(event: Event, zone: TimeZone) -> Slot {
  Slot { start: zone.moment_of(event.start), length: event.length }
}

fn service_of(event: Event, zone: TimeZone) -> Service {
  Service { slot: slot_of(event, zone), duty: event.duty }
}

pub fn Series.slot_of(self, event: Event) -> Slot { slot_of(event, @plan.zone) }

pub fn Series.event_of(self, service: Service) -> Event {
  start = @plan.zone.time_at(service.slot.start)
  Event { start, length: service.slot.length, duty: service.duty }
}

// Returns the plan with every change since it was sent, as one invitation would state it today.
pub fn Series.current_plan(self) -> Plan {
  claim identical(result, Plan { ..@plan, duty: result.duty, exceptions: result.exceptions })
  claim result.duty == Duty { ..@plan.duty, people: @regulars() }
  claim every date: Date {
    if @is_named(date) { @is_stated_by(result, date) } else { not result.exceptions.has(date) }
  }

  var plan = Plan { ..@plan, exceptions: Map() }
  plan.duty.people.retain(person => not @has_dropped(person.address))
  dates = @named_dates()
  spec weekly = plan
  for at, date in dates {
    invariant identical(plan, Plan { ..weekly, exceptions: plan.exceptions })
    invariant every each in dates[..at] { @is_stated_by(plan, each) }
    invariant every each, _ in plan.exceptions { dates[..at].has(each) }

    current = @history(date).current()
    usual: Service? = if plan.repeats_on(date) {
      service_of(plan.usual_event(date), plan.zone)
    } else {
      none
    }

    if current != usual {
      plan.exceptions[date] = current.map(service => @event_of(service))
    }
  }

  plan
}

// Says whether someone has been taken off the whole series since its newest invitation.
fn Series.has_dropped(self, address: Str) -> Bool {
  @for_every_date.any(each => {
    each.revision >= @plan_revision and each.body is :removal(addresses) and addresses.has(address)
  })
}

// Returns the RECURRENCE-ID of the lowest-numbered invitation to this date that names this person.
pub fn Series.first_id_for(self, date: Date, address: Str) -> Time? {
  theirs = (try @for_one_date.get(date)).filter(
    each => each.body is :event(event, _) and event.duty.has(address)
  )
  lowest = try theirs.map(each => (each.revision, each.sent)).min()

  // Each copy of an invitation names everyone, but a newcomer was sent the one at the weekly time.
  copies = theirs.filter(each => (each.revision, each.sent) == lowest)
  (try copies.max_by(each => @last_weekly_revision(each, date))).recurrence
}

// Returns the last revision, up to its own, in which an invitation's RECURRENCE-ID was the weekly
// time, or -1 if it never was.
fn Series.last_weekly_revision(self, invitation: Notice, date: Date) -> Int {
  id = invitation.recurrence.map(start => @plan.zone.as_written(start))
  var last = -1
  for each in @for_every_date {
    if each.revision <= invitation.revision
        and each.body is :plan(plan, _)
        and @plan.zone.as_written(plan.usual_start(date)) == id {
      last = max(last, each.revision)
    }
  }

  last
}

// Returns, in order, the dates that the plan or another message singles out.
pub fn Series.named_dates(self) -> List<Date> {
  claim result.strictly_sorted((x, y) => x < y)
  claim every date: Date { result.has(date) == @is_named(date) }

  var dates = (@for_one_date.keys() + @plan.exceptions.keys()).sorted()
  dates.dedup()
  dates
}

pub spec fn Series.is_named(self, date: Date) -> Bool {
  @for_one_date.has(date) or @plan.exceptions.has(date)
}
