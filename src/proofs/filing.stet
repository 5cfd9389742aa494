// Which date a message is about, and what it says of that date.
part of series

// A message is about the day that its RECURRENCE-ID names, or else about every date.
pub spec fn concerns(told: Notice, date: Date, zone: TimeZone) -> Bool {
  told.recurrence is none or is_just_for(told, date, zone)
}

pub spec fn is_just_for(told: Notice, date: Date, zone: TimeZone) -> Bool {
  told.recurrence is some(start) and zone.date_of(start) == date
}

pub spec fn service_from(event: Event, zone: TimeZone) -> Service {
  Service {
    slot: Slot { start: zone.moment_of(event.start), length: event.length },
    duty: event.duty,
  }
}

pub spec fn weekly_slot(plan: Plan, date: Date, zone: TimeZone) -> Slot {
  start = plan.zone.time(LocalTime { date, time: plan.starts_at })
  Slot { start: zone.moment_of(start), length: plan.length }
}

// The service that an invitation to the series has on this date.
pub spec fn planned(plan: Plan, date: Date, zone: TimeZone) -> Service? {
  if plan.exceptions.get(date) is some(exception) { return service_from(try exception, zone) }

  if not is_weekly_date(plan, date) { return none }
  Service { slot: weekly_slot(plan, date, zone), duty: plan.duty }
}

// Two invitations in one zone have the same weekly time just when their weekday, start and length
// are the same. That's so on every date, even one on which the clocks change.
pub proof fn weekly_time_is_as_told(a: Plan, b: Plan, date: Date, zone: TimeZone) {
  require identical(a.zone, b.zone)

  claim (weekly_time(a, date, zone) == weekly_time(b, date, zone))
    == (time.days_between(a.first, b.first) % 7 == 0
      and a.starts_at == b.starts_at
      and a.length == b.length)

  prove (weekly_time(a, date, zone).start == weekly_time(b, date, zone).start)
    == (date.at(a.starts_at) == date.at(b.starts_at))
}

// What a message says of a date that it concerns, if it's an invitation or a cancellation.
pub spec fn version_in(told: Notice, date: Date, zone: TimeZone) -> Version? {
  match told.body {
    :plan(plan, extras) => Version {
      revision: told.revision,
      sent: told.sent,
      source: :series_invitation(Terms {
        time: weekly_time(plan, date, zone),
        regulars: plan.duty.people,
        first_start: weekly_slot(plan, plan.first, zone).start,
        is_in_rule: is_weekly_date(plan, date),
        has_own_time: not is_weekly_date(plan, date)
          or planned(plan, date, zone)?.slot != weekly_slot(plan, date, zone),
        has_exdate: extras.exdates.has(date),
        carried: extras.carried.get(date),
      }),
      service: planned(plan, date, zone),
      bystanders: extras.bystanders,
    }
    :event(event, bystanders) => Version {
      revision: told.revision,
      sent: told.sent,
      source: :date_invitation,
      service: service_from(event, zone),
      bystanders,
    }
    :cancellation => Version {
      revision: told.revision,
      sent: told.sent,
      source: if told.recurrence is none { :series_cancellation } else { :date_cancellation },
      service: none,
    }
    :removal(_) | :reply(_) => none
  }
}

spec fn versions_in(told: Notice, date: Date, zone: TimeZone) -> [Version] {
  if version_in(told, date, zone) is some(version) { [version] } else { [] }
}

pub spec fn removals_in(told: Notice) -> [Removal] {
  :removal(addresses) = told.body else return []
  addresses.map(address => Removal {
    revision: told.revision,
    address,
    is_for_date: told.recurrence is not none,
  })
}

pub spec fn answers_in(told: Notice, zone: TimeZone) -> [Answer] {
  :reply(reply) = told.body else return []
  [
    Answer {
      address: reply.address,
      response: reply.response,
      revision: told.revision,
      sent: told.sent,
      is_for_date: told.recurrence is not none,
      quoted_start: if reply.quoted_start is some(start) { zone.moment_of(start) } else { none },
      quoted_length: reply.quoted_length,
    },
  ]
}

spec fn is_record_of(history: History, notices: [Notice], date: Date, zone: TimeZone) -> Bool {
  history.versions == notices.flat_map(told => versions_in(told, date, zone))
    and history.removals == notices.flat_map(told => removals_in(told))
    and history.answers == notices.flat_map(told => answers_in(told, zone))
}

spec fn Series.has_filed(self, invitations: [Notice], notices: [Notice]) -> Bool {
  opaque
  identical(
    @for_every_date,
    invitations + notices.filter(told => told.recurrence is none and told.body is not :plan(_, _)),
  )
    and (every date: Date {
      identical(
        @for_one_date.get(date) else [],
        notices.filter(told => is_just_for(told, date, @plan.zone)),
      )
    })
    and every _, filed in @for_one_date { not filed.is_empty() }
}

spec fn Series.has_added(self, before: Series, told: Notice) -> Bool {
  identical(
    @for_every_date,
    before.for_every_date + if told.recurrence is none { [told] } else { [] },
  )
    and (every date: Date {
      identical(
        @for_one_date.get(date) else [],
        (before.for_one_date.get(date) else [])
          + if is_just_for(told, date, @plan.zone) { [told] } else { [] },
      )
    })
    and every date, filed in @for_one_date {
      not filed.is_empty() or before.for_one_date.get(date)?.size == 0
    }
}

proof fn filing_adds_one(
  before: Series,
  after: Series,
  invitations: [Notice],
  notices: [Notice],
  at: Int,
) {
  require 0 <= at < notices.size,
    before.has_filed(invitations, notices[..at]),
    identical(after.plan, before.plan)
  require if notices[at].body is :plan(_, _) {
    identical(after, before)
  } else {
    after.has_added(before, notices[at])
  }

  claim after.has_filed(invitations, notices[..at + 1])
}

proof fn all_are_filed(series: Series, invitations: [Notice], notices: [Notice]) {
  require series.has_filed(invitations, notices),
    is_permutation(invitations, invitations_in(notices))

  claim invitations.size == 0 or identical(series.for_every_date[0], invitations[0])
  claim every told in series.for_every_date { told.recurrence is none and is_among(told, notices) }
  claim every told in notices {
    told.recurrence is not none or is_among(told, series.for_every_date)
  }
}

pub spec fn invitations_in(notices: [Notice]) -> [Notice] {
  notices.filter(told => told.body is :plan(_, _))
}

pub spec fn is_among(told: Notice, notices: [Notice]) -> Bool {
  any each in notices { identical(each, told) }
}

// The series has these notices and no others, each under the date that it concerns, and its plan is
// from the newest invitation.
pub spec fn Series.holds(self, notices: [Notice]) -> Bool {
  opaque
  invitations = invitations_in(notices)
  if invitations.size > Size.max_items() { return false }
  at = find_newest(invitations) else return false
  newest = @for_every_date.first() else return false
  0 <= at < invitations.size
    and identical(newest, invitations[at])
    and newest.body is :plan(plan, _)
    and identical(plan, @plan)
    and newest.revision == @plan_revision
    and newest.series == @id
    and (every told in @for_every_date { told.recurrence is none and is_among(told, notices) })
    and (every told in notices {
      told.recurrence is not none or is_among(told, @for_every_date)
    })
    and (every date: Date {
      identical(
        @for_one_date.get(date) else [],
        notices.filter(told => is_just_for(told, date, @plan.zone)),
      )
    })
    and every _, filed in @for_one_date { not filed.is_empty() }
}

// What the series' newest invitation says of a date.
pub spec fn Series.plan_version(self, date: Date) -> Version? {
  version_in(try @for_every_date.first(), date, @plan.zone)
}

// A date's history has all that the messages about it say, and nothing else.
pub spec fn is_history_of(history: History, notices: [Notice], date: Date, zone: TimeZone) -> Bool {
  (every version in history.versions {
    any told in notices {
      concerns(told, date, zone) and version_in(told, date, zone) == version
    }
  })
    and (every removal in history.removals {
      any told in notices {
        concerns(told, date, zone) and removals_in(told).has(removal)
      }
    })
    and (every answer in history.answers {
      any told in notices {
        concerns(told, date, zone) and answers_in(told, zone).has(answer)
      }
    })
    and has_all_of(history, notices, date, zone)
}

pub spec fn has_all_of(history: History, notices: [Notice], date: Date, zone: TimeZone) -> Bool {
  every told in notices {
    if concerns(told, date, zone) {
      (if version_in(told, date, zone) is some(version) { history.versions.has(version) })
        and (every removal in removals_in(told) { history.removals.has(removal) })
        and every answer in answers_in(told, zone) { history.answers.has(answer) }
    }
  }
}

pub proof fn history_is_as_told(series: Series, notices: [Notice], date: Date) {
  require series.holds(notices)

  claim is_history_of(series.history(date), notices, date, series.plan.zone)
  claim series.history(date).starts_with_plan()
  claim series.history(date).versions.first() == series.plan_version(date)

  spec filed = series.for_every_date + (series.for_one_date.get(date) else [])
  prove every told in filed {
    concerns(told, date, series.plan.zone) and is_among(told, notices)
  }

  prove every told in notices {
    if concerns(told, date, series.plan.zone) { is_among(told, filed) }
  }

  record_is_history(series.history(date), filed, notices, date, series.plan.zone)
  flat_map_join(filed[..1], filed[1..], told => versions_in(told, date, series.plan.zone))
  prove series.history(date).versions.first() == series.plan_version(date)
  prove every told in notices {
    if told.body is :plan(_, _) {
      (told.revision, told.sent)
        <= (series.for_every_date[0].revision, series.for_every_date[0].sent)
    }
  }
}

proof fn record_is_history(
  history: History,
  filed: [Notice],
  notices: [Notice],
  date: Date,
  zone: TimeZone,
) {
  require is_record_of(history, filed, date, zone)
  require every told in filed { concerns(told, date, zone) and is_among(told, notices) }
  require every told in notices {
    if concerns(told, date, zone) { is_among(told, filed) }
  }

  claim is_history_of(history, notices, date, zone)

  prove every version in history.versions {
    any told in filed { versions_in(told, date, zone).has(version) }
  }

  prove every removal in history.removals {
    any told in filed { removals_in(told).has(removal) }
  }

  prove every answer in history.answers {
    any told in filed { answers_in(told, zone).has(answer) }
  }
}

pub proof fn named_dates_are_as_told(series: Series, notices: [Notice]) {
  require series.holds(notices)

  claim every date: Date {
    series.is_named(date)
      == (series.plan.exceptions.has(date)
        or any told in notices { is_just_for(told, date, series.plan.zone) })
  }
}
