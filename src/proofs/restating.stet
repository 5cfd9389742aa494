// The plan that a change starts from has every date just as the rota shows it.
part of series

// Those on the newest invitation to the series who haven't been taken off it since.
pub spec fn Series.regulars(self) -> List<Person> {
  @plan.duty.people.filter(person => not @has_dropped(person.address))
}

fn Series.service_on(self, date: Date) -> Service? { @history(date).current() }

spec fn Series.is_stated_by(self, plan: Plan, date: Date) -> Bool {
  zone = @plan.zone
  @service_on(date) returns _
    and if @service_on(date) is some(service) {
      zone.moment_of(zone.time_at(service.slot.start)) != service.slot.start
        or planned(plan, date, zone) == service
    } else {
      planned(plan, date, zone) is none
    }
}

pub proof fn current_plan_is_current(series: Series, notices: [Notice], date: Date) {
  require series.holds(notices), not series.history(date).is_series_canceled()

  claim planned(series.current_plan(), date, series.plan.zone) == series.history(date).current()

  if series.is_named(date) {
    start_can_be_restated(series, notices, date)
  } else {
    plain_date_follows_plan(series, notices, date)
  }
}

pub proof fn start_can_be_restated(series: Series, notices: [Notice], date: Date) {
  require series.holds(notices)

  claim if series.history(date).current() is some(service) {
    series.plan.zone.moment_of(series.plan.zone.time_at(service.slot.start)) == service.slot.start
  }

  spec zone = series.plan.zone
  history_is_as_told(series, notices, date)
  prove every told in notices {
    if version_in(told, date, zone) is some(version) and version.service is some(service) {
      zone.moment_of(zone.time_at(service.slot.start)) == service.slot.start
    }
  } by {
    // A date's own start comes from an invitation to it, or from a plan's exception.
    if told.body is :event(event, _) { times.moment_can_be_restated(zone, event.start) }
    if told.body is :plan(plan, _) {
      if plan.exceptions.get(date) is some(some(event)) {
        times.moment_can_be_restated(zone, event.start)
      }
    }
  }
}

// A date that no message singles out has the weekly time and the regulars, or no service.
pub proof fn plain_date_follows_plan(series: Series, notices: [Notice], date: Date) {
  require series.holds(notices), not series.is_named(date)
  require not series.history(date).is_series_canceled()

  claim series.history(date).current()
    == if is_weekly_date(series.plan, date) {
      some(Service {
        slot: weekly_slot(series.plan, date, series.plan.zone),
        duty: Duty { ..series.plan.duty, people: series.regulars() },
      })
    } else {
      none
    }

  spec history = series.history(date)
  history_is_as_told(series, notices, date)
  named_dates_are_as_told(series, notices)
  plan_wins_its_ties(history)
  prove every version in history.versions {
    version.source is :series_invitation(_) | :series_cancellation
  }

  prove history.newest() is some(newest) and newest == history.versions[0]
  prove history.versions[0].revision == series.plan_revision
  prove history.versions[0].service == planned(series.plan, date, series.plan.zone)
  prove every person in series.plan.duty.people {
    history.is_removed_since(series.plan_revision, person.address)
      == series.has_dropped(person.address)
  } by {
    dropped_is_as_told(series, notices, date, person.address)
  }

  filter_same(
    series.plan.duty.people,
    person => not history.is_removed_since(series.plan_revision, person.address),
    person => not series.has_dropped(person.address),
  )
}

proof fn dropped_is_as_told(series: Series, notices: [Notice], date: Date, address: Text) {
  require series.holds(notices)

  claim series.has_dropped(address) == any removal in series.history(date).removals {
    removal.address == address
      and not removal.is_for_date
      and removal.revision >= series.plan_revision
  }

  history_is_as_told(series, notices, date)
  prove series.has_dropped(address) == any told in notices {
    told.recurrence is none and told.revision >= series.plan_revision and takes_off(told, address)
  }

  prove every told in notices {
    takes_off(told, address) == any removal in removals_in(told) { removal.address == address }
  } by {
    removal_is_as_told(told, address)
  }
}

pub spec fn takes_off(told: Notice, address: Text) -> Bool {
  told.body is :removal(addresses) and addresses.has(address)
}

pub proof fn removal_is_as_told(told: Notice, address: Text) {
  claim takes_off(told, address) == any removal in removals_in(told) { removal.address == address }
}

// The message is an invitation to the series or to one date, and says of it what `plan` does.
pub spec fn agrees_with(told: Notice, plan: Plan) -> Bool {
  match told.body {
    :plan(given, _) => identical(given, Plan { ..plan, exceptions: given.exceptions })
      and every date: Date {
        planned(given, date, plan.zone) == planned(plan, date, plan.zone)
      }
    :event(event, _) => told.recurrence is some(start)
      and planned(plan, plan.zone.date_of(start), plan.zone) == service_from(event, plan.zone)
    else => false
  }
}

// The message takes off one date only people whom `plan` doesn't have on it.
pub spec fn takes_nobody_from(told: Notice, plan: Plan) -> Bool {
  told.body is :removal(addresses)
    and told.recurrence is some(start)
    and planned(plan, plan.zone.date_of(start), plan.zone) is some(service)
    and every address in addresses { not includes(service.duty.people, address) }
}

pub spec fn Saving.states(self, plan: Plan) -> Bool {
  identical(plan.zone, @was.plan.zone)
    and has_plan(@written)
    and every told in @written { agrees_with(told, plan) }
}

pub proof fn written_plan_is_current(saving: Saving, revision: Int, plan: Plan, date: Date) {
  require saving.is_valid(), saving.is_at(revision), not saving.was.is_canceled()
  require saving.states(plan), saving.was.history(date) returns _

  claim identical(saving.now.plan, Plan { ..plan, exceptions: saving.now.plan.exceptions })
  claim all_give(saving.written, date, plan.zone, planned(plan, date, plan.zone))
  claim saving.now.history(date).current() == planned(plan, date, plan.zone)

  plan_is_newest(saving, revision)
  written_service_is_current(saving, revision, date, planned(plan, date, plan.zone))
}

// Any invitation to the series keeps its weekly time, and whether this person is a regular.
pub spec fn Saving.keeps_terms(self, address: Text) -> Bool {
  every told in @written {
    if told.body is :plan(plan, _) {
      identical(plan.zone, @was.plan.zone)
        and (plan.first, plan.starts_at, plan.length)
          == (@was.plan.first, @was.plan.starts_at, @was.plan.length)
        and includes(plan.duty.people, address) == includes(@was.regulars(), address)
    }
  }
}

// Someone who is invited again at the time that they had stands where they did.
pub proof fn invited_again_keeps_status(
  saving: Saving,
  revision: Int,
  date: Date,
  service: Service,
  address: Text,
) {
  require saving.is_valid(), saving.is_at(revision), saving.keeps_terms(address)
  require identical(saving.now.plan.zone, saving.was.plan.zone)
  require all_give(saving.written, date, saving.was.plan.zone, service),
    includes(service.duty.people, address)

  claim answers.status_as_volunteer(saving.now.history(date), service.slot, address)
    == answers.status_as_volunteer(saving.was.history(date), service.slot, address)

  spec was = saving.was.history(date)
  spec zone = saving.was.plan.zone
  history_gains(saving, date)
  history_is_older(saving, revision, date)
  history_is_well_formed(saving.was, saving.before, date)
  regular_is_as_told(saving.was, saving.before, date, address)
  prove every told in saving.written {
    if concerns(told, date, zone) {
      version_in(told, date, zone) is some(version)
        and answers.restates(version, was, was.versions[0], service.slot, address)
        and removals_in(told).size == 0
        and answers_in(told, zone).size == 0
    }
  }

  answers.status_is_kept(was, saving.now.history(date), service.slot, address)
}

// Someone whom no earlier revision had on the date hasn't yet said yes to it.
pub proof fn newcomer_is_not_confirmed(
  saving: Saving,
  revision: Int,
  date: Date,
  slot: Slot,
  address: Text,
) {
  require saving.is_valid(), saving.is_at(revision)
  require identical(saving.now.plan.zone, saving.was.plan.zone)
  require every told in saving.written { told.body is not :reply(_) }
  require is_new_to(saving.was.history(date), address)

  claim answers.status_as_volunteer(saving.now.history(date), slot, address) is not :confirmed

  history_gains(saving, date)
  history_is_older(saving, revision, date)
}

proof fn regular_is_as_told(series: Series, notices: [Notice], date: Date, address: Text) {
  require series.holds(notices)

  claim every terms: Terms {
    if terms.time == weekly_time(series.plan, date, series.plan.zone)
        and includes(terms.regulars, address) == includes(series.regulars(), address) {
      answers.repeats_terms(series.history(date), series.history(date).versions[0], terms, address)
    }
  }

  history_is_as_told(series, notices, date)
  dropped_is_as_told(series, notices, date, address)
  prove includes(series.regulars(), address)
    == (includes(series.plan.duty.people, address) and not series.has_dropped(address))
}

pub proof fn new_plan_is_current(
  series: Series,
  before: [Notice],
  written: [Notice],
  after: [Notice],
  revision: Int,
  plan: Plan,
  date: Date,
) {
  require series.holds(after), are_merged(before, written, after), has_plan(written)
  require every told in before { told.revision < revision }
  require every told in written {
    (told.revision == revision and agrees_with(told, plan)) or takes_nobody_from(told, plan)
  }

  claim series.history(date).current() == planned(plan, date, plan.zone)
    and series.plan.need == plan.need

  spec history = series.history(date)
  plan_is_as_told(series, after)
  prove series.plan_revision == revision and identical(series.plan.zone, plan.zone)
  history_is_as_told(series, after, date)
  prove every told in after {
    told.revision < revision
      or (told.revision == revision and agrees_with(told, plan))
      or takes_nobody_from(told, plan)
  }

  prove every version in history.versions {
    version.revision < revision
      or (version.revision == revision
        and version.service == planned(plan, date, plan.zone)
        and version.source is not :series_cancellation)
  }

  canceled_is_as_told(series, after, date)  // This makes the proof quicker.
  highest_versions_decide(history, revision, planned(plan, date, plan.zone))
}
