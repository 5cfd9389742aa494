// What happens to a series when more messages are saved in its folder.
part of series

// The notices of one series before and after some are `written`, and the Series of each.
pub data Saving {
  before: List<Notice>,
  written: List<Notice>,
  after: List<Notice>,
  was: Series,
  now: Series,
}

pub spec fn Saving.is_valid(self) -> Bool {
  opaque
  @was.holds(@before) and @now.holds(@after) and are_merged(@before, @written, @after)
}

// `after` has both lists, in any order that keeps the series' invitations as they were.
pub spec fn are_merged(before: [Notice], written: [Notice], after: [Notice]) -> Bool {
  (every told in before { is_among(told, after) })
    and (every told in written { is_among(told, after) })
    and (every told in after { is_among(told, before) or is_among(told, written) })
    and (has_plan(written) or identical(invitations_in(after), invitations_in(before)))
}

pub spec fn has_plan(notices: [Notice]) -> Bool {
  any told in notices { told.body is :plan(_, _) }
}

pub proof fn plan_is_kept(saving: Saving) {
  require saving.is_valid(), not has_plan(saving.written)

  claim identical(saving.now.plan, saving.was.plan) and saving.now.id == saving.was.id
  claim every date: Date {
    saving.now.plan_version(date) == saving.was.plan_version(date)
  }
}

// `now` has all that `was` has, and what `written` says of the date, and nothing else.
pub spec fn gains(
  was: History,
  now: History,
  written: [Notice],
  date: Date,
  zone: TimeZone,
) -> Bool {
  (every version in was.versions { now.versions.has(version) })
    and (every removal in was.removals { now.removals.has(removal) })
    and (every answer in was.answers { now.answers.has(answer) })
    and (every version in now.versions {
      was.versions.has(version) or any told in written {
        concerns(told, date, zone) and version_in(told, date, zone) == version
      }
    })
    and (every removal in now.removals {
      was.removals.has(removal) or any told in written {
        concerns(told, date, zone) and removals_in(told).has(removal)
      }
    })
    and (every answer in now.answers {
      was.answers.has(answer) or any told in written {
        concerns(told, date, zone) and answers_in(told, zone).has(answer)
      }
    })
    and has_all_of(now, written, date, zone)
}

pub proof fn history_gains(saving: Saving, date: Date) {
  require saving.is_valid(), identical(saving.now.plan.zone, saving.was.plan.zone)

  claim gains(
    saving.was.history(date),
    saving.now.history(date),
    saving.written,
    date,
    saving.was.plan.zone,
  )

  history_is_as_told(saving.was, saving.before, date)
  history_is_as_told(saving.now, saving.after, date)
  merged_histories(
    saving.was.history(date),
    saving.now.history(date),
    saving.before,
    saving.written,
    saving.after,
    date,
    saving.was.plan.zone,
  )
}

proof fn merged_histories(
  was: History,
  now: History,
  before: [Notice],
  written: [Notice],
  after: [Notice],
  date: Date,
  zone: TimeZone,
) {
  require is_history_of(was, before, date, zone), is_history_of(now, after, date, zone)
  require are_merged(before, written, after)

  claim gains(was, now, written, date, zone)
}

// What's true of every history that's made from messages.
pub spec fn is_well_formed(history: History) -> Bool {
  history.starts_with_plan() and every version in history.versions {
    version.source is :series_invitation(_) | :date_invitation or version.service is none
  }
}

pub proof fn history_is_well_formed(series: Series, notices: [Notice], date: Date) {
  require series.holds(notices)

  claim is_well_formed(series.history(date))

  history_is_as_told(series, notices, date)
}

// Messages about other dates leave this one's service as it was, and everyone where they stood.
pub proof fn date_is_untouched(saving: Saving, date: Date) {
  require saving.is_valid()
  require every told in saving.written { not concerns(told, date, saving.was.plan.zone) }

  claim saving.now.is_named(date) == saving.was.is_named(date)
  claim saving.now.history(date).current() == saving.was.history(date).current()
  claim every slot: Slot {
    every address: Text {
      answers.status_as_volunteer(saving.now.history(date), slot, address)
        == answers.status_as_volunteer(saving.was.history(date), slot, address)
    }
  } by {
    answers.status_is_kept(saving.was.history(date), saving.now.history(date), slot, address)
  }

  plan_is_kept(saving)
  named_dates_are_as_told(saving.was, saving.before)
  named_dates_are_as_told(saving.now, saving.after)
  history_gains(saving, date)
  history_is_as_told(saving.was, saving.before, date)
  history_is_as_told(saving.now, saving.after, date)
  same_history_same_service(saving.was.history(date), saving.now.history(date))
}

// Whether a series is canceled doesn't depend on the date that's asked about.
pub proof fn canceled_on_every_date(series: Series, notices: [Notice], date: Date) {
  require series.holds(notices)

  claim series.history(date).is_series_canceled() == series.is_canceled()

  // Both are decided by the same messages, which are about the whole series.
  canceled_is_as_told(series, notices, date)
  canceled_is_as_told(series, notices, series.plan.first)
}

proof fn canceled_is_as_told(series: Series, notices: [Notice], date: Date) {
  require series.holds(notices)

  claim series.history(date).is_series_canceled() == any told in notices {
    told.body is :cancellation and told.recurrence is none and told.revision >= series.plan_revision
  }

  history_is_as_told(series, notices, date)
  prove series.history(date).versions[0].revision == series.plan_revision
}

// All that's written has one number, which is higher than any before it.
pub spec fn Saving.is_at(self, revision: Int) -> Bool {
  (every told in @before { told.revision < revision })
    and every told in @written { told.revision == revision }
}

pub proof fn history_is_older(saving: Saving, revision: Int, date: Date) {
  require saving.is_valid(), saving.is_at(revision)

  claim every version in saving.was.history(date).versions { version.revision < revision }
  claim every removal in saving.was.history(date).removals { removal.revision < revision }
  claim every answer in saving.was.history(date).answers { answer.revision < revision }

  history_is_as_told(saving.was, saving.before, date)
}

// The plan is the one that was written, or else it stays.
pub proof fn plan_is_newest(saving: Saving, revision: Int) {
  require saving.is_valid(), saving.is_at(revision), has_plan(saving.written)

  claim any told in saving.written {
    told.body is :plan(plan, _) and identical(plan, saving.now.plan)
  }

  plan_is_as_told(saving.now, saving.after)
}

proof fn plan_is_as_told(series: Series, notices: [Notice]) {
  require series.holds(notices)

  claim any told in notices {
    told.revision == series.plan_revision
      and told.body is :plan(plan, _)
      and identical(plan, series.plan)
  }

  claim every told in notices {
    told.body is not :plan(_, _) or told.revision <= series.plan_revision
  }
}

// Each of the messages that concern the date gives it this service, and there's at least one.
pub spec fn all_give(written: [Notice], date: Date, zone: TimeZone, service: Service?) -> Bool {
  (any told in written { concerns(told, date, zone) }) and every told in written {
    if concerns(told, date, zone) {
      version_in(told, date, zone) is some(version) and version.service == service
    }
  }
}

pub proof fn written_service_is_current(
  saving: Saving,
  revision: Int,
  date: Date,
  service: Service?,
) {
  require saving.is_valid(), saving.is_at(revision), not saving.was.is_canceled()
  require identical(saving.now.plan.zone, saving.was.plan.zone)
  require all_give(saving.written, date, saving.was.plan.zone, service)
  require saving.was.history(date) returns _

  claim saving.now.history(date).current() == service

  canceled_on_every_date(saving.was, saving.before, date)
  history_is_older(saving, revision, date)
  history_gains(saving, date)
  newer_versions_decide(saving.was.history(date), saving.now.history(date), revision, service)
}

pub proof fn written_removal_takes_off(
  saving: Saving,
  revision: Int,
  date: Date,
  addresses: [Text],
) {
  require saving.is_valid(), saving.is_at(revision), saving.written.size > 0
  require every told in saving.written {
    concerns(told, date, saving.was.plan.zone)
      and told.body is :removal(named)
      and named == addresses
  }

  claim saving.now.history(date).current() == without(saving.was.history(date).current(), addresses)
  claim every slot: Slot {
    every address: Text {
      if not addresses.has(address) {
        answers.status_as_volunteer(saving.now.history(date), slot, address)
          == answers.status_as_volunteer(saving.was.history(date), slot, address)
      }
    }
  } by {
    answers.status_is_kept(saving.was.history(date), saving.now.history(date), slot, address)
  }

  plan_is_kept(saving)
  history_gains(saving, date)
  history_is_older(saving, revision, date)
  history_is_as_told(saving.was, saving.before, date)
  history_is_as_told(saving.now, saving.after, date)
  history_is_well_formed(saving.was, saving.before, date)
  prove every removal in saving.now.history(date).removals {
    saving.was.history(date).removals.has(removal) or addresses.has(removal.address)
  }

  prove every address in addresses {
    any removal in saving.now.history(date).removals {
      removal.address == address and removal.revision == revision
    }
  } by {
    removal_is_as_told(saving.written[0], address)
    prove takes_off(saving.written[0], address) and saving.written[0].revision == revision
    prove every removal in removals_in(saving.written[0]) {
      removal.revision == revision and saving.now.history(date).removals.has(removal)
    }
  }

  removals_take_off(saving.was.history(date), saving.now.history(date), revision, addresses)
}

// Answers change no service, and leave everyone who didn't send them where they stood.
pub proof fn answers_change_only_theirs(saving: Saving, date: Date, address: Text) {
  require saving.is_valid()
  require every told in saving.written { told.body is :reply(reply) and reply.address != address }

  claim saving.now.history(date).current() == saving.was.history(date).current()
  claim every slot: Slot {
    answers.status_as_volunteer(saving.now.history(date), slot, address)
      == answers.status_as_volunteer(saving.was.history(date), slot, address)
  } by {
    answers.status_is_kept(saving.was.history(date), saving.now.history(date), slot, address)
  }

  plan_is_kept(saving)
  history_gains(saving, date)
  history_is_as_told(saving.was, saving.before, date)
  history_is_as_told(saving.now, saving.after, date)
  same_history_same_service(saving.was.history(date), saving.now.history(date))
}
