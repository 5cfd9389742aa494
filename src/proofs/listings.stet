// What the rota shows of a series, given its messages.
part of report

fn listing_on(series: Series, date: Date, window: Window) -> Listing? {
  listing_for(series, date, series.history(date), window)
}

spec fn is_tried(series: Series, date: Date, window: Window) -> Bool {
  series.is_named(date)
    or (is_weekly_date(series.plan, date)
      and (if window.from is some(from) { time.days_between(date, from) <= 1 })
      and if window.to is some(to) { date <= to })
}

spec fn has_listed(listings: [Listing], series: Series, date: Date, window: Window) -> Bool {
  listing_on(series, date, window) returns _
    and if listing_on(series, date, window) is some(one) { listings.has(one) }
}

spec fn lists_all(listings: [Listing], series: Series, window: Window) -> Bool {
  (every listing in listings {
    is_tried(series, listing.date, window) and listing_on(series, listing.date, window) == listing
  })
    and every date: Date {
      if is_tried(series, date, window) { has_listed(listings, series, date, window) }
    }
}

// The service goes ahead, though an invitation that's stamped later than the one in force has it at
// another time, and carries no exception with this one.
spec fn is_out_of_date(listing: Listing, history: History) -> Bool {
  listing.standings is not none
    and history.newest() is some(in_force)
    and any later in history.versions {
      later.sent > in_force.sent
        and later.service is some(service)
        and service.slot != listing.slot
        and if later.source is :series_invitation(terms) {
          every own in history.versions {
            terms.carried != own.edition() or own.service?.slot != listing.slot
          }
        }
    }
}

spec fn lost_time_on(series: Series, date: Date) -> Warning {
  Warning { series: series.id, date, kind: :lost_rescheduling }
}

spec fn warns_of_lost_time(found: Set<Warning>, series: Series, date: Date) -> Bool {
  any day: Date { day <= date and found.has(lost_time_on(series, day)) }
}

// Each listing has the service that's in force on its date, and where each of its people stands.
pub proof fn listing_is_what_is_in_force(series: Series, window: Window, listing: Listing) {
  require survey(series, window).listings.has(listing)

  claim match (series.history(listing.date).current(), listing.standings) {
    (some(service), some(standings)) => listing.slot == service.slot
      and listing.title == service.duty.title
      and listing.need == (service.duty.own_need else series.plan.need else 1)
      and standings.size == service.duty.people.size
      and every at, each in standings {
        each.person == service.duty.people[at]
          and each.status == answers.status_as_volunteer(
            series.history(listing.date),
            service.slot,
            each.person.address,
          )
      }
    (none, none) => is_weekly_date(series.plan, listing.date)
    else => false
  }
}

// No service that starts in the window is left out, even if it was moved in from outside.
pub proof fn no_service_is_left_out(
  notices: [Notice],
  series: Series,
  window: Window,
  date: Date,
  service: Service,
) {
  require series.holds(notices), series.history(date).current() == service
  require window.for_series(series).has(series.plan.zone.wall_at(service.slot.start).date)
  require series.is_named(date) or window.for_series(series).has(date)

  claim any listing in survey(series, window).listings { listing.date == date }

  if not series.is_named(date) { plain_date_follows_plan(series, notices, date) }
}

// Accepting an old time never confirms. Whoever is shown as confirmed said yes to an invitation
// for this very time, and every later message about the date has kept them on it at that time.
pub proof fn confirmed_accepted_this_time(
  notices: [Notice],
  series: Series,
  window: Window,
  listing: Listing,
  person: Person,
) {
  require series.holds(notices)
  require survey(series, window).listings.has(listing)
  require listing.standings is some(standings)
    and standings.has(Standing { person, status: :confirmed })

  claim any yes in notices {
    accepts(yes, notices, listing.date, series.plan.zone, listing.slot, person.address)
  }

  prove listing_on(series, listing.date, window.for_series(series)) == listing

  spec history = series.history(listing.date)
  prove answers.status_as_volunteer(history, listing.slot, person.address) is :confirmed
  history_is_as_told(series, notices, listing.date)
  prove every yes in history.answers {
    if yes.address == person.address and is_good_yes(history, yes, listing.slot) {
      any told in notices {
        accepts(told, notices, listing.date, series.plan.zone, listing.slot, person.address)
      }
    }
  } by {
    yes_is_a_message(history, notices, listing.date, series.plan.zone, listing.slot, yes)
  }
}

spec fn is_good_yes(history: History, yes: Answer, slot: Slot) -> Bool {
  yes.response is :yes
    and answers.was_offered(history, yes, slot)
    and answers.is_still_offered(history, yes, slot)
}

proof fn yes_is_a_message(
  history: History,
  notices: [Notice],
  date: Date,
  zone: TimeZone,
  slot: Slot,
  yes: Answer,
) {
  require is_history_of(history, notices, date, zone)
  require history.answers.has(yes), is_good_yes(history, yes, slot)

  claim any told in notices { accepts(told, notices, date, zone, slot, yes.address) }

  prove every asked in notices {
    if version_in(asked, date, zone) is some(version) {
      version.revision == asked.revision
        and answers.offers(version, slot, yes.address) == asks(asked, date, zone, slot, yes.address)
    }
  }

  prove every later in notices {
    if later.revision > yes.revision and concerns(later, date, zone) {
      leaves_on(later, date, zone, slot, yes.address)
    }
  }

  prove every told in notices {
    if concerns(told, date, zone) and answers_in(told, zone).has(yes) {
      accepts(told, notices, date, zone, slot, yes.address)
    }
  }
}

spec fn accepts(
  yes: Notice,
  notices: [Notice],
  date: Date,
  zone: TimeZone,
  slot: Slot,
  address: Str,
) -> Bool {
  yes.body is :reply(reply)
    and reply.address == address
    and reply.response is :yes
    and concerns(yes, date, zone)
    and (any asked in notices {
      asked.revision == yes.revision
        and concerns(asked, date, zone)
        and asks(asked, date, zone, slot, address)
        and (yes.recurrence is not none or is_weekly_at(asked, date, zone, slot))
    })
    and every later in notices {
      if later.revision > yes.revision and concerns(later, date, zone) {
        leaves_on(later, date, zone, slot, address)
      }
    }
}

spec fn is_weekly_at(told: Notice, date: Date, zone: TimeZone, slot: Slot) -> Bool {
  told.body is :plan(plan, _) and weekly_slot(plan, date, zone) == slot
}

spec fn leaves_on(told: Notice, date: Date, zone: TimeZone, slot: Slot, address: Str) -> Bool {
  match told.body {
    :plan(_, _) | :event(_, _) => asks(told, date, zone, slot, address)
    :cancellation => false
    :removal(addresses) => not addresses.has(address)
    :reply(_) => true
  }
}

// The message is an invitation that has this person on the duty at `slot`.
spec fn asks(told: Notice, date: Date, zone: TimeZone, slot: Slot, address: Str) -> Bool {
  offered = match told.body {
    :plan(plan, _) => planned(plan, date, zone)
    :event(event, _) => some(service_from(event, zone))
    else => none
  }

  offered is some(service)
    and service.slot == slot
    and any person in service.duty.people { person.address == address }
}

// Canceling one date leaves the rest untouched, and so does any other message about one date. The
// rota shows the same services on the other dates, with everyone where they stood.
pub proof fn other_dates_are_untouched(saving: Saving, date: Date, window: Window) {
  require saving.is_valid()
  require every told in saving.written { is_just_for(told, date, saving.was.plan.zone) }

  claim if survey(saving.was, window) returns was and survey(saving.now, window) returns now {
    agree_but_for(date, was.listings, now.listings)
  }

  plan_is_kept(saving)
  if survey(saving.was, window) returns was and survey(saving.now, window) returns now {
    listings_agree(saving, date, window.for_series(saving.was), was.listings, now.listings)
  }
}

spec fn agree_but_for(date: Date, was: [Listing], now: [Listing]) -> Bool {
  (every listing in was { listing.date == date or now.has(listing) })
    and every listing in now { listing.date == date or was.has(listing) }
}

proof fn listings_agree(
  saving: Saving,
  date: Date,
  window: Window,
  was: [Listing],
  now: [Listing],
) {
  require saving.is_valid()
  require every told in saving.written { is_just_for(told, date, saving.was.plan.zone) }
  require lists_all(was, saving.was, window), lists_all(now, saving.now, window)

  claim agree_but_for(date, was, now)

  prove every listing in was {
    if listing.date != date { now.has(listing) }
  } by {
    listing_is_untouched(saving, listing.date, window)
  }

  prove every listing in now {
    if listing.date != date { was.has(listing) }
  } by {
    listing_is_untouched(saving, listing.date, window)
  }
}

proof fn listing_is_untouched(saving: Saving, date: Date, window: Window) {
  require saving.is_valid()
  require every told in saving.written { not concerns(told, date, saving.was.plan.zone) }

  claim is_tried(saving.now, date, window) == is_tried(saving.was, date, window)
  claim if listing_on(saving.was, date, window) returns was
      and listing_on(saving.now, date, window) returns now {
    now == was
  }

  plan_is_kept(saving)
  date_is_untouched(saving, date)
}
