// A change makes that change and no other. Each rule here compares a series before and after the
// letter that a command writes, as `Letter.reads_back` has checked that it will be read.
part of changes

spec fn posts(saving: Saving, letter: Letter) -> Bool {
  is_from_before(saving) and letter.is_read_as(saving.written)
}

spec fn is_from_before(saving: Saving) -> Bool {
  saving.is_valid() and Series.of(saving.before) is some(series) and identical(series, saving.was)
}

// The letter starts from the series as it stands, which hasn't been canceled.
spec fn is_drafted(letter: Letter, saving: Saving) -> Bool {
  identical(letter.zone(), saving.was.plan.zone) and outranks(letter, saving.before)
}

// Whatever a letter about one date says, the rota's other dates are untouched, by
// `report.other_dates_are_untouched`.
pub proof fn letter_is_just_for_its_date(saving: Saving, letter: Letter, date: Date) {
  require posts(saving, letter), letter.date() == date
  require identical(letter.zone(), saving.was.plan.zone)

  claim every told in saving.written { is_just_for(told, date, saving.was.plan.zone) }
}

pub proof fn cancel_calls_it_off(saving: Saving, scope: Date?, now: Moment, date: Date) {
  require cancel(saving.before, scope, now) succeeds
  require posts(saving, cancel(saving.before, scope, now)), scope is none or scope == date
  require saving.was.history(date) returns _

  claim saving.now.history(date).current() is none

  spec letter = cancel(saving.before, scope, now)
  prove letter.purpose is :cancellation and is_drafted(letter, saving)
  prove every told in saving.written { told.body is :cancellation }
  plan_is_kept(saving)
  written_service_is_current(saving, letter.revision, date, none)
}

proof fn date_is_as_invited(saving: Saving, letter: Letter, date: Date) {
  require posts(saving, letter), is_drafted(letter, saving), not saving.was.is_canceled()
  require letter.purpose is :invitation, letter.date() == date, saving.was.history(date) returns _

  claim saving.is_at(letter.revision), not has_plan(saving.written)
  claim identical(saving.now.plan, saving.was.plan)
  claim all_give(saving.written, date, letter.zone(), service_from(letter.event, letter.zone()))
  claim saving.now.history(date).current() == service_from(letter.event, saving.was.plan.zone)

  plan_is_kept(saving)
  written_service_is_current(
    saving,
    letter.revision,
    date,
    service_from(letter.event, saving.was.plan.zone),
  )
}

// A canceled date comes back at the weekly time, with the regulars.
pub proof fn restore_brings_it_back(saving: Saving, date: Date, now: Moment) {
  require restore(saving.before, date, now) succeeds,
    posts(saving, restore(saving.before, date, now))

  claim saving.was.history(date).current() is none
  claim saving.now.history(date).current() == Service {
    slot: weekly_slot(saving.was.plan, date, saving.was.plan.zone),
    duty: Duty { ..saving.was.plan.duty, people: saving.was.regulars() },
  }

  starts_from_current(saving, date)
  date_is_as_invited(saving, restore(saving.before, date, now), date)
}

proof fn starts_from_current(saving: Saving, date: Date) {
  require saving.is_valid(), not saving.was.is_canceled()

  claim planned(saving.was.current_plan(), date, saving.was.plan.zone)
    == saving.was.history(date).current()

  canceled_on_every_date(saving.was, saving.before, date)
  current_plan_is_current(saving.was, saving.before, date)
}

// A date gets the day, the time and the length that were asked for. It keeps those that weren't,
// and its duty and people.
pub proof fn move_date_moves_it(saving: Saving, date: Date, timing: Timing, now: Moment) {
  require move_date(saving.before, date, timing, now) succeeds
  require posts(saving, move_date(saving.before, date, timing, now))

  claim saving.was.history(date).current() is some(was)
    and saving.now.history(date).current() is some(moved)
    and moved.duty == was.duty
    and moved.slot.length == (timing.length else was.slot.length)
    and moved.slot.start == retimed(was.slot.start, timing, saving.was.plan.zone)

  starts_from_current(saving, date)
  date_is_as_invited(saving, move_date(saving.before, date, timing, now), date)
}

spec fn retimed(start: Moment, timing: Timing, zone: TimeZone) -> Moment {
  if timing.day is none and timing.starts_at is none { return start }
  wall = zone.wall_at(start)
  zone.moment_of(zone.time(LocalTime {
    date: timing.day else wall.date,
    time: timing.starts_at else wall.time,
  }))
}

// Those who are dropped are off the date. Its time and duty stay, and so does everyone else, where
// they stood.
pub proof fn drop_takes_off_just_them(
  saving: Saving,
  scope: Date?,
  people: [Person],
  now: Moment,
  date: Date,
) {
  require drop(saving.before, scope, people, now) succeeds
  require posts(saving, drop(saving.before, scope, people, now)), scope is none or scope == date

  claim saving.now.history(date).current() == taken_off(saving.was.history(date).current(), people)
  claim if saving.was.history(date).current() is some(service) {
    every other in service.duty.people {
      includes(people, other.address)
        or answers.status_as_volunteer(saving.now.history(date), service.slot, other.address)
          == answers.status_as_volunteer(saving.was.history(date), service.slot, other.address)
    }
  }

  spec letter = drop(saving.before, scope, people, now)
  spec addresses = letter.event.duty.people.map(person => person.address)
  prove every address: Text { addresses.has(address) == includes(people, address) }

  written_removal_takes_off(saving, letter.revision, date, addresses)
}

spec fn taken_off(service: Service?, people: [Person]) -> Service? {
  given = try service
  staying = given.duty.people.filter(person => not includes(people, person.address))
  Service { ..given, duty: Duty { ..given.duty, people: staying } }
}

// Those who are added are on the date, if it's held. Its time and duty stay, and so does everyone
// else, where they stood.
pub proof fn add_puts_on_just_them(
  saving: Saving,
  scope: Date?,
  people: [Person],
  now: Moment,
  date: Date,
) {
  require add(saving.before, scope, people, now) succeeds
  require posts(saving, add(saving.before, scope, people, now)), scope is none or scope == date

  claim is_joined(saving.was.history(date).current(), saving.now.history(date).current(), people)
    and saving.now.plan.need == saving.was.plan.need
  claim if saving.was.history(date).current() is some(service) {
    every other in service.duty.people {
      includes(people, other.address)
        or answers.status_as_volunteer(saving.now.history(date), service.slot, other.address)
          == answers.status_as_volunteer(saving.was.history(date), service.slot, other.address)
    }
  }

  spec letter = add(saving.before, scope, people, now)
  spec zone = saving.was.plan.zone
  spec joined = if letter.subject is :whole(plan) {
    planned(plan, date, zone)
  } else {
    some(service_from(letter.event, zone))
  }

  starts_from_current(saving, date)
  prove is_joined(saving.was.history(date).current(), joined, people)
  if letter.subject is :whole(plan) {
    series_is_as_invited(saving, letter, plan, date)
  } else {
    date_is_as_invited(saving, letter, date)
  }

  prove saving.now.history(date).current() == joined
  if saving.was.history(date).current() is some(service) and joined is some(after) {
    prove every other in service.duty.people {
      if not includes(people, other.address) {
        answers.status_as_volunteer(saving.now.history(date), after.slot, other.address)
          == answers.status_as_volunteer(saving.was.history(date), after.slot, other.address)
      }
    } by {
      prove includes(service.duty.people, other.address)
      invited_again_keeps_status(saving, letter.revision, date, after, other.address)
    }
  }
}

// The service is the same, except that these people are on it too. One that's canceled stays so.
spec fn is_joined(was: Service?, now: Service?, people: [Person]) -> Bool {
  before = was else return now is none
  now is some(after) and after.slot == before.slot and has_gained(before.duty, after.duty, people)
}

// The number is set, and nothing else changes. A date keeps its own when the series' is set.
pub proof fn need_sets_just_the_number(
  saving: Saving,
  scope: Date?,
  people: Need,
  now: Moment,
  date: Date,
) {
  require need(saving.before, scope, people, now) succeeds
  require posts(saving, need(saving.before, scope, people, now)), scope is none or scope == date
  require saving.was.history(date).current() returns _, saving.now.history(date).current() returns _

  claim if scope is none {
    saving.now.plan.need == people
      and saving.now.history(date).current() == saving.was.history(date).current()
  } else {
    saving.now.plan.need == saving.was.plan.need
      and saving.was.history(date).current() is some(was)
      and saving.now.history(date).current()
        == Service { ..was, duty: Duty { ..was.duty, own_need: people } }
  }

  claim if saving.was.history(date).current() is some(service) {
    every person in service.duty.people {
      answers.status_as_volunteer(saving.now.history(date), service.slot, person.address)
        == answers.status_as_volunteer(saving.was.history(date), service.slot, person.address)
    }
  }

  spec letter = need(saving.before, scope, people, now)
  spec zone = saving.was.plan.zone
  starts_from_current(saving, date)
  if letter.subject is :whole(plan) {
    prove planned(plan, date, zone) == saving.was.history(date).current()
    series_is_as_invited(saving, letter, plan, date)
  } else {
    prove saving.was.history(date).current() is some(was)
      and service_from(letter.event, zone)
        == Service { ..was, duty: Duty { ..was.duty, own_need: people } }
    date_is_as_invited(saving, letter, date)
  }

  if saving.was.history(date).current() is some(service)
      and saving.now.history(date).current() is some(after) {
    prove every person in service.duty.people {
      answers.status_as_volunteer(saving.now.history(date), after.slot, person.address)
        == answers.status_as_volunteer(saving.was.history(date), after.slot, person.address)
    } by {
      prove includes(after.duty.people, person.address)
      invited_again_keeps_status(saving, letter.revision, date, after, person.address)
    }
  }
}

// Stand-ins are put on the date. Its time, duty and number stay, and so does everyone who was on
// it, where they stood. `series` may be from before the letters about other dates were saved.
pub proof fn stand_ins_join_just_that_date(
  saving: Saving,
  series: Series,
  notices: [Notice],
  date: Date,
  people: [Person],
  revision: Revision,
  now: Moment,
) {
  require series.holds(notices), identical(series.plan, saving.was.plan)
  require series.history(date).current() == saving.was.history(date).current()
  require add_stand_ins(series, date, people, revision, now) succeeds
  require posts(saving, add_stand_ins(series, date, people, revision, now))
  require every told in saving.before { told.revision < revision }
  require saving.was.is_canceled() returns _, saving.now.history(date).current() returns _

  claim every told in saving.written { is_just_for(told, date, saving.was.plan.zone) }
  claim identical(saving.now.plan, saving.was.plan)
  claim is_joined(saving.was.history(date).current(), saving.now.history(date).current(), people)
  claim if saving.was.history(date).current() is some(service) {
    every person in service.duty.people {
      answers.status_as_volunteer(saving.now.history(date), service.slot, person.address)
        == answers.status_as_volunteer(saving.was.history(date), service.slot, person.address)
    }
  }

  // Nobody who's new to the date is confirmed, whatever they've sent.
  claim if saving.was.history(date).current() is some(service) {
    every address: Text {
      if is_new_to(saving.was.history(date), address) {
        answers.status_as_volunteer(saving.now.history(date), service.slot, address)
          is not :confirmed
      }
    }
  }

  spec letter = add_stand_ins(series, date, people, revision, now)
  spec after = service_from(letter.event, saving.was.plan.zone)
  start_can_be_restated(series, notices, date)
  canceled_on_every_date(saving.was, saving.before, date)
  prove is_joined(saving.was.history(date).current(), after, people)
  date_is_as_invited(saving, letter, date)
  if saving.was.history(date).current() is some(service) {
    prove every person in service.duty.people {
      answers.status_as_volunteer(saving.now.history(date), after.slot, person.address)
        == answers.status_as_volunteer(saving.was.history(date), after.slot, person.address)
    } by {
      prove includes(service.duty.people, person.address)
      invited_again_keeps_status(saving, revision, date, after, person.address)
    }

    prove every address: Text {
      if is_new_to(saving.was.history(date), address) {
        answers.status_as_volunteer(saving.now.history(date), after.slot, address) is not :confirmed
      }
    } by {
      newcomer_is_not_confirmed(saving, revision, date, after.slot, address)
    }
  }
}

proof fn series_is_as_invited(saving: Saving, letter: Letter, plan: Plan, date: Date) {
  require posts(saving, letter), is_drafted(letter, saving), not saving.was.is_canceled()
  require letter.purpose is :invitation, identical(letter.subject, Subject.whole(plan))
  require saving.was.history(date) returns _

  claim saving.states(plan), saving.is_at(letter.revision)
  claim identical(saving.now.plan, Plan { ..plan, exceptions: saving.now.plan.exceptions })
  claim all_give(saving.written, date, plan.zone, planned(plan, date, plan.zone))
  claim saving.now.history(date).current() == planned(plan, date, plan.zone)

  written_plan_is_current(saving, letter.revision, plan, date)
}

// Every date that was at the weekly time moves with it. The others stay where they are, canceled or
// not, and no date's duty or people change.
pub proof fn move_series_moves_it(
  saving: Saving,
  starts_at: TimeOfDay?,
  length: Duration?,
  now: Moment,
  date: Date,
) {
  require move_series(saving.before, starts_at, length, now) succeeds
  require posts_all(saving, move_series(saving.before, starts_at, length, now))

  claim saving.now.history(date).current() == moved_service(
    saving.was.history(date).current(),
    saving.was.plan,
    Plan {
      ..saving.was.plan,
      starts_at: starts_at else saving.was.plan.starts_at,
      length: length else saving.was.plan.length,
    },
    date,
  ) and saving.now.plan.need == saving.was.plan.need

  spec letters = move_series(saving.before, starts_at, length, now)
  spec at = letters.find_where(letter => letter.date() is none) else 0
  spec whole = letters[at]
  starts_from_current(saving, date)
  if whole.subject is :whole(plan) {
    prove is_moved(saving.was.current_plan(), plan, starts_at, length)
    letters_state_plan(saving, letters, at, whole.revision, plan)
    new_plan_is_current(
      saving.now, saving.before, saving.written, saving.after, whole.revision, plan, date,
    )
  }
}

spec fn posts_all(saving: Saving, letters: [Letter]) -> Bool {
  is_from_before(saving)
    and (every told in saving.written {
      any letter in letters { letter.says(told) }
    })
    and every letter in letters {
      any told in saving.written {
        letter.says(told) and (told.recurrence is none) == (letter.date() is none)
      }
    }
}

proof fn letters_state_plan(saving: Saving, letters: [Letter], at: Int, revision: Int, plan: Plan) {
  require posts_all(saving, letters), 0 <= at < letters.size, letters[at].date() is none
  require every letter in letters {
    goes_with(letter, revision, plan) or follows(letter, revision, plan)
  }

  claim has_plan(saving.written)
  claim every told in saving.written {
    (told.revision == revision and agrees_with(told, plan)) or takes_nobody_from(told, plan)
  }
}

spec fn moved_service(service: Service?, was: Plan, now: Plan, date: Date) -> Service? {
  given = try service
  if given.slot != weekly_slot(was, date, was.zone) { return given }
  Service { ..given, slot: weekly_slot(now, date, was.zone) }
}

spec fn is_moved(was: Plan, now: Plan, starts_at: TimeOfDay?, length: Duration?) -> Bool {
  identical(now, Plan {
    ..was,
    starts_at: starts_at else was.starts_at,
    length: length else was.length,
    exceptions: now.exceptions,
  })
    and every date: Date {
      planned(now, date, was.zone) == moved_service(planned(was, date, was.zone), was, now, date)
    }
}

// The letter is the invitation to the whole of `plan`, or says of one date what that does.
spec fn goes_with(letter: Letter, revision: Int, plan: Plan) -> Bool {
  letter.purpose is :invitation and letter.revision == revision and match letter.subject {
    :whole(given) => identical(given, plan)
    :single(occurrence) => identical(occurrence.zone, plan.zone)
      and planned(plan, occurrence.date, plan.zone) == service_from(letter.event, plan.zone)
  }
}

// The letter outranks the invitation to `plan`, and takes off a date nobody who's on it there.
spec fn follows(letter: Letter, revision: Int, plan: Plan) -> Bool {
  letter.purpose is :removal
    and letter.revision == revision + 1
    and identical(letter.zone(), plan.zone)
    and letter.date() is some(date)
    and planned(plan, date, plan.zone) is some(service)
    and every person in letter.event.duty.people {
      not includes(service.duty.people, person.address)
    }
}

// An answer is written as it was given. It changes no service, and nobody else's standing.
pub proof fn reply_moves_nobody_else(
  saving: Saving,
  scope: Date?,
  who: Person,
  response: Response,
  now: Moment,
  date: Date,
  other: Text,
) {
  require reply(saving.before, scope, who, response, now) succeeds
  require posts(saving, reply(saving.before, scope, who, response, now)), other != who.address

  claim every told in saving.written {
    told.body is :reply(said) and said.address == who.address and said.response == response
  }

  claim saving.now.history(date).current() == saving.was.history(date).current()
  claim every slot: Slot {
    answers.status_as_volunteer(saving.now.history(date), slot, other)
      == answers.status_as_volunteer(saving.was.history(date), slot, other)
  }

  answers_change_only_theirs(saving, date, other)
}

// A new series has just the dates of its plan, whatever the folder held of a canceled one.
pub proof fn invite_starts_it(
  notices: [Notice],
  id: Str,
  plan: Plan,
  now: Moment,
  written: [Notice],
  after: [Notice],
  series: Series,
  date: Date,
) {
  require invite(notices, id, plan, now) succeeds,
    invite(notices, id, plan, now).is_read_as(written)
  require are_merged(notices, written, after), series.holds(after)

  claim series.history(date).current() == planned(plan, date, plan.zone)
    and series.plan.need == plan.need

  spec letter = invite(notices, id, plan, now)
  new_plan_is_current(series, notices, written, after, letter.revision, plan, date)
}
