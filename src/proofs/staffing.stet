// The terms for the claims about who counts and who is free. They call none of the code that they
// judge, on purpose.
part of schedule

spec fn is_by_start(services: [Scheduled]) -> Bool {
  every i in 0..services.size {
    every j in i..services.size { services[i].slot.start <= services[j].slot.start }
  }
}

// One starts with or during the other.
spec fn clash(a: Slot, b: Slot) -> Bool { starts_in(a, b) or starts_in(b, a) }

spec fn starts_in(a: Slot, b: Slot) -> Bool {
  a.start == b.start or (a.start > b.start and a.start - b.start < b.length)
}

spec fn is_within_84_days(a: Scheduled, b: Scheduled) -> Bool {
  -84 <= time.epoch_day(a.day) - time.epoch_day(b.day) <= 84
}

spec fn is_on(service: Scheduled, address: Text) -> Bool {
  any each in service.standings { each.person.address == address }
}

spec fn is_confirmed(service: Scheduled, address: Text) -> Bool {
  any each in service.standings { each.person.address == address and each.status is :confirmed }
}

spec fn is_declined(service: Scheduled, address: Text) -> Bool {
  any each in service.standings { each.person.address == address and each.status is :declined }
}

spec fn is_confirmed_elsewhere(services: [Scheduled], service: Scheduled, address: Text) -> Bool {
  any other in services {
    (other.series != service.series or other.date != service.date)
      and clash(other.slot, service.slot)
      and is_confirmed(other, address)
  }
}

// How many are confirmed and not double-booked.
pub spec fn dependable(services: [Scheduled], service: Scheduled) -> Int {
  service.standings.count(each => {
    each.status is :confirmed and not is_confirmed_elsewhere(services, service, each.person.address)
  })
}

spec fn vouches_for(other: Scheduled, service: Scheduled, address: Text) -> Bool {
  other.title == service.title
    and is_within_84_days(service, other)
    and is_confirmed(other, address)
}

spec fn keeps_from(other: Scheduled, service: Scheduled, address: Text) -> Bool {
  (clash(other.slot, service.slot) and is_on(other, address))
    or (other.day == service.day and is_declined(other, address))
}

spec fn is_available(services: [Scheduled], service: Scheduled, address: Text) -> Bool {
  (any other in services { vouches_for(other, service, address) })
    and every other in services { not keeps_from(other, service, address) }
}

pub spec fn Schedule.is_free(self, service: Scheduled, address: Text) -> Bool {
  is_available(@services, service, address)
    and @series.get(service.series) is some(series)
    and is_new_to(series.history(service.date), address)
}

spec fn lacking(service: Scheduled) -> Int {
  service.need - service.standings.count(each => each.status is not :declined)
}

// The service is the same, except that these people are on it too, with no answer.
spec fn is_joined(was: Scheduled, now: Scheduled, people: [Person]) -> Bool {
  now == Scheduled { ..was, standings: now.standings }
    and now.standings
      == was.standings + people.map(person => Standing { person, status: :no_answer })
}

// Asking some people makes nobody free who wasn't.
proof fn was_available_before(
  was: [Scheduled],
  now: [Scheduled],
  service: Scheduled,
  address: Text,
) {
  require is_available(now, service, address), now.size == was.size
  require every i in 0..was.size {
    vouches_for(now[i], service, address) == vouches_for(was[i], service, address)
      and (keeps_from(now[i], service, address) or not keeps_from(was[i], service, address))
  }

  claim is_available(was, service, address)
}

// Whoever is now on two overlapping services was on both of them before.
spec fn has_no_new_clash(was: [Scheduled], now: [Scheduled]) -> Bool {
  now.size == was.size
    and (every i in 0..now.size { now[i].slot == was[i].slot })
    and every i in 0..now.size {
      every j in 0..now.size {
        every address: Text {
          if i != j
              and clash(now[i].slot, now[j].slot)
              and is_on(now[i], address)
              and is_on(now[j], address) {
            is_on(was[i], address) and is_on(was[j], address)
          }
        }
      }
    }
}
