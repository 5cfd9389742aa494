// The terms for the claims about who counts and who is free. They call none of the code that they
// judge, on purpose.
part of schedule

spec fn is_by_start(services: [Held]) -> Bool {
  every i in 0..services.size {
    every j in i..services.size { services[i].slot.start <= services[j].slot.start }
  }
}

// One starts with or during the other.
spec fn clash(a: Slot, b: Slot) -> Bool { starts_in(a, b) or starts_in(b, a) }

spec fn starts_in(a: Slot, b: Slot) -> Bool {
  a.start == b.start or (a.start > b.start and a.start - b.start < b.length)
}

spec fn is_within_84_days(a: Held, b: Held) -> Bool {
  -84 <= time.epoch_day(a.day) - time.epoch_day(b.day) <= 84
}

spec fn is_on(held: Held, address: Text) -> Bool {
  any each in held.standings { each.person.address == address }
}

spec fn is_confirmed(held: Held, address: Text) -> Bool {
  any each in held.standings { each.person.address == address and each.status is :confirmed }
}

spec fn is_declined(held: Held, address: Text) -> Bool {
  any each in held.standings { each.person.address == address and each.status is :declined }
}

spec fn is_confirmed_elsewhere(services: [Held], held: Held, address: Text) -> Bool {
  any other in services {
    (other.series != held.series or other.date != held.date)
      and clash(other.slot, held.slot)
      and is_confirmed(other, address)
  }
}

// How many are confirmed and not double-booked.
pub spec fn dependable(services: [Held], held: Held) -> Int {
  held.standings.count(each => {
    each.status is :confirmed and not is_confirmed_elsewhere(services, held, each.person.address)
  })
}

spec fn vouches_for(other: Held, held: Held, address: Text) -> Bool {
  other.title == held.title and is_within_84_days(held, other) and is_confirmed(other, address)
}

spec fn keeps_from(other: Held, held: Held, address: Text) -> Bool {
  (clash(other.slot, held.slot) and is_on(other, address))
    or (other.day == held.day and is_declined(other, address))
}

spec fn is_available(services: [Held], held: Held, address: Text) -> Bool {
  (any other in services { vouches_for(other, held, address) })
    and every other in services { not keeps_from(other, held, address) }
}

pub spec fn Schedule.is_free(self, held: Held, address: Text) -> Bool {
  is_available(@services, held, address)
    and @series.get(held.series) is some(series)
    and is_new_to(series.history(held.date), address)
}

spec fn lacking(held: Held) -> Int {
  held.need - held.standings.count(each => each.status is not :declined)
}

// The service is the same, except that these people are on it too, with no answer.
spec fn is_joined(was: Held, now: Held, people: [Person]) -> Bool {
  now == Held { ..was, standings: now.standings }
    and now.standings
      == was.standings + people.map(person => Standing { person, status: :no_answer })
}

// Asking some people makes nobody free who wasn't.
proof fn was_available_before(was: [Held], now: [Held], held: Held, address: Text) {
  require is_available(now, held, address), now.size == was.size
  require every i in 0..was.size {
    vouches_for(now[i], held, address) == vouches_for(was[i], held, address)
      and (keeps_from(now[i], held, address) or not keeps_from(was[i], held, address))
  }

  claim is_available(was, held, address)
}

// Whoever is now on two overlapping services was on both of them before.
spec fn has_no_new_clash(was: [Held], now: [Held]) -> Bool {
  now.size == was.size
    and (every i in 0..now.size { now[i].slot == was[i].slot })
    and every i in 0..now.size {
      every j in 0..now.size {
        every address: Text {
          if i != j
              and clash(now[i].slot, now[j].slot)
              and is_on(now[i], address)
              and is_on(now[j], address) {
            is_on(was[i], address) and is_on(was[j], address)
          }
        }
      }
    }
}
