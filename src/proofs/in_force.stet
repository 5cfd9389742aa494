// Which version is in force on a date.
part of history

// The first version is from an invitation to the series, and no other such is newer.
pub spec fn History.starts_with_plan(self) -> Bool {
  first = @versions.first() else return false
  first.source is :series_invitation(_) and every other in @versions {
    other.source is not :series_invitation(_)
      or (other.revision, other.sent) <= (first.revision, first.sent)
  }
}

pub spec fn have_same_versions(a: History, b: History) -> Bool {
  a.starts_with_plan()
    and a.versions.first() == b.versions.first()
    and (every version in a.versions { b.versions.has(version) })
    and (every version in b.versions { a.versions.has(version) })
    and every version in a.versions {
      version.source is :series_invitation(_) | :date_invitation or version.service is none
    }
}

pub spec fn have_same_removals(a: History, b: History) -> Bool {
  (every removal in a.removals { b.removals.has(removal) })
    and every removal in b.removals { a.removals.has(removal) }
}

pub proof fn plan_wins_its_ties(history: History) {
  require history.starts_with_plan()

  claim history.newest() is some(newest)
    and (newest.source is not :series_invitation(_) or newest == history.versions[0])
}

// Apart from that first version, the order of a history doesn't matter.
pub proof fn same_versions_same_newest(a: History, b: History) {
  require have_same_versions(a, b)

  claim a.is_series_canceled() == b.is_series_canceled()
  claim a.newest() is some(x)
    and b.newest() is some(y)
    and x.revision == y.revision
    and x.service == y.service

  plan_wins_its_ties(a)
  plan_wins_its_ties(b)
  if a.newest() is some(x) and b.newest() is some(y) { prove x.precedence() == y.precedence() }
}

pub proof fn same_history_same_service(a: History, b: History) {
  require have_same_versions(a, b), have_same_removals(a, b)

  claim a.current() == b.current()

  same_versions_same_newest(a, b)
  if a.newest() is some(newest) and newest.service is some(service) {
    filter_same(
      service.duty.people,
      person => not a.is_removed_since(newest.revision, person.address),
      person => not b.is_removed_since(newest.revision, person.address),
    )
  }
}

// Versions that outrank all the rest and agree with each other decide what's in force.
pub proof fn newer_versions_decide(was: History, now: History, revision: Int, service: Service?) {
  require not was.is_series_canceled()
  require every version in was.versions {
    version.revision < revision and now.versions.has(version)
  }

  require any version in now.versions { version.revision == revision }
  require every version in now.versions {
    was.versions.has(version)
      or (version.revision == revision
        and version.service == service
        and (service is none or version.source is not :series_cancellation))
  }

  require every removal in now.removals { removal.revision < revision }

  claim now.current() == service
}

pub proof fn highest_versions_decide(history: History, revision: Int, service: Service?) {
  require service is none or not history.is_series_canceled()
  require any version in history.versions { version.revision == revision }
  require every version in history.versions {
    version.revision < revision or (version.revision == revision and version.service == service)
  }

  require every removal in history.removals {
    if removal.revision >= revision and service is some(given) {
      not given.duty.has(removal.address)
    }
  }

  claim history.current() == service
}

// Removals that outrank every version take their people off, and change nothing else.
pub proof fn removals_take_off(was: History, now: History, revision: Int, addresses: [Text]) {
  require have_same_versions(was, now),
    every version in was.versions { version.revision < revision }
  require every removal in was.removals { now.removals.has(removal) }
  require every removal in now.removals {
    was.removals.has(removal) or addresses.has(removal.address)
  }

  require every address in addresses {
    any removal in now.removals { removal.address == address and removal.revision == revision }
  }

  claim now.current() == without(was.current(), addresses)

  same_versions_same_newest(was, now)
  if was.newest() is some(newest) and newest.service is some(service) {
    filter_twice(
      service.duty.people,
      person => not was.is_removed_since(newest.revision, person.address),
      person => not addresses.has(person.address),
      person => not now.is_removed_since(newest.revision, person.address),
    )
  }
}

proof fn filter_twice(
  people: [Person],
  first: fn(Person) -> Bool,
  second: fn(Person) -> Bool,
  both: fn(Person) -> Bool,
) {
  require every person in people { both(person) == (first(person) and second(person)) }

  claim people.filter(first).filter(second) == people.filter(both)

  if people.size > 0 { filter_twice(people[..people.size - 1], first, second, both) }
}

pub spec fn without(service: Service?, addresses: [Text]) -> Service? {
  given = try service
  people = given.duty.people.filter(person => not addresses.has(person.address))
  Service { ..given, duty: Duty { ..given.duty, people } }
}

// Newer versions and other people's removals don't change whether someone was off at a revision.
pub proof fn same_past_same_absence(a: History, b: History, revision: Revision, address: Str) {
  require every version in a.versions { b.versions.has(version) }
  require every version in b.versions { a.versions.has(version) or version.revision > revision }
  require every removal in a.removals { b.removals.has(removal) }
  require every removal in b.removals { a.removals.has(removal) or removal.address != address }

  claim a.went_ahead_without(revision, address) == b.went_ahead_without(revision, address)

  if a.precedence_at(revision) is some(x) and b.precedence_at(revision) is some(y) {
    prove x <= y
    prove y <= x
    prove x == y
  }

  prove every version in a.versions {
    a.is_removed_since(version.revision, address) == b.is_removed_since(version.revision, address)
  }
}
