// The services that are going ahead in every series, and how they bear on each other.
part proofs/staffing

import time { Date }
import ./history { History, Slot, is_new_to }
import ./mailbox { Mailbox }
import ./notice { Need, Person, includes }
import ./report { Listing, Standing, Window }
import ./series { Series }

const nearby_days = 84

// No zone's clocks are anything like this far from UTC, so a service starts within this of its day.
const zone_margin = 7 * 24h

// A service that's going ahead. Its series knows it by `date`, and it's shown on `day`.
pub data Scheduled {
  series: Text,
  date: Date,
  day: Date,
  title: Text,
  slot: Slot,
  need: Need,
  standings: List<Standing>,
}
  where day.start_of_day() - slot.start <= zone_margin,
    slot.start - day.start_of_day() <= zone_margin

// Returns none if the service is canceled.
pub fn Scheduled.of(series: Series, listing: Listing) -> Scheduled? {
  Scheduled {
    series: series.id,
    date: listing.date,
    day: series.plan.zone.wall_at(listing.slot.start).date,
    title: listing.title,
    slot: listing.slot,
    need: listing.need,
    standings: try listing.standings,
  }
}

fn Scheduled.is_same_date(self, other: Scheduled) -> Bool {
  @series == other.series and @date == other.date
}

fn Scheduled.confirmed(self) -> List<Text> {
  claim every address: Text { result.has(address) == is_confirmed(self, address) }

  @standings.filter(each => each.status is :confirmed).map(each => each.person.address)
}

// Counts those on it who haven't declined.
pub fn Scheduled.expected(self) -> Int { @standings.count(each => each.status is not :declined) }

fn Scheduled.is_nearby(self, other: Scheduled) -> Bool {
  claim result == is_within_84_days(self, other)

  time.days_between(@day, other.day).abs() <= nearby_days
}

fn overlap(a: Slot, b: Slot) -> Bool {
  claim result == clash(a, b)

  a.start == b.start or 0s < b.start - a.start < a.length or 0s < a.start - b.start < b.length
}

pub type Schedule {
  pub readonly services: List<Scheduled>,  // in the order that the rota shows them
  pub readonly series: Map<Text, Series>,
  longest: Duration,
}
  claim is_by_start(@services), every service in @services { service.slot.length <= @longest }
  claim every id, each in @series { each.id == id }

fn Schedule.new(take services: List<Scheduled>, take all_series: List<Series>) -> Schedule {
  services.sort_by(service => (service.slot.start, service.series[..], service.date))
  longest = services.map(service => service.slot.length).max() else 0s
  Schedule { services, series: Map.of(all_series, each => (each.id, each)), longest }
}

// Finds the services in the window, and all that they overlap or that are nearby.
pub fn Schedule.of(mailbox: Mailbox, window: Window) -> Schedule {
  all_series = mailbox.by_series.filter_map((_, notices) => Series.of(notices))
  ends = all_series.flat_map(series => scheduled_in(series, window)).map(service => {
    max(service.day, time.date(service.slot.start + service.slot.length))
  })

  last = ends.max() else return Schedule.new([], all_series)
  horizon = last.plus_days(nearby_days) else time.date(Moment.from_ms(time.max_millis))

  // There's no first day, since a service that began any time before may still be going on.
  wider = Window { to: horizon, today: window.today }
  Schedule.new(all_series.flat_map(series => scheduled_in(series, wider)), all_series)
}

fn scheduled_in(series: Series, window: Window) -> List<Scheduled> {
  report.survey(series, window).listings.filter_map(listing => Scheduled.of(series, listing))
}

// Returns a run of services that has all those which overlap this one or are nearby, so that a long
// rota needn't be searched from end to end.
fn Schedule.around(self, service: Scheduled) -> [Scheduled] {
  claim every other in result { @services.has(other) }
  claim every other in @services {
    if clash(other.slot, service.slot) or is_within_84_days(service, other) { result.has(other) }
  }

  reach = max(max(@longest, service.slot.length), nearby_days * 24h + 2 * zone_margin)
  first = @services.partition_point(other => service.slot.start - other.slot.start > reach)
  end = @services.partition_point(other => other.slot.start - service.slot.start <= reach)
  @services[first..end]
}

// Those who are double-booked aren't counted as confirmed.
pub data Shortfall { confirmed: Int, double_booked: List<Text> }

// Returns none if enough people are confirmed.
pub fn Schedule.shortfall(self, service: Scheduled) -> Shortfall? {
  claim (result is none) == (dependable(@services, service) >= service.need)
  claim if result is some(short) {
    short.confirmed == dependable(@services, service) and every address: Text {
      short.double_booked.has(address)
        == (is_confirmed(service, address) and is_confirmed_elsewhere(@services, service, address))
    }
  }

  others = @around(service)
  var elsewhere = Set<Text>()
  for at, other in others {
    invariant every address: Text {
      elsewhere.has(address) == is_confirmed_elsewhere(others[..at], service, address)
    }

    if overlap(other.slot, service.slot) and not other.is_same_date(service) {
      elsewhere.extend(other.confirmed())
    }
  }

  prove every address: Text {
    elsewhere.has(address) == is_confirmed_elsewhere(@services, service, address)
  }

  promised = service.confirmed()
  confirmed = promised.count(address => not elsewhere.has(address))
  if confirmed >= service.need { return none }
  Shortfall { confirmed, double_booked: promised.filter(address => elsewhere.has(address)) }
}

// Returns those who could stand in, with the least busy first.
pub fn Schedule.free_for(self, service: Scheduled) -> List<Person> {
  claim every address: Text { includes(result, address) == @is_free(service, address) }

  others = @around(service)
  ruled_out = busy_at(service, others).union(ever_on(@history_of(service)))
  free = known_for(service, others, ruled_out).values()
  loads = loads_near(service, others, free)
  free.sorted_by(person => (loads[person.address], person.address[..]))
}

fn Schedule.history_of(self, service: Scheduled) -> History {
  @series[service.series].history(service.date)
}

// Puts free people on the services in the window, in order. Returns who was put on each service.
pub fn Schedule.fill(edit self, window: Window, preferred: [Text]) -> List<List<Person>> {
  // Only free people are asked, and nothing else changes.
  claim identical(@series, old @series),
    result.size == @services.size,
    @services.size == (old @services).size
  claim every at, asked in result {
    is_joined((old @services)[at], @services[at], asked)
      and every person in asked { (old self).is_free((old @services)[at], person.address) }
  }

  // Nobody is put in two places at once.
  claim has_no_new_clash(old @services, @services)

  // Whoever is preferred, no service gets more people than it lacks.
  claim every at, asked in result { asked.size <= max(lacking((old @services)[at]), 0) }

  spec was = self
  var asked = List<List<Person>>()
  for at in 0..@services.size {
    invariant identical(@series, was.series), asked.size == at, @services.size == was.services.size
    invariant every i in 0..@services.size {
      is_joined(was.services[i], @services[i], if i < at { asked[i] } else { [] })
    }

    invariant every i in 0..at {
      every person in asked[i] { was.is_free(was.services[i], person.address) }
    }

    invariant every i in 0..at { asked[i].size <= max(lacking(was.services[i]), 0) }
    invariant has_no_new_clash(was.services, @services)

    spec before = self
    prove @services[at] == was.services[at]
    people: List<Person> = if window.has(@services[at].day) { @fill_one(at, preferred) } else { [] }
    prove every person in people { was.is_free(was.services[at], person.address) } by {
      was_available_before(was.services, before.services, was.services[at], person.address)
    }

    asked.push(people)
  }

  asked
}

fn Schedule.fill_one(edit self, at: Int, preferred: [Text]) -> List<Person> {
  claim every person in result { (old self).is_free((old @services)[at], person.address) }
  claim identical(@series, old @series), @services.size == (old @services).size
  claim every i in 0..@services.size {
    is_joined((old @services)[i], @services[i], if i == at { result } else { [] })
  }

  claim has_no_new_clash(old @services, @services)

  // It asks as many as are lacking, or else everyone who's free.
  claim result.size == max(lacking((old @services)[at]), 0)
    or result.size < lacking((old @services)[at]) and every address: Text {
      includes(result, address) == (old self).is_free((old @services)[at], address)
    }

  // Someone who's preferred and free is left out only for those who were given before them.
  claim every place, address in preferred {
    if (old self).is_free((old @services)[at], address) and not includes(result, address) {
      every person in result { preferred[..place].has(person.address) }
    }
  }

  // With no preference, it goes in the order that `gaps` lists them.
  claim if preferred.is_empty() and not result.is_empty() {
    result == (old self).free_for((old @services)[at]).first_items(result.size)
  }

  wanted = @services[at].need - @services[at].expected()
  if wanted <= 0 { return [] }
  var asked = @free_for(@services[at])

  // The sort is stable, so those who aren't preferred stay in their usual order.
  asked.sort_by_int(person => preferred.find(person.address) else preferred.size)
  asked.truncate(wanted)
  @services[at].standings.extend(asked.map(person => Standing { person, status: :no_answer }))
  asked
}

// Finds those whom any revision has had on this date.
fn ever_on(history: History) -> Set<Text> {
  claim every address: Text { result.has(address) == not is_new_to(history, address) }

  var addresses = Set<Text>()
  for version in history.versions {
    if version.service is some(service) {
      addresses.extend(service.duty.people.map(person => person.address))
    }
  }

  addresses
}

// Finds those who are on an overlapping service, or have declined one that day.
fn busy_at(service: Scheduled, others: [Scheduled]) -> Set<Text> {
  claim every address: Text {
    result.has(address) == any other in others { keeps_from(other, service, address) }
  }

  var busy = Set<Text>()
  for other in others {
    is_overlapping = overlap(other.slot, service.slot)
    if not is_overlapping and other.day != service.day { continue }
    for each in other.standings {
      if is_overlapping or each.status is :declined { busy.add(each.person.address) }
    }
  }

  busy
}

// Finds, by address, the rest of those who are confirmed for the same duty nearby.
fn known_for(service: Scheduled, others: [Scheduled], ruled_out: Set<Text>) -> Map<Text, Person> {
  claim every address, person in result { person.address == address }
  claim every address: Text {
    result.has(address)
      == (not ruled_out.has(address)
        and any other in others { vouches_for(other, service, address) })
  }

  var known = Map<Text, Person>()
  for other in others {
    if other.title != service.title or not service.is_nearby(other) { continue }
    for each in other.standings {
      if each.status is not :confirmed or ruled_out.has(each.person.address) { continue }
      is_named = known.get(each.person.address) is some(person) and not person.name.is_empty()
      if not is_named { known[each.person.address] = each.person }
    }
  }

  known
}

// Counts the nearby services that each of these people is on and hasn't declined.
fn loads_near(service: Scheduled, others: [Scheduled], people: [Person]) -> Map<Text, Int> {
  var loads = Map.of(people, person => (person.address, 0))
  for other in others {
    if not service.is_nearby(other) { continue }
    for each in other.standings {
      if each.status is not :declined and edit loads.get(each.person.address) is some(load) {
        load += 1
      }
    }
  }

  loads
}
