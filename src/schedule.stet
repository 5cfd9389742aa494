// The services that are going ahead in every series, and how they bear on each other.
import time { Date }
import ./history { Slot }
import ./mailbox { Mailbox }
import ./notice { Need }
import ./report { Listing, Standing, Window }
import ./series { Series }

const nearby_days = 84

// A service that's going ahead. Its series knows it by `date`, and it's shown on `day`.
pub data Held {
  series: Text,
  date: Date,
  day: Date,
  title: Text,
  slot: Slot,
  need: Need,
  standings: List<Standing>,
}

// Returns none if the service is canceled.
pub fn Held.of(series: Series, listing: Listing) -> Held? {
  Held {
    series: series.id,
    date: listing.date,
    day: series.plan.zone.wall_at(listing.slot.start).date,
    title: listing.title,
    slot: listing.slot,
    need: listing.need,
    standings: try listing.standings,
  }
}

fn Held.is_same_date(self, other: Held) -> Bool { @series == other.series and @date == other.date }

fn Held.confirmed(self) -> List<Text> {
  @standings.filter(each => each.status is :confirmed).map(each => each.person.address)
}

fn overlap(a: Slot, b: Slot) -> Bool {
  a.start == b.start or 0s < b.start - a.start < a.length or 0s < a.start - b.start < b.length
}

pub type Schedule {
  pub readonly services: List<Held>,  // in the order that the rota shows them
  longest: Duration,
}

fn Schedule.new(take services: List<Held>) -> Schedule {
  services.sort_by(held => (held.slot.start, held.series[..], held.date))
  longest = services.map(held => held.slot.length).max() else 0s
  Schedule { services, longest }
}

// Finds the services in the window, and all that they overlap or that are nearby.
pub fn Schedule.of(mailbox: Mailbox, window: Window) -> Schedule {
  all_series = mailbox.by_series.filter_map((_, notices) => Series.of(notices))
  ends = all_series
    .flat_map(series => held_in(series, window))
    .map(held => { max(held.day, time.date(held.slot.start + held.slot.length)) })

  last = ends.max() else return Schedule.new([])
  horizon = last.plus_days(nearby_days) else time.date(Moment.from_ms(time.max_millis))

  // There's no first day, since a service that began any time before may still be going on.
  wider = Window { to: horizon, today: window.today }
  Schedule.new(all_series.flat_map(series => held_in(series, wider)))
}

fn held_in(series: Series, window: Window) -> List<Held> {
  report.survey(series, window).listings.filter_map(listing => Held.of(series, listing))
}

// Returns a run of services that has all those which overlap this one, so that a long rota needn't
// be searched from end to end.
fn Schedule.around(self, held: Held) -> [Held] {
  reach = max(@longest, held.slot.length)
  first = @services.partition_point(other => held.slot.start - other.slot.start > reach)
  end = @services.partition_point(other => other.slot.start - held.slot.start <= reach)
  @services[first..end]
}

// Those who are double-booked aren't counted as confirmed.
pub data Shortfall { confirmed: Int, double_booked: List<Text> }

// Returns none if enough people are confirmed.
pub fn Schedule.shortfall(self, held: Held) -> Shortfall? {
  var elsewhere = Set<Text>()
  for other in @around(held) {
    if overlap(other.slot, held.slot) and not other.is_same_date(held) {
      elsewhere.extend(other.confirmed())
    }
  }

  promised = held.confirmed()
  confirmed = promised.count(address => not elsewhere.has(address))
  if confirmed >= held.need { return none }
  Shortfall { confirmed, double_booked: promised.filter(address => elsewhere.has(address)) }
}
