// What a message says about a series, once its text has been read.
import time { Date, TimeOfDay }
import unicode
import zone { LocalTime }
import ./ical
import ./times { Time, TimeZone }

// A SEQUENCE, whose range RFC 5545 gives.
pub type Revision = Int where 0 <= it <= 2_147_483_647
pub type Weeks = Int where 1 <= it <= 2_147_483_647

// How many people a service needs.
pub type Need = Int where 0 <= it <= 999

// The address is in lower case, and it alone says who this is. The name may be empty.
pub data Person { address: Text, name: Text = "" }

Person is Ordered

// Returns none unless `address` looks like an email address.
pub fn Person.of(address: Str, name: Str) -> Person? {
  (user, some(host)) = address.cut_last('@') else return none
  if user.is_empty() or host.is_empty() { return none }
  if address.bytes.any(c => c <= ' ' or c is '<' | '>' | ',' | ':') { return none }
  lower = unicode.lower_simple(address)
  is_named = unicode.lower_simple(name.trim()) != lower
  shown = if is_named { ical.one_line_break(name.trim()) } else { "" }
  Person { address: lower, name: shown }
}

// Reads ann@example.org or Ann Lee <ann@example.org>.
pub Person is FromText {
  misfit = "must have just one email address"

  fn read(text: Str) -> Person? {
    person = try match text.trim().cut_last('<') {
      (name, some(rest)) => Person.of(try rest.strip_suffix(">"), name)
      (address, none) => Person.of(address, "")
    }

    if has_only_address(text, person.address) { person } else { none }
  }
}

const around_addresses = ascii_set(" \t\r\n,;:<>()\"")

// A list of people that's pasted from an email would otherwise pass for one long name or address.
fn has_only_address(text: Str, address: Str) -> Bool {
  named = text.split_in(around_addresses).filter_map(word => Person.of(word.trim_chars("'"), ""))
  address.count("@") == 1 and named.all(person => person.address == address)
}

// Puts people in order of address, with none twice.
pub fn each_once(people: [Person]) -> List<Person> {
  claim every address: Text { includes(result, address) == includes(people, address) }

  var sorted = people.sorted()
  sorted.dedup_by(person => person.address)
  sorted
}

pub spec fn includes(people: [Person], address: Text) -> Bool {
  any person in people { person.address == address }
}

pub Person is Shown {
  fn text(self) -> Text {
    if @name.is_empty() { @address } else { "{@name} <{@address}>" }
  }
}

// What's to be done and by whom. The people are in order of address.
pub data Duty {
  title: Text,
  place: Text = "",
  description: Text = "",
  people: List<Person>,
  // One date's own number. The series' is in its Plan, so that a date which is given a copy of the
  // weekly duty still follows the series.
  own_need: Need? = none,
}

// Puts duties in an order in which no two that differ tie.
pub type DutyKey = (Text, Text, Text, List<Person>, Int)

pub fn Duty.key(self) -> DutyKey {
  (@title, @place, @description, @people, @own_need.map(need => Int(need)) else -1)
}

pub fn Duty.has(self, address: Str) -> Bool { @people.any(person => person.address == address) }

pub fn Duty.add(edit self, people: [Person]) {
  claim has_gained(old self, self, people)

  @people = each_once(@people + people.filter(person => not @has(person.address)))
}

// The duty is the same, except that these people are on it too.
pub spec fn has_gained(was: Duty, now: Duty, people: [Person]) -> Bool {
  now == Duty { ..was, people: now.people } and every address: Text {
    includes(now.people, address) == (includes(was.people, address) or includes(people, address))
  }
}

pub data Event { start: Time, length: Duration, duty: Duty }

// An invitation to a whole series.
pub data Plan {
  organizer: Person?,
  zone: TimeZone,
  first: Date,
  last: Date?,  // none if it never ends
  weeks_apart: Weeks,
  starts_at: TimeOfDay,
  length: Duration,
  duty: Duty,
  need: Need? = none,
  // The dates that differ from the rest. One that's left out has none.
  exceptions: Map<Date, Event?> = Map(),
}

// Returns the last of `count` dates, or none if it's after the year 9999.
pub fn last_date(first: Date, count: Weeks, weeks_apart: Weeks) -> Date? {
  first.plus_days(try (count - 1).checked_mul(7 * weeks_apart))
}

// Says whether the weekly rule gives this date, whatever the exceptions say.
pub fn Plan.repeats_on(self, date: Date) -> Bool {
  claim result == is_weekly_date(self, date)

  if date < @first or (@last is some(last) and date > last) { return false }
  time.days_between(@first, date) % (7 * @weeks_apart) == 0
}

// The date is a whole number of repeats after the first, and isn't after the last.
pub spec fn is_weekly_date(plan: Plan, date: Date) -> Bool {
  days = time.epoch_day(date) - time.epoch_day(plan.first)
  days >= 0
    and days % (7 * plan.weeks_apart) == 0
    and if plan.last is some(last) { time.epoch_day(date) <= time.epoch_day(last) }
}

pub fn Plan.dates_through(self, end: Date) -> List<Date> {
  claim every date: Date {
    result.has(date) == (is_weekly_date(self, date) and date <= end)
  }

  var dates = List<Date>(), next: Date? = @first
  while next is some(date) and date <= end and @repeats_on(date) {
    invariant if next is some(coming) {
      time.epoch_day(coming) == time.epoch_day(@first) + dates.size * (7 * @weeks_apart)
    }

    invariant every each: Date {
      dates.has(each)
        == (is_weekly_date(self, each)
          and each <= end
          and if next is some(coming) { each < coming })
    }

    dates.push(date)
    next = date.plus_days(7 * @weeks_apart)
  }

  dates
}

pub fn Plan.usual_start(self, date: Date) -> Time {
  @zone.time(LocalTime { date, time: @starts_at })
}

pub fn Plan.first_start(self) -> Moment { @zone.moment_of(@usual_start(@first)) }

// This is the first start, unless a date has been moved to before that.
pub fn Plan.earliest_start(self) -> Moment {
  var earliest = @first_start()
  for _, exception in @exceptions {
    if exception is some(event) { earliest = min(earliest, @zone.moment_of(event.start)) }
  }

  earliest
}

pub fn Plan.usual_event(self, date: Date) -> Event {
  Event { start: @usual_start(date), length: @length, duty: @duty }
}

pub fn Plan.event_on(self, date: Date) -> Event? {
  if @exceptions.get(date) is some(exception) { return exception }
  if @repeats_on(date) { @usual_event(date) } else { none }
}

// Returns how many people are needed on a date of this plan that has this duty.
pub fn Plan.need_for(self, duty: Duty) -> Need { duty.own_need else @need else 1 }

// Returns those who are on any of the plan's dates.
pub fn Plan.everyone(self) -> List<Person> {
  var people = @duty.people
  for _, exception in @exceptions {
    if exception is some(event) {
      people.extend(event.duty.people.filter(person => not @duty.has(person.address)))
    }
  }

  each_once(people)
}

// From the most willing to the least.
pub table Response | partstat: Str {
  yes              | "ACCEPTED"
  maybe            | "TENTATIVE"
  undecided        | "NEEDS-ACTION"
  no               | "DECLINED"
}

// Most calendars quote the start and the length that they're answering.
pub data Reply {
  address: Text,
  response: Response,
  quoted_start: Time? = none,
  quoted_length: Duration? = none,
  has_proposal: Bool = false,  // it came in a COUNTER, whose time isn't read
}

// The addresses of an invitation's attendees that take no part, such as rooms.
pub type Bystanders = List<Text>

// A message's number and stamp. The higher number is the newer, and then the later stamp.
pub data Edition { revision: Revision, sent: Moment }

Edition is Ordered

// What was read along with a plan. None of it is written again.
pub data Extras {
  bystanders: Bystanders,
  exdates: Set<Date>,                   // even those that an invitation to that date overrules
  carried: Map<Date, Edition> = Map(),  // the newest invitation to each date in the same message
}

pub type Body =
  | plan(Plan, Extras)        // an invitation to the whole series
  | event(Event, Bystanders)  // an invitation to one date
  | cancellation
  | removal(List<Text>)  // these addresses are taken off, and the duty goes ahead
  | reply(Reply)

// One VEVENT. If it's about one date, `recurrence` is when the weekly rule puts that date.
pub data Notice { series: Text, revision: Revision, sent: Moment, recurrence: Time?, body: Body }
  where body is not :plan(_, _) or recurrence is none,
    body is not :event(_, _) or recurrence is not none

pub fn Notice.edition(self) -> Edition { Edition { revision: @revision, sent: @sent } }

pub fn Notice.bystanders(self) -> [Text] {
  match @body {
    :plan(_, extras) => extras.bystanders
    :event(_, bystanders) => bystanders
    :cancellation | :removal(_) | :reply(_) => []
  }
}

// Says whether this is an invitation that lists someone, even as a bystander. A plan's exceptions
// are left out, since each is also a notice of its own.
pub fn Notice.has_attendee(self, address: Str) -> Bool {
  @bystanders().has(address) or match @body {
    :plan(plan, _) => plan.duty.has(address)
    :event(event, _) => event.duty.has(address)
    :cancellation | :removal(_) | :reply(_) => false
  }
}
