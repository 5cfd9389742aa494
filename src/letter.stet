// A message that's to be sent, and its calendar text.
import time { Date }
import ./ical { Component, Property, escape }
import ./message
import ./notice { Event, Need, Notice, Person, Plan, Response, Revision }
import ./series { agrees_with, planned }
import ./times { Time, TimeZone }

pub table Purpose | method: Str {
  invitation      | "REQUEST"
  cancellation    | "CANCEL"
  removal         | "CANCEL"  // of just the event's people
  reply           | "REPLY"   // from the event's one person
}

// All that a letter about one date needs of its series.
pub data Occurrence {
  date: Date,
  recurrence_id: Time,  // the weekly time, unless this is a stand-in's copy
  regulars: List<Person>,
  zone: TimeZone,
  zone_from: Moment,  // the letter gives the zone's rules from then, or from its event if earlier
}

pub fn Occurrence.of(plan: Plan, date: Date, zone_from: Moment) -> Occurrence {
  Occurrence {
    date,
    recurrence_id: plan.usual_start(date),
    regulars: plan.duty.people,
    zone: plan.zone,
    zone_from,
  }
}

pub type Subject = whole(Plan) | single(Occurrence)

pub data Letter {
  purpose: Purpose,
  series: Text,
  revision: Revision,
  sent: Moment,
  organizer: Person,
  subject: Subject,
  event: Event,  // the one date, or else the series' first
  to: List<Person>,
  response: Response? = none,  // what a reply says
}

// Returns none if it's about the whole series.
pub fn Letter.date(self) -> Date? {
  if @subject is :single(occurrence) { occurrence.date } else { none }
}

pub fn Letter.zone(self) -> read TimeZone {
  match @subject {
    :whole(plan) => plan.zone
    :single(occurrence) => occurrence.zone
  }
}

pub fn Letter.text(self) -> Text {
  var calendar = Component { name: "VCALENDAR" }
  calendar.add("VERSION", "2.0")
  calendar.add("PRODID", "-//rota//Volunteer Invitation Message Tracker//EN")
  calendar.add("METHOD", @purpose.method)
  if @zone().definition(@zone_from(), @sent) is some(zone) { calendar.children.push(zone) }
  match @subject {
    :whole(plan) if @purpose is :invitation => calendar.children.extend(@whole_series(plan))
    :whole(_) => calendar.children.push(@vevent(none, @event, none))
    :single(occurrence) => {
      calendar.children.push(@vevent(occurrence.recurrence_id, @event, @event.duty.own_need))
    }
  }

  ical.write(calendar)
}

// Suggests a name for the file, without its extension.
pub fn Letter.file_stem(self) -> Text {
  on = if @date() is some(date) { "-{date}" } else { "" }
  from = if @purpose is :reply { "-{file_safe(@event.duty.people[0].address)}" } else { "" }
  "{file_safe(@series)}-r{@revision}-{@purpose.name}{on}{from}"
}

// Other calendars choose long ids, which may have any characters in them.
fn file_safe(text: Str) -> Text {
  var safe = ""
  for c in text.first_bytes(40).bytes {
    safe.push(if c.is_letter() or c.is_digit() { c } else { '_' })
  }

  safe
}

fn Letter.zone_from(self) -> Moment {
  min(@zone().moment_of(@event.start), match @subject {
    :whole(plan) => plan.earliest_start()
    :single(occurrence) => occurrence.zone_from
  })
}

fn Letter.whole_series(self, plan: Plan) -> List<Component> {
  var weekly = @vevent(none, @event, plan.need), changed = List<Component>()
  weekly.add("RRULE", weekly_rule(plan))
  for date in plan.exceptions.keys().sorted() {
    id = plan.usual_start(date)
    match plan.exceptions[date] {
      some(event) => changed.push(@vevent(id, event, event.duty.own_need))
      none => weekly.properties.push(plan.zone.property("EXDATE", id))
    }
  }

  [weekly] + changed
}

fn weekly_rule(plan: Plan) -> Text {
  rule = "FREQ=WEEKLY;INTERVAL={plan.weeks_apart};BYDAY={times.weekday_code(plan.first)}"
  last = plan.last else return rule
  "{rule};COUNT={time.days_between(plan.first, last) / (7 * plan.weeks_apart) + 1}"
}

fn Letter.vevent(self, recurrence_id: Time?, event: Event, need: Need?) -> Component {
  var vevent = Component { name: "VEVENT" }
  vevent.add("UID", escape(@series))
  if recurrence_id is some(id) {
    vevent.properties.push(@zone().property("RECURRENCE-ID", id))
  }

  vevent.add("SEQUENCE", "{@revision}")
  vevent.add("DTSTAMP", times.utc_text(@sent))
  vevent.properties.push(@zone().property("DTSTART", event.start))
  vevent.add("DURATION", time.format_iso8601_duration(event.length))
  if @purpose is :cancellation { vevent.add("STATUS", "CANCELLED") }
  vevent.add("SUMMARY", escape(event.duty.title))
  if not event.duty.place.is_empty() { vevent.add("LOCATION", escape(event.duty.place)) }
  if not event.duty.description.is_empty() {
    vevent.add("DESCRIPTION", escape(event.duty.description))
  }

  if @purpose is :invitation and need is some(people) { vevent.add("X-ROTA-NEED", "{people}") }
  vevent.properties.push(person_line("ORGANIZER", @organizer))
  for person in event.duty.people {
    var attendee = person_line("ATTENDEE", person)
    if @purpose is :invitation { attendee.parameters.push(("RSVP", "TRUE")) }
    if @response is some(response) { attendee.parameters.push(("PARTSTAT", response.partstat)) }
    vevent.properties.push(attendee)
  }

  vevent
}

fn person_line(name: Str, person: Person) -> Property {
  var property = Property { name, value: "mailto:{person.address.replace("%", "%25")}" }
  if not person.name.is_empty() { property.parameters.push(("CN", person.name)) }
  property
}

// Says whether the text, once it's saved and read again, will mean what this letter does. The
// proofs about changes rest on this check, since reading and writing text are only tested.
pub fn Letter.reads_back(self) -> Bool {
  texts = ical.split_messages(@text()) catch _ { return false }
  [only] = texts else return false
  read = message.read(only) catch _ { return false }
  @is_read_as(read.notices)
}

pub fn Letter.is_read_as(self, notices: [Notice]) -> Bool {
  notices.all(told => @says(told))
    and notices.any(told => (told.recurrence is none) == (@date() is none))
}

// An invitation to the series also has a notice for each date that differs from the rest.
pub fn Letter.says(self, told: Notice) -> Bool {
  claim if result and @purpose is :invitation and @subject is :whole(plan) {
    agrees_with(told, plan)
  }

  if told.series != @series or told.revision != @revision { return false }
  if not (@sent - 1s < told.sent <= @sent) { return false }  // A stamp has whole seconds.
  zone = @zone()
  date = told.recurrence.map(start => zone.date_of(start))
  if @purpose is :invitation and @subject is :whole(plan) and date is some(one) {
    return told.body is :event(event, _) and is_same_event(event, plan.event_on(one), zone)
  }

  people = @event.duty.people
  date == @date() and match told.body {
    :plan(given, _) =>
      @purpose is :invitation and @subject is :whole(plan) and is_same_plan(given, plan)
    :event(event, _) => @purpose is :invitation and is_same_event(event, @event, zone)
    :cancellation => @purpose is :cancellation
    :removal(addresses) =>
      @purpose is :removal and addresses == people.map(person => person.address)
    :reply(reply) => @purpose is :reply
      and reply.address == people.first()?.address
      and reply.response == @response
      and reply.quoted_start.map(start => zone.moment_of(start)) == zone.moment_of(@event.start)
      and reply.quoted_length == @event.length
  }
}

fn is_same_event(a: Event?, b: Event?, zone: TimeZone) -> Bool {
  x = a else return b is none
  y = b else return false
  zone.moment_of(x.start) == zone.moment_of(y.start) and x.length == y.length and x.duty == y.duty
}

fn is_same_plan(a: Plan, b: Plan) -> Bool {
  claim if result {
    identical(a, Plan { ..b, exceptions: a.exceptions })
      and every date: Date { planned(a, date, b.zone) == planned(b, date, b.zone) }
  }

  a.zone.is_same_as(b.zone)
    and (a.organizer, a.first, a.last, a.weeks_apart)
      == (b.organizer, b.first, b.last, b.weeks_apart)
    and (a.starts_at, a.length, a.need) == (b.starts_at, b.length, b.need)
    and a.duty == b.duty
    and a.exceptions.all((date, event) => is_same_event(event, b.event_on(date), a.zone))
    and b.exceptions.all((date, event) => is_same_event(event, a.event_on(date), a.zone))
}
