// Reads invitations, replies and cancellations (RFC 5546) as notices.
import time { Date }
import ./ical { Component, Problem, Property, excerpt }
import ./notice {
  Body, Duty, Event, Extras, Need, Notice, Person, Plan, Reply, Response, Revision, Weeks,
}
import ./times { Time, TimeZone }

type Method = request | cancel | reply | counter

// The warnings say what was in it that can't change a rota, such as a proposal of a new time.
pub data Message { notices: List<Notice> = [], warnings: List<Text> = [] }

// Reads one of the texts that `ical.split_messages` returns.
pub fn read(text: Str) -> Message {
  // A proposal of a new time can only be a no or a maybe, and stops no command.
  claim if ical.parse(text) returns parsed
      and parsed.keyword("METHOD") returns kind
      and kind == "COUNTER" {
    succeeds and every told in result.notices { is_bare_no_or_maybe(told) }
  }

  calendar = ical.parse(text)
  events = calendar.children.filter(child => child.name == "VEVENT")
  name = calendar.keyword("METHOD")
  method: Method = match name {
    "" if could_be_reply(events) => fail Problem {
      reason: "it needs a METHOD, since it could be a reply or an invitation",
    }
    "REQUEST" | "PUBLISH" | "" => :request
    "CANCEL" => :cancel
    "REPLY" => :reply
    "COUNTER" if not events.is_empty() => return read_counter(events, calendar)
    "COUNTER" | "DECLINECOUNTER" | "REFRESH" => return ignored("a {name} message")
    else => fail Problem { reason: "METHOD {excerpt(name)} isn't supported" }
  }

  if events.is_empty() { return ignored("a message with no events") }
  var notices = events.flat_map(event => read_notices(method, event, calendar))
  attach_changes(edit notices)
  Message { notices }
}

// Says whether the events name only one attendee between them, and give an answer for them.
fn could_be_reply(events: [Component]) -> Bool {
  attendees = events.flat_map(event => event.all("ATTENDEE"))
  Set.of(attendees.map(attendee => read_person(attendee)?.address else attendee.value)).size == 1
    and attendees.any(attendee => read_response(attendee) is not :undecided)
}

fn ignored(what: Str) -> Message { Message { warnings: ["ignored {what}"] } }

spec fn is_bare_no_or_maybe(told: Notice) -> Bool {
  told.body is :reply(reply)
    and reply.response is :no | :maybe
    and reply.quoted_start is none
    and reply.quoted_length is none
}

fn read_counter(events: [Component], calendar: Component) -> Message {
  var message = Message {}
  for event in events {
    invariant every told in message.notices { is_bare_no_or_maybe(told) }

    answers = read_notices(:counter, event, calendar) catch Problem(_) { [] }
    if answers.is_empty() { message.warnings.push(counter_warning(event)) }
    message.notices.append(answers)
  }

  message
}

// Names as much of the series and the attendees as can be read.
fn counter_warning(event: Component) -> Text {
  series = ("{read_series(event)}: ") catch Problem(_) { "" }
  people = notice.each_once(event.all("ATTENDEE").filter_map(attendee => read_person(attendee)))
  addresses = people.map(person => person.address).join(", ")
  whose = if people.is_empty() { "" } else { " for {addresses}" }
  "{series}ignored a COUNTER message{whose}"
}

// Tells each invitation to a series of the changes to single dates that are sent along with it.
fn attach_changes(edit notices: List<Notice>) {
  dated = notices
    .filter(notice => notice.recurrence is not none)
    .sorted_by(notice => (notice.revision, notice.body is :cancellation, notice.sent))
    .group_by(notice => notice.series)
  for edit notice in notices {
    revision = notice.revision
    if edit notice.body is :plan(plan, extras) and dated.get(notice.series) is some(changes) {
      for change in changes {
        date = plan.zone.date_of(change.recurrence else panic("only dated notices were kept"))

        // The warnings need to know of each invitation that it carries, whatever its number.
        if change.body is :event(_, _) { extras.carried[date] = change.edition() }

        // A change with a higher number came after the invitation, so it's no part of it.
        if change.revision > revision { continue }
        adopt_bystanders(edit extras, plan, change)
        is_deleted = change.revision < revision and extras.exdates.has(date)
        if not is_deleted { keep_as_exception(edit plan, date, change) }
      }
    }
  }
}

// A room that's booked for just one date may still answer the whole invitation.
fn adopt_bystanders(edit extras: Extras, plan: Plan, change: Notice) {
  for address in change.bystanders() {
    if not plan.duty.has(address) { extras.bystanders.push_unique(address) }
  }
}

// An invitation doesn't undo a change that it carries, even one with a lower number, unless it has
// an EXDATE for that date.
fn keep_as_exception(edit plan: Plan, date: Date, change: Notice) {
  if change.body is :event(event, _) { plan.exceptions[date] = some(event) }
  if change.body is :cancellation { plan.exceptions[date] = none }
}

fn read_notices(method: Method, event: Component, calendar: Component) -> List<Notice> {
  series = read_series(event)
  recurrence = read_recurrence(event, calendar)
  is_canceled = event.keyword("STATUS") == "CANCELLED"
  bodies: List<Body> = match method {
    :reply => answering(event).map(attendee => Body.reply(read_reply(attendee, event, calendar)))
    :counter => if read_counter_reply(event) is some(reply) { [:reply(reply)] } else { [] }
    :request | :cancel if is_canceled => [:cancellation]
    :request if recurrence is none => {
      plan = read_plan(event, calendar)
      exdates = Set.of(plan.exceptions.keys())
      [:plan(plan, Extras { bystanders: read_bystanders(event), exdates })]
    }
    :request => [:event(read_event(event, calendar), read_bystanders(event))]
    :cancel => {
      addresses = read_people(event).map(person => person.address)
      if addresses.is_empty() { [:cancellation] } else { [:removal(addresses)] }
    }
  }

  sent = TimeZone.utc().moment_of(read_time(event.required("DTSTAMP"), calendar))
  revision = read_revision(event)
  bodies.map(body => Notice { series, revision, sent, recurrence, body })
}

fn read_series(event: Component) -> Text {
  series = ical.unescape(event.required("UID").value.trim())
  if series.is_empty() { fail Problem { reason: "a UID is empty" } }
  series
}

fn read_time(property: Property, calendar: Component) -> Time {
  times.read(property, property.value, calendar)
}

fn read_revision(event: Component) -> Revision {
  sequence = event.optional("SEQUENCE") else return 0
  if sequence.value.trim().to_int() is some(number) and Revision.of(number) is some(revision) {
    return revision
  }

  fail Problem { reason: "SEQUENCE isn't a revision number: {excerpt(sequence.value)}" }
}

fn read_need(event: Component) -> Need? {
  need = event.optional("X-ROTA-NEED") else return none
  if need.value.trim().to_int() is some(number) and Need.of(number) is some(people) {
    return people
  }

  fail Problem { reason: "X-ROTA-NEED isn't a number from 0 to 999: {excerpt(need.value)}" }
}

fn read_recurrence(event: Component, calendar: Component) -> Time? {
  id = event.optional("RECURRENCE-ID") else return none
  if id.parameter("RANGE") is not none {
    fail Problem { reason: "a RANGE of dates isn't supported" }
  }

  read_time(id, calendar)
}

fn read_person(property: Property) -> Person? {
  value = property.value.trim().lower_ascii()
  name = property.parameter("CN") else ""

  // Apple's servers write an id of their own as the value, and put the address in EMAIL.
  escaped = value.strip_prefix("mailto:")
    else return Person.of((property.parameter("EMAIL") else value).trim(), name)

  // A URI may have %2B for a +, but some writers don't escape even a %.
  decoded = escaped.trim().percent_decode() else ""
  Person.of(decoded, name) else Person.of(escaped.trim(), name)
}

fn read_attendee(property: Property) -> Person {
  read_person(property)
    else fail Problem { reason: "the ATTENDEE {excerpt(property.value)} has no email address" }
}

fn read_people(event: Component) -> List<Person> {
  notice.each_once(event.all("ATTENDEE").map(attendee => read_attendee(attendee)))
}

// Returns an invitation's people. Someone who's listed twice takes no part if either line says so.
fn read_volunteers(event: Component) -> List<Person> {
  bystanders = Set.of(read_bystanders(event))
  listed = event.all("ATTENDEE").filter(line => takes_part(line)).map(line => read_attendee(line))
  notice.each_once(listed.filter(person => not bystanders.has(person.address)))
}

fn read_bystanders(event: Component) -> List<Text> {
  event.all("ATTENDEE")
    .filter(line => not takes_part(line))
    .filter_map(line => read_person(line)?.address)
}

fn takes_part(attendee: Property) -> Bool {
  keyword_of(attendee, "CUTYPE") is not "ROOM" | "RESOURCE"
    and keyword_of(attendee, "ROLE") != "NON-PARTICIPANT"
}

fn keyword_of(attendee: Property, name: Str) -> Text {
  (attendee.parameter(name) else "").upper_ascii()
}

fn partstat_of(attendee: Property) -> Text { keyword_of(attendee, "PARTSTAT") }

fn has_delegated(attendee: Property) -> Bool { partstat_of(attendee) == "DELEGATED" }

fn read_response(attendee: Property) -> Response {
  if has_delegated(attendee) { return :no }
  partstat = partstat_of(attendee)

  // RFC 5545 says to treat a value that isn't known as NEEDS-ACTION.
  Response.all.first_where(response => response.partstat == partstat) else :undecided
}

// Returns the attendees that a reply answers for.
fn answering(event: Component) -> List<Property> {
  var attendees = event.all("ATTENDEE")

  // Some calendars list the other guests too, and a delegate is listed with whoever asked them.
  if attendees.size > 1 {
    attendees.retain(attendee => read_response(attendee) is not :undecided)
  }

  match attendees {
    [_] => attendees
    [one, other] if is_handover(one, other) => attendees
    else => fail Problem { reason: "a reply has to answer for just one ATTENDEE" }
  }
}

fn is_handover(one: Property, other: Property) -> Bool {
  has_delegated(one) != has_delegated(other)
    and read_attendee(one).address != read_attendee(other).address
}

fn read_reply(attendee: Property, event: Component, calendar: Component) -> Reply {
  Reply {
    address: read_attendee(attendee).address,
    response: read_response(attendee),
    quoted_start: event.optional("DTSTART").map(start => read_time(start, calendar)),
    quoted_length: read_length(event, calendar),
  }
}

// A COUNTER's start and length are a proposal, and not what's being answered, so they aren't read.
fn read_counter_reply(event: Component) -> Reply? {
  attendee = event.required("ATTENDEE")
  if partstat_of(attendee) is not "DECLINED" | "TENTATIVE" { return none }
  Reply {
    address: read_attendee(attendee).address,
    response: read_response(attendee),
    has_proposal: true,
  }
}

// Returns none if the event doesn't say how long it is.
fn read_length(event: Component, calendar: Component) -> Duration? {
  match (event.optional("DTEND"), event.optional("DURATION")) {
    (some(_), some(_)) => fail Problem { reason: "a VEVENT has both DTEND and DURATION" }
    (some(end), none) => {
      start = try event.optional("DTSTART")
      zone = TimeZone.of(start, calendar)
      zone.moment_of(read_time(end, calendar)) - zone.moment_of(read_time(start, calendar))
    }
    (none, some(duration)) => times.parse_length(duration.value)
      else fail Problem { reason: "DURATION isn't a length of time: {excerpt(duration.value)}" }
    (none, none) => none
  }
}

fn read_event(event: Component, calendar: Component) -> Event {
  property = event.required("DTSTART")
  start = read_time(property, calendar)
  if not property.value.has('T') { fail Problem { reason: "an all-day event isn't supported" } }
  length = read_length(event, calendar) else 0s
  if length < 0s { fail Problem { reason: "a VEVENT ends before it starts" } }
  duty = Duty {
    title: event.text("SUMMARY"),
    place: event.text("LOCATION"),
    description: event.text("DESCRIPTION"),
    people: read_volunteers(event),
    own_need: read_need(event),
  }

  Event { start, length, duty }
}

fn read_plan(event: Component, calendar: Component) -> Plan {
  for name in ["RDATE", "EXRULE"] {
    if not event.all(name).is_empty() { fail Problem { reason: "{name} isn't supported" } }
  }

  first = read_event(event, calendar)
  var plan = Plan {
    organizer: if event.optional("ORGANIZER") is some(line) { read_person(line) } else { none },
    zone: TimeZone.of(event.required("DTSTART"), calendar),
    first: first.start.wall.date,
    last: first.start.wall.date,
    weeks_apart: 1,
    starts_at: first.start.wall.time,
    length: first.length,
    duty: Duty { ..first.duty, own_need: none },
    need: first.duty.own_need,
  }

  if event.optional("RRULE") is some(rule) { apply_rule(edit plan, rule, calendar) }
  for left_out in event.all("EXDATE") {
    for value in left_out.value.split(',') {
      plan.exceptions[plan.zone.date_of(times.read(left_out, value, calendar))] = none
    }
  }

  plan
}

// Sets how often the plan repeats and when it ends. One that outlasts the year 9999 never ends.
fn apply_rule(edit plan: Plan, rule: Property, calendar: Component) {
  unsupported = Problem { reason: "the rule {excerpt(rule.value)} isn't a simple weekly one" }
  parts = times.rule_parts(rule)
  if parts.get("FREQ") != "WEEKLY" or (parts.has("COUNT") and parts.has("UNTIL")) {
    fail unsupported
  }

  plan.last = none
  var count: Weeks? = none, until: Date? = none
  for name, value in parts {
    match name {
      "FREQ" | "WKST" => {}
      "BYDAY" if value == times.weekday_code(plan.first) => {}
      "INTERVAL" => plan.weeks_apart = parse_weeks(value) else fail unsupported
      "COUNT" => count = parse_weeks(value) else fail unsupported
      "UNTIL" => until = last_day_by(plan, Property { name, value }, calendar)
      else => fail unsupported
    }
  }

  if count is some(dates) {
    plan.last = notice.last_date(plan.first, dates, plan.weeks_apart)
  }

  if until is some(end) and end.plus_days(1) is not none {
    days = time.days_between(plan.first, end)
    plan.last = end.plus_days(-(days % (7 * plan.weeks_apart)))
  }
}

fn parse_weeks(text: Str) -> Weeks? { Weeks.of(try text.to_int()) }

// Returns the last day on which the plan's time of day isn't after an UNTIL.
fn last_day_by(plan: Plan, until: Property, calendar: Component) -> Date {
  limit = read_time(until, calendar)
  day = plan.zone.date_of(limit)
  is_too_late =
    until.value.has('T') and plan.zone.moment_of(plan.usual_start(day)) > plan.zone.moment_of(limit)
  if day.plus_days(if is_too_late { -1 } else { 0 }) is some(last) and last >= plan.first {
    return last
  }

  fail Problem { reason: "a series ends before its first date" }
}
