import ./samples { at, calendar, counter, duty, event, january }

fn notices_in(method: Str, events: Str) -> List<Notice> { read(calendar(method, events)).notices }

fn body_of(method: Str, lines: Str) -> Body { notices_in(method, event(0, lines))[0].body }

fn plan_of(lines: Str) -> Plan {
  :plan(plan, _) = body_of("REQUEST", lines) else panic("not a plan")
  plan
}

// Lists the days of January on which a series that starts on the 3rd at 10:00 is held.
fn days_of(lines: Str) -> Text {
  plan = plan_of("{duty(3, 10, "ann")}\n{lines}")
  held = plan.dates_through(january(31)).filter(date => plan.event_on(date) is not none)
  held.map(date => "{date.day}").join(" ") + if plan.last is none { " ..." } else { "" }
}

test days_of {
  ""                                         => "3"
  "RRULE:FREQ=WEEKLY"                        => "3 10 17 24 31 ..."
  "RRULE:FREQ=WEEKLY;COUNT=3;BYDAY=SU;WKST=MO" => "3 10 17"
  "RRULE:COUNT=2;FREQ=WEEKLY;INTERVAL=2"     => "3 17"
  "RRULE:FREQ=WEEKLY;UNTIL=20270117T100000Z" => "3 10 17"
  "RRULE:FREQ=WEEKLY;UNTIL=20270117T095959Z" => "3 10"
  "RRULE:FREQ=WEEKLY;UNTIL=20270117"         => "3 10 17"
  "RRULE:FREQ=WEEKLY;UNTIL=99991231T235959Z" => "3 10 17 24 31 ..."
  "RRULE:FREQ=WEEKLY;COUNT=2147483647;INTERVAL=2147483647" => "3 ..."
  "RRULE:FREQ=WEEKLY;COUNT=4\nEXDATE:20270110T100000Z,20270124T100000Z" => "3 17"
}

test "anything but a simple weekly series is refused" {
  lines = each(
    "RRULE:FREQ=MONTHLY",
    "RRULE:FREQ=WEEKLY;BYDAY=SU,WE",
    "RRULE:FREQ=WEEKLY;BYDAY=MO",
    "RRULE:FREQ=WEEKLY;COUNT=0",
    "RRULE:FREQ=WEEKLY;COUNT=2;UNTIL=20270117",
    "RRULE:FREQ=WEEKLY;UNTIL=20270103T090000Z",
    "RDATE:20270105T100000Z",
    "RECURRENCE-ID;RANGE=THISANDFUTURE:20270110T100000Z",
    "DTEND:20270103T110000Z",
    "SEQUENCE:1",
  )
  expect days_of(lines) fails Problem { .. }
}

test "an invitation needs a start, and can't end before it" {
  lines = each("", "DTSTART;VALUE=DATE:20270103", "DTSTART:{at(3, 10)}\nDTEND:{at(3, 9)}")
  expect plan_of(lines) fails Problem { .. }
}

expect notices_in("CANCEL", event(each(-1, 2_147_483_648), "")) fails Problem { .. }
expect plan_of("DTSTART;TZID=Europe/Paris:20270103T100000\nDTEND:{at(3, 11)}").length == 2h
expect notices_in("COUNTER", event(0, "")).is_empty()
expect read(calendar("ADD", event(0, ""))) fails Problem { .. }

test "people are known by their address, whatever its case" {
  lines = """
    DTSTART:{at(3, 10)}
    ATTENDEE;EMAIL=Bo@x.org;CN=bo@x.org:urn:uuid:1
    ATTENDEE;CN=Ann:MAILTO:Ann@X.org
    ATTENDEE;CN=Ann:mailto:ann@x.org
    """
  expect plan_of(lines).duty.people.map(person => "{person}") == ["Ann <ann@x.org>", "bo@x.org"]
}

test "a CANCEL that has people and no STATUS only takes them off" {
  expect body_of("CANCEL", "ATTENDEE:mailto:ann@x.org") is :removal(["ann@x.org"])
  expect body_of("CANCEL", "ATTENDEE:mailto:ann@x.org\nSTATUS:CANCELLED") is :cancellation
  expect body_of("CANCEL", "") is :cancellation
}

test "a reply is from the one attendee who answers" {
  ann = "ATTENDEE;PARTSTAT=delegated:mailto:ann@x.org"
  expect body_of("REPLY", "ATTENDEE:mailto:bo@x.org\n{ann}")
    is :reply(Reply { address: "ann@x.org", response: :no, .. })
  expect body_of("REPLY", "{ann}\nATTENDEE;PARTSTAT=DELEGATED:mailto:bo@x.org") fails Problem { .. }
  expect body_of("REPLY", "") fails Problem { .. }
}

test "an invitation includes the older changes that it's sent with, and no newer one" {
  events = event(1, "RECURRENCE-ID:{at(10, 10)}\n{duty(10, 11, "ann")}")
    + event(2, "{duty(3, 10, "ann")}\nRRULE:FREQ=WEEKLY")
    + event(3, "RECURRENCE-ID:{at(17, 10)}\n{duty(17, 11, "ann")}")
  :plan(plan, _) = notices_in("REQUEST", events)[1].body else panic("not a plan")
  expect plan.exceptions.keys() == [january(10)]
}

test "a COUNTER that can't be read is ignored, and named as far as it can be" {
  for_ann = "ignored a COUNTER message for ann@x.org"
  (good, bad, warning) = each<(Str, Str, Text)>(
    ("DTSTAMP", "X-STAMP", "coffee: {for_ann}"),
    ("SEQUENCE:0", "SEQUENCE:x", "coffee: {for_ann}"),
    ("RECURRENCE-ID", "RECURRENCE-ID;RANGE=THISANDFUTURE", "coffee: {for_ann}"),
    ("END:VEVENT", "ATTENDEE:nobody\nEND:VEVENT", "coffee: {for_ann}"),
    ("UID:coffee", "UID:", for_ann),
    ("ann@x.org", "ann", "coffee: ignored a COUNTER message"),
    ("VEVENT", "VTODO", "ignored a COUNTER message"),
  )
  message = read(counter("ann", :no, 0, 17).replace(good, bad))
  expect message.notices.is_empty() and message.warnings == [warning]
}

test "a COUNTER's no counts even if the time that it proposes makes no sense" {
  text = counter("ann", :no, 0, 17).replace(each(at(17, 15), "PT2H"), "soon")
  expect read(text).notices[0].body is :reply(Reply { response: :no, .. })
}

test "a series' number is kept apart from a date's own" {
  (value, need) = each<(Str, Need)>(("0", 0), (" 2 ", 2), ("999", 999))
  lines = "{duty(3, 10, "ann")}\nx-rota-need:{value}"
  expect plan_of(lines).need == need and plan_of(lines).duty.own_need is none
  :event(single, _) =
    body_of("REQUEST", "{lines}\nRECURRENCE-ID:{at(3, 10)}") else panic("an event")
  expect single.duty.own_need == need
}

test "a bad number makes an invitation unreadable, but not a reply or a cancellation" {
  value = each("", "-1", "1000", "two", "1.5", "1,2", "99999999999999999999", "1\nX-ROTA-NEED:2")
  lines = "{duty(3, 10, "ann")}\nX-ROTA-NEED:{value}\n{each<Text>("", "RECURRENCE-ID:{at(3, 10)}")}"
  expect body_of("REQUEST", lines) fails Problem { .. }
  expect body_of("REPLY", lines) is :reply(_)
  expect body_of("CANCEL", lines) is :removal(_)
}

table Mark     | parameter: Str           | is_answer: Bool {
  bare         | ""                       | false
  needs_action | ";PARTSTAT=NEEDS-ACTION" | false
  unknown      | ";PARTSTAT=X-LATER"      | false
  accepted     | ";PARTSTAT=ACCEPTED"     | true
  tentative    | ";partstat=Tentative"    | true
  declined     | ";PARTSTAT=\"DECLINED\"" | true
  delegated    | ";PARTSTAT=delegated"    | true
}

table Guest | ending: Str                      | who: Str {
  ann       | ":mailto:ann@x.org"              | "ann"
  ann_again | ";CN=Ann:MAILTO:Ann@X.org"       | "ann"
  bo        | ":mailto:bo@x.org"               | "bo"
  hall      | ";CUTYPE=ROOM:mailto:hall@x.org" | "hall"
}

type Guests = List<(Guest, Mark)> where it.size <= 2

fn lines_for(guests: Guests) -> Text {
  guests.map(((guest, mark)) => "ATTENDEE{mark.parameter}{guest.ending}").join("\n")
}

test "a message with no METHOD is an invitation, unless it has one attendee who has answered" (
  on_series: Guests,
  on_date: Guests?,
) {
  var events = event(0, duty(3, 10, "") + lines_for(on_series))
  if on_date is some(guests) {
    events += event(0, "RECURRENCE-ID:{at(3, 10)}\n{duty(3, 11, "")}{lines_for(guests)}")
  }

  bare = calendar("REQUEST", events).replace("METHOD:REQUEST\n", "")
  named = on_series + (on_date else [])
  if Set.of(named.map(each => each.0.who)).size == 1 and named.any(each => each.1.is_answer) {
    expect read(bare) fails Problem { .. }
  } else {
    expect read(bare).notices[0].body is :plan(_, _)
  }

  for method in ["REQUEST", "PUBLISH"] { expect notices_in(method, events)[0].body is :plan(_, _) }
}

test "a room is none of an invitation's people, even if it's listed twice or has no address" {
  lines = """
    {duty(3, 10, "ann hall")}
    ATTENDEE;CUTYPE=Room:mailto:Hall@x.org
    ATTENDEE;CUTYPE=RESOURCE:urn:uuid:1
    ATTENDEE;CUTYPE=GROUP;ROLE=OPT-PARTICIPANT:mailto:youth@x.org
    """
  expect plan_of(lines).duty.people.map(person => person.address) == ["ann@x.org", "youth@x.org"]
}

test "a room's marks mean nothing in a reply or a cancellation" {
  line = "ATTENDEE;CUTYPE=ROOM;ROLE=NON-PARTICIPANT;PARTSTAT=ACCEPTED:mailto:ann@x.org"
  expect body_of("CANCEL", line) is :removal(["ann@x.org"])
  expect body_of("REPLY", line) is :reply(Reply { address: "ann@x.org", response: :yes, .. })
  expect notices_in(each("CANCEL", "REPLY"), event(0, line))[0].bystanders().is_empty()
}
