const outlook_zone = """
  BEGIN:VTIMEZONE
  TZID:Eastern Standard Time
  BEGIN:STANDARD
  DTSTART:16010101T020000
  TZOFFSETFROM:-0400
  TZOFFSETTO:-0500
  RRULE:FREQ=YEARLY;INTERVAL=1;BYDAY=1SU;BYMONTH=11
  END:STANDARD
  BEGIN:DAYLIGHT
  DTSTART:16010101T020000
  TZOFFSETFROM:-0500
  TZOFFSETTO:-0400
  RRULE:FREQ=YEARLY;INTERVAL=1;BYDAY=2SU;BYMONTH=3
  END:DAYLIGHT
  END:VTIMEZONE
  """

fn start_in(line: Str, definition: Str = outlook_zone) -> Time {
  calendar = ical.parse("BEGIN:VCALENDAR\n{definition}\n{line}\nEND:VCALENDAR\n")
  start = calendar.required("DTSTART")
  read(start, start.value, calendar)
}

fn utc_of(line: Str) -> Text {
  if start_in(line).moment is some(moment) { zone.format("%F %R", moment) } else { "floating" }
}

test utc_of {
  "DTSTART:20270110T100000Z"                   => "2027-01-10 10:00"
  "DTSTART:20270110T100000"                    => "floating"
  "DTSTART;VALUE=DATE:20270110"                => "floating"
  "DTSTART;TZID=Europe/London:20270704T100000" => "2027-07-04 09:00"
  "DTSTART;TZID=Europe/London:20270328T013000" => "2027-03-28 01:30"  // skipped
  "DTSTART;TZID=Europe/London:20271031T013000" => "2027-10-31 00:30"  // comes twice
}

test "Outlook's own zone agrees with the IANA one, every Sunday of a year" {
  new_year = Date.of(2027, 1, 3) else panic("a date")
  for week in 0..52 {
    day = (new_year.plus_days(7 * week) else panic("a date")).text().replace("-", "")
    expect utc_of("DTSTART;TZID=\"Eastern Standard Time\":{day}T100000")
      == utc_of("DTSTART;TZID=America/New_York:{day}T100000")
  }
}

test "a Sunday morning in Sydney is named by a Saturday in UTC" {
  sydney = TimeZone.named("Australia/Sydney") else panic("a zone")
  expect sydney.date_of(start_in("DTSTART:20270109T230000Z")).text() == "2027-01-10"
  expect sydney.date_of(start_in("DTSTART;VALUE=DATE:20270110")).text() == "2027-01-10"
}

test "a time that can't be placed is refused" {
  line = each(
    "DTSTART:20270230T100000",
    "DTSTART:20270110T240000",
    "DTSTART:20270110T1000",
    "DTSTART:2027-01-10",
    "DTSTART;TZID=Narnia:20270110T100000",
  )
  expect start_in(line) fails Problem { .. }
}

test "a zone whose rule isn't understood is refused" {
  definition = outlook_zone.replace("BYDAY=2SU", each("BYDAY=SU;BYMONTHDAY=8", "BYDAY=2SU;COUNT=3"))
  expect start_in("DTSTART;TZID=Eastern Standard Time:20270110T100000", definition) fails Problem {
    ..,
  }
}

test parse_length {
  "PT1H30M" => 90m
  "+P1DT2H" => 26h
  "P1W"     => 168h
  "-PT1H"   => none
  "90m"     => none
}

fn moment(text: Str) -> Moment { time.parse(text) else panic("a timestamp") }

fn definition_of(name: Str) -> Component {
  start = moment("2027-01-10T10:00:00Z")
  known = TimeZone.named(name) else panic("a zone")
  known.definition(start, start) else panic("a definition")
}

test "a zone's written rules give the same offsets as the database" {
  name = each("Europe/London", "America/New_York", "Australia/Sydney", "Asia/Kolkata")
  written = defined_rules(definition_of(name)) else panic("no rules")
  known = tzdata.load(name) else panic("a zone")
  for hours in 0..24 * 800 by 5 {
    at = moment("2027-01-10T10:00:00Z") + 1h * hours
    expect written.offset_at(at).seconds == known.offset_at(at).seconds
  }
}

test "a zone with no yearly rule has its changes listed" {
  changes = definition_of("Asia/Jerusalem").children.filter(child => child.name == "DAYLIGHT")
  expect changes[1].text("DTSTART") == "20270326T020000"
  expect changes.all(change => change.all("RRULE").is_empty())
}

test "a time is written by the series' clocks, unless they can't name it" {
  london = TimeZone.named("Europe/London") else panic("a zone")
  (given, written) = each(
    ("DTSTART:20270704T090000Z", "20270704T100000"),
    ("DTSTART;TZID=Europe/London:20270328T013000", "20270328T013000"),
    ("DTSTART:20271031T013000Z", "20271031T013000Z"),
  )
  expect london.property("DTSTART", start_in(given)).value == written
}
