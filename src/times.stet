// Times and time zones, as calendars write them.
part vtimezone

import time { Date, TimeOfDay }
import tzdata
import zone { LocalTime }
import ./ical { Component, Problem, Property, excerpt }

// A time as a message gave it. If it named no zone it has no `moment`, and is in its series' zone.
pub data Time { wall: LocalTime, moment: Moment? = none }

type ZoneKind =
  | floating  // whatever the clock on the wall says
  | utc
  | known(Text)               // a name in the IANA database
  | defined(Text, Component)  // any other name, with the VTIMEZONE that explained it

pub type TimeZone { kind: ZoneKind, rules: zone.Zone }
  claim has_rules(@kind, @rules)

// A zone's rules follow from its kind.
spec fn has_rules(kind: ZoneKind, rules: zone.Zone) -> Bool {
  opaque
  identical(rules_of(kind), some(rules))
}

fn rules_of(kind: ZoneKind) -> zone.Zone? {
  match kind {
    :floating | :utc => zone.Zone.new_utc()
    :known(name) => tzdata.load(name)
    :defined(_, definition) => defined_rules(definition) catch _ { none }
  }
}

pub fn TimeZone.is_same_as(self, other: TimeZone) -> Bool {
  claim if result { identical(self, other) }

  @kind == other.kind
}

// In the order of `Date.weekday`.
const weekday_codes: [Str; 7] = ["MO", "TU", "WE", "TH", "FR", "SA", "SU"]

pub fn weekday_code(date: Date) -> Str { weekday_codes[date.weekday() - 1] }

pub fn TimeZone.named(name: Str) -> TimeZone? {
  if name == "UTC" { return TimeZone.utc() }
  TimeZone { kind: :known(name), rules: try tzdata.load(name) }
}

pub fn TimeZone.utc() -> TimeZone { TimeZone { kind: :utc, rules: zone.Zone.new_utc() } }

pub fn TimeZone.is_utc(self) -> Bool { @kind is :utc }

// Finds the zone of a property such as DTSTART. `calendar` is the message that it's in.
pub fn TimeZone.of(property: Property, calendar: Component) -> TimeZone {
  if property.value.trim().ends_with("Z") { return TimeZone.utc() }
  name = property.parameter("TZID")
    else return TimeZone { kind: :floating, rules: zone.Zone.new_utc() }

  if TimeZone.named(name) is some(known) { return known }
  definition = calendar.children.first_where(
    child => child.name == "VTIMEZONE" and child.text("TZID") == name
  ) else fail Problem { reason: "the time zone {excerpt(name)} is unknown" }
  rules = defined_rules(definition)
    else fail Problem { reason: "the time zone {excerpt(name)} has no simple yearly rule" }

  TimeZone { kind: :defined(name, definition), rules }
}

// As RFC 5545 says, a time that comes twice means the first, and one that's skipped moves forward.
fn TimeZone.resolve(self, wall: LocalTime) -> Moment {
  if @kind is :floating { return wall.date.at(wall.time) }
  match @rules.to_moment(wall) {
    :unique(moment) | :ambiguous(moment, _) | :skipped(_, moment) => moment
  }
}

// Returns the time at which this zone's clocks show `wall`.
pub fn TimeZone.time(self, wall: LocalTime) -> Time {
  Time { wall, moment: if @kind is :floating { none } else { @resolve(wall) } }
}

// Returns when `given` is, for a series that's kept in this zone.
pub fn TimeZone.moment_of(self, given: Time) -> Moment {
  if @kind is not :floating and given.moment is some(moment) { return moment }
  @resolve(given.wall)
}

// Returns the day that `given` is on, for a series that's kept in this zone.
pub fn TimeZone.date_of(self, given: Time) -> Date {
  // A time with no zone is on the day that it names. Any other is on the day that this zone's
  // clocks show then, unless it's one that they skip.
  claim if given.moment is none or @kind is :floating { result == given.wall.date }
  claim if given.moment is some(moment)
      and @kind is not :floating
      and is_ordinary(self, given.wall) {
    result == @rules.to_local(moment).date
  }

  // A skipped time moves forward, perhaps past midnight, but it still names its own day.
  moment = @moment_of(given)
  if @resolve(given.wall) == moment { given.wall.date } else { @wall_at(moment).date }
}

spec fn is_ordinary(zone: TimeZone, wall: LocalTime) -> Bool {
  0 < wall.date.year < 9999 and zone.rules.to_moment(wall) is not :skipped(_, _)
}

// A message that names a date by its start is filed under that date, whatever the clocks do.
pub proof fn start_names_its_date(zone: TimeZone, wall: LocalTime) {
  claim zone.date_of(zone.time(wall)) == wall.date
}

pub fn TimeZone.wall_at(self, moment: Moment) -> LocalTime {
  if @kind is not :floating { return @rules.to_local(moment) }
  LocalTime { date: time.date(moment), time: time.time_of_day(moment) }
}

pub fn TimeZone.time_at(self, moment: Moment) -> Time { Time { wall: @wall_at(moment), moment } }

// A start can be stated again from its moment alone.
pub proof fn moment_can_be_restated(zone: TimeZone, given: Time) {
  claim zone.moment_of(zone.time_at(zone.moment_of(given))) == zone.moment_of(given)

  time.epoch_day_round_trip(given.wall.date)
}

// Reads one of a property's values. A date alone is read as its midnight.
pub fn read(property: Property, value: Str, calendar: Component) -> Time {
  wall = parse_wall(value.trim())
    else fail Problem { reason: "{property.name} isn't a date or a time: {excerpt(value)}" }

  if not value.has('T') { return Time { wall } }
  TimeZone.of(Property { ..property, value }, calendar).time(wall)
}

// Restates a time by this zone's clocks, so that two are equal if they'd be written alike.
pub fn TimeZone.as_written(self, given: Time) -> Time {
  moment = @moment_of(given)

  // A time that the clocks skip is kept as it was given, since a weekly series repeats it.
  Time { wall: if @resolve(given.wall) == moment { given.wall } else { @wall_at(moment) }, moment }
}

// Writes a property such as DTSTART, by this zone's clocks.
pub fn TimeZone.property(self, name: Str, given: Time) -> Property {
  moment = @moment_of(given)
  wall = @as_written(given).wall
  match @kind {
    :floating => Property { name, value: wall_text(wall) }
    :known(id) | :defined(id, _) if @resolve(wall) == moment => {
      Property { name, parameters: [("TZID", id)], value: wall_text(wall) }
    }
    // Only UTC can name the second of two times that the clocks show alike.
    else => Property { name, value: utc_text(moment) }
  }
}

fn wall_text(wall: LocalTime) -> Text { zone.format("%Y%m%dT%H%M%S", wall.date.at(wall.time)) }
pub fn utc_text(moment: Moment) -> Text { zone.format("%Y%m%dT%H%M%SZ", moment) }

// Parses 20270110, 20270110T100000 or 20270110T100000Z.
fn parse_wall(text: Str) -> LocalTime? {
  (day, clock) = text.cut('T')
  if day.size != 8 { return none }
  ymd = try day.parse_digits(10)
  date = try Date.of(ymd / 10_000, ymd / 100 % 100, ymd % 100)
  digits = (clock else "000000").trim_suffix("Z")
  if digits.size != 6 { return none }
  hms = try digits.parse_digits(10)
  LocalTime { date, time: try TimeOfDay.of(hms / 10_000, hms / 100 % 100, hms % 100) }
}

// Splits a recurrence rule, such as FREQ=WEEKLY;COUNT=4, into its parts.
pub fn rule_parts(rule: Property) -> Map<Text, Text> {
  var parts = Map<Text, Text>()
  for part in rule.value.trim().upper_ascii().split(';') {
    if part.is_empty() { continue }
    (name, value) = part.cut('=')
    if parts.has(name) {
      fail Problem { reason: "an RRULE has more than one {excerpt(name)}" }
    }

    parts[name] = value else fail Problem { reason: "can't read {excerpt(part)} in an RRULE" }
  }

  parts
}

// Parses a DURATION, such as PT1H30M.
pub fn parse_length(text: Str) -> Duration? {
  unsigned = text.trim().trim_prefix("+")
  if not unsigned.starts_with("P") or unsigned.contains(".") { return none }
  time.parse_duration(unsigned)
}
