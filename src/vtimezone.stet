// Reads and writes the VTIMEZONE with which a message explains a zone's name.
part of times

// Outlook uses names such as "GMT Standard Time", and explains each in a VTIMEZONE. This turns the
// newest rules in one into a POSIX TZ string, which holds for every year.
fn defined_rules(definition: Component) -> zone.Zone? {
  standard = try newest_observance(definition, "STANDARD")
  winter = try posix_offset(standard)
  daylight = newest_observance(definition, "DAYLIGHT") else return zone.parse_posix("STD{winter}")
  summer = try posix_offset(daylight)
  if summer == winter { return zone.parse_posix("STD{winter}") }
  zone.parse_posix(
    "STD{winter}DST{summer},{try posix_change(daylight)},{try posix_change(standard)}"
  )
}

fn newest_observance(definition: Component, name: Str) -> Component? {
  definition.children.filter(child => child.name == name).max_by(child => child.text("DTSTART"))
}

// POSIX counts hours west of UTC, so the sign is reversed.
fn posix_offset(observance: Component) -> Text? {
  offset = observance.keyword("TZOFFSETTO")
  if offset.size != 5 or not offset.is_ascii() { return none }
  sign = match offset[0] {
    '+' => "-"
    '-' => "+"
    else => return none
  }

  "{sign}{offset[1..3]}:{offset[3..]}"
}

// Writes a rule such as "the last Sunday in March at 01:00" as M3.5.0/01:00:00.
fn posix_change(observance: Component) -> Text? {
  parts = rule_parts(try observance.optional("RRULE"))
  if parts.get("FREQ") != "YEARLY" or parts.has("UNTIL") or parts.has("COUNT") { return none }
  day = try parts.get("BYDAY")
  weekday = try weekday_codes.find_where(code => day.ends_with(code))
  week = match try day.trim_suffix(weekday_codes[weekday]).to_int() {
    -1 => 5
    1 => 1
    2 => 2
    3 => 3
    4 => 4
    else => return none
  }

  at = try parse_wall(observance.keyword("DTSTART"))
  "M{try parts.get("BYMONTH")}.{week}.{(weekday + 1) % 7}/{at.time}"
}

const year = 366 * 24h

// Long enough for every month to begin on every day of the week, so a rule shows what it is.
const years_ahead = 30

// A change of the clocks. `wall` is what they show just before it.
data Onset { wall: LocalTime, before: zone.Offset, after: zone.Offset }

// Returns a VTIMEZONE that holds from `start` until well after `now`, if this zone needs one.
pub fn TimeZone.definition(self, start: Moment, now: Moment) -> Component? {
  if @kind is :defined(_, given) { return given }
  :known(id) = @kind else return none
  var definition = Component { name: "VTIMEZONE" }
  definition.add("TZID", id)
  from = start - year
  end = max(start, now) + year * years_ahead
  if not (@rules.next_change(from) is some(change) and change <= start) {
    definition.children.push(observance(@onset(from)))
  }

  var onsets = List<Onset>(), at = from
  while @rules.next_change(at) is some(change) and change <= end {
    onsets.push(@onset(change))
    at = change
  }

  for _, alike in onsets.group_by(onset => (onset.before, onset.after)) {
    if yearly_rule(alike, time.date(end - year * 2)) is some(rule) {
      var yearly = observance(alike[0])
      yearly.add("RRULE", rule)
      definition.children.push(yearly)
    } else {
      definition.children.extend(alike.map(onset => observance(onset)))
    }
  }

  definition
}

fn TimeZone.onset(self, change: Moment) -> Onset {
  before = @rules.offset_at(change - 1s)
  shown = change + Duration.from_seconds(before.seconds)
  wall = LocalTime { date: time.date(shown), time: time.time_of_day(shown) }
  Onset { wall, before, after: @rules.offset_at(change) }
}

fn observance(onset: Onset) -> Component {
  var component = Component { name: if onset.after.dst { "DAYLIGHT" } else { "STANDARD" } }
  component.add("DTSTART", wall_text(onset.wall))
  component.add("TZOFFSETFROM", onset.before.format("%z", Moment.epoch()))
  component.add("TZOFFSETTO", onset.after.format("%z", Moment.epoch()))
  component
}

// Finds the rule, if there is one, that gives these onsets and goes on until at least `lasting`.
// Some calendars understand a zone only when it's written that way.
fn yearly_rule(onsets: [Onset], lasting: Date) -> Text? {
  first = onsets[0].wall
  if onsets[onsets.size - 1].wall.date < lasting { return none }
  for index, onset in onsets {
    date = onset.wall.date
    if date.year != first.date.year + index or date.month != first.date.month { return none }
    if date.weekday() != first.date.weekday() or onset.wall.time != first.time { return none }
  }

  week =
    try [-1, 1, 2, 3, 4].first_where(week => onsets.all(onset => is_in_week(onset.wall.date, week)))
  "FREQ=YEARLY;BYMONTH={first.date.month};BYDAY={week}{weekday_code(first.date)}"
}

// Week -1 is a month's last seven days.
fn is_in_week(date: Date, week: Int) -> Bool {
  if week == -1 {
    return date.day + 7 > time.days_in_month(date.year, date.month)
  }

  (date.day + 6) / 7 == week
}
