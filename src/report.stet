// The rota as it's printed: who is confirmed for each service.
import printf
import time { Date }
import zone { LocalTime }
import ./answers { Status }
import ./history { History, Service, Slot }
import ./mailbox { Mailbox }
import ./series { Series }
import ./warnings

// The days to show, including both ends.
pub data Window { from: Date? = none, to: Date? = none, today: Date }

const weeks_ahead = 12

data Entry { start: Moment, series: Text, date: Date, lines: List<Text> }

Entry is Ordered

fn Window.has(self, date: Date) -> Bool { (@from else date) <= date <= (@to else date) }

// Gives a series that never ends a last day to show.
fn Window.for_series(self, series: Series) -> Window {
  if @to is not none or series.plan.last is not none { return self }
  start = max(max(@today, @from else @today), series.plan.first)
  Window { ..self, to: start.plus_days(7 * weeks_ahead) }
}

pub data Rota { text: Text, warnings: List<Text> }

pub fn rota(mailbox: Mailbox, window: Window) -> Rota {
  var entries = List<Entry>(), doubts = Set.of(mailbox.ignored.map(kind => "ignored {kind}"))
  for id, notices in mailbox.by_series {
    series = Series.of(notices) else {
      doubts.add("{id}: its invitation is missing, so its other messages are left out")
      continue
    }

    shown = window.for_series(series)
    if window.to is none and shown.to is some(end) {
      doubts.add("{id}: it never ends, so it's shown up to {end}. Use --to for another day")
    }

    doubts.extend(warnings.for_series(id, notices))
    for date in dates_to_try(series, shown) {
      history = series.history(date)
      entry = entry_for(series, date, history, shown)
      if entry is not none or shown.has(date) {
        doubts.extend(warnings.for_date(id, date, history))
      }

      if take entry is some(found) { entries.push(found) }
    }
  }

  entries.sort()
  services = entries.map(entry => printable(entry.lines))
  Rota {
    text: if services.is_empty() { "No services.\n" } else { services.join("\n") },
    warnings: doubts.keys().sorted(),
  }
}

// The same messages give the same rota and warnings, in any order and however often each comes.
pub proof fn same_messages_give_same_rota(a: [Text], b: [Text], window: Window) {
  require (every text in a { b.has(text) }), (every text in b { a.has(text) })

  claim if Mailbox.of(a) returns first { rota(Mailbox.of(b), window) == rota(first, window) }

  mailbox.order_is_ignored(a, b)
}

// Titles and names come from other people, and mustn't be able to add a line or move the cursor.
fn printable(lines: [Text]) -> Text {
  lines.map(line => "{printf.replace_control_chars(line)}\n").join("")
}

// A date that's outside the window may have been moved into it, so every named one is tried. So
// is the day before the window, since a change of the clocks may push its start past midnight.
fn dates_to_try(series: Series, window: Window) -> List<Date> {
  end = window.to else series.plan.last else time.date(Moment.from_ms(time.max_millis))
  weekly = series.plan.dates_through(end)
    .filter(date => time.days_between(date, window.from else date) <= 1)
  var dates = weekly + series.named_dates()
  dates.sort()
  dates.dedup()
  dates
}

fn entry_for(series: Series, date: Date, history: History, window: Window) -> Entry? {
  usual = series.slot_of(series.plan.usual_event(date))
  current = history.current()
  if current is none and not series.plan.repeats_on(date) { return none }
  shown = copy current else Service { slot: usual, duty: series.plan.duty }
  if not window.has(series.plan.zone.wall_at(shown.slot.start).date) { return none }
  title = if shown.duty.title.is_empty() { "" } else { "{shown.duty.title}  " }
  var lines = List<Text>()
  lines.push("{when(series, shown.slot)}  {title}[{series.id}]")
  if current is some(service) {
    if service.slot != usual { lines.push("  moved from: {when(series, usual)}") }
    lines.extend(people_lines(history, service))
  } else {
    lines.push("  canceled")
  }

  Entry { start: shown.slot.start, series: series.id, date, lines }
}

fn people_lines(history: History, service: Service) -> List<Text> {
  labels = service.duty.people.map(
    person => (answers.status(history, service.slot, person.address), "{person}")
  )
  var lines = List<Text>()
  if not labels.any(((status, _)) => status is :confirmed) { lines.push("  nobody is confirmed") }
  for wanted in Status.all {
    for (status, label) in labels {
      if status == wanted { lines.push("  {status.label}: {label}") }
    }
  }

  lines
}

// Describes a slot by the series' own clocks, as in Sun 2027-01-10 10:00-11:30.
fn when(series: Series, slot: Slot) -> Text {
  start = series.plan.zone.wall_at(slot.start)
  end = series.plan.zone.wall_at(slot.start + slot.length)
  until = if end.date != start.date {
    " to {day_name(end.date)} {clock_time(end)}"
  } else if slot.length > 0s {
    "-{clock_time(end)}"
  } else {
    ""
  }

  suffix = if series.plan.zone.is_utc() { " UTC" } else { "" }
  "{day_name(start.date)} {clock_time(start)}{until}{suffix}"
}

fn day_name(date: Date) -> Text { zone.format("%a %F", date.start_of_day()) }
fn clock_time(wall: LocalTime) -> Text { zone.format("%R", wall.date.at(wall.time)) }
