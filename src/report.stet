// The rota as it's printed: who is confirmed for each service.
part proofs/listings

import printf
import time { Date }
import zone { LocalTime }
import ./answers { Status }
import ./history { Answer, History, Service, Slot }
import ./mailbox { Mailbox }
import ./notice { Need, Notice, Person, is_weekly_date }
import ./series {
  Saving, Series, answers_in, concerns, date_is_untouched, history_is_as_told, is_history_of,
  is_just_for, plain_date_follows_plan, plan_is_kept, planned, removals_in, service_from,
  version_in, weekly_slot,
}
import ./times { TimeZone }
import ./warnings { Warning }

// The days to show, including both ends.
pub data Window { from: Date? = none, to: Date? = none, today: Date }

const weeks_ahead = 12

pub data Standing { person: Person, status: Status }

// All that the rota shows of one date of a series.
pub data Listing {
  date: Date,
  title: Text,
  slot: Slot,
  usual: Slot,  // where the weekly rule puts it
  need: Need,
  standings: List<Standing>?,  // none if it's canceled
}

pub data Survey { listings: List<Listing> = [], warnings: Set<Warning> = Set() }

data Entry { start: Moment, series: Text, date: Date, lines: List<Text> }

Entry is Ordered

pub fn Window.has(self, date: Date) -> Bool { (@from else date) <= date <= (@to else date) }

// Gives a series that never ends a last day to show.
fn Window.for_series(self, series: Series) -> Window {
  if @to is not none or series.plan.last is not none { return self }
  start = max(max(@today, @from else @today), series.plan.first)
  Window { ..self, to: start.plus_days(7 * weeks_ahead) }
}

pub data Rota { text: Text, warnings: List<Text> }

pub fn rota(mailbox: Mailbox, window: Window) -> Rota {
  compile(mailbox, window, "No services.", (series, listing) => lines_for(series, listing))
}

// Puts the services in order, with the warnings. One that's given no lines is left out.
pub fn compile(
  mailbox: Mailbox,
  window: Window,
  if_empty: Str,
  describe: fn(Series, Listing) -> List<Text>?,
) -> Rota {
  var entries = List<Entry>(), found = Set<Warning>()
  for id, notices in mailbox.by_series {
    series = Series.of(notices) else {
      found.extend(warnings.for_missing_series(id, notices))
      continue
    }

    Survey { listings, warnings: for_dates } = take survey(series, window)
    found.add_all(for_dates)
    found.extend(warnings.for_series(series, notices))
    for listing in take listings {
      lines = describe(series, listing) else continue
      entries.push(Entry { start: listing.slot.start, series: id, date: listing.date, lines })
    }
  }

  Rota { text: lay_out(entries, if_empty), warnings: worded(found, mailbox) }
}

fn lay_out(take entries: List<Entry>, if_empty: Str) -> Text {
  if entries.is_empty() { return "{if_empty}\n" }
  entries.sort()
  entries.map(entry => printable(entry.lines)).join("\n")
}

// Lists the warnings in order, along with those of the messages that were ignored, with none twice.
fn worded(found: Set<Warning>, mailbox: Mailbox) -> List<Text> {
  var lines = (mailbox.warnings + found.map(warning => warning.text())).sorted()
  lines.dedup()
  lines
}

// The same messages give the same rota and warnings, in any order and however often each comes.
pub proof fn same_messages_give_same_rota(a: [Text], b: [Text], window: Window) {
  require (every text in a { b.has(text) }), (every text in b { a.has(text) })

  claim if Mailbox.of(a) returns first { rota(Mailbox.of(b), window) == rota(first, window) }

  mailbox.order_is_ignored(a, b)
}

// Titles and names come from other people, and mustn't be able to add a line or move the cursor.
fn printable(lines: [Text]) -> Text {
  lines.map(line => "{printf.replace_control_chars(line)}\n").join("")
}

// Finds what there is to show of one series.
pub fn survey(series: Series, window: Window) -> Survey {
  // Each date is listed just once, and none that's in the window is left out.
  claim result.listings.strictly_sorted((a, b) => a.date < b.date)
  claim lists_all(result.listings, series, window.for_series(series))

  // No service is listed at a time that a later invitation has changed, unless the series has a
  // warning for that date or an earlier one.
  claim every listed in result.listings {
    if is_out_of_date(listed, series.history(listed.date)) {
      warns_of_lost_time(result.warnings, series, listed.date)
    }
  }

  shown = window.for_series(series)
  var found = Survey {}, first_lost: Warning? = none
  if window.to is none and shown.to is some(end) {
    found.warnings.add(Warning { series: series.id, kind: :never_ends(end) })
  }

  dates = dates_to_try(series, shown)
  for at, date in dates {
    invariant found.listings.strictly_sorted((a, b) => a.date < b.date)
    invariant every listed in found.listings {
      dates[..at].has(listed.date) and listing_on(series, listed.date, shown) == listed
    }

    invariant every each in dates[..at] { has_listed(found.listings, series, each, shown) }
    invariant if first_lost is some(warning) {
      any day in dates[..at] { warning == lost_time_on(series, day) }
    }

    invariant every listed in found.listings {
      if is_out_of_date(listed, series.history(listed.date)) {
        first_lost?.date is some(first) and first <= listed.date
      }
    }

    history = series.history(date)
    listing = listing_for(series, date, history, shown)
    if listing is not none or shown.has(date) {
      found.warnings.extend(warnings.for_date(series, date, history))
    }

    one = take listing else continue
    if first_lost is none {
      first_lost = warnings.lost_rescheduling(series, date, history)
    }

    found.listings.push(one)
  }

  if first_lost is some(warning) { found.warnings.add(warning) }
  found
}

// A date that's outside the window may have been moved into it, so every named one is tried. So
// is the day before the window, since a change of the clocks may push its start past midnight.
fn dates_to_try(series: Series, window: Window) -> List<Date> {
  claim result.strictly_sorted((x, y) => x < y)
  claim every date: Date { result.has(date) == is_tried(series, date, window) }

  end = window.to else series.plan.last else time.date(Moment.from_ms(time.max_millis))
  weekly = series.plan.dates_through(end)
    .filter(date => time.days_between(date, window.from else date) <= 1)
  var dates = weekly + series.named_dates()
  dates.sort()
  dates.dedup()
  dates
}

fn listing_for(series: Series, date: Date, history: History, window: Window) -> Listing? {
  usual = series.slot_of(series.plan.usual_event(date))
  current = history.current()
  if current is none and not series.plan.repeats_on(date) { return none }
  slot = current?.slot else usual
  if not window.has(series.plan.zone.wall_at(slot.start).date) { return none }
  need = series.plan.need_for(current?.duty else series.plan.duty)
  service = take current
    else return Listing { date, title: series.plan.duty.title, slot, usual, need, standings: none }

  standings = service.duty.people.map(person => {
    Standing { person, status: answers.status_as_volunteer(history, slot, person.address) }
  })

  Listing { date, title: service.duty.title, slot, usual, need, standings }
}

// Says which service this is and when, and when it was if it has been moved.
pub fn heading(series: Series, listing: Listing) -> List<Text> {
  title = if listing.title.is_empty() { "" } else { "{listing.title}  " }
  var lines = List<Text>()
  lines.push("{when(series, listing.slot)}  {title}[{series.id}]")
  if listing.slot != listing.usual { lines.push("  moved from: {when(series, listing.usual)}") }
  lines
}

fn lines_for(series: Series, listing: Listing) -> List<Text> {
  var lines = heading(series, listing)
  standings = listing.standings else return lines + ["  canceled"]
  if not standings.any(each => each.status is :confirmed) { lines.push("  nobody is confirmed") }
  for wanted in Status.all {
    for each in standings {
      if each.status == wanted { lines.push("  {wanted.label}: {each.person}") }
    }
  }

  lines
}

// Describes a slot by the series' own clocks, as in Sun 2027-01-10 10:00-11:30.
fn when(series: Series, slot: Slot) -> Text {
  start = series.plan.zone.wall_at(slot.start)
  end = series.plan.zone.wall_at(slot.start + slot.length)
  until = if end.date != start.date {
    " to {day_name(end.date)} {clock_time(end)}"
  } else if slot.length > 0s {
    "-{clock_time(end)}"
  } else {
    ""
  }

  suffix = if series.plan.zone.is_utc() { " UTC" } else { "" }
  "{day_name(start.date)} {clock_time(start)}{until}{suffix}"
}

fn day_name(date: Date) -> Text { zone.format("%a %F", date.start_of_day()) }
fn clock_time(wall: LocalTime) -> Text { zone.format("%R", wall.date.at(wall.time)) }
