// Builds messages for tests, as text. Days are in January 2027, whose Sundays are 3, 10, 17, 24 and
// 31, and times are in UTC.
import time { Date }
import zone
import ./ical
import ./letter { Letter }
import ./message
import ./notice { Notice, Response }
import ./series { Series }

pub fn january(day: Int) -> Date { Date.of(2027, 1, day) else panic("a day in January") }

pub fn at(day: Int, hour: Int) -> Text { "202701{day.zero_pad(2)}T{hour.zero_pad(2)}0000Z" }

// A `sent` that's from a device whose clock is decades fast.
pub const far_future = 72 * 365 * 24 * 60

// Here and below, `sent` is the stamp, in minutes from the start of the month.
pub fn event(revision: Int, lines: Str, sent: Int = 0) -> Text {
  stamp = zone.format("%Y%m%dT%H%M%SZ", january(1).start_of_day() + 1m * sent)
  "BEGIN:VEVENT\nUID:coffee\nSEQUENCE:{revision}\nDTSTAMP:{stamp}\n{lines}\nEND:VEVENT\n"
}

pub fn calendar(method: Str, events: Str) -> Text {
  "BEGIN:VCALENDAR\nMETHOD:{method}\n{events}END:VCALENDAR\n"
}

// `people` is names with spaces between them.
pub fn attendees(people: Str) -> Text {
  people.words().map(name => "ATTENDEE:mailto:{name}@x.org").join("\n")
}

pub fn duty(day: Int, hour: Int, people: Str, minutes: Int = 60, title: Str = "Coffee") -> Text {
  "DTSTART:{at(day, hour)}\nDURATION:PT{minutes}M\nSUMMARY:{title}\nORGANIZER:mailto:pat@x.org\n"
    + attendees(people)
}

// An invitation to the series, which is five Sundays unless `first` or `count` is given.
pub fn invite(
  revision: Int,
  hour: Int,
  people: Str,
  more: Str = "",
  sent: Int = 0,
  minutes: Int = 60,
  first: Int = 3,
  count: Int = 5,
  title: Str = "Coffee",
) -> Text {
  lines = "{duty(first, hour, people, minutes, title)}\nRRULE:FREQ=WEEKLY;COUNT={count}\n{more}"
  calendar("REQUEST", event(revision, lines, sent))
}

fn recurrence(day: Int?) -> Text {
  if day is some(one) { "RECURRENCE-ID:{at(one, 10)}" } else { "" }
}

pub fn invite_on(
  revision: Int,
  day: Int,
  hour: Int,
  people: Str,
  sent: Int = 0,
  minutes: Int = 60,
  moved_to: Int? = none,
  title: Str = "Coffee",
) -> Text {
  lines = "{recurrence(day)}\n{duty(moved_to else day, hour, people, minutes, title)}"
  calendar("REQUEST", event(revision, lines, sent))
}

// Sends an invitation to the series and one to a single date as one message.
pub fn together(whole: Str, single: Str) -> Text {
  whole.trim_suffix("END:VCALENDAR\n") + single.trim_prefix("BEGIN:VCALENDAR\nMETHOD:REQUEST\n")
}

pub fn cancel(revision: Int, day: Int? = none, sent: Int = 0) -> Text {
  calendar("CANCEL", event(revision, "{recurrence(day)}\nSTATUS:CANCELLED", sent))
}

pub fn remove(revision: Int, people: Str, day: Int? = none, sent: Int = 0) -> Text {
  calendar("CANCEL", event(revision, "{recurrence(day)}\n{attendees(people)}", sent))
}

// `quoting` is the hour of the start that the reply repeats.
pub fn reply(
  who: Str,
  response: Response,
  revision: Int,
  day: Int? = none,
  sent: Int = 0,
  quoting: Int? = none,
) -> Text {
  var lines = "{recurrence(day)}\nATTENDEE;PARTSTAT={response.partstat}:mailto:{who}@x.org"
  if quoting is some(hour) { lines += "\nDTSTART:{at(day else 3, hour)}" }
  calendar("REPLY", event(revision, lines, sent))
}

// Answers as `reply` does, and proposes two hours from 15:00 instead.
pub fn counter(
  who: Str,
  response: Response,
  revision: Int,
  day: Int? = none,
  sent: Int = 0,
) -> Text {
  reply(who, response, revision, day, sent, quoting: 15)
    .replace("METHOD:REPLY", "METHOD:COUNTER")
    .replace("END:VEVENT", "DURATION:PT2H\nEND:VEVENT")
}

fn in_london(name: Str, start: Str) -> Text { "{name};TZID=Europe/London:{start}00" }

fn team_duty(title: Str, start: Str, people: Str, minutes: Int) -> Text {
  "{in_london("DTSTART", start)}\nDURATION:PT{minutes}M\nSUMMARY:{title}\n"
    + "ORGANIZER:mailto:pat@x.org\n{attendees(people)}"
}

// An invitation to any series, in London. `start` is such as 20270110T1000, and `rule` is the rest
// of a weekly one.
pub fn team(
  id: Str,
  title: Str,
  start: Str,
  people: Str,
  rule: Str = "COUNT=1",
  minutes: Int = 90,
  need: Int? = none,
  revision: Int = 0,
  sent: Int = 0,
  more: Str = "",
) -> Text {
  var lines = "{team_duty(title, start, people, minutes)}\nRRULE:FREQ=WEEKLY;{rule}\n{more}"
  if need is some(number) { lines += "\nX-ROTA-NEED:{number}" }
  about(id, calendar("REQUEST", event(revision, lines, sent)))
}

// An invitation to the date of such a series whose weekly start is `known_as`.
pub fn team_on(
  id: Str,
  title: Str,
  known_as: Str,
  people: Str,
  moved_to: Str? = none,
  revision: Int = 0,
  sent: Int = 0,
) -> Text {
  lines =
    "{in_london("RECURRENCE-ID", known_as)}\n{team_duty(title, moved_to else known_as, people, 90)}"
  about(id, calendar("REQUEST", event(revision, lines, sent)))
}

pub fn about(id: Str, message: Str) -> Text { message.replace("UID:coffee", "UID:{id}") }

// Each of these people's answers to the whole of a series' first invitation.
pub fn replies(id: Str, response: Response, people: Str) -> List<Text> {
  people.words().map(who => about(id, reply(who, response, 0)))
}

pub fn texts_of(letters: [Letter]) -> List<Text> {
  letters.flat_map(letter => ical.split_messages(letter.text()))
}

pub fn series_of(texts: [Text]) -> Series {
  var notices = List<Notice>()
  for text in texts { notices.extend(message.read(text).notices) }
  Series.of(notices) else panic("there's no invitation")
}
