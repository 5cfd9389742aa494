// Builds messages for tests, as text. Days are in January 2027, whose Sundays are 3, 10, 17, 24 and
// 31, and times are in UTC.
import time { Date }
import ./message
import ./notice { Notice, Response }
import ./series { Series }

pub fn january(day: Int) -> Date { Date.of(2027, 1, day) else panic("a day in January") }

pub fn at(day: Int, hour: Int) -> Text { "202701{day.zero_pad(2)}T{hour.zero_pad(2)}0000Z" }

// `sent` counts minutes, on the first of the month.
pub fn event(revision: Int, lines: Str, sent: Int = 0) -> Text {
  stamp = "20270101T{(sent / 60).zero_pad(2)}{(sent % 60).zero_pad(2)}00Z"
  "BEGIN:VEVENT\nUID:coffee\nSEQUENCE:{revision}\nDTSTAMP:{stamp}\n{lines}\nEND:VEVENT\n"
}

pub fn calendar(method: Str, events: Str) -> Text {
  "BEGIN:VCALENDAR\nMETHOD:{method}\n{events}END:VCALENDAR\n"
}

// `people` is names with spaces between them.
pub fn attendees(people: Str) -> Text {
  people.words().map(name => "ATTENDEE:mailto:{name}@x.org").join("\n")
}

pub fn duty(day: Int, hour: Int, people: Str) -> Text {
  "DTSTART:{at(day, hour)}\nDURATION:PT1H\nSUMMARY:Coffee\nORGANIZER:mailto:pat@x.org\n"
    + attendees(people)
}

// Five Sundays, from the 3rd.
pub fn invite(revision: Int, hour: Int, people: Str, more: Str = "", sent: Int = 0) -> Text {
  lines = "{duty(3, hour, people)}\nRRULE:FREQ=WEEKLY;COUNT=5\n{more}"
  calendar("REQUEST", event(revision, lines, sent))
}

fn recurrence(day: Int?) -> Text {
  if day is some(one) { "RECURRENCE-ID:{at(one, 10)}" } else { "" }
}

pub fn invite_on(revision: Int, day: Int, hour: Int, people: Str) -> Text {
  calendar("REQUEST", event(revision, "{recurrence(day)}\n{duty(day, hour, people)}"))
}

// Sends an invitation to the series and one to a single date as one message.
pub fn together(whole: Str, single: Str) -> Text {
  whole.trim_suffix("END:VCALENDAR\n") + single.trim_prefix("BEGIN:VCALENDAR\nMETHOD:REQUEST\n")
}

pub fn cancel(revision: Int, day: Int? = none) -> Text {
  calendar("CANCEL", event(revision, "{recurrence(day)}\nSTATUS:CANCELLED"))
}

pub fn remove(revision: Int, people: Str, day: Int? = none) -> Text {
  calendar("CANCEL", event(revision, "{recurrence(day)}\n{attendees(people)}"))
}

// `quoting` is the hour of the start that the reply repeats.
pub fn reply(
  who: Str,
  response: Response,
  revision: Int,
  day: Int? = none,
  sent: Int = 0,
  quoting: Int? = none,
) -> Text {
  var lines = "{recurrence(day)}\nATTENDEE;PARTSTAT={response.partstat}:mailto:{who}@x.org"
  if quoting is some(hour) { lines += "\nDTSTART:{at(day else 3, hour)}" }
  calendar("REPLY", event(revision, lines, sent))
}

// Answers as `reply` does, and proposes two hours from 15:00 instead.
pub fn counter(
  who: Str,
  response: Response,
  revision: Int,
  day: Int? = none,
  sent: Int = 0,
) -> Text {
  reply(who, response, revision, day, sent, quoting: 15)
    .replace("METHOD:REPLY", "METHOD:COUNTER")
    .replace("END:VEVENT", "DURATION:PT2H\nEND:VEVENT")
}

// An invitation to any series, in London. `start` is such as 20270110T1000, and `rule` is the rest
// of a weekly one.
pub fn team(
  id: Str,
  title: Str,
  start: Str,
  people: Str,
  rule: Str = "COUNT=1",
  minutes: Int = 90,
  need: Int? = none,
) -> Text {
  var lines = "DTSTART;TZID=Europe/London:{start}00\nDURATION:PT{minutes}M\nSUMMARY:{title}\n"
    + "RRULE:FREQ=WEEKLY;{rule}\nORGANIZER:mailto:pat@x.org\n{attendees(people)}"
  if need is some(number) { lines += "\nX-ROTA-NEED:{number}" }
  about(id, calendar("REQUEST", event(0, lines)))
}

pub fn about(id: Str, message: Str) -> Text { message.replace("UID:coffee", "UID:{id}") }

// Each of these people's answers to the whole of a series' first invitation.
pub fn replies(id: Str, response: Response, people: Str) -> List<Text> {
  people.words().map(who => about(id, reply(who, response, 0)))
}

pub fn series_of(texts: [Text]) -> Series {
  var notices = List<Notice>()
  for text in texts { notices.extend(message.read(text).notices) }
  Series.of(notices) else panic("there's no invitation")
}
