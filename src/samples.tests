// Builds messages for tests, as text. Days are in January 2027, whose Sundays are 3, 10, 17, 24 and
// 31, and times are in UTC.
import time { Date }

pub fn january(day: Int) -> Date { Date.of(2027, 1, day) else panic("a day in January") }

pub fn at(day: Int, hour: Int) -> Text { "202701{day.zero_pad(2)}T{hour.zero_pad(2)}0000Z" }

// `sent` counts minutes, on the first of the month.
pub fn event(revision: Int, lines: Str, sent: Int = 0) -> Text {
  stamp = "20270101T{(sent / 60).zero_pad(2)}{(sent % 60).zero_pad(2)}00Z"
  "BEGIN:VEVENT\nUID:coffee\nSEQUENCE:{revision}\nDTSTAMP:{stamp}\n{lines}\nEND:VEVENT\n"
}

pub fn calendar(method: Str, events: Str) -> Text {
  "BEGIN:VCALENDAR\nMETHOD:{method}\n{events}END:VCALENDAR\n"
}

// `people` is names with spaces between them.
pub fn attendees(people: Str) -> Text {
  people.words().map(name => "ATTENDEE:mailto:{name}@x.org").join("\n")
}

pub fn duty(day: Int, hour: Int, people: Str) -> Text {
  "DTSTART:{at(day, hour)}\nDURATION:PT1H\nSUMMARY:Coffee\nORGANIZER:mailto:pat@x.org\n"
    + attendees(people)
}
