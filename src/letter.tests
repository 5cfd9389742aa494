// Checks the text of letters about series that other calendars started.
import ./changes
import ./mailbox { Mailbox }
import ./options
import ./samples { calendar, event, january }

const india = """
  BEGIN:VTIMEZONE
  TZID:India Standard Time
  BEGIN:STANDARD
  DTSTART:16010101T000000
  TZOFFSETFROM:+0530
  TZOFFSETTO:+0530
  END:STANDARD
  END:VTIMEZONE

  """

const details = """
  DURATION:PT1H
  RRULE:FREQ=WEEKLY
  SUMMARY:Coffee\\, tea
  LOCATION:Hall
  DESCRIPTION:Milk\\nCups
  ORGANIZER;CN=Pat:mailto:pat@x.org
  ATTENDEE:mailto:ann@x.org
  """

fn series_from(start: Str) -> List<notice.Notice> {
  copy Mailbox.of([calendar("REQUEST", india + event(4, "{start}\n{details}"))]).about("coffee")
}

fn lines_of(letter: Letter) -> Text { letter.text().replace("\r\n", "\n") }

test "a cancellation of one date names it in the series' own zone, which it explains" {
  notices = series_from("DTSTART;TZID=India Standard Time:20270103T100000")
  expect lines_of(changes.cancel(notices, january(10), january(7).start_of_day())) == """
    BEGIN:VCALENDAR
    VERSION:2.0
    PRODID:-//rota//Volunteer Invitation Message Tracker//EN
    METHOD:CANCEL
    {india}BEGIN:VEVENT
    UID:coffee
    RECURRENCE-ID;TZID=India Standard Time:20270110T100000
    SEQUENCE:5
    DTSTAMP:20270107T000000Z
    DTSTART;TZID=India Standard Time:20270110T100000
    DURATION:PT1H
    STATUS:CANCELLED
    SUMMARY:Coffee\\, tea
    LOCATION:Hall
    DESCRIPTION:Milk\\nCups
    ORGANIZER;CN=Pat:mailto:pat@x.org
    ATTENDEE:mailto:ann@x.org
    END:VEVENT
    END:VCALENDAR

    """
}

test "a series with no zone and no end keeps both when it's moved" {
  notices = series_from("DTSTART:20270103T100000")
  [moved] = changes.move_series(notices, none, 90m, january(7).start_of_day()) else panic("one")
  lines = lines_of(moved)
  expect lines.contains("\nDTSTART:20270103T100000\nDURATION:PT1H30M\n")
  expect lines.contains("\nRRULE:FREQ=WEEKLY;INTERVAL=1;BYDAY=SU\n")
  expect not lines.contains("VTIMEZONE")
}

// Each start is at a change of the clocks, or else in a zone that's written in a way of its own.
table Start     | line: Str {
  floating      | "DTSTART:20270103T100000"
  utc           | "DTSTART:20270103T233000Z"
  defined       | "DTSTART;TZID=India Standard Time:20270103T001500"
  skipped       | "DTSTART;TZID=Europe/London:20270321T013000"
  twice         | "DTSTART;TZID=Europe/London:20271024T013000"
  past_midnight | "DTSTART;TZID=America/Nuuk:20270320T233000"
  skipped_day   | "DTSTART;TZID=Pacific/Apia:20111223T100000"
  first_year    | "DTSTART;TZID=Australia/Sydney:00000102T100000"
  last_year     | "DTSTART;TZID=America/New_York:99991217T100000"
}

// Reads each letter's text back, and returns the notices with those that it holds.
fn posting(notices: [Notice], letters: [Letter]) -> List<Notice> {
  expect letters.all(letter => letter.reads_back())
  notices + Mailbox.of(samples.texts_of(letters)).about("coffee")
}

test "every kind of letter reads back, whatever the clocks do" {
  var notices = series_from(each(Start.all).line)
  :plan(plan, _) = copy notices[0].body else panic("a plan")
  second = plan.first.plus_days(7) else panic("a date")
  now = january(7).start_of_day() + 300ms
  bo = Person { address: "bo@x.org", name: "Bo" }
  notices = posting(notices, [changes.cancel(notices, second, now)])
  notices = posting(notices, changes.move_series(notices, none, 2h, now))
  notices = posting(notices, [changes.restore(notices, second, now)])
  notices = posting(notices, [changes.add(notices, second, [bo], now)])
  notices = posting(notices, [changes.need(notices, second, 2, now)])
  notices = posting(notices, [changes.need(notices, none, 3, now)])
  notices = posting(notices, [changes.reply(notices, second, bo, :maybe, now)])
  notices = posting(notices, changes.move_series(notices, none, 3h, now))
  notices =
    posting(notices, [changes.move_date(notices, plan.first, changes.Timing { day: second }, now)])
  notices = posting(notices, [changes.add(notices, none, [bo], now)])
  notices = posting(notices, [changes.reply(notices, none, bo, :no, now)])
  notices = posting(notices, [changes.drop(notices, none, [bo], now)])
  _ = posting(notices, [changes.cancel(notices, none, now)])
}

// The characters that calendar text treats specially.
type Odd = Int where 0 <= it <= 13
const odd: [Str; 14] = ["n", " ", "\t", "\r", "\n", "\\", ",", ";", ":", "\"", "^", "'", "=", "é"]

fn odd_text(picks: [Odd]) -> Text { picks.map(pick => odd[pick]).join("") }

test "a letter reads back whatever its title and names hold" (title: List<Odd>, name: List<Odd>) {
  who = Person.of("ann@x.org", odd_text(name)) else panic("a person")
  asked = options.Invite {
    title: odd_text(title),
    place: odd_text(title.reversed()),
    first: january(3),
    count: 2,
    at: time.time_of_day(Moment.epoch()),
    minutes: 60,
    zone: "UTC",
    organizer: who,
    who: [who],
  }

  expect changes.invite([], "coffee", asked.plan(), Moment.epoch()).reads_back()
}

test "a letter reads back whatever another calendar's title and names held" (picks: List<Odd>) {
  raw = odd_text(picks).replace("\n", "")
  name = raw.replace("\"", "")
  lines = "DTSTART:20270103T100000\nATTENDEE;CN=\"{name}\":mailto:bo@x.org"
  text = calendar("REQUEST", event(0, "{lines}\n{details.replace("Hall", raw)}"))
  mailbox = Mailbox.of(ical.split_messages(text))
  expect changes.move_series(mailbox.about("coffee"), none, 2h, Moment.epoch())[0].reads_back()
}

test "a letter that would be read as something else is noticed" {
  notices = series_from("DTSTART:20270103T100000")
  var removal = changes.cancel(notices, none, Moment.epoch())
  removal.purpose = :removal
  expect removal.reads_back()

  // With nobody named, it would cancel the series.
  removal.event.duty.people = []
  expect not removal.reads_back()
}

test "a letter reads back for a single event that has no length" {
  lines = "DTSTART:20270103T100000Z\nORGANIZER:mailto:pat@x.org"
  mailbox = Mailbox.of([calendar("REQUEST", event(0, lines))])
  bo = Person { address: "bo@x.org" }
  expect changes.add(mailbox.about("coffee"), none, [bo], Moment.epoch()).reads_back()
}
