// Checks the text of letters about series that other calendars started.
import ./changes
import ./mailbox { Mailbox }
import ./samples { calendar, event, january }

const india = """
  BEGIN:VTIMEZONE
  TZID:India Standard Time
  BEGIN:STANDARD
  DTSTART:16010101T000000
  TZOFFSETFROM:+0530
  TZOFFSETTO:+0530
  END:STANDARD
  END:VTIMEZONE

  """

const details = """
  DURATION:PT1H
  RRULE:FREQ=WEEKLY
  SUMMARY:Coffee\\, tea
  LOCATION:Hall
  DESCRIPTION:Milk\\nCups
  ORGANIZER;CN=Pat:mailto:pat@x.org
  ATTENDEE:mailto:ann@x.org
  """

fn series_from(start: Str) -> List<notice.Notice> {
  copy Mailbox.of([calendar("REQUEST", india + event(4, "{start}\n{details}"))]).about("coffee")
}

fn lines_of(letter: Letter) -> Text { letter.text().replace("\r\n", "\n") }

test "a cancellation of one date names it in the series' own zone, which it explains" {
  notices = series_from("DTSTART;TZID=India Standard Time:20270103T100000")
  expect lines_of(changes.cancel(notices, january(10), january(7).start_of_day())) == """
    BEGIN:VCALENDAR
    VERSION:2.0
    PRODID:-//rota//Volunteer Invitation Message Tracker//EN
    METHOD:CANCEL
    {india}BEGIN:VEVENT
    UID:coffee
    RECURRENCE-ID;TZID=India Standard Time:20270110T100000
    SEQUENCE:5
    DTSTAMP:20270107T000000Z
    DTSTART;TZID=India Standard Time:20270110T100000
    DURATION:PT1H
    STATUS:CANCELLED
    SUMMARY:Coffee\\, tea
    LOCATION:Hall
    DESCRIPTION:Milk\\nCups
    ORGANIZER;CN=Pat:mailto:pat@x.org
    ATTENDEE:mailto:ann@x.org
    END:VEVENT
    END:VCALENDAR

    """
}

test "a series with no zone and no end keeps both when it's moved" {
  notices = series_from("DTSTART:20270103T100000")
  [moved] = changes.move_series(notices, none, 90m, january(7).start_of_day()) else panic("one")
  lines = lines_of(moved)
  expect lines.contains("\nDTSTART:20270103T100000\nDURATION:PT1H30M\n")
  expect lines.contains("\nRRULE:FREQ=WEEKLY;INTERVAL=1;BYDAY=SU\n")
  expect not lines.contains("VTIMEZONE")
}
