// Which files `show` reads, and what it does with those that it can't.
import server/scenarios { CommandResult, run_command, write_file }
import /src/main { posted, refusal, with_files, with_messages, with_tool }
import /src/samples { invite, reply }

const outlook_reply: [u8] = embed "../../test/mail/zoe.ics"
const folded_invitation: [u8] = embed "../../test/mail/invitation.ics"
const two_changes: [u8] = embed "../../test/mail/changes.ics"

test "show reads the calendar files below a folder, or those that are named" with scenarios {
  with_tool(() => {
    write_file("mail/notes.txt", "not a calendar")
    write_file("mail/in/._ann.ics", "not a calendar")
    stdout = """
      Sun 2027-01-10 10:00-11:00 UTC  Coffee  [coffee]
        confirmed: ann@x.org
        no answer: bo@x.org

      """
    for paths in ["mail", "mail/in/ann.ICS mail/coffee.ics", "mail/coffee.ics mail"] {
      expect run_command("show {paths} --from 2027-01-04 --to 2027-01-10")
        == CommandResult { stdout }
    }
  })
}

test "no rota is printed if any message can't be read, and each is named" with scenarios {
  with_tool(() => {
    write_file("mail/a.ics", invite(1, 11, "ann").replace("DTSTAMP", "X-STAMP"))
    write_file("mail/b.ics", invite(1, 11, "ann").first_bytes(50))
    expect run_command("show mail") == refusal(
      "rota: mail/a.ics: a VEVENT has no DTSTAMP\nrota: mail/b.ics: it ends before END:VCALENDAR"
    )
    expect run_command("show mail/coffee.ics mail/b.ics")
      == refusal("rota: mail/b.ics: it ends before END:VCALENDAR")
    expect run_command("show nowhere") == refusal("rota: nowhere: no such file or folder")
  })
}

test "a no with no METHOD is refused, and not taken for an invitation" with scenarios {
  with_tool(() => {
    write_file(
      "mail/bare.ics",
      reply("ann", :no, 0, sent: 1, quoting: 10).replace("METHOD:REPLY\n", ""),
    )
    expect run_command("show mail") == refusal(
      "rota: mail/bare.ics: it needs a METHOD, since it could be a reply or an invitation"
    )
  })
}

// A thorough run also damages these files, which have every part of the format in them.
test "messages from other calendars can be shown and changed" with scenarios {
  saved = [("m/a.ics", outlook_reply), ("m/b.ics", folded_invitation), ("m/c.ics", two_changes)]
  with_files(saved, () => {
    _ = posted("move m welcome@stmarys.example --at 10:30")
    expect posted("show m --from 2027-03-28").contains("confirmed: Zoë")
  })
}

const outlook_invitation = """
  BEGIN:VCALENDAR
  METHOD:REQUEST
  BEGIN:VTIMEZONE
  TZID:GMT Standard Time
  BEGIN:STANDARD
  DTSTART:16010101T020000
  TZOFFSETFROM:+0100
  TZOFFSETTO:+0000
  RRULE:FREQ=YEARLY;BYDAY=-1SU;BYMONTH=10
  END:STANDARD
  BEGIN:DAYLIGHT
  DTSTART:16010101T010000
  TZOFFSETFROM:+0000
  TZOFFSETTO:+0100
  RRULE:FREQ=YEARLY;BYDAY=-1SU;BYMONTH=3
  END:DAYLIGHT
  END:VTIMEZONE
  BEGIN:VEVENT
  UID:coffee
  DTSTAMP:20270101T000000Z
  DTSTART;TZID=GMT Standard Time:20270321T100000
  DTEND;TZID=GMT Standard Time:20270321T113000
  RRULE:FREQ=WEEKLY;UNTIL=20270328T090000Z
  SUMMARY:Tea\\, cof
   fee
  ORGANIZER:mailto:pat@x.org
  ATTENDEE;CN="Lee, Ann":mailto:an
  \tn@x.org
  END:VEVENT
  END:VCALENDAR

  """

test "a reply in UTC matches a folded invitation in a zone of its own, in summer time"
    with scenarios {
  lines = """
    RECURRENCE-ID:20270328T090000Z
    DTSTART:20270328T090000Z
    ATTENDEE;PARTSTAT=ACCEPTED:MAILTO:Ann@X.org
    """
  texts: List<Text> = [
    outlook_invitation,
    samples.calendar("REPLY", samples.event(0, lines, sent: 1)),
  ]
  with_messages(texts.map(text => text.replace("\n", "\r\n")), () => {
    expect posted("show m") == """
      Sun 2027-03-21 10:00-11:30  Tea, coffee  [coffee]
        nobody is confirmed
        no answer: Lee, Ann <ann@x.org>

      Sun 2027-03-28 10:00-11:30  Tea, coffee  [coffee]
        confirmed: Lee, Ann <ann@x.org>

      """
  })
}
