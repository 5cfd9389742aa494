BEGIN:VCALENDAR
PRODID:-//Example//Calendar//EN
VERSION:2.0
METHOD:REQUEST
BEGIN:VEVENT
UID:welcome@stmarys.example
SEQUENCE:0
DTSTAMP:20270301T090000Z
DTSTART;TZID=Europe/London:20270321T100000
DTEND;TZID=Europe/London:20270321T113000
RRULE:FREQ=WEEKLY;UNTIL=20270411T090000Z;BYDAY=SU
SUMMARY:Welcome\, hymn books
ORGANIZER;CN=Pat:mailto:pat@stmarys.example
ATTENDEE;CUTYPE=INDIVIDUAL;ROLE=REQ-PARTICIPANT;PARTSTAT=NEEDS-ACTION;RSVP=
 TRUE;CN="Lee, Ann":mailto:ann@example.org
ATTENDEE;CUTYPE=INDIVIDUAL;ROLE=REQ-PARTICIPANT;PARTSTAT=NEEDS-ACTION;RSVP=
 TRUE;CN=Zoë:mailto:zoe@example.org
BEGIN:VALARM
ACTION:EMAIL
TRIGGER:-P1D
SUMMARY:Reminder
ATTENDEE:mailto:office@stmarys.example
END:VALARM
END:VEVENT
END:VCALENDAR
