BEGIN:VCALENDAR
VERSION:2.0
METHOD:REPLY
BEGIN:VTIMEZONE
TZID:W. Europe Standard Time
BEGIN:STANDARD
DTSTART:16010101T030000
TZOFFSETFROM:+0200
TZOFFSETTO:+0100
RRULE:FREQ=YEARLY;INTERVAL=1;BYDAY=-1SU;BYMONTH=10
END:STANDARD
BEGIN:DAYLIGHT
DTSTART:16010101T020000
TZOFFSETFROM:+0100
TZOFFSETTO:+0200
RRULE:FREQ=YEARLY;INTERVAL=1;BYDAY=-1SU;BYMONTH=3
END:DAYLIGHT
END:VTIMEZONE
BEGIN:VEVENT
ATTENDEE;PARTSTAT=ACCEPTED;CN=Zoë:mailto:zoe@example.org
UID:welcome@stmarys.example
RECURRENCE-ID;TZID=W. Europe Standard Time:20270328T110000
SUMMARY;LANGUAGE=en-GB:Accepted: Welcome\, Easter dawn
DTSTART;TZID=W. Europe Standard Time:20270328T070000
DTEND;TZID=W. Europe Standard Time:20270328T080000
DTSTAMP:20270307T080000Z
SEQUENCE:1
END:VEVENT
END:VCALENDAR
