BEGIN:VCALENDAR
VERSION:2.0
METHOD:REQUEST
BEGIN:VEVENT
UID:welcome@stmarys.example
RECURRENCE-ID:20270328T090000Z
SEQUENCE:1
DTSTAMP:20270305T090000Z
DTSTART;TZID=Europe/London:20270328T060000
DURATION:PT1H
SUMMARY:Welcome\, Easter dawn
ORGANIZER;CN=Pat:mailto:pat@stmarys.example
ATTENDEE;CN="Lee, Ann":mailto:ann@example.org
ATTENDEE;CN=Zoë:mailto:zoe@example.org
END:VEVENT
END:VCALENDAR
BEGIN:VCALENDAR
VERSION:2.0
METHOD:CANCEL
BEGIN:VEVENT
UID:welcome@stmarys.example
RECURRENCE-ID;TZID=Europe/London:20270404T100000
SEQUENCE:2
DTSTAMP:20270306T090000Z
STATUS:CANCELLED
ORGANIZER:mailto:pat@stmarys.example
END:VEVENT
END:VCALENDAR
