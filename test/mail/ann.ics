BEGIN:VCALENDAR
VERSION:2.0
METHOD:REPLY
BEGIN:VEVENT
UID:welcome@stmarys.example
SEQUENCE:0
DTSTAMP:20270310T120000Z
DTSTART:20270321T100000Z
ATTENDEE;PARTSTAT=ACCEPTED:MAILTO:Ann@Example.org
END:VEVENT
END:VCALENDAR
