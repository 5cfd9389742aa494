# Reviews

## 2027-01-07, at ada3331
Two bugs. Both need an invitation from another calendar, and were seen with hand-written messages.

Tried with no fault found:
- `gaps`, `cover` and `--prefer` against a separate model, on 300 random rotas of 35 commands each,
  with several zones, moved dates and the 84-day edge. Their files were also read shuffled and twice.
- Odd names and titles, a file cut short, a linked folder, a copy of the folder inside itself, pipes,
  the years 0 and 9999, four `cover`s at once, and one that was killed and run again.
- Twenty series of 200 people, 200 people added one at a time, and a ten-year series with 390
  changes. `show`, `gaps` and `cover` each took under a second.
- The VTIMEZONE written for every zone, against tzdata 2025b for 2027 to 2029. Only Morocco, Western
  Sahara, Cuba and parts of Canada differ. That looks like a newer database, but I couldn't check.

Both bugs start from this file, m/0.ics:
```text
BEGIN:VCALENDAR
METHOD:REQUEST
BEGIN:VEVENT
UID:c
SEQUENCE:0
DTSTAMP:20270101T000000Z
DTSTART;TZID=Europe/London:20270110T100000
DURATION:PT1H
RRULE:FREQ=WEEKLY;COUNT=2
SUMMARY:Coffee
ORGANIZER:mailto:pat@x.org
ATTENDEE:mailto:ann@x.org
END:VEVENT
END:VCALENDAR
```

### Bug 1. A rescheduling is ignored with no warning, and Bo stays confirmed for the old time
Pat makes two changes with `rota`. Then she moves the series to 14:00 in her calendar, which has seen
neither change and so numbers its update 1.
```sh
rota need m c --people 2
rota add m c --who bo@x.org
rota reply m c --who bo@x.org --says yes
sleep 1
sed "s/SEQUENCE:0/SEQUENCE:1/; s/T100000/T140000/; s/^DTSTAMP.*/DTSTAMP:$(date -u +%Y%m%dT%H%M%SZ)/" \
  m/0.ics > m/1.ics
rota show m
```
**Right:** at least a warning that names the series. NOTES.md lets the highest number win, but
README.md says that two kinds of message "change nothing and get no warning", and this is neither. A
cancellation that loses in the same way does get one.

**Seen:** both Sundays at 10:00, with "confirmed: bo@x.org", and nothing on standard error.

One change is enough to lose a date. With just `add --on 2027-01-17` (the message that `cover` writes)
and Bo's yes to it, the 10th moves and the 17th stays at 10:00 with Bo confirmed. It also happens with
no change by `rota`: send the series at SEQUENCE 3 with an exception at 1, then move that date at 2.

### Bug 2. A room counts as a volunteer, so a service with nobody on it isn't a gap
The invitation books the hall, which accepts automatically. Ann, the only volunteer, declines.
```sh
sed -i '/^ATTENDEE/a ATTENDEE;CUTYPE=ROOM;ROLE=NON-PARTICIPANT:mailto:hall@x.org' m/0.ics
sed 's/REQUEST/REPLY/; /ann@/d; s/ROOM/ROOM;PARTSTAT=ACCEPTED/' m/0.ics > m/hall.ics
rota reply m c --who ann@x.org --says no
rota gaps m
rota invite m d --title Coffee --first 2027-01-24 --count 1 --at 10:00 --minutes 60 \
  --zone Europe/London --organizer pat@x.org --who bo@x.org --need 2
rota cover m --from 2027-01-24 --to 2027-01-24
```
**Right:** `gaps` lists both Sundays as "0 of 1 confirmed", since rule 11 asks for enough *people*,
and the message says that this attendee is a room which takes no part. `cover` has nobody to ask.

**Seen:** `gaps` prints "No gaps." `cover` asks the hall to serve coffee: "send to hall@x.org".

### For the owner to decide
Each of these was seen. They follow README.md or NOTES.md, but could hurt. None gives a warning unless
it says so.
1. **Another calendar's update wipes the number needed.** After `need --people 3`, an update at
   SEQUENCE 1 that only adds a place turns "1 of 3 confirmed" into "No gaps."
2. **An organizer who's listed as an attendee fills a place.** With Pat listed as CHAIR and Ann
   declined, `gaps` shows "0 of 1 confirmed" and someone free, but `cover` prints "Nobody to ask."
3. **`cover` can put someone in two places.** It asks Ann for 10:00 in London in July though she's on
   another service at 10:00 with no zone, which is taken as UTC. It also overlooks an invitation to one
   date of a series whose own invitation is missing.
4. **Dropping someone who declined makes them free that day.** Ann declines the 17th and is dropped
   from it. `cover` then asks her for another service on the 17th.
5. **Ann can stay confirmed after a later no.** That happens if the no has no SEQUENCE and the series
   has been moved, if her yes was stamped in the future, or if the file was saved as n.ics.1. It also
   happens, with a warning, if the no names a moved service by its new day.
6. **A reply with no METHOD replaces the invitation.** Ann's no of that kind cut the series to one date
   with no title, and left her confirmed for it.
7. **A removal that names a moved service's new day leaves the volunteer on it.**
8. **Anyone's message is believed.** A CANCEL that names a stranger as ORGANIZER canceled the series.
9. **A `cover` that's killed can leave an invitation that no run lists.** One saved six and listed
   five, and the next run listed only the rest. That stand-in fills a place but is never mailed.
10. **A preferred person who isn't free is passed over,** even if all that they lack is a confirmed
    duty with that title nearby. This is the open question in NOTES.md.
