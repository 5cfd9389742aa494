# Reviews

## 2027-01-07, at ada3331
Two bugs. Both need an invitation from another calendar, and were seen with hand-written messages.

Tried with no fault found:
- `gaps`, `cover` and `--prefer` against a separate model, on 300 random rotas of 35 commands each,
  with several zones, moved dates and the 84-day edge. Their files were also read shuffled and twice.
- Odd names and titles, a file cut short, a linked folder, a copy of the folder inside itself, pipes,
  the years 0 and 9999, four `cover`s at once, and one that was killed and run again.
- Twenty series of 200 people, 200 people added one at a time, and a ten-year series with 390
  changes. `show`, `gaps` and `cover` each took under a second.
- The VTIMEZONE written for every zone, against tzdata 2025b for 2027 to 2029. Only Morocco, Western
  Sahara, Cuba and parts of Canada differ. That looks like a newer database, but I couldn't check.

Both bugs start from this file, m/0.ics:
```text
BEGIN:VCALENDAR
METHOD:REQUEST
BEGIN:VEVENT
UID:c
SEQUENCE:0
DTSTAMP:20270101T000000Z
DTSTART;TZID=Europe/London:20270110T100000
DURATION:PT1H
RRULE:FREQ=WEEKLY;COUNT=2
SUMMARY:Coffee
ORGANIZER:mailto:pat@x.org
ATTENDEE:mailto:ann@x.org
END:VEVENT
END:VCALENDAR
```

### Bug 1. A rescheduling is ignored with no warning, and Bo stays confirmed for the old time
Pat makes two changes with `rota`. Then she moves the series to 14:00 in her calendar, which has seen
neither change and so numbers its update 1.
```sh
rota need m c --people 2
rota add m c --who bo@x.org
rota reply m c --who bo@x.org --says yes
sleep 1
sed "s/SEQUENCE:0/SEQUENCE:1/; s/T100000/T140000/; s/^DTSTAMP.*/DTSTAMP:$(date -u +%Y%m%dT%H%M%SZ)/" \
  m/0.ics > m/1.ics
rota show m
```
**Right:** at least a warning that names the series. NOTES.md lets the highest number win, but
README.md says that two kinds of message "change nothing and get no warning", and this is neither. A
cancellation that loses in the same way does get one.

**Seen:** both Sundays at 10:00, with "confirmed: bo@x.org", and nothing on standard error.

One change is enough to lose a date. With just `add --on 2027-01-17` (the message that `cover` writes)
and Bo's yes to it, the 10th moves and the 17th stays at 10:00 with Bo confirmed. It also happens with
no change by `rota`: send the series at SEQUENCE 3 with an exception at 1, then move that date at 2.

### Bug 2. A room counts as a volunteer, so a service with nobody on it isn't a gap
The invitation books the hall, which accepts automatically. Ann, the only volunteer, declines.
```sh
sed -i '/^ATTENDEE/a ATTENDEE;CUTYPE=ROOM;ROLE=NON-PARTICIPANT:mailto:hall@x.org' m/0.ics
sed 's/REQUEST/REPLY/; /ann@/d; s/ROOM/ROOM;PARTSTAT=ACCEPTED/' m/0.ics > m/hall.ics
rota reply m c --who ann@x.org --says no
rota gaps m
rota invite m d --title Coffee --first 2027-01-24 --count 1 --at 10:00 --minutes 60 \
  --zone Europe/London --organizer pat@x.org --who bo@x.org --need 2
rota cover m --from 2027-01-24 --to 2027-01-24
```
**Right:** `gaps` lists both Sundays as "0 of 1 confirmed", since rule 11 asks for enough *people*,
and the message says that this attendee is a room which takes no part. `cover` has nobody to ask.

**Seen:** `gaps` prints "No gaps." `cover` asks the hall to serve coffee: "send to hall@x.org".

### For the owner to decide
Each of these was seen. They follow README.md or NOTES.md, but could hurt. None gives a warning unless
it says so.
1. **Another calendar's update wipes the number needed.** After `need --people 3`, an update at
   SEQUENCE 1 that only adds a place turns "1 of 3 confirmed" into "No gaps."
2. **An organizer who's listed as an attendee fills a place.** With Pat listed as CHAIR and Ann
   declined, `gaps` shows "0 of 1 confirmed" and someone free, but `cover` prints "Nobody to ask."
3. **`cover` can put someone in two places.** It asks Ann for 10:00 in London in July though she's on
   another service at 10:00 with no zone, which is taken as UTC. It also overlooks an invitation to one
   date of a series whose own invitation is missing.
4. **Dropping someone who declined makes them free that day.** Ann declines the 17th and is dropped
   from it. `cover` then asks her for another service on the 17th.
5. **Ann can stay confirmed after a later no.** That happens if the no has no SEQUENCE and the series
   has been moved, if her yes was stamped in the future, or if the file was saved as n.ics.1. It also
   happens, with a warning, if the no names a moved service by its new day.
6. **A reply with no METHOD replaces the invitation.** Ann's no of that kind cut the series to one date
   with no title, and left her confirmed for it.
7. **A removal that names a moved service's new day leaves the volunteer on it.**
8. **Anyone's message is believed.** A CANCEL that names a stranger as ORGANIZER canceled the series.
9. **A `cover` that's killed can leave an invitation that no run lists.** One saved six and listed
   five, and the next run listed only the rest. That stand-in fills a place but is never mailed.
10. **A preferred person who isn't free is passed over,** even if all that they lack is a confirmed
    duty with that title nearby. This is the open question in NOTES.md.

## 2027-01-07, at 52eb581
Two more bugs, numbered on from the first review's, which are still open. This review looked mostly at
what the volunteers are sent, and at messages that hold several events. No real calendar app was tried.

Tried with no fault found:
- A model of each volunteer's calendar, which gets only the files that name them after "send to", and
  answers from what it holds. In 500 random runs of up to 40 steps, every answer was shown, and every
  regular's calendar agreed with `show`. The stand-ins' didn't, which is bug 3.
- 2,000 weekly rules against Python's dateutil, with UNTIL at its edge, EXDATEs and replies in UTC or
  local time, Outlook-style zones in both hemispheres, alarms, and folds anywhere in a line.
- Odd and huge DURATIONs, UNTIL in 4500 and 9999, a file name that isn't UTF-8, and 300 nested folders.
- Five years of weekly swaps with a new regular each month, a file of 20,000 events, and a description
  of 27 MB. No command that I timed took two seconds.

### Bug 3. Once the series has moved, a stand-in's update or cancellation doesn't name the duty they hold
It needs only `rota`'s own commands. Anyone that `cover` asks is a stand-in too.
```sh
rota invite m c --title Coffee --first 2027-01-10 --count 2 --at 10:00 --minutes 60 \
  --zone Europe/London --organizer pat@x.org --who ann@x.org
rota add m c --on 2027-01-17 --who cy@x.org
rota move m c --at 11:00
rota cancel m c --on 2027-01-17
grep RECURRENCE-ID m/*-2027-01-17.ics
```
**Right:** the files for Cy move his 10:00 duty, and then call it off. SPEC.md promises "the update
messages needed". A calendar finds one date by its UID and RECURRENCE-ID (RFC 5546), and Cy is never
sent the series, so all that he holds is the one with 10:00.

**Seen:** these three files are all that Cy is sent. Nothing ever moves or cancels the first.
```text
m/c-r1-invitation-2027-01-17.ics:RECURRENCE-ID;TZID=Europe/London:20270117T100000
m/c-r2-invitation-2027-01-17.ics:RECURRENCE-ID;TZID=Europe/London:20270117T110000
m/c-r3-cancellation-2027-01-17.ics:RECURRENCE-ID;TZID=Europe/London:20270117T110000
```
So a calendar that matches them exactly has Cy at both 10:00 and 11:00, and still at 10:00 after the
cancellation. `show` looks right, since `rota` goes by the day alone. The model's calendars went wrong
in 54 of the 500 runs, and in none when they too went by the day.

It also happens if the 17th has its own time (`move --on 2027-01-17 --at 15:00` before the `add`). Then
moving the series sends Cy nothing, and his cancellation names 11:00, which he has never been sent.

### Bug 4. The newest invitation cancels a date, but it goes ahead with Ann confirmed and no warning
Pat's calendar moved the 17th to 11:00, and Ann accepted. Pat then deletes that date. Her calendar sends
the series with an EXDATE and a higher number, and still carries the old exception. In an empty m/:
```sh
event() { printf '%s\n' BEGIN:VEVENT UID:c DURATION:PT1H SUMMARY:Coffee \
  ORGANIZER:mailto:pat@x.org ATTENDEE:mailto:ann@x.org "$@" END:VEVENT; }
series() { event DTSTART:20270110T100000Z 'RRULE:FREQ=WEEKLY;COUNT=2' "$@"; }
moved() { event SEQUENCE:1 DTSTAMP:20270102T000000Z RECURRENCE-ID:20270117T100000Z \
  DTSTART:20270117T110000Z; }
request() { echo BEGIN:VCALENDAR; echo METHOD:REQUEST; cat; echo END:VCALENDAR; }
series SEQUENCE:0 DTSTAMP:20270101T000000Z | request > m/0.ics
moved | request > m/1.ics
rota reply m c --on 2027-01-17 --who ann@x.org --says yes
{ series SEQUENCE:2 DTSTAMP:20270105T000000Z EXDATE:20270117T100000Z; moved; } | request > m/2.ics
rota show m
```
**Right:** the 17th is canceled, since the EXDATE has both the highest number and the latest stamp. If
the old exception is meant to win, there has to be a warning. README.md says that the only EXDATE which
changes nothing and gets none is one "for a day that was never one of the dates".

**Seen:** the 17th at 11:00, with "confirmed: ann@x.org", and nothing on standard error. With the
EXDATE at the *weaker* SEQUENCE 0 or 1, it does warn that "a later message cancels it".

### For the owner to decide
Each of these was seen, and follows README.md or NOTES.md, but could hurt. None gives a warning.

11. **`cover` staffs a service that a later message cancels, and so erases the warning.** After `need`,
    another calendar cancels the 17th at SEQUENCE 0, and `show` warns. `cover` says nothing of that, and
    asks Bo for the 17th. Its invitation is now the latest, so `show` never warns again.
12. **A no to one Sunday is forgotten when the series changes.** Ann declines the 17th. The series is made
    15 minutes longer, and she accepts that. She's now confirmed for the 17th.
13. **Invitations that each list only their own guest hide everyone but one.** With a copy for Ann and one
    for Bo, of one number and stamp, only Bo is shown. Ann's yes is nowhere.
14. **Taking one guest off can cancel the whole series.** A CANCEL that lists only Ann, but has
    STATUS:CANCELLED, calls it off for Bo too, and `gaps` prints "No gaps."
15. **A no to a single event follows it to another week.** Ann declines 10 January, and another calendar
    moves the event to 7 March at the same time. She's "declined" for that, and isn't on the chase list.
16. **Renewing a series erases its past.** NOTES.md says to cancel and invite again for more dates. The
    Sundays that were served then vanish from `show`, and their people stop being free for `cover`.
17. **`reply` passes a future stamp on.** Ann once declined from a device that was set to 2030. After a
    move, `reply` records her yes. Her real no to the new time then leaves her confirmed.

One small thing: if standard output is a full disk, `add` saves its invitation and exits with 101, where
`show` exits with 1. Nothing then says who the invitation is for.
