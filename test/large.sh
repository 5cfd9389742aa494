#!/bin/sh
# Ten years of a rota of 40 people who each answer every Sunday, and then the longest series there is.
set -eu

who=
for person in $(seq 40); do who="$who --who p$person@example.org"; done
common="--title Coffee --first 2027-01-10 --at 10:00 --minutes 60 --zone Europe/London"
"$PROGRAM" invite mail coffee $common --count 520 --organizer pat@example.org $who > out

python3 - <<'PYTHON'
from datetime import date, timedelta

for week in range(520):
    day = date(2027, 1, 10) + timedelta(weeks=week)
    for person in range(1, 41):
        with open(f"mail/{day}-{person}.ics", "w") as file:
            file.write(
                "BEGIN:VCALENDAR\nMETHOD:REPLY\nBEGIN:VEVENT\nUID:coffee\nDTSTAMP:20270101T000000Z\n"
                f"RECURRENCE-ID;TZID=Europe/London:{day:%Y%m%d}T100000\n"
                f"ATTENDEE;PARTSTAT=ACCEPTED:mailto:p{person}@example.org\nEND:VEVENT\nEND:VCALENDAR\n"
            )
PYTHON

"$PROGRAM" cancel mail coffee --on 2030-01-06 > out
"$PROGRAM" move mail coffee --on 2031-01-05 --at 11:00 > out
"$PROGRAM" add mail coffee --who new@example.org > out
"$PROGRAM" show mail > out
test "$(grep -c '^  confirmed: ' out)" = $((518 * 40))
test "$(grep -c '^  ask again: ' out)" = 40

"$PROGRAM" invite long coffee $common --count 416010 --organizer pat@example.org --who a@example.org > out
"$PROGRAM" reply long coffee --who a@example.org --says yes > out
"$PROGRAM" show long > out
test "$(grep -c '^  confirmed: ' out)" = 416010
tail -n 2 out | grep -q '^Sun 9999-12-26 10:00-11:00'

"$PROGRAM" need long coffee --people 999 > out
"$PROGRAM" gaps long > out
test "$(grep -c '^  1 of 999 confirmed$' out)" = 416010
"$PROGRAM" cover long --from 9999-01-01 --to 9999-12-31 > out 2> warnings
test "$(cat out)" = "Nobody to ask."
test "$(grep -c 'too few are free' warnings)" = 52
