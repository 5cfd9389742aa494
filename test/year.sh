#!/bin/sh
# A year of twenty series and two hundred volunteers, who each answer every Sunday. Four teams of ten
# share each of five titles, at different hours, and two in each team decline.
set -eu

python3 - <<'PYTHON'
import os
from datetime import date, timedelta

os.mkdir("mail")

def save(name, method, series, lines):
    with open(f"mail/{name}.ics", "w") as file:
        file.write(
            f"BEGIN:VCALENDAR\nMETHOD:{method}\nBEGIN:VEVENT\nUID:s{series}\n"
            f"DTSTAMP:20270101T000000Z\n{lines}END:VEVENT\nEND:VCALENDAR\n"
        )

for series in range(20):
    people = [f"mailto:p{series * 10 + number}@example.org" for number in range(10)]
    at = f"T{10 + series // 5}0000"
    save(
        f"s{series}", "REQUEST", series,
        f"DTSTART;TZID=Europe/London:20270103{at}\nDURATION:PT1H\nRRULE:FREQ=WEEKLY;COUNT=52\n"
        f"SUMMARY:Duty {series % 5}\nX-ROTA-NEED:10\nORGANIZER:mailto:pat@example.org\n"
        + "".join(f"ATTENDEE:{person}\n" for person in people),
    )
    for week in range(52):
        day = date(2027, 1, 3) + timedelta(weeks=week)
        for number, person in enumerate(people):
            says = "DECLINED" if (number + week) % 5 == 0 else "ACCEPTED"
            save(
                f"s{series}-{day}-{number}", "REPLY", series,
                f"RECURRENCE-ID;TZID=Europe/London:{day:%Y%m%d}{at}\n"
                f"ATTENDEE;PARTSTAT={says}:{person}\n",
            )
PYTHON

"$PROGRAM" gaps mail > out
test "$(grep -c '^  8 of 10 confirmed$' out)" = 1040
test "$(grep '^  free: ' out | grep -o @ | wc -l)" = $((1040 * 24))

# Everyone is preferred, from the last down. p199 is asked by all three of the other teams for that
# duty, on each of the 41 Sundays that they haven't declined.
cp -R mail keen
"$PROGRAM" cover keen --from 2027-01-01 --to 2027-12-31 \
  $(seq -f '--prefer p%g@example.org' 199 -1 0) > out
test "$(grep -c ': send to [^,]*, [^,]*$' out)" = 1040
test "$(grep -c p199@ out)" = $((41 * 3))

"$PROGRAM" cover mail --from 2027-01-01 --to 2027-12-31 > out
test "$(grep -c ': send to [^,]*, [^,]*$' out)" = 1040
test "$("$PROGRAM" cover mail --from 2027-01-01 --to 2027-12-31)" = "Nobody to ask."

"$PROGRAM" gaps mail > out
test "$(grep -c '^  8 of 10 confirmed$' out)" = 1040
test "$(grep -c '^  chase: [^,]*, [^,]*$' out)" = 1040
