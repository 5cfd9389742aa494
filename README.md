# rota

Keeps track of a weekly volunteer rota that's sent as calendar invitations (iCalendar `.ics` files).
It prints who is confirmed for each service, and writes the messages to send when the plan changes.

A folder of messages is all that it keeps. Save each reply that you get into that folder, and mail
each file that it writes to the people that it names. It sends nothing itself.

## Using it
`stet release -o out/rota` builds it. With out/ on your PATH:

```sh
rota invite mail coffee@stmarys.example --title Coffee --first 2027-01-10 --count 3 \
  --at 10:00 --minutes 90 --zone Europe/London --organizer pat@stmarys.example \
  --who 'Ann Lee <ann@example.org>' --who bo@example.org
rota reply mail coffee@stmarys.example --who ann@example.org --says yes
rota move mail coffee@stmarys.example --on 2027-01-17 --at 11:00
rota cancel mail coffee@stmarys.example --on 2027-01-24
rota show mail
```
The last command prints:
```text
Sun 2027-01-10 10:00-11:30  Coffee  [coffee@stmarys.example]
  confirmed: Ann Lee <ann@example.org>
  no answer: bo@example.org

Sun 2027-01-17 11:00-12:30  Coffee  [coffee@stmarys.example]
  moved from: Sun 2027-01-17 10:00-11:30
  nobody is confirmed
  ask again: Ann Lee <ann@example.org>
  no answer: bo@example.org

Sun 2027-01-24 10:00-11:30  Coffee  [coffee@stmarys.example]
  canceled
```
"Ask again" means that Ann answered, but not for the duty as it now stands. The name in brackets is
the series' UID, so choose one that no other calendar event will have.

| Command | What it does |
|-|-|
| `show PATH...` | Prints the rota from files and folders, between `--from` and `--to` if they're given |
| `invite FOLDER SERIES` | Starts a series, every week or `--every` few weeks |
| `move FOLDER SERIES` | Changes the time with `--at` or `--minutes`, or one date's day with `--to` |
| `cancel FOLDER SERIES` | Calls it off. `restore` brings back one date |
| `add FOLDER SERIES` | Puts `--who` on it. `drop` takes them off |
| `reply FOLDER SERIES` | Writes an answer, as a volunteer or for one who told you in person |

`--on DATE` limits a change or a reply to one date. A moved service is still known by its original
date. `rota COMMAND --help` lists the options. It exits with 1 if a file can't be read or written or
a change is refused, and with 2 for a wrong command line.

It reads other calendars' messages too, for single events and for series on one day of the week.
Anything else, such as a monthly rule or an all-day event, is refused with the file's name.

## What's proved
- Someone is confirmed only if they said yes to a revision that had them on the duty at this very
  time, and no higher revision has moved it, canceled it or taken them off.
- A yes to one date doesn't confirm them once they've sent the same reply with a no, or declined the
  series. Nor does a yes to the series, once they've declined that invitation or a newer one. If
  their last word on a date is a no to its newest invitation, they've declined it, whatever they
  said to the series.
- Someone whose only answer is a yes to the newest invitation is confirmed, if it has them on that
  date, unless they answered the series and the date has its own time. (Here and above, the newest
  has a higher number than all the coordinator's other messages for that date.)
- Someone whose last word is a no to an invitation that had them on the series has declined, however
  the date has been moved, canceled or restored, until the no lapses as NOTES.md says. (That leaves
  out a number that was used for two different invitations to the series.)
- Someone is shown as declined only if they said no, and haven't been off that date since. If the no
  was to the series, no later revision has canceled that. Nor has one changed the weekly time or
  left them off the series, if their revision's invitation is here and its number was used once.
- Where someone stands isn't changed by a message that takes others off, or by a newer invitation
  that repeats their time, the weekly time and whether they're on the series.
- The time in force on a date is one that its highest revision gave.
- Filing a message about one date changes nothing that's known about any other date.
- The same messages give the same rota and warnings, in any order and however often each is read.
- A change is numbered above every message that it was given, and is for the date that was asked.
- It never replaces or removes a file, and `show` writes none.

The first seven are about one date, given what each message says of it. These are only tested:
reading and writing calendar text, time zones, finding the date that a message is about and what it
says of that date and of the weekly time, and printing the rota. So is the rule that a change does
what was asked and nothing else, which is compared with a plain model on generated changes and late
answers. That `add` and `drop` write messages that leave everyone else where they stand is tested on
generated folders. Other tests cover damaged files, two commands at once, a crash during a one-file
change, and ten years of replies. No real calendar app has been tried: the samples in test/mail were
written by hand.
