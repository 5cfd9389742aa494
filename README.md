# rota

Keeps track of a weekly volunteer rota that's sent as calendar invitations (iCalendar `.ics` files).
It prints who is confirmed for each service, finds cover for those that are short, and writes the
messages to send when the plan changes.

A folder of messages is all that it keeps. Save each reply that you get into that folder, and mail
each file that it writes to the people that it names. It sends nothing itself.

## Using it
`stet release -o out/rota` builds it. With out/ on your PATH:

```sh
rota invite mail coffee@stmarys.example --title Coffee --first 2027-01-10 --count 3 \
  --at 10:00 --minutes 90 --zone Europe/London --organizer pat@stmarys.example \
  --who 'Ann Lee <ann@example.org>' --who bo@example.org
rota reply mail coffee@stmarys.example --who ann@example.org --says yes
rota move mail coffee@stmarys.example --on 2027-01-17 --at 11:00
rota cancel mail coffee@stmarys.example --on 2027-01-24
rota show mail
```
The last command prints:
```text
Sun 2027-01-10 10:00-11:30  Coffee  [coffee@stmarys.example]
  confirmed: Ann Lee <ann@example.org>
  no answer: bo@example.org

Sun 2027-01-17 11:00-12:30  Coffee  [coffee@stmarys.example]
  moved from: Sun 2027-01-17 10:00-11:30
  nobody is confirmed
  ask again: Ann Lee <ann@example.org>
  no answer: bo@example.org

Sun 2027-01-24 10:00-11:30  Coffee  [coffee@stmarys.example]
  canceled
```
"Ask again" means that Ann answered, but not for the duty as it now stands. The name in brackets is
the series' UID, so choose one that no other calendar event will have.

| Command | What it does |
|-|-|
| `show PATH...` | Prints the rota from files and folders, between `--from` and `--to` if they're given |
| `gaps PATH...` | Prints just the services that have too few confirmed, with the same options |
| `invite FOLDER SERIES` | Starts a series, every week or `--every` few weeks. `--need` says how many people it needs |
| `need FOLDER SERIES` | Changes that number to `--people`, from 0 to 999. Its message needn't be sent |
| `cover FOLDER` | Asks free people to stand in on the short services from `--from` to `--to`. `--prefer` says who to ask first |
| `move FOLDER SERIES` | Changes the time with `--at` or `--minutes`, or one date's day with `--to` |
| `cancel FOLDER SERIES` | Calls it off. `restore` brings back one date |
| `add FOLDER SERIES` | Puts `--who` on it. `drop` takes them off |
| `reply FOLDER SERIES` | Writes an answer, as a volunteer or for one who told you in person |

`--on DATE` limits a change or a reply to one date. A moved service is still known by its original
date. `rota COMMAND --help` lists the options. It exits with 1 if a file can't be read or written or
a change is refused, and with 2 for a wrong command line.

A stand-in's calendar knows their date by the weekly time at which they were first invited. So once the
series has moved, a change to one date may be written in several copies, ending in -2, -3 and so on.
Mail each to just the people that it's listed with.

A series needs one person unless it's given a number, and each date follows its series until it's
given its own. Under each short service's heading, `gaps` prints:
```text
  1 of 3 confirmed
  double-booked: ann@example.org
  chase: bo@example.org, di@example.org
  free: ed@example.org, cy@example.org
```
Ann is also confirmed for an overlapping service, so she counts for neither. Bo and Di have neither
confirmed nor declined. Ed and Cy are confirmed for a service with this title within twelve weeks,
have never been on this date, aren't on an overlapping service and haven't declined one that day.
The least busy comes first. `cover` adds them in that order, until enough people are on the service
who haven't declined, and warns if it runs out.

`cover --prefer ed@example.org --prefer cy@example.org` asks Ed and then Cy before the others on each
service, however busy they are, for that run alone. **They still have to be free for it,** and are
passed over without a warning where they aren't. `add --on` can put them on all the same. If no
invitation in the folder has a preferred address, `cover` names it, writes nothing and exits with 1.

`cover` doesn't replace someone who's double-booked, so `gaps` can show a service as short while
`cover` has nobody to ask. Which service they keep is your choice. Once you've dropped them from the
other, `cover` can fill it.

It reads other calendars' messages too, for single events and for series on one day of the week.
Anything else, such as a monthly rule or an all-day event, is refused with the file's name.
"Decline and propose a new time" counts as a no, and so does delegating. `show` warns of a proposed
time, and of a cancellation of one date or of the series that seems to have gone astray. It also warns
of the first service in each series that a later invitation gives another time, but with too low a
number to win. Use `move` if you meant that time. `gaps` gives the same warnings.

Some messages change nothing and get no warning: an EXDATE or a removal of a volunteer that names a day
which was never one of the dates, a later removal that loses on its number, and a later invitation
that loses but moves nothing, such as one that changes the people or ends the series sooner.

An attendee that an invitation marks CUTYPE=ROOM, CUTYPE=RESOURCE or ROLE=NON-PARTICIPANT isn't one of
its people. Their answers to it are left out, except that a no still takes back what they'd promised
as a volunteer. The messages that `rota` writes leave such attendees out, so **you must rebook a room
yourself** after a change, and release it after a cancellation. If an invitation lists a room with no
such mark, as those from earlier versions of `rota` do, `drop` it.

**A message with no METHOD is refused if it names only one attendee,** and has them as ACCEPTED,
TENTATIVE, DECLINED or DELEGATED, since it could be a reply or an invitation. Like any unreadable file,
it stops every command. Add a line `METHOD:REPLY` or `METHOD:REQUEST` below its `BEGIN:VCALENDAR`. Any
other message with no METHOD is read as an invitation.

**It believes each message's time stamp, even one in the future.** So a yes from a device whose clock
is years fast outranks a real no that's sent afterwards. `reply` overrides such an answer. Give it
`--on` if that answer was to one date.

## What's proved
These rules hold for any messages, in any series whose invitation is among them. The proofs start once
the text has been read, and stop before the rota is printed. They don't rule out a crash. The longer
ones are in src/proofs.

Which message counts:
- A date is judged by all the messages about it or about its series, and by no others. A message is
  about the day that its RECURRENCE-ID falls on in the series' zone, and what an invitation says of
  a date is its exception for that date, or else its weekly rule.
- Two invitations in one zone have the same weekly time just when weekday, start and length agree.
- A proposal of a new time (a COUNTER) is read as nothing but a no or a maybe, with no time in it.
- The time in force on a date is one that its highest revision gave, even if a message with a lower
  number was sent later.
- Each date is listed at most once, with the service that's in force, how many it needs and where
  each of its people stands. No service that starts in the days asked for is left out, unless it's
  there only because a change of the clocks pushed it past midnight, which is tested.
- If a listed service goes ahead, though a later-stamped invitation has that date at another start or
  length, then it or an earlier date of its series is picked for the warning. (That leaves out an
  invitation whose exception for the date has the time that's shown.)
- The same messages give the same rota and warnings, in any order and however often each is read.

Where someone stands on a date. These rules cover answers to the series or to that date, and not one
that names a moved service by its new day, even if it's a no. An answer "still fits" if every message
from its revision on has had its sender on the duty at this time, and any start or length that it
repeats is right. Answers to an invitation that gives their sender no part are left out first, as
NOTES.md says. Nobody loses an answer that way unless some invitation marks them.
- Nobody is confirmed or tentative by an answer to an invitation that gave them no part. But even a no
  to such an invitation keeps them from being confirmed, if it's to this time and follows their last
  yes. And if it's to the series, it takes back an earlier yes or maybe to one date.
- Someone is shown as confirmed only if they said yes to a revision that had them on the duty at
  this very time, and no higher revision has moved it, canceled it or taken them off. The same goes
  for tentative and a maybe. Either way, they haven't since sent the same reply with another answer.
- A yes to one date doesn't confirm them once they've sent the same reply with a no, or declined the
  series. Nor does a yes to the series, once they've declined that invitation or a newer one. If
  their last word on a date is a no to its newest invitation, they've declined it, whatever they
  said to the series. (The newest has a higher number than the coordinator's other messages for it.)
- Nobody is tentative or confirmed by an answer to one date that they sent before declining the
  series. If their answer to the date was then a maybe that still fits, only an answer from after
  they declined can make them either.
- A no or a maybe, and so a COUNTER, never confirms someone who wasn't confirmed, if it's stamped
  later than their last yes.
- Nobody is confirmed if, since their last yes to this time, they've said no to any invitation that
  had this date at this time, or sent an answer that matches no message.
- Someone's last answer is what's shown, if it still fits. If it's to the series, it has to be a yes,
  a maybe or an undecided, and the date has to have been at the weekly time, with no answer of its
  own that still fits.
- Someone whose last word is a no to an invitation that had them on the series has declined, however
  the date has been moved, canceled or restored, until the no lapses as NOTES.md says. (That leaves
  out a date that was going ahead without them as of that revision, a number that was used for two
  different invitations to the series, and messages that tie in stamp too and disagree about them.)
- Someone is shown as declined only if they said no, and haven't been off that date since. If the no
  was to the series, the date wasn't going ahead without them as of that revision (by at least one
  message, if several tie), and no later revision has canceled the series. Nor has one changed the
  weekly time or left them off the series, if their revision's invitation is here and its number was
  used once.
- Someone who hasn't replied is shown as "no answer". Nobody else is, unless they replied undecided
  to the duty as it stands. Someone whose answers are all outdated, as above, is "ask again".

Gaps and cover. Gathering the services from all the series is only tested, and a time with no zone is
compared as if it were in UTC.
- `gaps` describes a service just when it's going ahead and too few are confirmed for it and not
  double-booked. It has that count right, and who is double-booked.
- Someone is free just when they're confirmed for a service with this title within twelve weeks, have
  never been on this date, aren't on an overlapping service and haven't declined one that day.
- Whoever is preferred, `cover` writes only to people who are free for that service. It chooses nobody
  for two overlapping services, and no more people than a service lacks. That it writes to just those
  it chose is only tested.
- In choosing for one service, it takes as many as are lacking, or else all who are free. The preferred
  who are free come first, in order. With no preference, it starts at the top of the free list. That a
  run makes this choice for every short service, with your `--prefer` list, is only tested.
- A preferred address is refused just when no invitation has it as an attendee.

What a change does, if it isn't refused:
- Any message about one date, such as its cancellation, leaves the same services listed on every
  other date, with everyone where they stood. Every command with `--on` writes such a message.
- `invite` gives just the dates of its plan, and `cancel` calls off the date or all of them.
  `restore` brings a date back at the weekly time, with the series' people.
- `move --on` gives a date the day, time and length that were asked for, and keeps the rest. `move`
  takes along the dates that were at the weekly time, and no others. Neither changes who is on,
  even with the removals that `move` writes for regulars who are off a date.
- `add` and `drop` put on or take off just those named. Every time and duty stays, canceled dates
  stay canceled, and everyone else stands where they did.
- `need` sets the number of the series or of the date, and changes nothing else. Everyone stands
  where they did. `move`, `add` and `drop` keep each date's own number, and `move` and `add` the
  series' too. `restore` gives a date the series' duty, and so its number.
- An invitation from `cover` puts just those asked on its date, and keeps its time, duty and number.
  Everyone who was on it stands where they did, and nobody who's new to it is confirmed. (That's
  given that it's numbered above the run's earlier invitations to the series, which is tested.)
- `reply` writes the answer that was given, and changes no service and nobody else's standing.
- The copies of a message differ only in their RECURRENCE-IDs, so each makes the same change. Between
  them they go to all of its recipients, and to nobody else.
- A change is numbered above every message about its series that was read.

Files:
- No command replaces or removes a file, and `show` and `gaps` write none.
- `show` and `gaps` print no rota once a file or a message has been reported as unreadable. That none
  is skipped without a report is only tested.

## What's checked as it runs
Before a message is saved, its text is read back and compared with what was meant, and the command
is refused if they differ. It's proved that nothing is saved without that check, and the proofs
about changes rest on it.

## What's only tested
- Reading calendar text, which includes finding the exceptions that are sent with an invitation, and
  whose answers a COUNTER or a delegate's reply holds. So are whether an EXDATE beats such an
  exception, and refusing a message with no METHOD.
- That a room is none of an invitation's people, and so fills no place, and which answers are taken to
  be to an invitation that gives their sender no part.
- Which RECURRENCE-ID each recipient gets. On generated changes, a model of each stand-in's calendar
  has to hold just the duty that's shown. It takes a message about the whole series to replace all else.
- Turning a zone's clock times into moments, and comparing weekly times across zones.
- Finding and opening the files, passing the command line on, going through the series, choosing the
  days to show, and sorting and printing the services and the warnings. The printed rota is compared
  with a plain model on generated changes and late answers.
- When a change is refused, that its messages are all saved, and who they're for. The same model
  checks those.
- Gathering the services that are nearby or overlap, beyond the days asked for, and the day that
  each is on. The usual order of those who are free, that the rest follow the preferred in that
  order, their names, who is to be chased, and `cover`'s warnings. `gaps` and `cover`, with and without
  preferences, are compared with a plain model that runs `add --on`, on generated rotas.
- Which cancellations get a warning. That a lost rescheduling's warning is printed, that it's given
  when the series was moved to other days, and that there's none without cause.
- That `move` writes every removal that's due, and that those leave everyone where they stood.
- That the answer which `reply` writes is to the invitation in force, and so is the one shown.
- That two spellings of an address are one person, and that two people are never read as one.
- Which of two messages with one number is in force, and where someone stands in the cases that are
  left out above, such as when a late answer to an old time follows a current one.

Other tests cover damaged files, links in the folder, two commands at once, a crash during a move or
`cover`, letters at each kind of clock change, ten years of replies, and a year of twenty series and
two hundred volunteers. No real calendar app has been tried: the samples in test/mail were written
by hand.
