# rota

`rota` is for whoever coordinates a weekly volunteer rota by calendar invitations (iCalendar `.ics`
files). It prints who is confirmed for each service, finds cover for the services that are short, and
writes the messages to send when the plan changes.

A folder of messages is all that it keeps, and it sends nothing itself. You mail each file that it
writes to the people that it names, and save each reply that you get into that folder.

## A first rota
Build it with `stet release -o out/rota`, and put out/ on your PATH. This command invites Ann and Bo to
serve coffee on three Sundays, and says that each Sunday needs two people. It uses the folder mail, and
names the series coffee@stmarys.example. Choose a name that no other calendar event will have.
```sh
rota invite mail coffee@stmarys.example --title Coffee --first 2027-01-10 --count 3 \
  --at 10:00 --minutes 90 --zone Europe/London --organizer pat@stmarys.example \
  --who 'Ann Lee <ann@example.org>' --who bo@example.org --need 2
```
```text
mail/coffee_stmarys_example-r0-invitation.ics: send to ann@example.org, bo@example.org
```
Ann tells you in person that she can come, and Bo that he can't, so you record their answers. Cy agrees
to stand in on the first Sunday. Then the second Sunday is moved, and the third is called off. Each of
these commands names the file that it wrote, and who to send it to.
```sh
rota reply mail coffee@stmarys.example --who ann@example.org --says yes
rota reply mail coffee@stmarys.example --who bo@example.org --says no
rota add mail coffee@stmarys.example --on 2027-01-10 --who cy@example.org
rota reply mail coffee@stmarys.example --on 2027-01-10 --who cy@example.org --says yes
rota move mail coffee@stmarys.example --on 2027-01-17 --at 11:00
rota cancel mail coffee@stmarys.example --on 2027-01-24
```
`show` prints the rota. Ann accepted the old time on the 17th, so you have to ask her again.
```sh
rota show mail
```
```text
Sun 2027-01-10 10:00-11:30  Coffee  [coffee@stmarys.example]
  confirmed: Ann Lee <ann@example.org>
  confirmed: cy@example.org
  declined: bo@example.org

Sun 2027-01-17 11:00-12:30  Coffee  [coffee@stmarys.example]
  moved from: Sun 2027-01-17 10:00-11:30
  nobody is confirmed
  declined: bo@example.org
  ask again: Ann Lee <ann@example.org>

Sun 2027-01-24 10:00-11:30  Coffee  [coffee@stmarys.example]
  canceled
```
`gaps` prints just the services that are short. It says who to chase, because they have neither
confirmed nor declined, and who is free to stand in.
```sh
rota gaps mail
```
```text
Sun 2027-01-17 11:00-12:30  Coffee  [coffee@stmarys.example]
  moved from: Sun 2027-01-17 10:00-11:30
  0 of 2 confirmed
  chase: ann@example.org
  free: cy@example.org
```
`cover` writes invitations to those who are free. Ann may still say yes, so one stand-in is enough.
```sh
rota cover mail --from 2027-01-10 --to 2027-01-24
```
```text
mail/coffee_stmarys_example-r4-invitation-2027-01-17.ics: send to cy@example.org
```

## Commands
| Command | What it does |
|-|-|
| `show PATH...` | Prints the rota from files and folders, between `--from` and `--to` if they're given |
| `gaps PATH...` | Prints just the services that have too few confirmed, with the same options |
| `invite FOLDER SERIES` | Starts a series, every week or `--every` few weeks. `--need` says how many people it needs |
| `need FOLDER SERIES` | Changes that number to `--people`, from 0 to 999. Its message needn't be sent |
| `cover FOLDER` | Asks free people to stand in on the short services from `--from` to `--to`. `--prefer` says who to ask first |
| `move FOLDER SERIES` | Changes the time with `--at` or `--minutes`, or one date's day with `--to` |
| `cancel FOLDER SERIES` | Calls it off. `restore` brings back one date |
| `add FOLDER SERIES` | Puts `--who` on it. `drop` takes them off |
| `reply FOLDER SERIES` | Writes an answer, as a volunteer or for one who told you in person |

`--on DATE` limits a change or a reply to one date. A moved service is still known by its original
date. `rota COMMAND --help` lists the options. A command exits with 1 if a file can't be read or
written or a change is refused, and with 2 for a wrong command line.

Once a series has moved, a change to one date may be written in several copies, ending in -2, -3 and so
on, because a stand-in's calendar still knows that date by the old weekly time. Mail each copy to just
the people that it's listed with.

### Finding cover
A series needs one person unless it's given a number, and each date follows its series until it's given
its own. Someone who is confirmed for two overlapping services counts for neither, and `gaps` lists
them as double-booked.

Someone is free if they're confirmed for a service with the same title within twelve weeks, have never
been on this date, aren't on an overlapping service and haven't declined one that day. The least busy
comes first. `cover` adds them in that order, until the service has enough people who haven't declined,
and warns if it runs out.

`cover --prefer ed@example.org --prefer cy@example.org` asks Ed and then Cy before the others, however
busy they are, for that run alone. They're passed over without a warning where they aren't free, though
`add --on` can put them on all the same. If no invitation in the folder has a preferred address,
`cover` names it and writes nothing.

### Messages from other calendars
`rota` also reads the invitations, replies and cancellations that calendar apps send. Each has a
revision number and a time stamp, and the change with the highest number wins. "Decline and propose a
new time" counts as a no, and so does delegating.

`show` and `gaps` warn of a proposed time, and of a cancellation that seems to have gone astray. They
also warn of a lost rescheduling, which is a later invitation that gives a service another time but has
too low a number to win. Use `move` if you meant that time.

An attendee that an invitation marks CUTYPE=ROOM, CUTYPE=RESOURCE or ROLE=NON-PARTICIPANT isn't one of
its people. Their answers to it are left out, except that a no still takes back what they'd promised
as a volunteer.

## Limits
No real calendar app has been tried. The samples in test/mail were written by hand.

These limits affect who is shown as confirmed:
- Nothing checks who sent a message.
- A later no leaves someone confirmed if it isn't saved as .ics, if it names a moved service's new day,
  or if the series has moved and the no gives neither a SEQUENCE (its revision number) nor a start.
- A no to one date is forgotten once its time changes and they accept the series.
- Every time stamp is believed, even one in the future, so a yes from a device whose clock is years fast
  outranks a real no. `reply` overrides such an answer. Give it `--on` if the answer was to one date.

These affect what you get from other calendars:
- Only single events and series on one day of the week can be read. Anything else, such as a monthly
  rule or an all-day event, is refused with the file's name. One unreadable file stops every command.
- A message with no METHOD is refused if it names only one attendee, and has them as ACCEPTED,
  TENTATIVE, DECLINED or DELEGATED. Add a line `METHOD:REPLY` or `METHOD:REQUEST` below its
  `BEGIN:VCALENDAR`. Any other message with no METHOD is read as an invitation.
- Another calendar's update wipes the number needed, so set it again with `need`.
- Separate invitations that each list only their own guest hide all but one.
- A CANCEL with STATUS:CANCELLED cancels for everyone, whoever it lists.
- Some messages change nothing and get no warning. They are an EXDATE (a deleted date) or a removal of
  a volunteer that names a day which was never one of the dates, a later removal that loses on its
  number, and a later invitation that loses but moves nothing, as by only changing the people or ending
  the series sooner.
- In looking for overlaps, a time with no zone is taken to be in UTC.

These affect your own changes:
- A later invitation, even one from `add`, `need` or `cover`, ends the warning about a lost rescheduling
  or cancellation on the dates that it restates. **Run `show` first,** and deal with its warnings.
- No command changes a series' weekday or its number of dates. Canceling a series and inviting it again
  erases its past dates, so renew it under a new name.
- The messages that `rota` writes leave rooms out, so you must rebook or release a room yourself. If an
  invitation lists a room with no mark, as those from earlier versions of `rota` do, `drop` it.
- `cover` doesn't replace someone who's double-booked, so `gaps` can show a service as short while
  `cover` has nobody to ask. Drop them from one of the two services, and `cover` can then fill it.
- If a series' `move` or a `cover` is cut short, running it again finishes the job. It doesn't name the
  invitations that the first run saved, which you still have to send.
- If a run is cut short between two copies of a message, the change is made. Running it again doesn't
  write the other copies, so you have to tell their recipients another way.

## What's proved
The compiler proves these rules for all possible messages, in any series whose invitation is among
them. The proofs start once the calendar text has been read, and stop before anything is printed. They
don't rule out a crash, or the limits above.

About the rota:
- The same messages give the same rota and warnings, in any order and however often each is read.
- Each date is listed at most once. If it's going ahead, it's at a time that its highest-numbered
  invitation gave.
- Canceling one date, or any other message about one date, changes nothing on the other dates.
- Someone is confirmed only if they said yes to an invitation that had them on the duty at this very
  time, and no higher-numbered message has moved it, canceled it or taken them off.
- Nobody is confirmed who, since their last yes, has said no to an invitation for this date and time.
  Declining the series also takes back an earlier yes or maybe to one date.
- Someone is shown as declined only if they said no.
- A proposal of a new time moves nothing, and is never read as a yes.

About gaps and cover, once the services have been gathered:
- `gaps` picks out a service just when it's going ahead and too few are confirmed for it, not counting
  those who are double-booked.
- `cover` writes only to people who are free. It chooses nobody for two overlapping services.
- In choosing for a service, `cover` takes as many as it lacks, or else all who are free, and takes the
  preferred first.

About changes and files:
- `invite`, `move`, `cancel`, `restore`, `add`, `drop` and `need` make the change that you asked for,
  unless they're refused. Each is numbered above every message about its series that was read.
- `add`, `drop`, `need` and `reply` move no service, and leave everyone else where they stood.
- No command replaces or removes a file, and `show` and `gaps` write none. They print no rota once a
  file or a message has been reported as unreadable.

The proofs about changes rest on a check that's made on every run. Before a message is saved, its text
is read back, and the command is refused if that isn't what was meant.

These are the main rules. The `claim` lines in src/ state them exactly, along with finer ones.

## What's only tested
- Finding the files, reading and writing calendar text, and working out time zones are only tested. So
  is telling people apart by their addresses, and telling them from rooms.
- Sorting and printing the rota are only tested, and so are some of the rules for answers that come
  late or out of order. The printed rota is compared with a plain model, on generated changes and answers.
- Which warnings are printed is only tested.
- Gathering the services that are nearby or overlap, who is to be chased, and the order of those who
  are free are only tested. So is that `cover` goes through every short service, and writes to just
  those it chose. `gaps` and `cover` are compared with a plain model on generated rotas.
- When a change is refused, who its messages are for, and that they're all saved are only tested. So is
  that each stand-in's calendar ends up with the duty that's shown, and that the answer which `reply`
  writes is the one shown.

Other tests cover damaged files, links in the folder, two commands at once, crashes, ten years of
replies, and a year of twenty series and two hundred volunteers.

## Working on it
Run `stet prove --thorough` and then `stet test --thorough --scripts` to check a change. NOTES.md has
the finer rules. A module's tests are beside it in src/, the tests of whole commands are in
src/commands/ by subject, and the longer proofs are in src/proofs/.
