# Notes

## Open questions about the spec
- **Should a non-participant's no leave their earlier yes alone?** The ticket says that their answers
  change nothing, but rules 2 and 9 outrank it. So someone who accepts a duty as a volunteer, and then
  declines an invitation to the series that gives them no part, is no longer confirmed.
- **Should the warning about a lost rescheduling outlast your next change?** It compares stamps with
  the invitation in force, as the ticket says. `add`, `need` and `cover` restate the time that's shown
  with a new stamp, so they end the warning for those dates, and give none themselves.

## Rules that must always hold
1. Accepting an old time never confirms me for a rescheduled duty.
2. I'm only confirmed for a service that I'm on, that I said yes to, and haven't said no to since.
3. Canceling one date leaves the rest of the series untouched.
4. The same set of messages gives the same rota, in whatever order the files are read.
5. A message that's written for a change makes that change and no other, and outranks all before it.
6. No message is ever overwritten, and no rota is printed from messages that couldn't all be read.
7. Adding or dropping another volunteer never changes where I stand, on any date.
8. A proposal of a new time never confirms anyone or moves a service.
9. Nobody is tentative or confirmed by an answer to one date that they sent before declining the
   series.
10. `cover` never asks anyone who isn't free, even if they're preferred, so it never puts someone in
    two places at once.
11. `gaps` leaves out a service that's going ahead in its range only if enough people are confirmed
    for it and not double-booked.
12. Setting a number or asking for cover confirms nobody, moves nothing, and leaves everyone already
    on a service where they stood.
13. A preference never makes `cover` ask more people for a service than it lacks.
14. Without `--prefer`, `cover` asks just the people that the usual order gives.
15. A stand-in who gets every message addressed to them holds one duty for that date, at the time
    shown, and none once it's canceled or they're dropped.
16. A service is never shown without a warning at a time that a later-stamped invitation has changed.
17. A room never fills a place on a service.

## Other rules
Which message is in force:
- The highest revision wins. At the same number, a cancellation beats an invitation to one date,
  which beats one to the series. After that, the later DTSTAMP wins. If two invitations to the
  series tie in both, one is chosen by what it says, and it's the one in force on every date.
- A newer invitation to the whole series undoes older changes to single dates, unless it repeats
  them. The invitations that this program writes always do.
- An EXDATE cancels its date even if the same message carries an exception for it with a lower number.
  One with the series' number or a higher one wins. While that's in force, the date gets the warning
  for a cancellation that lost, whatever the stamps.
- A canceled series stays canceled, on every date, until a newer invitation to the whole of it.
- A CANCEL that lists attendees and has no STATUS:CANCELLED only takes those people off (RFC 5546).
- A message with no METHOD, or with PUBLISH, is an invitation, but its PARTSTATs confirm nobody.
  README.md says when one with no METHOD is refused. For that, attendees are counted by address over
  all of its events, and rooms count too.
- A RECURRENCE-ID or an EXDATE names a day in the series' time zone, whatever its time of day.
  A start that the clocks skip still names its own day, even if it's pushed past midnight.

Which answer counts:
- When someone's last answer to the series is no, it counts on all their dates, including those with
  their own time. It outlasts a single date's being moved, canceled or restored, and any newer
  invitation to the series that keeps the weekly time and still has them on that date.
- A no to the series lapses for good on every date once a later revision changes the weekly time
  (its weekday, start or length), cancels the series or takes them off the series. It lapses for
  good on one date once they're taken off that date, or a later revision holds that date without
  them.
- A no to the series doesn't count on a date that, as of the revision answered, was going ahead
  without its sender, even if they're put on it later. It does count on one that was canceled then.
  If two invitations tied in number and stamp, it's enough that either had them on the date.
- A no to the series doesn't count on a date that its sender has been taken off since that revision,
  even if they were put back before they sent it. `reply --on` declines that date.
- A no to a revision that isn't here, or from someone who isn't on the series, counts with a warning.
  It refuses the invitation that was in force at its number, and needs one. If they weren't on the
  series, it also lapses when they're put on it.
- When a no lapses, the earlier answers to the series that it replaced don't come back.
- Any no to the series, even one that doesn't count, takes back an earlier yes or maybe to one date
  for good. Where a maybe was in force, they're "ask again" unless that no or a later answer counts
  there. An older answer never takes its place. A further no finds nothing to take back.
- Any other answer needs the invitation that it answers to be among the messages, and to name its
  sender. It lapses for good on a date once that's moved or canceled, or its sender is taken off it.
- An acceptance outlives a revision that leaves the time alone.
- A change of place isn't a rescheduling. Only the start and the length count.
- A yes to the series doesn't cover a date that has its own time, which needs its own answer.
- An answer for a date beats one for the series, except that declining the series takes back earlier
  promises for single dates. Otherwise the last one sent wins, and in a tie, the least willing.
- A later answer that matches no invitation here turns a yes into "ask again", with a warning.
- So does a later no to an old invitation with this very time, with no warning, as when it answers
  the invitation from before a date was canceled and restored.
- A no or a maybe never turns someone to confirmed, unless they've said yes since. They're "ask
  again" if it follows a no to the series that hasn't lapsed, and doesn't itself count on that date,
  or if it takes back a yes to one date that was already in doubt, and leaves only an older yes.
- An answer that repeats a start or a length is only to an invitation that had them. If one revision
  number was used for two times, only an answer that repeats what's new counts.
- A COUNTER whose only attendee is DECLINED or TENTATIVE counts as that reply, with its revision,
  stamp and date. The start and length that it proposes aren't read. Any other COUNTER is ignored,
  as is one whose series, number, stamp, date or address can't be read. Each of its events is judged
  alone, and gets a warning that names the series and the attendees, where they can be read.
- Delegating is declining. A reply that answers for two people, just one of them DELEGATED, counts
  as a reply from each, so the delegate is only confirmed if they were invited. Any other reply that
  answers for several people is refused. Other guests that it lists as undecided aren't counted.
- Stamps are believed, even in the future. `reply` stamps its answer after all the sender's others.
- People are known by email address, in any case, once a mailto:'s escapes such as %2B are undone.
  Nothing checks who really sent a file.

Attendees who take no part (CUTYPE=ROOM, CUTYPE=RESOURCE or ROLE=NON-PARTICIPANT):
- Each event is judged by its own marks, so someone may take no part in the series and yet be on one
  date. One mark is enough if they're listed twice. They need no email address.
- Their answers and COUNTERs to that revision are left out, with no warning, whatever time they
  repeat. But a no still takes back a yes or a maybe that they'd sent as a volunteer, by rules 2 and 9.
  A COUNTER that would be ignored from anyone gets its usual warning.
- If another invitation with that number gives them a part, their answer is to that one, unless it's
  stamped between the two.
- `reply` and `drop` refuse them, as not being on. `--prefer` accepts their address.

Reading and showing:
- In a folder, every .ics file is read, in subfolders too, apart from hidden ones.
- A link in the folder stops every command, since there may be messages behind it, unless it's hidden
  or is an .ics file that leads to another file in the folder. The folder itself may be a link.
- One unreadable message stops every command, unless it's a COUNTER whose lines are well formed.
  DECLINECOUNTER and REFRESH messages, and those with no events, are ignored with a warning. A
  warning doesn't change the exit code.
- A cancellation of a day that was never one of the series' dates, such as a moved service's new day,
  gets a warning. So does a service that goes ahead though a cancellation of that date, or an EXDATE
  for it, is stamped later than the invitation in force. Each names the series and the day, and is
  given if that day is in the range shown, or its service has been moved into the range.
- A series that goes ahead, though a cancellation of the whole of it is stamped later than the
  invitation to it that's in force, gets a warning that names it, whatever days are shown.
- A service in the range shown that goes ahead, though an invitation stamped later than the one in
  force gives it another start or length, gets a warning, even in `gaps` if it isn't short. There's
  one for each series, which names the first such service by its original date.
- A later invitation that starts the series on another day, and lacks this date, counts as giving it
  another start. One that only ends the series sooner doesn't, and nor does one that carries an
  exception with the time that's shown.
- A series that never ends is shown to twelve weeks past today, `--from` or its first date, whichever
  is latest, unless there's a `--to`. The calendar ends with the year 9999, in UTC.
- A carriage return in a title, a place, a description or a name is read as a line break.
- A day in a DURATION is 24 hours, even if the clocks change during it.
- Times are shown in each series' own zone. IANA names use the database that's built in. Any other
  name needs a VTIMEZONE in the same message, whose newest yearly rules are used for every year.

Changing:
- Each `--who` is one person. One that holds a second email address, even as its name, is refused.
- No option may be given twice, apart from `--prefer`, and `--who` for `invite`, `add` and `drop`.
- A change to a series applies to its past dates too. To change its weekday or its number of dates,
  cancel it and invite again.
- Moving a series leaves a date that has its own time where it is. A stand-in on a date that does
  move gets a message of their own. If that run is cut short, running it again finishes the move,
  but doesn't name the invitations that the first run saved, which still have to be sent.
- For each date that goes ahead without some of the series' people, moving the series also writes
  them a removal, as `drop --on` would. These are all numbered one above the new invitation, and
  listed after it, in date order. They change nothing in the rota. They're saved before it, so a run
  that's cut short may leave some that needn't be sent, since the next run writes its own.
- An invitation, cancellation or removal for one date gives a regular the weekly time as its
  RECURRENCE-ID. Anyone else gets that of the lowest-numbered invitation to that date that has them,
  if there is one, even if they've been off it since. In a tie, it's the one stamped first, and then
  the one at that revision's weekly time. It's written as a time in the series' zone.
- Each RECURRENCE-ID that's needed gets a copy, listed with just its own recipients. The weekly time's
  comes first, then the others, earliest first. `need` and `reply` always use the weekly time.
- The first copy that's saved makes the change. If the run is cut short there, running it again
  doesn't write the other copies, so their recipients have to be told another way.
- An extra date, outside the weekly rule, moves with the series if it's at the weekly time. At
  any other time, it's shown as moved from the weekly time on its own day.
- `add` and `drop` write only to the people concerned. `restore` uses the series' time and people.
- A rewritten invitation keeps the title, place, description and people, but not alarms or the like.
- A command is refused, and writes nothing, if one of its messages wouldn't read back as meant.

How many are needed:
- An event's X-ROTA-NEED is a whole number from 0 to 999. Any other value, or two different ones,
  makes an invitation unreadable. It isn't read in a reply or a cancellation, or written in one.
- A date with no number of its own follows the series' invitation in force, even after it's been
  moved or has had people added. A series with none needs 1.
- A date's own number outlasts every change but `restore`, even if the series' number comes to equal
  it for a while. A canceled series that's started again has only the number that `invite` gives it.
- `need` is refused for a date that already needs that many, even by following the series.

Gaps and cover:
- Services overlap if one starts with or during the other, even in one series or across zones. A
  time with no zone is compared as if it were in UTC. A canceled service overlaps nothing.
- Someone confirmed for two overlapping services is double-booked, and counts for neither in `gaps`.
- Nearby services are those going ahead, in any series, whose day as shown is at most 84 days from
  this one's. Neither they nor overlaps are limited by the days asked for.
- Someone is free if they're shown as confirmed on a nearby service with exactly the same title, no
  invitation in the folder has had them on this date of this series, they aren't on an overlapping
  service, and they aren't declined on any service that day. Being double-booked on that nearby
  service doesn't matter.
- Whoever is on the fewest nearby services that they haven't declined comes first, then by address.
- `cover` goes in `show`'s order, and counts each person that it asks as on that service from then
  on. It gives them the name from the earliest nearby service of that title that confirms and names
  them.
- On each service, the preferred people who are free come first, in the order given, however busy
  they are. Someone given twice keeps their first place. A name in `--prefer` isn't used.
- A preferred address has to be an attendee of some invitation in the folder, to a series or to one
  date, even one that's since been replaced or canceled. Being an organizer, or being named in a
  reply or a cancellation, isn't enough. Otherwise `cover` is refused, even if nothing is short, and
  names every such address.
- `cover` warns only of services that stay short. It names a moved one by its original date, and
  gives its new day too.
- If `cover` is cut short, running it again asks the rest, but doesn't name the invitations that the
  first run saved, which still have to be sent.
