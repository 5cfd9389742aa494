# Notes

## Open questions about the spec
There are none.

## Rules that must always hold
1. Accepting an old time never confirms me for a rescheduled duty.
2. I'm only confirmed for a service that I'm on, that I said yes to, and haven't said no to since.
   Nor am I tentative or confirmed by an answer to one date that I sent before declining the series.
   README.md's limits list the nos that aren't recognized.
3. Canceling one date leaves the rest of the series untouched.
4. The same set of messages gives the same rota, in whatever order the files are read.
5. A message that's written for a change makes that change and no other, and outranks all before it.
   So adding or dropping another volunteer never changes where I stand, on any date. Setting a number
   or asking for cover confirms nobody, moves nothing, and leaves those on a service where they stood.
6. No message is ever overwritten, and no rota is printed from messages that couldn't all be read.
7. A proposal of a new time never confirms anyone or moves a service.
8. Whoever is preferred, `cover` asks only people who are free, and no more than a service lacks. So
   it never puts someone in two places at once.
9. `gaps` leaves out a service that's going ahead in its range only if enough people are confirmed for
   it and not double-booked.
10. A stand-in who gets every message addressed to them holds one duty for that date, at the time
    shown, and none once it's canceled or they're dropped.
11. A service is never shown without a warning if an invitation that's stamped later than the one in
    force has changed its time.
12. A room never fills a place on a service.

## Other rules
Which message is in force:
- At the same revision number, a cancellation beats an invitation to one date, which beats one to the
  series. After that, the later DTSTAMP wins. If two invitations to the series tie in both, one is
  chosen by what it says, and it's the one in force on every date.
- A newer invitation to the whole series undoes older changes to single dates, unless it repeats
  them. The invitations that this program writes always do.
- An EXDATE cancels its date even if the same message carries an exception for it with a lower number.
  One with the series' number or a higher one wins. While that's in force, the date gets the warning
  for a cancellation that lost, whatever the stamps.
- A canceled series stays canceled, on every date, until a newer invitation to the whole of it.
- A CANCEL that lists attendees and has no STATUS:CANCELLED only takes those people off (RFC 5546).
- A message with PUBLISH is an invitation. No invitation's PARTSTATs confirm anybody.
- In refusing a message with no METHOD, attendees are counted by address over all of its events, and
  rooms count too.
- A RECURRENCE-ID or an EXDATE names a day in the series' time zone, whatever its time of day.
  A start that the clocks skip still names its own day, even if it's pushed past midnight.

Which answer counts:
- An answer for a date beats one for the series. Otherwise the last one sent wins, and in a tie, the
  least willing. `reply` stamps its answer after all the sender's others.
- Any answer but a no to the series needs the invitation that it answers to be among the messages,
  and to name its sender. It lapses for good on a date once that's canceled or given another start or
  length, or its sender is taken off it. It outlives any other revision, such as a change of place.
- A yes to the series doesn't cover a date that has its own time, which needs its own answer.
- An answer that repeats a start or a length is only to an invitation that had them. If one revision
  number was used for two times, only an answer that repeats what's new counts.
- A no to the series refuses the invitation that was in force at its number, and needs one. It gets a
  warning if that very revision isn't here, or its sender isn't on the series. While it's their last
  answer to the series, it counts on all their dates, even moved or restored ones, until it lapses.
  That's for good, and the earlier answers to the series that it replaced don't come back. It lapses:
  - on every date, once a later revision changes the weekly time (its weekday, start or length),
    cancels the series, or changes whether they're on the series.
  - on a date that was going ahead without them as of that revision, or that they've been taken or
    left off since, even if they were put back before they sent it. A date that was canceled wasn't
    going ahead, and if two invitations tied in number and stamp, it's enough that either had them on
    it. `reply --on` declines such a date.
- Any no to the series, even one that doesn't count, takes back an earlier yes or maybe to one date
  for good. Where a maybe was in force, they're "ask again" unless that no or a later answer counts
  there. An older answer never takes its place. A further no finds nothing to take back.
- A yes turns into "ask again" after an answer that matches no invitation here, which gets a warning.
  It also does, with no warning, after a no to an old invitation with this very time, such as the one
  from before a date was canceled and restored.
- A no or a maybe never turns someone to confirmed, unless they've said yes since. They're "ask
  again" if it follows a no to the series that hasn't lapsed, and doesn't itself count on that date,
  or if it takes back a yes to one date that was already in doubt, and leaves only an older yes.
- A COUNTER whose only attendee is DECLINED or TENTATIVE counts as that reply, with its revision,
  stamp and date. The start and length that it proposes aren't read. Any other COUNTER is ignored,
  as is one whose series, number, stamp, date or address can't be read. Each of its events is judged
  alone, and gets a warning that names the series and the attendees, where they can be read.
- A reply that answers for two people, just one of them DELEGATED, counts as a reply from each, so
  the delegate is only confirmed if they were invited. Any other reply that answers for several people
  is refused. Other guests that it lists as undecided aren't counted.
- People are known by email address, in any case, once a mailto:'s escapes such as %2B are undone.

Attendees who take no part, such as rooms:
- Each event is judged by its own marks, so someone may take no part in the series and yet be on one
  date. One mark is enough if they're listed twice. They need no email address.
- Their answers and COUNTERs to that revision are left out with no warning, whatever time they repeat,
  apart from the no that README.md gives. A COUNTER that would be ignored from anyone gets its usual
  warning.
- If another invitation with that number gives them a part, their answer is to that one, unless it's
  stamped between the two.
- `reply` and `drop` refuse them, as not being on. `--prefer` accepts their address.

Reading and showing:
- In a folder, every .ics file is read, in subfolders too, apart from hidden ones.
- A link in the folder stops every command, since there may be messages behind it, unless it's hidden
  or is an .ics file that leads to another file in the folder. The folder itself may be a link.
- A COUNTER whose lines are well formed never stops a command. DECLINECOUNTER and REFRESH messages,
  and those with no events, are ignored with a warning.
- A series that never ends is shown to twelve weeks past today, `--from` or its first date, whichever
  is latest, unless there's a `--to`. The calendar ends with the year 9999, in UTC.
- A carriage return in a title, a place, a description or a name is read as a line break.
- A day in a DURATION is 24 hours, even if the clocks change during it.
- Times are shown in each series' own zone. IANA names use the database that's built in. Any other
  name needs a VTIMEZONE in the same message, whose newest yearly rules are used for every year.

Warnings, which don't change the exit code:
- A cancellation of a day that was never one of the series' dates, such as a moved service's new day,
  gets a warning. So does a service that goes ahead though a cancellation of that date, or an EXDATE
  for it, is stamped later than the invitation in force. Each names the series and the day, and is
  given if that day is in the range shown, or its service has been moved into the range.
- A series that goes ahead, though a cancellation of the whole of it is stamped later than the
  invitation to it that's in force, gets a warning that names it, whatever days are shown.
- A lost rescheduling gets one warning for each series, which names the first such service in the
  range by its original date, even in `gaps` if it isn't short. Another length counts as another time,
  and so does an invitation that starts the series on another day and lacks this date. One that
  carries an exception with the time that's shown doesn't.

Changing:
- Each `--who` is one person. One that holds a second email address, even as its name, is refused.
- No option may be given twice, apart from `--prefer`, and `--who` for `invite`, `add` and `drop`.
- A change to a series applies to its past dates too.
- Moving a series leaves a date that has its own time where it is. A stand-in on a date that does
  move gets a message of their own.
- For each date that goes ahead without some of the series' people, moving the series also writes
  them a removal, as `drop --on` would. These are all numbered one above the new invitation, and
  listed after it, in date order. They change nothing in the rota. They're saved before it, so a run
  that's cut short may leave some that needn't be sent, since the next run writes its own.
- An invitation, cancellation or removal for one date gives a regular the weekly time as its
  RECURRENCE-ID. Anyone else gets that of the lowest-numbered invitation to that date that has them,
  if there is one, even if they've been off it since. In a tie, it's the one stamped first, and then
  the one at that revision's weekly time. It's written as a time in the series' zone.
- The weekly time's copy of a message comes first, then the others, earliest first. `need` and `reply`
  always use the weekly time.
- An extra date, outside the weekly rule, moves with the series if it's at the weekly time. At
  any other time, it's shown as moved from the weekly time on its own day.
- `add` and `drop` write only to the people concerned. `restore` uses the series' time and people.
- A rewritten invitation keeps the title, place, description and people, but not alarms or the like.

How many are needed:
- An event's X-ROTA-NEED is a whole number from 0 to 999. Any other value, or two different ones,
  makes an invitation unreadable. It isn't read in a reply or a cancellation, or written in one.
- A date with no number of its own follows the series' invitation in force, even after it's been
  moved or has had people added. Its own number outlasts every change but `restore`, even if the
  series' comes to equal it for a while.
- A canceled series that's started again has only the number that `invite` gives it.
- `need` is refused for a date that already needs that many, even by following the series.

Gaps and cover:
- Services overlap if one starts with or during the other, even in one series or across zones. A
  canceled service overlaps nothing.
- Nearby services are those going ahead, in any series, whose day as shown is at most 84 days from
  this one's. Neither they nor overlaps are limited by the days asked for.
- To be free, someone needs exactly the same title on a nearby service, where being double-booked
  doesn't matter. Any invitation in the folder that has had them on this date rules them out.
- Whoever is on the fewest nearby services that they haven't declined comes first, then by address.
- `cover` goes in `show`'s order, and counts each person that it asks as on that service from then
  on. It gives them the name from the earliest nearby service of that title that confirms and names
  them.
- Someone who's preferred twice keeps their first place. A name in `--prefer` isn't used.
- Any invitation makes an address one that can be preferred, even one to a single date, or one that's
  since been replaced or canceled. Being an organizer, or being named in a reply or a cancellation,
  doesn't. `cover` is refused even if nothing is short, and names every such address.
- `cover` warns only of services that stay short. It names a moved one by its original date, and
  gives its new day too.
