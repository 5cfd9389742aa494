# Notes

## Open questions about the spec
- **Does an acceptance outlive a revision that leaves the time alone?** Here it does. Calendars
  raise the revision number to cancel one date, and that mustn't unconfirm the other Sundays.
- **Does a newer invitation to the whole series undo older changes to single dates?** Here it does,
  unless it repeats them, since that's what the volunteers' calendars will show. The invitations
  that this program writes always repeat them.
- **Is a change of place a rescheduling?** Here it isn't. Only the start and the length count.

## Rules that must always hold
1. Accepting an old time never confirms me for a rescheduled duty.
2. I'm only confirmed for a service that I'm on, that I said yes to, and haven't said no to since.
3. Canceling one date leaves the rest of the series untouched.
4. The same set of messages gives the same rota, in whatever order the files are read.
5. A message that's written for a change makes that change and no other, and outranks all before it.
6. No message is ever overwritten, and no rota is printed from messages that couldn't all be read.
