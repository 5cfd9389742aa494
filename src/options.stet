// The command line.
import cli
import time { Date, TimeOfDay }
import ./ical { one_line_break }
import ./notice { Duty, Need, Person, Plan, Response, Weeks }
import ./times { TimeZone }

// Keeps track of a weekly rota that's sent as calendar invitations.
pub type Command =
  | show(paths: Paths, Show)  // print who is confirmed, from these .ics files and folders
  | gaps(paths: Paths, Show)  // print the services that have too few confirmed
  | invite(folder: cli.File, series: NewId, Invite)  // start a weekly series
  | move(folder: cli.File, series: Text, Move)  // change the time of a series, or one date
  | cancel(folder: cli.File, series: Text, Scope)  // call off a series, or one date
  | restore(folder: cli.File, series: Text, Restore)  // bring back a canceled date
  | add(folder: cli.File, series: Text, Staffing)  // put volunteers on a series, or one date
  | drop(folder: cli.File, series: Text, Staffing)  // take volunteers off a series, or one date
  | need(folder: cli.File, series: Text, Headcount)  // set how many a series, or one date, needs
  | cover(folder: cli.File, Covering)  // ask free volunteers to stand in on the short services
  | reply(folder: cli.File, series: Text, Reply)  // write a volunteer's answer

pub type Paths = List<cli.File> where it.size > 0
pub type People = List<Person> where it.size > 0, "is needed"
pub type Minutes = Int where 1 <= it <= 2_147_483_647

type NewId = Text
  where not it.is_empty() and it == it.trim(), "can't be blank, or begin or end with a space"

type ZoneName = Text where TimeZone.named(it) is not none, "isn't a zone such as Europe/London"

pub data Show {
  from: Date?,  // the first day to show
  to: Date?,    // the last day to show
} where not (from is some(first) and to is some(last) and first > last), "--from is after --to"

pub data Covering {
  from: Date,            // the first day to cover
  to: Date,              // the last day to cover
  prefer: List<Person>,  // a volunteer to ask first, if they're free
} where from <= to, "--from is after --to"

pub data Invite {
  title: Text,         // what the duty is called
  place: Text = "",    // where it is
  first: Date,         // the first date, such as 2027-01-10
  count: Weeks,        // how many dates there are
  apart: Weeks = 1,    // how many weeks apart they are
  at: TimeOfDay,       // when it starts, such as 10:30
  minutes: Minutes,    // how long it lasts
  zone: ZoneName,      // the time zone, such as Europe/London
  organizer: Person,   // who gets the replies
  who: People,         // a volunteer, as ann@example.org or "Ann Lee <ann@example.org>"
  need: Need? = none,  // how many people each date needs, if that isn't 1
}
  where notice.last_date(first, count, apart) is not none, "the series runs past the year 9999",
    at.ms == 0, "--at can't have a fraction of a second"

pub data Move {
  on: Date?,          // just this date of the series
  to: Date?,          // the day to hold that date on
  at: TimeOfDay?,     // when it starts, such as 10:30
  minutes: Minutes?,  // how long it lasts
}
  where to is not none or at is not none or minutes is not none, "give --at, --minutes or --to",
    to is none or on is not none, "--to needs --on",
    (at?.ms else 0) == 0, "--at can't have a fraction of a second"

pub data Restore {
  on: Date,  // the date to bring back
}

pub data Scope {
  on: Date?,  // just this date of the series
}

pub data Staffing {
  on: Date?,    // just this date of the series
  who: People,  // a volunteer, as ann@example.org or "Ann Lee <ann@example.org>"
}

pub data Headcount {
  on: Date?,     // just this date of the series
  people: Need,  // how many people are needed
}

pub data Reply {
  on: Date?,    // just this date of the series
  who: Person,  // the volunteer's address
  says: Response,
}

pub Command is cli.Cli
pub Show is cli.Cli { from as "--from DATE", to as "--to DATE" }

pub Covering is cli.Cli {
  from as "--from DATE", to as "--to DATE", prefer as "--prefer PERSON"
}

pub Move is cli.Cli { on as "--on DATE", to as "--to DATE", at as "--at TIME" }
pub Restore is cli.Cli { on as "--on DATE" }
pub Scope is cli.Cli { on as "--on DATE" }
pub Staffing is cli.Cli { on as "--on DATE", who as "--who PERSON" }
pub Headcount is cli.Cli { on as "--on DATE", people as "--people N" }

pub Reply is cli.Cli { on as "--on DATE", who as "--who PERSON", says as "--says" }

pub Invite is cli.Cli {
  apart as "--every WEEKS",
  first as "--first DATE",
  at as "--at TIME",
  organizer as "--organizer PERSON",
  who as "--who PERSON",
  need as "--need N"
}

pub fn Invite.plan(self) -> Plan {
  Plan {
    organizer: @organizer,
    zone: TimeZone.named(@zone) else panic("a ZoneName names a zone"),
    first: @first,
    last: notice.last_date(@first, @count, @apart),
    weeks_apart: @apart,
    starts_at: @at,
    length: 1m * @minutes,
    duty: Duty {
      title: one_line_break(@title),
      place: one_line_break(@place),
      people: notice.each_once(@who),
    },
    need: @need,
  }
}
