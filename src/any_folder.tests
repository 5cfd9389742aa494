// Draws folders of any messages about three Sundays, from this program or another, for tests.
import time { Date, TimeOfDay }
import ./mailbox { Mailbox }
import ./notice { Person, Response }
import ./report { Window }
import ./samples { january }

pub type Sunday = Int where 0 <= it <= 2
pub type Hour = Int where 9 <= it <= 11
pub type Name = ann | bo | cy
pub type Few = Int where 0 <= it <= 3
pub type Team = [Bool; 3]  // which of the Names are in it

pub fn day_of(sunday: Sunday) -> Int { 3 + 7 * sunday }
pub fn date_of(sunday: Sunday?) -> Date? { sunday.map(one => january(day_of(one))) }
pub fn person(name: Name) -> Person { Person { address: "{name.name}@x.org" } }
pub fn hour_of(hour: Hour) -> TimeOfDay { TimeOfDay.of(hour, 0, 0) else panic("an hour") }

pub fn names_in(team: Team) -> Text {
  Name.all.filter(name => team[Int(name)]).map(name => name.name).join(" ")
}

// Any message. Its numbers are few, so that they clash, and it needn't make sense with the rest.
pub type Mail =
  | whole(Hour, Team, (Sunday, Hour, Team)?)
  | single(Sunday, Hour, Team)
  | cancellation(Sunday?)
  | removal(Sunday?, Name)
  | answer(Sunday?, Name, Response, Hour?)

pub data Posted { revision: Few, sent: Few, is_long: Bool, mail: Mail }
pub type Folder = List<Posted> where it.size <= 8

pub fn Posted.text(self) -> Text {
  minutes = if @is_long { 120 } else { 60 }
  match @mail {
    :whole(hour, team, exception) => {
      whole = samples.invite(@revision, hour, names_in(team), sent: @sent, minutes: minutes)
      (sunday, own_hour, own_team) = exception else return whole
      samples.together(
        whole,
        samples.invite_on(
          @revision,
          day_of(sunday),
          own_hour,
          names_in(own_team),
          sent: 0,
          minutes: minutes,
        ),
      )
    }
    :single(sunday, hour, team) =>
      samples.invite_on(@revision, day_of(sunday), hour, names_in(team), @sent, minutes)
    :cancellation(sunday) => samples.cancel(@revision, sunday.map(one => day_of(one)), @sent)
    :removal(sunday, name) =>
      samples.remove(@revision, name.name, sunday.map(one => day_of(one)), @sent)
    :answer(sunday, name, response, quoting) => {
      day = sunday.map(one => day_of(one))
      samples.reply(name.name, response, @revision, day, @sent, quoting.map(hour => Int(hour)))
    }
  }
}

pub fn printed_rota(texts: [Text]) -> Text {
  report.rota(Mailbox.of(texts), Window { today: january(1) }).text
}
