// All that has been said about one date of a series, and which of it is in force.
part proofs/in_force

import ./notice { Bystanders, Duty, DutyKey, Edition, Person, Response, Revision, includes }

pub data Slot { start: Moment, length: Duration }

Slot is Ordered

pub data Service { slot: Slot, duty: Duty }

// A weekly time, as it would fall on this date. `start` can be compared across time zones.
pub data WeeklyTime { weekday: Int, start: Moment, length: Duration }

// What an invitation to the series says, besides the service that it has on this date.
pub data Terms {
  time: WeeklyTime,
  regulars: List<Person>,
  first_start: Moment,  // when the weekly rule starts the series
  is_in_rule: Bool,     // the weekly rule gives this date
  has_own_time: Bool,   // this date has no service at the rule's time
  has_exdate: Bool,     // an EXDATE names this date, even one that's overruled
  carried: Edition?,    // any invitation to this date that's in the same message
}

pub fn Terms.has_regular(self, address: Str) -> Bool {
  @regulars.any(person => person.address == address)
}

// Where a version came from.
pub type Source =
  | series_invitation(Terms)
  | date_invitation
  | date_cancellation
  | series_cancellation

// Between two versions that have the same revision, the higher rank wins.
pub fn Source.rank(self) -> Int {
  match self {
    :series_invitation(_) => 0
    :date_invitation => 1
    :date_cancellation | :series_cancellation => 2
  }
}

// What one of the coordinator's messages says about this date.
pub data Version {
  revision: Revision,
  sent: Moment,
  source: Source,
  service: Service?,  // none if the message has nothing on this date
  bystanders: Bystanders = [],
}

pub fn Version.edition(self) -> Edition { Edition { revision: @revision, sent: @sent } }

// Says whether this version has someone on the date's duty, which a bystander never is.
pub fn Version.invites(self, address: Str) -> Bool {
  @service is some(service) and service.duty.has(address)
}

// Says whether an answer has this version's number, and is to a date or else to a series'
// invitation.
pub fn Version.is_named_by(self, answer: Answer) -> Bool {
  @revision == answer.revision and (answer.is_for_date or @source is :series_invitation(_))
}

fn Version.gives_part_to(self, answer: Answer) -> Bool {
  if answer.is_for_date { return @invites(answer.address) }
  @source is :series_invitation(terms) and terms.has_regular(answer.address)
}

// Says whether this is an invitation to the date that was sent along with one on these terms.
pub fn Version.is_carried_by(self, terms: Terms) -> Bool {
  @source is :date_invitation and terms.carried == @edition()
}

pub data Removal { revision: Revision, address: Text, is_for_date: Bool }

// A reply to this date, or to the whole series.
pub data Answer {
  address: Text,
  response: Response,
  revision: Revision,
  sent: Moment,
  is_for_date: Bool,
  quoted_start: Moment? = none,
  quoted_length: Duration? = none,
}

pub data History {
  versions: List<Version> = [],  // the first is from the series' newest invitation
  removals: List<Removal> = [],
  answers: List<Answer> = [],
}

// Invitations to a date that tie in all else are told apart by what they say, so their order never
// matters. Between those to the series the first wins, since one has to win on every date.
fn Version.precedence(self) -> (Int, Int, Moment, List<(Slot, DutyKey)>) {
  var content = List<(Slot, DutyKey)>()
  if @source is :date_invitation and @service is some(service) {
    content.push((service.slot, service.duty.key()))
  }

  (@revision, @source.rank(), @sent, content)
}

// Only a newer invitation to the whole series brings a canceled series back. A date that has been
// changed often may have a higher number than the cancellation, and is canceled all the same.
pub fn History.is_series_canceled(self) -> Bool {
  @versions.any(cancellation => {
    cancellation.source is :series_cancellation and not @has_series_after(cancellation.revision)
  })
}

fn History.has_series_after(self, revision: Revision) -> Bool {
  @versions.any(version => version.source is :series_invitation(_) and version.revision > revision)
}

// Finds the newest invitation to the series, as of `revision`.
pub fn History.series_in_force_at(self, revision: Revision) -> Edition? {
  @versions
    .filter_map(version => {
      is_known = version.source is :series_invitation(_) and version.revision <= revision
      if is_known { version.edition() } else { none }
    })
    .max()
}

pub fn History.newest(self) -> read Version? { @versions.max_by(version => version.precedence()) }

pub fn History.is_removed_since(self, revision: Revision, address: Str) -> Bool {
  @removals.any(removal => removal.revision >= revision and removal.address == address)
}

// Says whether an answer is to an invitation in which its sender takes no part. If another with
// that number gives them one, the answer is to that, unless it was sent between the two.
pub fn History.is_from_bystander(self, answer: Answer) -> Bool {
  @versions.any(marking => {
    marking.is_named_by(answer)
      and marking.bystanders.has(answer.address)
      and @versions.all(other => {
        not (other.is_named_by(answer) and other.gives_part_to(answer))
          or marking.sent <= answer.sent < other.sent
      })
  })
}

// Returns the precedence of the version that was in force at `revision`.
fn History.precedence_at(self, revision: Revision) -> (Int, Int, Moment, List<(Slot, DutyKey)>)? {
  claim if result is some(highest) {
    any version in @versions {
      version.revision <= revision and version.precedence() == highest
    }
  }

  claim every version in @versions {
    if version.revision <= revision { result is some(highest) and version.precedence() <= highest }
  }

  @versions
    .filter_map(version => if version.revision <= revision { version.precedence() } else { none })
    .max()
}

// Says whether the version that was in force at `revision` has this date going ahead, and doesn't
// name this person or has lost them since. If several tied, it has to be so of each.
pub fn History.went_ahead_without(self, revision: Revision, address: Str) -> Bool {
  in_force = @precedence_at(revision) else return false
  @versions.all(version => {
    version.precedence() != in_force
      or version.service is some(service)
        and (not service.duty.has(address) or @is_removed_since(version.revision, address))
  })
}

// Returns the service as it's now planned, or none if there's none on this date.
pub fn History.current(self) -> Service? {
  // The time is one that the highest revision gave.
  claim if result is some(shown) {
    any version in @versions {
      version.service?.slot == shown.slot
        and every other in @versions { other.revision <= version.revision }
    }
  }

  if @is_series_canceled() { return none }
  newest = try @newest()
  var service = try newest.service
  service.duty.people.retain(person => not @is_removed_since(newest.revision, person.address))
  service
}

// No revision has had this person on this date.
pub spec fn is_new_to(history: History, address: Text) -> Bool {
  every version in history.versions {
    if version.service is some(service) { not includes(service.duty.people, address) }
  }
}
