// Things in the messages that the coordinator should look into.
import time { Date }
import ./answers
import ./history { Answer, History, Terms }
import ./notice { Notice, Revision }
import ./series { Series }

// One about the whole series has no date, so it's shown once however many dates it's found on.
pub data Warning { series: Text, date: Date? = none, kind: Kind }

pub type Kind =
  | no_invitation
  | never_ends(shown_to: Date)
  | ambiguous_revision(Revision)
  | unmatched_answer(address: Text, Revision)
  | not_invited_on_date(address: Text, Revision)
  | not_invited_to_series(address: Text)
  | proposed_time(address: Text)
  | stray_cancellation
  // In these, a message that's stamped later than the one in force has lost on its number.
  | lost_cancellation(in_force: Revision)
  | lost_series_cancellation(in_force: Revision)
  | lost_rescheduling

pub fn Warning.text(self) -> Text {
  on = if @date is some(date) { " on {date}" } else { "" }
  "{@series}{on}: {@kind.words()}"
}

fn Kind.words(self) -> Text {
  match self {
    :no_invitation => "its invitation is missing, so its other messages are left out"
    :never_ends(end) => "it never ends, so it's shown up to {end}. Use --to for another day"
    :ambiguous_revision(revision) => "revision {revision} was sent with different times"
    :unmatched_answer(address, revision) =>
      "{address} answered revision {revision}, but no invitation here matches that answer"
    :not_invited_on_date(address, revision) =>
      "{address} answered revision {revision}, but it doesn't invite them on that date"
    :not_invited_to_series(address) => "{address} answered, but isn't invited to the series"
    :proposed_time(address) =>
      "took the answer in a COUNTER message for {address}, but not the time that it proposes"
    :stray_cancellation => "a cancellation names this day, which was never one of its dates"
    :lost_cancellation(revision) =>
      "it goes ahead by revision {revision}, though a later message cancels it"
    :lost_series_cancellation(revision) =>
      "it goes ahead by revision {revision}, though a later message cancels the series"
    :lost_rescheduling => "it goes ahead, though a later invitation gives it another time"
  }
}

// Takes the notices of a series whose invitation isn't among them.
pub fn for_missing_series(id: Str, notices: [Notice]) -> List<Warning> {
  notices.filter_map(told => proposed_time(told)) + [Warning { series: id, kind: :no_invitation }]
}

// Finds the warnings that are given whatever days are shown.
pub fn for_series(series: Series, notices: [Notice]) -> List<Warning> {
  var warnings = for_replies(series, notices)
  if lost_series_cancellation(series) is some(warning) { warnings.push(warning) }
  warnings
}

// Finds one date's warnings, apart from `lost_rescheduling`, which is given once for a series.
pub fn for_date(series: Series, date: Date, history: History) -> List<Warning> {
  var warnings = history.answers.filter_map(answer => stray_answer(series, date, history, answer))
  if ambiguous_revision(series, date, history) is some(warning) { warnings.push(warning) }
  if stray_cancellation(series, date, history) is some(warning) { warnings.push(warning) }
  if lost_cancellation(series, date, history) is some(warning) { warnings.push(warning) }
  warnings
}

// Warns of proposed times, and of those who answered for the whole series though no invitation to
// it has them. A bystander's answer gets no warning.
fn for_replies(series: Series, notices: [Notice]) -> List<Warning> {
  var invited = Set<Text>(), bystanders = Set<Text>(), warnings = List<Warning>()
  for each in notices {
    bystanders.extend(each.bystanders())
    if each.body is :plan(plan, _) {
      invited.extend(plan.duty.people.map(person => person.address))
    }
  }

  for each in notices {
    :reply(reply) = each.body else continue
    if bystanders.has(reply.address) and series.is_from_bystander(each) { continue }
    if proposed_time(each) is some(warning) { warnings.push(warning) }
    if each.recurrence is none and not invited.has(reply.address) {
      warnings.push(Warning { series: series.id, kind: :not_invited_to_series(reply.address) })
    }
  }

  warnings
}

fn proposed_time(told: Notice) -> Warning? {
  :reply(reply) = told.body else return none
  if not reply.has_proposal { return none }
  Warning { series: told.series, kind: :proposed_time(reply.address) }
}

fn stray_answer(series: Series, date: Date, history: History, answer: Answer) -> Warning? {
  kind: Kind = if answers.is_unmatched(history, answer) {
    :unmatched_answer(answer.address, answer.revision)
  } else if answer.is_for_date and not answers.was_invited(history, answer) {
    :not_invited_on_date(answer.address, answer.revision)
  } else {
    return none
  }

  if history.is_from_bystander(answer) { return none }
  Warning { series: series.id, date: if answer.is_for_date { date } else { none }, kind }
}

fn ambiguous_revision(series: Series, date: Date, history: History) -> Warning? {
  in_force = try history.newest()
  slot = try in_force.service?.slot
  has_rival = history.versions.any(other => {
    other.revision == in_force.revision
      and other.source.rank() == in_force.source.rank()
      and other.service is some(rival)
      and rival.slot != slot
  })

  if not has_rival { return none }
  Warning {
    series: series.id,
    date: if in_force.source is :date_invitation { date } else { none },
    kind: :ambiguous_revision(in_force.revision),
  }
}

fn stray_cancellation(series: Series, date: Date, history: History) -> Warning? {
  is_a_date = history.versions.any(version => {
    version.service is not none
      or (version.source is :series_invitation(terms) and terms.is_in_rule)
  })

  if is_a_date or not history.versions.any(version => version.source is :date_cancellation) {
    return none
  }

  Warning { series: series.id, date, kind: :stray_cancellation }
}

// Warns of a date that goes ahead though a later message cancels it. An EXDATE counts as later than
// an exception that it's sent along with.
fn lost_cancellation(series: Series, date: Date, history: History) -> Warning? {
  in_force = try history.newest()
  has_lost = history.versions.any(later => match later.source {
    :date_cancellation => later.sent > in_force.sent
    :series_invitation(terms) =>
      terms.has_exdate and (later.sent > in_force.sent or in_force.is_carried_by(terms))
    :date_invitation | :series_cancellation => false
  })

  if not has_lost or history.current() is none { return none }
  Warning { series: series.id, date, kind: :lost_cancellation(in_force.revision) }
}

// Warns of a series that goes ahead though a later message cancels the whole of it.
fn lost_series_cancellation(series: Series) -> Warning? {
  history = series.history(series.plan.first)
  in_force = try history.series_in_force_at(series.plan_revision)
  has_lost = history.versions.any(
    later => later.source is :series_cancellation and later.sent > in_force.sent
  )
  if not has_lost or history.is_series_canceled() { return none }
  Warning { series: series.id, kind: :lost_series_cancellation(in_force.revision) }
}

// Warns of a date that goes ahead though a later invitation gives it another time.
pub fn lost_rescheduling(series: Series, date: Date, history: History) -> Warning? {
  in_force = try history.newest()
  slot = try in_force.service?.slot
  has_lost = history.versions.any(later => {
    if later.sent <= in_force.sent { return false }
    has_moved = later.service is some(service) and service.slot != slot
    :series_invitation(terms) = later.source else return has_moved

    // The weekly time doesn't apply to a date whose exception is sent along with it.
    (has_moved or (later.service is none and is_on_other_days(series, date, terms)))
      and not history.versions.any(own => own.is_carried_by(terms) and own.service?.slot == slot)
  })

  if not has_lost or history.is_series_canceled() { return none }
  Warning { series: series.id, date, kind: :lost_rescheduling }
}

// Says whether an invitation lacks this date because it starts the series on another day.
fn is_on_other_days(series: Series, date: Date, terms: Terms) -> Bool {
  series.plan.zone.wall_at(terms.first_start).date != series.plan.first
    and series.plan.repeats_on(date)
    and not terms.is_in_rule
}
