// Things in the messages that the coordinator should look into.
import time { Date }
import ./answers
import ./history { Answer, History, Terms }
import ./notice { Notice }
import ./series { Series }

// A warning about the whole series has the same words on every date, so it can be shown once.
pub fn for_date(series: Str, date: Date, history: History) -> List<Text> {
  var warnings = List<Text>()
  for answer in history.answers {
    if answer_problem(history, answer) is some(problem) and not history.is_from_bystander(answer) {
      scope = if answer.is_for_date { " on {date}" } else { "" }
      warnings.push(
        "{series}{scope}: {answer.address} answered revision {answer.revision}, {problem}"
      )
    }
  }

  if history.newest() is some(newest) and newest.service is some(service) {
    is_ambiguous = history.versions.any(other => {
      other.revision == newest.revision
        and other.source.rank() == newest.source.rank()
        and other.service is some(rival)
        and rival.slot != service.slot
    })

    if is_ambiguous {
      scope = if newest.source is :date_invitation { " on {date}" } else { "" }
      warnings.push("{series}{scope}: revision {newest.revision} was sent with different times")
    }
  }

  if cancellation_problem(history) is some(problem) {
    warnings.push("{series} on {date}: {problem}")
  }

  warnings
}

fn cancellation_problem(history: History) -> Text? {
  is_a_date = history.versions.any(version => {
    version.service is not none
      or (version.source is :series_invitation(terms) and terms.is_in_rule)
  })

  if not is_a_date {
    if not history.versions.any(version => version.source is :date_cancellation) { return none }
    return "a cancellation names this day, which was never one of its dates"
  }

  in_force = try history.newest()
  is_overruled = history.versions.any(version => match version.source {
    :date_cancellation => version.sent > in_force.sent
    :series_invitation(terms) =>
      terms.has_exdate and (version.sent > in_force.sent or in_force.is_carried_by(terms))
    :date_invitation | :series_cancellation => false
  })

  if not is_overruled or history.current() is none { return none }
  "it goes ahead by revision {in_force.revision}, though a later message cancels it"
}

fn answer_problem(history: History, answer: Answer) -> Str? {
  if answers.is_unmatched(history, answer) { return "but no invitation here matches that answer" }
  if answer.is_for_date and not answers.was_invited(history, answer) {
    "but it doesn't invite them on that date"
  } else {
    none
  }
}

pub fn lost_rescheduling(series: Str, date: Date) -> Text {
  "{series} on {date}: it goes ahead, though a later invitation gives it another time"
}

// Says whether an invitation that's stamped later than the one in force has moved this date.
pub fn has_lost_rescheduling(series: Series, date: Date, history: History) -> Bool {
  in_force = history.newest() else return false
  slot = in_force.service?.slot else return false
  history.versions.any(later => {
    if later.sent <= in_force.sent { return false }
    has_moved = later.service is some(service) and service.slot != slot
    :series_invitation(terms) = later.source else return has_moved

    // The weekly time doesn't apply to a date whose exception is sent along with it.
    (has_moved or (later.service is none and is_on_other_days(series, date, terms)))
      and not history.versions.any(own => own.is_carried_by(terms) and own.service?.slot == slot)
  })
}

// Says whether an invitation lacks this date because it starts the series on another day.
fn is_on_other_days(series: Series, date: Date, terms: Terms) -> Bool {
  series.plan.zone.wall_at(terms.first_start).date != series.plan.first
    and series.plan.repeats_on(date)
    and not terms.is_in_rule
}

// Warns of a series that goes ahead only because a later cancellation of it has a lower number.
pub fn for_lost_cancellation(series: Series) -> Text? {
  history = series.history(series.plan.first)
  in_force = try history.series_in_force_at(series.plan_revision)
  is_overruled = history.versions.any(
    version => version.source is :series_cancellation and version.sent > in_force.sent
  )
  if not is_overruled or history.is_series_canceled() { return none }
  "{series.id}: it goes ahead by revision {in_force.revision}, though a later message cancels the series"
}

// Warns of proposed times, and of those who answered for the whole series though no invitation to
// it has them. A bystander's answer gets no warning.
pub fn for_replies(series: Series, notices: [Notice]) -> List<Text> {
  var invited = Set<Text>(), bystanders = Set<Text>(), warnings = List<Text>()
  for each in notices {
    bystanders.extend(each.bystanders())
    if each.body is :plan(plan, _) {
      invited.extend(plan.duty.people.map(person => person.address))
    }
  }

  for each in notices {
    :reply(reply) = each.body else continue
    if bystanders.has(reply.address) and series.is_from_bystander(each) { continue }
    if for_proposal(each) is some(warning) { warnings.push(warning) }
    if each.recurrence is none and not invited.has(reply.address) {
      warnings.push("{series.id}: {reply.address} answered, but isn't invited to the series")
    }
  }

  warnings
}

pub fn for_proposal(told: Notice) -> Text? {
  :reply(reply) = told.body else return none
  if not reply.has_proposal { return none }
  "{told.series}: took the answer in a COUNTER message for {reply.address}, but not the time that it proposes"
}
