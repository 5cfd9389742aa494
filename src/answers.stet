// Decides which answers still count on one date, and so who is confirmed. It takes five steps.
//
// 1. Answers that someone gave as a bystander are left out (`is_volunteers_word`).
// 2. Of the rest, those that the coordinator's messages have outdated don't count. Most have to be
//    to the duty as it is now (`stands`), but a no to the series lasts longer (`has_lapsed`).
// 3. Their last answer to this date decides, unless they've since declined the series
//    (`is_date_answer_taken_back`).
// 4. Otherwise their last answer to the series decides. It doesn't if a no took it back and then
//    lapsed (`is_series_answer_taken_back`), or if step 3 took back a less sure answer to the date
//    (`is_too_old_to_fall_back_on`).
// 5. A yes that decides still doesn't confirm them if a later answer unsettles it (`is_in_doubt`).
//
// Someone who has answered is "ask again" if no answer decides, or if their yes is in doubt.
// Throughout, `theirs` is all the answers from one person, and `slot` is the service's time now.
part proofs/answer_terms, proofs/bystanders, proofs/others, proofs/statuses

import ./history { Answer, History, Slot, Terms, Version, same_past_same_absence }
import ./notice { Person, Response }

pub table Status | label: Str {
  confirmed      | "confirmed"
  tentative      | "tentative"
  declined       | "declined"
  ask_again      | "ask again"  // they answered, but not for the duty as it now stands
  no_answer      | "no answer"
}

// Returns where someone stands, leaving out what they said as a bystander. The rota shows this.
pub fn status_as_volunteer(history: History, slot: Slot, address: Str) -> Status {
  claim result == status_by_all_answers(volunteers_only(history), slot, address)

  // Few people have an answer to leave out, and the rest need no copy of the history.
  if history.answers.all(
    answer => answer.address != address or is_volunteers_word(history, answer)
  ) {
    proof only_own_answers_count(history, volunteers_only(history).answers, slot, address)
    return status_by_all_answers(history, slot, address)
  }

  status_by_all_answers(volunteers_only(history), slot, address)
}

// Returns where someone stands by steps 2 to 5, with none of their answers left out.
fn status_by_all_answers(history: History, slot: Slot, address: Str) -> Status {
  // Whoever is confirmed said yes to this very time, which has held ever since, as has their yes.
  claim if result is :confirmed {
    any yes in history.answers {
      yes.address == address
        and yes.response is :yes
        and was_offered(history, yes, slot)
        and is_still_offered(history, yes, slot)
        and not was_taken_back(history, yes)
    }
  }

  // Nobody is confirmed who has since refused this time, or answered something unknown, whatever
  // revision they gave.
  claim every other in history.answers {
    if result is :confirmed and other.address == address and casts_doubt(history, other, slot) {
      any yes in history.answers {
        yes.address == address
          and yes.response is :yes
          and yes.sent >= other.sent
          and was_offered(history, yes, slot)
      }
    }
  }

  // Whoever is shown as declined said no, and hasn't been off this date since. If it was a no to
  // the series, they weren't off this date then, and the series hasn't changed for them either.
  claim if result is :declined {
    any no in history.answers {
      no.address == address
        and no.response is :no
        and has_stayed_since(history, no)
        and (no.is_for_date
          or not (was_off_then(history, no) or has_series_changed_since(history, no)))
    }
  }

  // Whoever's last word is a no to the series has declined the dates that they weren't off, until
  // that lapses.
  claim every no in history.answers {
    if no.address == address
        and no.response is :no
        and is_last_word_for_series(history, no)
        and was_not_off_then(history, no)
        and has_stayed_since(history, no)
        and is_series_unchanged_since(history, no) {
      result is :declined
    }
  } by {
    last_no_decides(history, history.answers.filter(answer => answer.address == address), no, slot)
  }

  // No answer to the series overrules someone whose last word on this date is no.
  claim every no in history.answers {
    if no.address == address
        and no.response is :no
        and is_last_for_date(history, no)
        and is_to_newest(history, no, slot) {
      result is :declined
    }
  }

  theirs = history.answers.filter(answer => answer.address == address)
  if theirs.is_empty() { return :no_answer }
  deciding = deciding_answer(history, theirs, slot) else return :ask_again

  prove if deciding.response is :yes and not is_in_doubt(history, theirs, deciding, slot) {
    stands(history, deciding, slot) and not was_taken_back(history, deciding)
  }

  match deciding.response {
    :yes => if is_in_doubt(history, theirs, deciding, slot) { :ask_again } else { :confirmed }
    :maybe => :tentative
    :undecided => :no_answer
    :no => :declined
  }
}

// Takes steps 3 and 4, on the answers that step 2 lets count.
fn deciding_answer(history: History, theirs: [Answer], slot: Slot) -> Answer? {
  for_date = last_for_date(history, theirs, slot)
  if for_date is some(own) and not is_date_answer_taken_back(history, theirs, own, slot) {
    return own
  }

  last = try last_for_series(history, theirs, slot)
  if for_date is not none and is_too_old_to_fall_back_on(history, theirs, last, slot) {
    return none
  }

  if is_series_answer_taken_back(theirs, last) { none } else { last }
}

// Step 1: leaving out what bystanders say.

fn volunteers_only(history: History) -> History {
  History {
    ..history,
    answers: history.answers.filter(answer => is_volunteers_word(history, answer)),
  }
}

// A bystander's answer is left out, unless it's a no that follows a yes or a maybe of theirs as a
// volunteer. Nobody is to be counted on who has said no since.
fn is_volunteers_word(history: History, answer: Answer) -> Bool {
  not history.is_from_bystander(answer)
    or answer.response is :no and history.answers.any(earlier => {
      earlier.address == answer.address
        and earlier.response is :yes | :maybe
        and earlier.sent <= answer.sent
        and not history.is_from_bystander(earlier)
    })
}

// Step 2: which answers still count.

fn last_for_date(history: History, theirs: [Answer], slot: Slot) -> Answer? {
  claim if result is some(last) {
    theirs.has(last) and last.is_for_date and stands(history, last, slot)
  }

  claim every answer in theirs {
    if answer.is_for_date and stands(history, answer, slot) {
      result is some(last) and lateness(answer) <= lateness(last)
    }
  }

  for_date = theirs.filter(answer => answer.is_for_date and stands(history, answer, slot))
  for_date.max_by(answer => lateness(answer))
}

fn last_for_series(history: History, theirs: [Answer], slot: Slot) -> Answer? {
  claim if result is some(last) {
    theirs.has(last) and counts_for_series(history, theirs, last, slot)
  }

  claim every answer in theirs {
    if counts_for_series(history, theirs, answer, slot) {
      result is some(last) and lateness(answer) <= lateness(last)
    }
  }

  for_series = theirs.filter(answer => counts_for_series(history, theirs, answer, slot))
  for_series.max_by(answer => lateness(answer))
}

// The last answer wins, and in a tie, the least willing.
fn lateness(answer: Answer) -> (Moment, Int, Int) {
  (answer.sent, answer.revision, Int(answer.response))
}

// Someone whose last word on the series is no has left its moved and restored dates too.
fn counts_for_series(history: History, theirs: [Answer], answer: Answer, slot: Slot) -> Bool {
  if answer.is_for_date { return false }
  if answer.response is not :no { return stands(history, answer, slot) }
  is_last = not theirs.any(other => not other.is_for_date and other.sent > answer.sent)
  (is_last or stands(history, answer, slot)) and not has_lapsed(history, answer)
}

// An answer stands while its sender has been on the duty, at this time, in every revision since.
fn stands(history: History, answer: Answer, slot: Slot) -> Bool {
  claim if result {
    was_offered(history, answer, slot) and is_still_offered(history, answer, slot)
  }

  was_invited(history, answer)
    and not history.versions.any(version => outdates(version, answer, slot))
    and not history.is_removed_since(answer.revision, answer.address)
}

// Says whether `answer` could be a reply to a message that has its sender on this date.
pub fn was_invited(history: History, answer: Answer) -> Bool {
  history.versions.any(version => is_reply_to(answer, version) and version.invites(answer.address))
}

// Says whether `version` keeps `answer` from counting for a service at `slot`.
fn outdates(version: Version, answer: Answer, slot: Slot) -> Bool {
  if version.revision > answer.revision {
    return not is_at(version, slot) or not version.invites(answer.address)
  }

  if version.source is :date_cancellation | :series_cancellation {
    return version.revision == answer.revision
  }

  // If one number was used for two times, an answer that doesn't say which counts for neither. An
  // answer to the series is to its weekly time, and may be older than a date's own.
  if not is_reply_to(answer, version) { return false }
  not is_at(version, slot)
    or (not answer.is_for_date
      and version.source is :series_invitation(terms)
      and terms.has_own_time)
}

// Says whether `version` could be the message that `answer` was a reply to.
fn is_reply_to(answer: Answer, version: Version) -> Bool {
  if not version.is_named_by(answer) { return false }
  (start, length) = match version.source {
    :series_invitation(terms) if not answer.is_for_date =>
      (some(terms.first_start), some(terms.time.length))
    else => (version.service?.slot.start, version.service?.slot.length)
  }

  (answer.quoted_start else start) == start and (answer.quoted_length else length) == length
}

fn is_at(version: Version, slot: Slot) -> Bool {
  version.service is some(service) and service.slot == slot
}

// Says whether a no to the series is over on this date. It refuses the invitation that was in force
// at its revision, so only a change from that one ends it, and not one that says the same again.
fn has_lapsed(history: History, no: Answer) -> Bool {
  claim if was_not_off_then(history, no)
      and has_stayed_since(history, no)
      and is_series_unchanged_since(history, no) {
    not result
  }

  claim result or has_stayed_since(history, no)
  claim if was_off_then(history, no) or has_series_changed_since(history, no) { result }

  in_force = history.series_in_force_at(no.revision)
  has_been_off(history, no) or not history.versions.any(version => {
    version.edition() == in_force and has_kept_terms(history, version, no)
  })
}

// Says whether the sender was off this date as of the revision that they answered, or has been
// since, even if they're back on it now.
fn has_been_off(history: History, answer: Answer) -> Bool {
  if history.went_ahead_without(answer.revision, answer.address) { return true }
  history.is_removed_since(answer.revision, answer.address) or history.versions.any(version => {
    version.revision > answer.revision
      and version.service is not none
      and not version.invites(answer.address)
  })
}

// Says whether the series has gone on as `invitation` gave it, for the sender of `answer`.
fn has_kept_terms(history: History, invitation: Version, answer: Answer) -> Bool {
  :series_invitation(terms) = invitation.source else return false
  was_regular = terms.has_regular(answer.address) and not history.removals.any(removal => {
    removal.address == answer.address
      and not removal.is_for_date
      and removal.revision >= invitation.revision
  })

  history.versions.all(version => {
    if version.source is :series_cancellation { return version.revision < invitation.revision }
    :series_invitation(newer) = version.source else return true
    version.revision <= answer.revision
      or (newer.time == terms.time and newer.has_regular(answer.address) == was_regular)
  })
}

// Steps 3 and 4: what a no to the series takes back.

// Leaving the series takes back what was promised for single dates. To be safe, even a no to an old
// invitation takes back a yes or a maybe.
fn is_date_answer_taken_back(
  history: History,
  theirs: [Answer],
  answer: Answer,
  slot: Slot,
) -> Bool {
  answer.response is not :no and theirs.any(other => {
    declines_series(other)
      and other.sent > answer.sent
      and (answer.response is :yes | :maybe or counts_for_series(history, theirs, other, slot))
  })
}

// An answer to the series doesn't come back when a no that replaced it lapses.
fn is_series_answer_taken_back(theirs: [Answer], answer: Answer) -> Bool {
  answer.response is not :no and theirs.any(other => {
    declines_series(other) and other.sent >= answer.sent and other.revision >= answer.revision
  })
}

// Says whether `answer`, which is to the series, is too old to take the place of one for the date
// that a no took back. Nothing from before that no replaces a maybe, and no yes a doubtful yes.
fn is_too_old_to_fall_back_on(
  history: History,
  theirs: [Answer],
  answer: Answer,
  slot: Slot,
) -> Bool {
  theirs.any(own => {
    counted_until_leaving(history, theirs, own, slot)
      and not is_after_leaving(theirs, own, answer)
      and (own.response is :maybe
        or (own.response is :yes
          and answer.response is :yes
          and is_in_doubt(history, theirs, own, slot)))
  })
}

// Says whether `own` counted for the date until a no to the series, with no other in between.
fn counted_until_leaving(history: History, theirs: [Answer], own: Answer, slot: Slot) -> Bool {
  own.is_for_date and stands(history, own, slot) and theirs.all(other => {
    not other.is_for_date
      or lateness(other) <= lateness(own)
      or not stands(history, other, slot)
      or is_after_leaving(theirs, own, other)
  })
}

// Says whether `answer` is a no to the series that followed `earlier`, or came after one.
fn is_after_leaving(theirs: [Answer], earlier: Answer, answer: Answer) -> Bool {
  theirs.any(no => {
    declines_series(no)
      and no.sent > earlier.sent
      and (answer.sent > no.sent or (answer.sent == no.sent and answer.response is :no))
  })
}

fn declines_series(answer: Answer) -> Bool { answer.response is :no and not answer.is_for_date }

// Step 5: when a yes is in doubt.

// They've since answered something that we haven't seen, so their yes may be to an old time. Or
// they've refused this date in a way that doesn't count, as by answering an old invitation.
fn is_in_doubt(history: History, theirs: [Answer], yes: Answer, slot: Slot) -> Bool {
  theirs.any(other => {
    ((other.sent, other.revision) >= (yes.sent, yes.revision) and is_unmatched(history, other))
      or (other.sent > yes.sent
        and (may_refuse(history, other, slot) or has_left_series(history, theirs, other)))
  })
}

// Says whether `answer` is a reply to an invitation that isn't among the messages.
pub fn is_unmatched(history: History, answer: Answer) -> Bool {
  not history.versions.any(version => is_reply_to(answer, version))
}

// Says whether `answer` is a no that may have been to the service at `slot`, even one that has
// lapsed.
fn may_refuse(history: History, answer: Answer, slot: Slot) -> Bool {
  answer.response is :no
    and history.versions.any(version => is_reply_to(answer, version) and is_at(version, slot))
}

// Says whether `no` is a no to the series that hasn't lapsed, and that no yes to it has followed.
fn has_left_series(history: History, theirs: [Answer], no: Answer) -> Bool {
  declines_series(no)
    and not theirs.any(yes => yes.response is :yes and not yes.is_for_date and yes.sent > no.sent)
    and not has_lapsed(history, no)
}
