// When someone is shown as tentative, as to be asked again, or as having given no answer.
part of answers

// Whoever is confirmed or tentative said just that, of the duty as it now stands, and hasn't
// answered the same invitation again. So did anyone who has replied and is shown as "no answer".
pub proof fn status_is_what_was_said(history: History, slot: Slot, address: Str) {
  require has_answered(history, address)
  require status(history, slot, address) is :confirmed | :tentative | :no_answer

  claim any answer in history.answers {
    answer.address == address
      and shown_as(answer.response) == status(history, slot, address)
      and was_offered(history, answer, slot)
      and has_held_since(history, answer, slot)
      and every again in history.answers { not answers_again(again, answer) }
  }

  // Nobody is tentative or confirmed by an answer to one date from before they declined the series.
  claim status(history, slot, address) is :no_answer or any answer in history.answers {
    answer.address == address
      and shown_as(answer.response) == status(history, slot, address)
      and was_offered(history, answer, slot)
      and has_held_since(history, answer, slot)
      and (not answer.is_for_date or every no in history.answers { not leaves_after(no, answer) })
  }

  spec theirs = history.answers.filter(answer => answer.address == address)
  prove every answer in theirs {
    every again in theirs {
      if answers_again(again, answer) and stands(history, answer, slot) {
        stands(history, again, slot)
      }
    }
  }

  prove deciding_answer(history, theirs, slot) is not none
  if deciding_answer(history, theirs, slot) is some(deciding) {
    prove theirs.has(deciding) and shown_as(deciding.response) == status(history, slot, address)
    prove stands(history, deciding, slot)
    prove every again in theirs { not answers_again(again, deciding) }
  }
}

// Whoever hasn't replied has no answer, and whoever has only outdated answers is asked again.
pub proof fn status_without_an_answer(history: History, slot: Slot, address: Str) {
  claim if not has_answered(history, address) { status(history, slot, address) is :no_answer }
  claim if has_answered(history, address) and has_only_outdated(history, slot, address) {
    status(history, slot, address) is :ask_again
  }
}

// Someone's last word is what's shown, if it still fits the duty. A last word on the series gives
// way to an answer for the date, and `status` has its own claim about a no to the series.
pub proof fn last_word_is_shown(history: History, slot: Slot, last: Answer) {
  require history.answers.has(last), is_last_word(history, last), still_fits(history, last, slot)
  require last.is_for_date
    or (last.response is not :no and not has_answer_for_date(history, slot, last.address))

  claim status(history, slot, last.address) == shown_as(last.response)

  spec theirs = history.answers.filter(answer => answer.address == last.address)
  prove theirs.has(last) and stands(history, last, slot) and not is_unmatched(history, last)
  prove every other in theirs { other == last or other.sent < last.sent }
  prove not is_withdrawn(history, theirs, last, slot) and not is_replaced(theirs, last)
  prove deciding_answer(history, theirs, slot) == last
}

// Once a no to the series has taken back a maybe to one date, no older answer takes its place.
pub proof fn maybe_is_taken_back(history: History, slot: Slot, maybe: Answer) {
  require history.answers.has(maybe), maybe.response is :maybe
  require is_last_for_date(history, maybe), still_fits(history, maybe, slot)
  require any no in history.answers { leaves_after(no, maybe) }

  claim status(history, slot, maybe.address) is :declined | :ask_again
    or any later in history.answers {
      later.address == maybe.address
        and shown_as(later.response) == status(history, slot, maybe.address)
        and was_offered(history, later, slot)
        and has_held_since(history, later, slot)
        and any no in history.answers { leaves_after(no, maybe) and later.sent > no.sent }
    }
}

// A no or a maybe never confirms someone who wasn't confirmed, unless they've said yes since.
pub proof fn only_a_yes_confirms(before: History, answers: List<Answer>, slot: Slot, said: Answer) {
  require said.response is :no | :maybe
  require every answer in before.answers { answers.has(answer) }
  require every answer in answers { before.answers.has(answer) or answer == said }
  require every yes in before.answers {
    if yes.address == said.address and yes.response is :yes { yes.sent < said.sent }
  }

  claim if status(History { ..before, answers }, slot, said.address) is :confirmed {
    status(before, slot, said.address) is :confirmed
  }
}

spec fn leaves_after(no: Answer, answer: Answer) -> Bool {
  no.address == answer.address
    and no.response is :no
    and not no.is_for_date
    and no.sent > answer.sent
}

spec fn shown_as(response: Response) -> Status {
  match response {
    :yes => :confirmed
    :maybe => :tentative
    :undecided => :no_answer
    :no => :declined
  }
}

spec fn has_answered(history: History, address: Str) -> Bool {
  any answer in history.answers { answer.address == address }
}

spec fn answers_again(again: Answer, answer: Answer) -> Bool {
  again.address == answer.address
    and again.is_for_date == answer.is_for_date
    and again.revision == answer.revision
    and again.quoted_start == answer.quoted_start
    and again.quoted_length == answer.quoted_length
    and again.sent > answer.sent
}

// Each of their answers is to another time, or has lapsed.
spec fn has_only_outdated(history: History, slot: Slot, address: Str) -> Bool {
  every answer in history.answers {
    if answer.address != address {
      true
    } else if answer.response is :no and not answer.is_for_date {
      was_off_then(history, answer)
        or not has_stayed_since(history, answer)
        or has_series_changed_since(history, answer)
    } else {
      not was_offered(history, answer, slot) or not has_held_since(history, answer, slot)
    }
  }
}

spec fn is_last_word(history: History, answer: Answer) -> Bool {
  every other in history.answers {
    other.address != answer.address or other == answer or other.sent < answer.sent
  }
}

// Every message from the answer's revision on has its sender on the duty at `slot`. An answer to
// the series also needs that to have been the weekly time.
spec fn still_fits(history: History, answer: Answer, slot: Slot) -> Bool {
  was_offered(history, answer, slot)
    and has_held_since(history, answer, slot)
    and every version in history.versions {
      if version.revision == answer.revision {
        version.source is :series_invitation | :date_invitation
          and offers(version, slot, answer.address)
          and (answer.is_for_date or not version.has_own_time)
      }
    }
}

spec fn has_answer_for_date(history: History, slot: Slot, address: Str) -> Bool {
  any answer in history.answers {
    answer.address == address
      and answer.is_for_date
      and was_offered(history, answer, slot)
      and has_held_since(history, answer, slot)
  }
}
