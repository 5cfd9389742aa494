// When someone is shown as tentative, as to be asked again, or as having given no answer.
part of answers

// Whoever is confirmed or tentative said just that, of the duty as it now stands, and hasn't
// answered the same invitation again. So did anyone who has replied and is shown as "no answer".
pub proof fn shown_answer_was_given(history: History, slot: Slot, address: Str) {
  require has_answered(history, address)
  require status_by_all_answers(history, slot, address) is :confirmed | :tentative | :no_answer

  claim any answer in history.answers {
    answer.address == address
      and shown_as(answer.response) == status_by_all_answers(history, slot, address)
      and was_offered(history, answer, slot)
      and is_still_offered(history, answer, slot)
      and every again in history.answers { not answers_again(again, answer) }
  }

  // Nobody is tentative or confirmed by an answer to one date from before they declined the series.
  claim status_by_all_answers(history, slot, address) is :no_answer
    or any answer in history.answers {
      answer.address == address
        and shown_as(answer.response) == status_by_all_answers(history, slot, address)
        and was_offered(history, answer, slot)
        and is_still_offered(history, answer, slot)
        and (not answer.is_for_date or every no in history.answers { not leaves_after(no, answer) })
    }

  spec theirs = history.answers.filter(answer => answer.address == address)

  prove deciding_answer(history, theirs, slot) is not none
  if deciding_answer(history, theirs, slot) is some(deciding) {
    prove theirs.has(deciding)
      and shown_as(deciding.response) == status_by_all_answers(history, slot, address)
    prove stands(history, deciding, slot)
    prove every again in theirs { not answers_again(again, deciding) }
  }
}

// Whoever hasn't replied has no answer, and whoever has only outdated answers is asked again.
pub proof fn lack_of_an_answer_is_shown(history: History, slot: Slot, address: Str) {
  claim if not has_answered(history, address) {
    status_by_all_answers(history, slot, address) is :no_answer
  }

  claim if has_answered(history, address) and has_only_outdated(history, slot, address) {
    status_by_all_answers(history, slot, address) is :ask_again
  }
}

// Someone's last word is what's shown, if it still fits the duty. A last word on the series gives
// way to an answer for the date. `status_by_all_answers` has a claim about a no to the series.
pub proof fn last_word_is_shown(history: History, slot: Slot, last: Answer) {
  require history.answers.has(last), is_last_word(history, last), still_fits(history, last, slot)
  require last.is_for_date
    or (last.response is not :no and not has_answer_for_date(history, slot, last.address))

  claim status_by_all_answers(history, slot, last.address) == shown_as(last.response)

  spec theirs = history.answers.filter(answer => answer.address == last.address)
  prove theirs.has(last) and stands(history, last, slot) and not is_unmatched(history, last)
  prove every other in theirs { other == last or other.sent < last.sent }
  prove deciding_answer(history, theirs, slot) == last
}

// Once a no to the series has taken back a maybe to one date, no older answer ever takes its place.
pub proof fn maybe_is_taken_back(history: History, slot: Slot, maybe: Answer, left: Answer) {
  require history.answers.has(maybe), maybe.response is :maybe, maybe.is_for_date
  require still_fits(history, maybe, slot), history.answers.has(left), leaves_after(left, maybe)
  require every other in history.answers {
    if other.address == maybe.address and other.is_for_date and other != maybe {
      other.sent < maybe.sent or other.sent > left.sent
    }
  }

  claim status_by_all_answers(history, slot, maybe.address) is :declined | :ask_again
    or any later in history.answers {
      later.address == maybe.address
        and shown_as(later.response) == status_by_all_answers(history, slot, maybe.address)
        and was_offered(history, later, slot)
        and is_still_offered(history, later, slot)
        and any no in history.answers { leaves_after(no, maybe) and later.sent > no.sent }
    }

  spec theirs = history.answers.filter(answer => answer.address == maybe.address)
  prove theirs.has(maybe) and stands(history, maybe, slot)
  prove counted_until_leaving(history, theirs, maybe, slot)
  prove is_date_answer_taken_back(history, theirs, maybe, slot)
  if deciding_answer(history, theirs, slot) is some(deciding) and deciding.response is not :no {
    prove theirs.has(deciding) and stands(history, deciding, slot)
    prove is_after_leaving(theirs, maybe, deciding)
    prove any no in history.answers { leaves_after(no, maybe) and deciding.sent > no.sent }
  }
}

// A no or a maybe never confirms someone who wasn't confirmed, unless they've said yes since.
pub proof fn only_a_yes_confirms(before: History, answers: List<Answer>, slot: Slot, said: Answer) {
  require said.response is :no | :maybe
  require every answer in before.answers { answers.has(answer) }
  require every answer in answers { before.answers.has(answer) or answer == said }
  require every yes in before.answers {
    if yes.address == said.address and yes.response is :yes { yes.sent < said.sent }
  }

  claim if status_by_all_answers(History { ..before, answers }, slot, said.address) is :confirmed {
    status_by_all_answers(before, slot, said.address) is :confirmed
  }

  spec after = History { ..before, answers }
  spec xs = before.answers.filter(answer => answer.address == said.address)
  spec ys = answers.filter(answer => answer.address == said.address)
  prove gains_no_yes(xs, ys, said)
  if deciding_answer(after, ys, slot) is some(yes)
      and yes.response is :yes
      and not is_in_doubt(after, ys, yes, slot) {
    yes_decided_before(before, after, xs, ys, slot, said, yes)
  }
}

// `ys` is `xs` with a no or a maybe that's later than every yes.
spec fn gains_no_yes(xs: [Answer], ys: [Answer], said: Answer) -> Bool {
  xs.size <= Size.max_items()
    and ys.size <= Size.max_items()
    and said.response is :no | :maybe
    and (every answer in xs {
      ys.has(answer) and (answer.response is not :yes or answer.sent < said.sent)
    })
    and every answer in ys { xs.has(answer) or answer == said }
}

proof fn yes_decided_before(
  a: History,
  b: History,
  xs: [Answer],
  ys: [Answer],
  slot: Slot,
  said: Answer,
  yes: Answer,
) {
  require gains_no_yes(xs, ys, said), are_judged_alike(a, b, ys, slot)
  require deciding_answer(b, ys, slot) == yes,
    yes.response is :yes,
    not is_in_doubt(b, ys, yes, slot)

  claim deciding_answer(a, xs, slot) is some(was)
    and was.response is :yes
    and not is_in_doubt(a, xs, was, slot)

  if last_for_date(b, ys, slot) is some(own) and not is_date_answer_taken_back(b, ys, own, slot) {
    date_answer_was_last(a, b, xs, ys, slot, said)
  } else {
    series_yes_was_last(a, b, xs, ys, slot, said, yes)
    date_answer_was_last(a, b, xs, ys, slot, said)
    if last_for_series(a, xs, slot) is some(was) {
      prove not is_series_answer_taken_back(xs, was)
      doubt_only_grows(a, b, xs, ys, slot, said, was, yes)
      if last_for_date(a, xs, slot) is some(x) and last_for_date(b, ys, slot) is some(y) {
        prove is_date_answer_taken_back(b, ys, y, slot)
          and not is_too_old_to_fall_back_on(b, ys, yes, slot)
        yes_was_not_too_old(a, b, xs, ys, slot, said, was, yes)
        if y.response is :undecided {
          prove every no in ys {
            if declines_series(no) and counts_for_series(b, ys, no, slot) {
              xs.has(no) and counts_for_series(a, xs, no, slot)
            }
          }
        }
      }
    }
  }
}

proof fn date_answer_was_last(
  a: History,
  b: History,
  xs: [Answer],
  ys: [Answer],
  slot: Slot,
  said: Answer,
) {
  require gains_no_yes(xs, ys, said), are_judged_alike(a, b, ys, slot)
  require last_for_date(b, ys, slot) != said

  claim are_alike(last_for_date(a, xs, slot), last_for_date(b, ys, slot))
}

proof fn series_yes_was_last(
  a: History,
  b: History,
  xs: [Answer],
  ys: [Answer],
  slot: Slot,
  said: Answer,
  yes: Answer,
) {
  require gains_no_yes(xs, ys, said), are_judged_alike(a, b, ys, slot)
  require last_for_series(b, ys, slot) == yes, yes.response is :yes
  require not is_in_doubt(b, ys, yes, slot), not is_series_answer_taken_back(ys, yes)

  claim are_alike(last_for_series(a, xs, slot), yes)

  prove xs.has(yes) and counts_for_series(a, xs, yes, slot)

  if last_for_series(a, xs, slot) is some(was) {
    // A no that only counted as their last word on the series would have put the yes in doubt.
    if not counts_for_series(b, ys, was, slot) { prove has_left_series(b, ys, was) }
  }
}

proof fn yes_was_not_too_old(
  a: History,
  b: History,
  xs: [Answer],
  ys: [Answer],
  slot: Slot,
  said: Answer,
  x: Answer,
  y: Answer,
) {
  require gains_no_yes(xs, ys, said), are_judged_alike(a, b, ys, slot), are_alike(x, y)
  require every own in ys {
    if own.is_for_date and stands(b, own, slot) { xs.has(own) }
  }

  require not is_too_old_to_fall_back_on(b, ys, y, slot), y.sent < said.sent

  claim not is_too_old_to_fall_back_on(a, xs, x, slot)

  prove every own in xs {
    if is_in_doubt(a, xs, own, slot) { is_in_doubt(b, ys, own, slot) }
  } by {
    doubt_only_grows(a, b, xs, ys, slot, said, own, own)
  }

  prove every own in xs {
    if counted_until_leaving(a, xs, own, slot) { counted_until_leaving(b, ys, own, slot) }
  }

  prove every own in xs { is_after_leaving(xs, own, x) == is_after_leaving(ys, own, y) }
}

proof fn doubt_only_grows(
  a: History,
  b: History,
  xs: [Answer],
  ys: [Answer],
  slot: Slot,
  said: Answer,
  x: Answer,
  y: Answer,
) {
  require gains_no_yes(xs, ys, said), are_judged_alike(a, b, ys, slot), are_alike(x, y)

  claim if is_in_doubt(a, xs, x, slot) { is_in_doubt(b, ys, y, slot) }

  prove every no in xs {
    if has_left_series(a, xs, no) { has_left_series(b, ys, no) }
  }
}

proof fn last_no_decides(history: History, theirs: [Answer], no: Answer, slot: Slot) {
  require theirs.size <= Size.max_items(),
    theirs.has(no),
    declines_series(no),
    not has_lapsed(history, no)
  require every other in theirs { other == no or other.sent < no.sent }

  claim deciding_answer(history, theirs, slot)?.response == :no
}

spec fn leaves_after(no: Answer, answer: Answer) -> Bool {
  no.address == answer.address
    and no.response is :no
    and not no.is_for_date
    and no.sent > answer.sent
}

spec fn shown_as(response: Response) -> Status {
  match response {
    :yes => :confirmed
    :maybe => :tentative
    :undecided => :no_answer
    :no => :declined
  }
}

spec fn has_answered(history: History, address: Str) -> Bool {
  any answer in history.answers { answer.address == address }
}

spec fn answers_again(again: Answer, answer: Answer) -> Bool {
  again.address == answer.address
    and again.is_for_date == answer.is_for_date
    and again.revision == answer.revision
    and again.quoted_start == answer.quoted_start
    and again.quoted_length == answer.quoted_length
    and again.sent > answer.sent
}

// Each of their answers is to another time, or has lapsed.
spec fn has_only_outdated(history: History, slot: Slot, address: Str) -> Bool {
  every answer in history.answers {
    if answer.address != address {
      true
    } else if answer.response is :no and not answer.is_for_date {
      was_off_then(history, answer)
        or not has_stayed_since(history, answer)
        or has_series_changed_since(history, answer)
    } else {
      not was_offered(history, answer, slot) or not is_still_offered(history, answer, slot)
    }
  }
}

spec fn is_last_word(history: History, answer: Answer) -> Bool {
  every other in history.answers {
    other.address != answer.address or other == answer or other.sent < answer.sent
  }
}

// Every message from the answer's revision on has its sender on the duty at `slot`. An answer to
// the series also needs that to have been the weekly time.
spec fn still_fits(history: History, answer: Answer, slot: Slot) -> Bool {
  was_offered(history, answer, slot)
    and is_still_offered(history, answer, slot)
    and every version in history.versions {
      if version.revision == answer.revision {
        version.source is :series_invitation(_) | :date_invitation
          and offers(version, slot, answer.address)
          and if version.source is :series_invitation(terms) {
            answer.is_for_date or not terms.has_own_time
          }
      }
    }
}

spec fn has_answer_for_date(history: History, slot: Slot, address: Str) -> Bool {
  any answer in history.answers {
    answer.address == address
      and answer.is_for_date
      and was_offered(history, answer, slot)
      and is_still_offered(history, answer, slot)
  }
}
