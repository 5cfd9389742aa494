// Adding or dropping one volunteer never changes where another stands.
part of answers

// Where someone stands depends only on their own answers, and not on the order of those.
pub proof fn only_own_answers_count(
  before: History,
  answers: List<Answer>,
  slot: Slot,
  address: Str,
) {
  require every answer in before.answers { answer.address != address or answers.has(answer) }
  require every answer in answers { answer.address != address or before.answers.has(answer) }

  claim status_by_all_answers(before, slot, address)
    == status_by_all_answers(History { ..before, answers }, slot, address)

  spec after = History { ..before, answers }
  spec xs = before.answers.filter(answer => answer.address == address)
  spec ys = answers.filter(answer => answer.address == address)
  prove xs.is_empty() == ys.is_empty()
  same_answers_decide(before, after, xs, ys, slot)
}

// The coordinator's messages in both histories say the same of each of these answers.
spec fn are_judged_alike(a: History, b: History, answers: [Answer], slot: Slot) -> Bool {
  every answer in answers {
    stands(a, answer, slot) == stands(b, answer, slot)
      and is_unmatched(a, answer) == is_unmatched(b, answer)
      and may_refuse(a, answer, slot) == may_refuse(b, answer, slot)
      and has_lapsed(a, answer) == has_lapsed(b, answer)
  }
}

spec fn are_alike(a: Answer?, b: Answer?) -> Bool {
  match (a, b) {
    (some(x), some(y)) => x.sent == y.sent and x.revision == y.revision and x.response == y.response
    (none, none) => true
    else => false
  }
}

proof fn same_answers_decide(a: History, b: History, xs: [Answer], ys: [Answer], slot: Slot) {
  require xs.size <= Size.max_items(), ys.size <= Size.max_items()
  require (every answer in xs { ys.has(answer) }), (every answer in ys { xs.has(answer) })
  require are_judged_alike(a, b, xs, slot)

  claim are_alike(deciding_answer(a, xs, slot), deciding_answer(b, ys, slot))
  claim if deciding_answer(a, xs, slot) is some(x) and deciding_answer(b, ys, slot) is some(y) {
    is_in_doubt(a, xs, x, slot) == is_in_doubt(b, ys, y, slot)
  }

  prove every no in xs { has_left_series(a, xs, no) == has_left_series(b, ys, no) }
  prove every answer in xs {
    counts_for_series(a, xs, answer, slot) == counts_for_series(b, ys, answer, slot)
  }

  prove every x in xs {
    every y in ys {
      if are_alike(x, y) {
        is_date_answer_taken_back(a, xs, x, slot) == is_date_answer_taken_back(b, ys, y, slot)
          and is_series_answer_taken_back(xs, x) == is_series_answer_taken_back(ys, y)
          and is_in_doubt(a, xs, x, slot) == is_in_doubt(b, ys, y, slot)
      }
    }
  }

  prove are_alike(last_for_date(a, xs, slot), last_for_date(b, ys, slot))
  prove are_alike(last_for_series(a, xs, slot), last_for_series(b, ys, slot))

  prove every own in xs {
    every answer in xs {
      is_after_leaving(xs, own, answer) == is_after_leaving(ys, own, answer)
    }
  }

  prove every own in xs {
    counted_until_leaving(a, xs, own, slot) == counted_until_leaving(b, ys, own, slot)
  }

  if last_for_series(a, xs, slot) is some(x) and last_for_series(b, ys, slot) is some(y) {
    prove is_too_old_to_fall_back_on(a, xs, x, slot) == is_too_old_to_fall_back_on(b, ys, y, slot)
  }
}

// Someone stands where they did if all that's new is about other people, or says the same again.
pub proof fn status_is_kept(before: History, after: History, slot: Slot, address: Str) {
  require before.starts_with_plan()
  require every answer in before.answers { answer.address != address or after.answers.has(answer) }
  require every answer in after.answers { answer.address != address or before.answers.has(answer) }
  require adds_only_others(
    before,
    History { ..after, answers: before.answers },
    before.versions[0],
    slot,
    address,
  )

  claim status_as_volunteer(before, slot, address) == status_as_volunteer(after, slot, address)

  prove every answer in before.answers {
    before.is_from_bystander(answer) == after.is_from_bystander(answer)
  }

  prove every answer in before.answers {
    if answer.address == address {
      is_volunteers_word(before, answer) == is_volunteers_word(after, answer)
    }
  }

  spec between = History { ..after, answers: volunteers_only(before).answers }
  others_change_nothing(volunteers_only(before), between, before.versions[0], slot, address)
  only_own_answers_count(between, volunteers_only(after).answers, slot, address)
}

// `newest` is the invitation to the series that `add` starts from.
pub proof fn others_change_nothing(
  before: History,
  after: History,
  newest: Version,
  slot: Slot,
  address: Str,
) {
  require is_newest_series(before, newest), adds_only_others(before, after, newest, slot, address)

  claim status_by_all_answers(before, slot, address) == status_by_all_answers(after, slot, address)

  prove every answer in before.answers {
    if answer.address == address {
      stands(before, answer, slot) == stands(after, answer, slot)
        and is_unmatched(before, answer) == is_unmatched(after, answer)
        and may_refuse(before, answer, slot) == may_refuse(after, answer, slot)
        and has_lapsed(before, answer) == has_lapsed(after, answer)
    }
  } by {
    answer_is_unmoved(before, after, newest, slot, answer)
  }

  spec theirs = before.answers.filter(answer => answer.address == address)
  same_answers_decide(before, after, theirs, theirs, slot)
}

spec fn is_newest_series(history: History, newest: Version) -> Bool {
  history.versions.has(newest)
    and newest.source is :series_invitation(_)
    and every other in history.versions {
      other.source is not :series_invitation(_)
        or other.revision < newest.revision
        or (other.revision == newest.revision and other.sent <= newest.sent)
    }
}

// The new messages take other people off, or invite this person to what they're already on.
spec fn adds_only_others(
  before: History,
  after: History,
  newest: Version,
  slot: Slot,
  address: Str,
) -> Bool {
  identical(before.answers, after.answers)
    and (every version in before.versions { after.versions.has(version) })
    and (every version in after.versions {
      before.versions.has(version) or restates(version, before, newest, slot, address)
    })
    and (every removal in before.removals { after.removals.has(removal) })
    and (every removal in after.removals {
      before.removals.has(removal) or removal.address != address
    })
}

pub spec fn restates(
  version: Version,
  history: History,
  newest: Version,
  slot: Slot,
  address: Str,
) -> Bool {
  (every answer in history.answers { answer.revision < version.revision })
    and version.source is :series_invitation(_) | :date_invitation
    and offers(version, slot, address)
    and if version.source is :series_invitation(terms) {
      repeats_terms(history, newest, terms, address)
    }
}

pub spec fn repeats_terms(history: History, newest: Version, terms: Terms, address: Str) -> Bool {
  is_kept_on = every removal in history.removals {
    removal.address != address or removal.is_for_date or removal.revision < newest.revision
  }

  newest.source is :series_invitation(before)
    and before.time == terms.time
    and lists(terms.regulars, address) == (lists(before.regulars, address) and is_kept_on)
}

proof fn answer_is_unmoved(
  before: History,
  after: History,
  newest: Version,
  slot: Slot,
  answer: Answer,
) {
  require is_newest_series(before, newest), before.answers.has(answer)
  require adds_only_others(before, after, newest, slot, answer.address)

  claim stands(before, answer, slot) == stands(after, answer, slot)
  claim is_unmatched(before, answer) == is_unmatched(after, answer)
  claim may_refuse(before, answer, slot) == may_refuse(after, answer, slot)
  claim has_lapsed(before, answer) == has_lapsed(after, answer)

  spec in_force = before.series_in_force_at(answer.revision)
  same_past_same_absence(before, after, answer.revision, answer.address)
  prove has_been_off(before, answer) == has_been_off(after, answer)
  prove after.series_in_force_at(answer.revision) == in_force
  prove every version in after.versions {
    if version.edition() == in_force { before.versions.has(version) }
  }

  prove every version in before.versions {
    if has_kept_terms(after, version, answer) { has_kept_terms(before, version, answer) }
  }

  if not has_lapsed(before, answer) {
    if newest.revision <= answer.revision {
      prove if newest.source is :series_invitation(_) { newest.edition() == in_force }
      prove if newest.source is :series_invitation(_) { has_kept_terms(after, newest, answer) }
    } else {
      prove every version in before.versions {
        if version.edition() == in_force and has_kept_terms(before, version, answer) {
          has_kept_terms(after, version, answer)
        }
      }
    }
  }
}
