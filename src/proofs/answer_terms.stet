// The terms for the claims about where someone stands. They call none of the code that they judge,
// on purpose.
part of answers

spec fn lists(people: [Person], address: Str) -> Bool {
  any person in people { person.address == address }
}

pub spec fn offers(version: Version, slot: Slot, address: Str) -> Bool {
  version.service is some(service) and service.slot == slot and lists(service.duty.people, address)
}

// The revision that was answered had this person on the duty at `slot`. Any start or length that
// the answer repeats is the right one, and an answer to the series isn't taken for a date's own
// time.
pub spec fn was_offered(history: History, answer: Answer, slot: Slot) -> Bool {
  any version in history.versions {
    version.revision == answer.revision
      and offers(version, slot, answer.address)
      and if answer.is_for_date {
        fits_quote(answer, slot.start, slot.length)
      } else {
        version.source is :series_invitation(terms)
          and not terms.has_own_time
          and fits_quote(answer, terms.first_start, terms.time.length)
      }
  }
}

spec fn fits_quote(answer: Answer, start: Moment?, length: Duration?) -> Bool {
  (answer.quoted_start is none or answer.quoted_start == start)
    and (answer.quoted_length is none or answer.quoted_length == length)
}

// No later revision has moved the duty, canceled it or taken this person off it.
pub spec fn is_still_offered(history: History, answer: Answer, slot: Slot) -> Bool {
  (every version in history.versions {
    if version.revision > answer.revision { offers(version, slot, answer.address) }
  })
    and every removal in history.removals {
      removal.address != answer.address or removal.revision < answer.revision
    }
}

// They haven't been taken off this date, and no later revision has held it without them.
spec fn has_stayed_since(history: History, answer: Answer) -> Bool {
  (every version in history.versions {
    if version.revision > answer.revision and version.service is some(service) {
      lists(service.duty.people, answer.address)
    }
  })
    and every removal in history.removals {
      removal.address != answer.address or removal.revision < answer.revision
    }
}

// As of the revision answered, this date was going ahead without them. (If messages tie in number,
// kind and stamp, that's true whichever was in force.)
spec fn was_off_then(history: History, answer: Answer) -> Bool {
  (any version in history.versions { is_newest_at(history, version, answer.revision) })
    and every version in history.versions {
      if is_newest_at(history, version, answer.revision) {
        goes_ahead_without(history, version, answer)
      }
    }
}

// As of the revision answered, they were on this date or it had no service, whichever was in force.
spec fn was_not_off_then(history: History, answer: Answer) -> Bool {
  every version in history.versions {
    if is_newest_at(history, version, answer.revision) {
      not goes_ahead_without(history, version, answer)
    }
  }
}

spec fn is_newest_at(history: History, version: Version, revision: Int) -> Bool {
  version.revision <= revision and every other in history.versions {
    other.revision > revision
      or (other.revision, other.source.rank(), other.sent)
        <= (version.revision, version.source.rank(), version.sent)
  }
}

spec fn goes_ahead_without(history: History, version: Version, answer: Answer) -> Bool {
  version.service is some(service)
    and (not lists(service.duty.people, answer.address) or any removal in history.removals {
      removal.address == answer.address and version.revision <= removal.revision <= answer.revision
    })
}

// They've since said no to the same invitation, or have declined the series after accepting a date
// or an invitation that's no newer.
spec fn was_taken_back(history: History, yes: Answer) -> Bool {
  any no in history.answers {
    no.address == yes.address and no.response is :no and match (yes.is_for_date, no.is_for_date) {
      (true, true) => {
        no.sent >= yes.sent
          and no.revision == yes.revision
          and (no.quoted_start, no.quoted_length) == (yes.quoted_start, yes.quoted_length)
      }
      (true, false) => no.sent > yes.sent
      (false, false) => no.sent >= yes.sent and no.revision >= yes.revision
      (false, true) => false
    }
  }
}

// The answer is a no to a message that had this date at `slot`, or nothing here shows what it's to.
spec fn casts_doubt(history: History, answer: Answer, slot: Slot) -> Bool {
  (every version in history.versions { not could_answer(answer, version) })
    or answer.response is :no and any version in history.versions {
      could_answer(answer, version) and version.service?.slot == slot
    }
}

// Nothing in the answer shows that it's to some other message.
spec fn could_answer(answer: Answer, version: Version) -> Bool {
  version.revision == answer.revision
    and if answer.is_for_date {
      fits_quote(answer, version.service?.slot.start, version.service?.slot.length)
    } else {
      version.source is :series_invitation(terms)
        and fits_quote(answer, terms.first_start, terms.time.length)
    }
}

spec fn is_last_for_date(history: History, answer: Answer) -> Bool {
  answer.is_for_date and every other in history.answers {
    other.address != answer.address
      or not other.is_for_date
      or other == answer
      or other.sent < answer.sent
  }
}

spec fn is_last_word_for_series(history: History, answer: Answer) -> Bool {
  not answer.is_for_date and every other in history.answers {
    other.address != answer.address or other == answer or other.sent < answer.sent
  }
}

// The answer is to an invitation that had its sender on the series. No other since has changed that
// or the weekly time, and the series hasn't been canceled.
spec fn is_series_unchanged_since(history: History, answer: Answer) -> Bool {
  any asked in history.versions {
    asked.revision == answer.revision
      and asked.source is :series_invitation(terms)
      and every version in history.versions {
        if version.revision >= answer.revision {
          version.source is not :series_cancellation
            and if version.source is :series_invitation(newer) {
              newer.time == terms.time and lists(newer.regulars, answer.address)
            }
        }
      }
  }
}

// The series has been canceled since the answer, or given another weekly time, or sent again
// without its sender. (If the revision was used twice, that's true whichever was meant.)
spec fn has_series_changed_since(history: History, answer: Answer) -> Bool {
  any later in history.versions {
    later.revision > answer.revision
      and (later.source is :series_cancellation
        or later.source is :series_invitation(newer)
          and (any asked in history.versions {
            asked.revision == answer.revision and asked.source is :series_invitation(_)
          })
          and every asked in history.versions {
            if asked.revision == answer.revision and asked.source is :series_invitation(terms) {
              newer.time != terms.time
                or (lists(terms.regulars, answer.address)
                  and not lists(newer.regulars, answer.address))
            }
          })
  }
}

// The answer is to an invitation for `slot` that has a higher number than every other message.
spec fn is_to_newest(history: History, answer: Answer, slot: Slot) -> Bool {
  was_offered(history, answer, slot)
    and (every removal in history.removals { removal.revision < answer.revision })
    and any newest in history.versions {
      newest.source is :series_invitation(_) | :date_invitation
        and newest.revision == answer.revision
        and every other in history.versions { other == newest or other.revision < newest.revision }
    }
}
