// Leaving out the answers of those who take no part confirms nobody who shouldn't be.
part of answers

// Whoever is confirmed or tentative said so as a volunteer. If that was for one date, they haven't
// declined the series since, even as a bystander.
pub proof fn promise_is_a_volunteers(history: History, slot: Slot, address: Str) {
  require status_as_volunteer(history, slot, address) is :confirmed | :tentative

  claim any answer in history.answers {
    answer.address == address
      and shown_as(answer.response) == status_as_volunteer(history, slot, address)
      and not history.is_from_bystander(answer)
      and was_offered(history, answer, slot)
      and is_still_offered(history, answer, slot)
      and (not answer.is_for_date or every no in history.answers { not leaves_after(no, answer) })
  }

  shown_answer_was_given(volunteers_only(history), slot, address)

  // So a no that followed would have been among the answers that were judged.
  later_no_is_kept(history)
}

// Nobody is confirmed who has since refused this time, even as a bystander.
pub proof fn no_refusal_is_lost(history: History, slot: Slot, no: Answer) {
  require history.answers.has(no), no.response is :no, casts_doubt(history, no, slot)
  require status_as_volunteer(history, slot, no.address) is :confirmed

  claim any yes in history.answers {
    yes.address == no.address
      and yes.response is :yes
      and yes.sent >= no.sent
      and was_offered(history, yes, slot)
  }

  later_no_is_kept(history)
}

proof fn later_no_is_kept(history: History) {
  claim every promise in volunteers_only(history).answers {
    every no in history.answers {
      if promise.response is :yes | :maybe
          and no.response is :no
          and no.address == promise.address
          and no.sent >= promise.sent {
        volunteers_only(history).answers.has(no)
      }
    }
  }
}

// Someone whom no invitation marks has all of their answers counted.
pub proof fn volunteer_loses_no_answer(history: History, slot: Slot, address: Text) {
  require every version in history.versions { not version.bystanders.has(address) }

  claim status_as_volunteer(history, slot, address) == status_by_all_answers(history, slot, address)
}
