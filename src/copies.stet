// A calendar finds one date by its RECURRENCE-ID. A regular's follows the weekly time, but a
// stand-in is never sent the series, and so keeps the one that they were first given.
import ./letter { Letter, Occurrence }
import ./notice { Notice, Person }
import ./series { Series }
import ./times { Time }

// Splits each letter into a copy for each RECURRENCE-ID that its recipients need. `notices` is all
// that was known of the series before.
pub fn to_send(take letters: List<Letter>, notices: [Notice]) -> List<Letter> {
  if letters.all(letter => is_same_for_all(letter)) { return letters }
  series = Series.of(notices) else panic("only a series with an invitation has dates to change")
  letters.flat_map(letter => copies_of(letter, series))
}

fn is_same_for_all(letter: Letter) -> Bool {
  :single(occurrence) = letter.subject else return true
  letter.purpose is :reply or letter.to.all(person => is_regular(person, occurrence))
}

fn is_regular(person: Person, occurrence: Occurrence) -> Bool {
  occurrence.regulars.any(regular => regular.address == person.address)
}

// The weekly time's copy comes first, and then the earliest.
fn copies_of(letter: Letter, series: Series) -> List<Letter> {
  // The copies differ only in their RECURRENCE-IDs, so each makes the change that the letter does.
  claim not result.is_empty() and every each in result { is_copy_of(each, letter) }

  claim every each in result {
    every told: Notice { each.says(told) == letter.says(told) }
  }

  // They go to just the letter's recipients.
  claim every person: Person {
    letter.to.has(person) == any each in result { each.to.has(person) }
  }

  :single(occurrence) = letter.subject else return [letter]
  if is_same_for_all(letter) { return [letter] }
  recipients = letter.to.group_by(person => other_id_for(person, occurrence, series))
  recipients.keys()
    .sorted_by(id => (id is not none, occurrence.zone.moment_of(id else occurrence.recurrence_id)))
    .map(id => Letter {
      ..letter,
      subject: :single(Occurrence {
        ..occurrence,
        recurrence_id: id else occurrence.recurrence_id,
      }),
      to: recipients[id],
    })
}

spec fn is_copy_of(each: Letter, letter: Letter) -> Bool {
  identical(each, Letter { ..letter, subject: each.subject, to: each.to })
    and match (each.subject, letter.subject) {
      (:single(own), :single(given)) =>
        identical(own, Occurrence { ..given, recurrence_id: own.recurrence_id })
      else => identical(each.subject, letter.subject)
    }
}

// Returns the RECURRENCE-ID by which someone knows the date, or none if that's the weekly time.
fn other_id_for(person: Person, occurrence: Occurrence, series: Series) -> Time? {
  if is_regular(person, occurrence) { return none }
  first = occurrence.zone.as_written(try series.first_id_for(occurrence.date, person.address))
  if first == occurrence.zone.as_written(occurrence.recurrence_id) { none } else { first }
}
