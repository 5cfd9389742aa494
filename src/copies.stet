// A calendar finds one date by its RECURRENCE-ID. A regular's follows the weekly time, but a
// stand-in is never sent the series, and so keeps the one that they were first given.
import time { Date }
import ./letter { Letter }
import ./notice { Notice, Person }
import ./series { Series }
import ./times { Time }

// Splits each letter into a copy for each RECURRENCE-ID that its recipients need. `notices` is all
// that was known of the series before.
pub fn to_send(take letters: List<Letter>, notices: [Notice]) -> List<Letter> {
  if letters.all(letter => is_same_for_all(letter)) { return letters }
  series = Series.of(notices) else panic("only a series with an invitation has dates to change")

  // A move's letters each hold the whole plan, so each is let go as soon as it's copied.
  var copies = List<Letter>()
  for letter in take letters { copies.append(copies_of(letter, series)) }
  copies
}

fn is_same_for_all(letter: Letter) -> Bool {
  letter.date is none
    or letter.purpose is :reply
    or letter.to.all(person => letter.plan.duty.has(person.address))
}

// The weekly time's copy comes first, and then the earliest.
fn copies_of(letter: Letter, series: Series) -> List<Letter> {
  // The copies differ only in their RECURRENCE-IDs, so each makes the change that the letter does.
  claim not result.is_empty() and every each in result {
    identical(each, Letter { ..letter, to: each.to, held_id: each.held_id })
  }

  claim every each in result {
    every told: Notice { each.says(told) == letter.says(told) }
  }

  // They go to just the letter's recipients.
  claim every person: Person {
    letter.to.has(person) == any each in result { each.to.has(person) }
  }

  date = letter.date else return [letter]
  if is_same_for_all(letter) { return [letter] }
  recipients = letter.to.group_by(person => id_held_by(person, letter, date, series))
  recipients.keys()
    .sorted_by(id => (id is not none, letter.plan.zone.moment_of(id else letter.event.start)))
    .map(held_id => Letter { ..letter, held_id, to: recipients[held_id] })
}

// Returns none if they know the date by the letter's weekly time.
fn id_held_by(person: Person, letter: Letter, date: Date, series: Series) -> Time? {
  if letter.plan.duty.has(person.address) { return none }
  zone = letter.plan.zone
  first = zone.as_written(try series.first_id_for(date, person.address))
  if first == zone.as_written(letter.plan.usual_start(date)) { none } else { first }
}
