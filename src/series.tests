import ./any_folder { hour_of }
import ./changes { letters_for }
import ./mailbox { Mailbox }
import ./samples { at, cancel, invite, invite_on, january, remove, series_of, texts_of }

// Describes the 3rd, the 10th and the 17th, each by its hour and its people's initials.
fn planned(texts: [Text]) -> Text {
  described = describe(series_of(texts))
  expect describe(series_of(texts.reversed())) == described
  described
}

fn describe(series: Series) -> Text {
  [3, 10, 17]
    .map(day => {
      service = series.history(january(day)).current() else return "-"
      initials = service.duty.people.map(person => person.address.first_bytes(1)).join("")
      "{time.time_of_day(service.slot.start).hour}{initials}"
    })
    .join(" ")
}

test "the highest revision wins, and then the one sent last" {
  expect planned([invite(0, 10, "ann", sent: 9), invite(1, 11, "bo")]) == "11b 11b 11b"
  expect planned([invite(0, 10, "ann", sent: 9), invite(0, 11, "bo")]) == "10a 10a 10a"
  expect planned([invite(0, 10, "ann"), invite(0, 11, "bo")]) == "11b 11b 11b"
}

test "a message about one date changes only that date" {
  first = invite(0, 10, "ann bo")
  expect planned([first, invite_on(1, 10, 12, "cy")]) == "10ab 12c 10ab"
  expect planned([first, cancel(1, 10)]) == "10ab - 10ab"
  expect planned([first, remove(1, "ann", 10)]) == "10ab 10b 10ab"
  expect planned([first, cancel(1, 10), invite_on(2, 10, 10, "bo")]) == "10ab 10b 10ab"
}

test "at the same revision, a cancellation beats a date, which beats the series" {
  expect planned([invite(1, 10, "ann", sent: 9), invite_on(1, 10, 9, "bo")]) == "10a 9b 10a"
  expect planned([invite(1, 10, "ann"), invite_on(1, 10, 9, "bo"), cancel(1, 10)]) == "10a - 10a"
}

test "a newer invitation to the series keeps only the changes that it repeats" {
  older = [invite(0, 10, "ann"), cancel(1, 10), cancel(2, 17)]
  expect planned(older + [invite(3, 11, "ann", "EXDATE:{at(17, 11)}")]) == "11a 11a -"
}

test "a canceled series stays canceled until it's all sent again" {
  canceled = [invite(0, 10, "ann"), invite_on(2, 10, 12, "ann"), cancel(1)]
  expect planned(canceled) == "- - -"
  expect planned(canceled + [invite(3, 11, "ann")]) == "11a 11a 11a"
}

test "someone who's taken off the series is off every date, until they're invited again" {
  removed = [invite(0, 10, "ann bo"), invite_on(1, 10, 12, "ann"), remove(2, "ann")]
  expect planned(removed) == "10b 12 10b"
  expect planned(removed + [invite_on(3, 17, 10, "ann")]) == "10b 12 10a"
}

test "of two invitations to a date that differ only in their numbers, the same one is in force" {
  plain = invite_on(1, 10, 10, "ann")
  numbered = plain.replace("END:VEVENT", "X-ROTA-NEED:0\nEND:VEVENT")
  texts = [invite(0, 10, "ann")] + each<List<Text>>([plain, numbered], [numbered, plain])
  expect series_of(texts).history(january(10)).current()?.duty.own_need == 0
}

test "of two invitations with one number and stamp, one is in force on every date" {
  later_start = invite(0, 10, "ann", first: 10)
  texts: List<Text> = [invite(0, 11, "ann"), later_start]
  written = letters_for(:add(none, :bo), Mailbox.of(texts).about("coffee"))
  for folder in [texts, texts.reversed(), texts + texts_of(written)] {
    series = series_of(folder)
    hours = [3, 10, 17].map(day => {
      series.history(january(day)).current().map(held => time.time_of_day(held.slot.start))
    })

    expect hours == [none, hour_of(10), hour_of(10)]
  }
}
