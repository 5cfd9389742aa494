import ./samples {
  at, calendar, cancel, counter, duty, event, invite, invite_on, january, remove, reply, series_of,
  together,
}

// Gives Ann's status on the 3rd, the 10th and the 17th, with - where there's no service.
fn ann(texts: [Text]) -> Text {
  described = describe(texts)
  expect describe(texts.reversed()) == described
  described
}

fn describe(texts: [Text]) -> Text {
  series = series_of(texts)
  [3, 10, 17]
    .map(day => {
      history = series.history(january(day))
      service = history.current() else return "-"
      status_as_volunteer(history, service.slot, "ann@x.org").name
    })
    .join(" ")
}

fn first() -> Text { invite(0, 10, "ann bo") }
fn accepted() -> List<Text> { [first(), reply("ann", :yes, 0, sent: 1)] }
fn declined() -> List<Text> { [first(), reply("ann", :no, 0, sent: 1)] }

test "an answer is for the series or for one date" {
  expect ann(accepted()) == "confirmed confirmed confirmed"
  expect ann([first(), reply("ann", :maybe, 0, 10)]) == "no_answer tentative no_answer"
  expect ann([first(), reply("bo", :yes, 0)]) == "no_answer no_answer no_answer"
}

test "accepting an old time doesn't confirm the new one, however late it's sent" {
  moved = [first(), invite_on(1, 10, 11, "ann"), reply("ann", :yes, 0, sent: 9)]
  expect ann(moved + [reply("ann", :yes, 0, 10, sent: 9)]) == "confirmed ask_again confirmed"
  expect ann(moved + [reply("ann", :yes, 1, 10)]) == "confirmed confirmed confirmed"
  expect ann(accepted() + [invite(1, 11, "ann")]) == "ask_again ask_again ask_again"
}

test "a longer duty is a rescheduled one" {
  longer = invite_on(1, 10, 10, "ann", minutes: 120)
  expect ann(accepted() + [longer]) == "confirmed ask_again confirmed"
}

test "an acceptance doesn't come back once the duty has been moved, canceled or taken away" {
  change = each(
    invite_on(1, 10, 11, "ann"),
    cancel(1, 10),
    cancel(0, 10),
    remove(1, "ann", 10),
    invite_on(1, 10, 10, "bo"),
  )
  expect ann(accepted() + [change, invite_on(2, 10, 10, "ann")]) == "confirmed ask_again confirmed"
}

test "canceling one date leaves the other answers, whichever way it's done" {
  change = each(cancel(1, 10), invite(1, 10, "ann bo", "EXDATE:{at(10, 10)}"))
  expect ann(accepted() + [change]) == "confirmed - confirmed"
}

test "the last answer wins, and a tie doesn't confirm" {
  expect ann(accepted() + [reply("ann", :no, 0, sent: 2)]) == "declined declined declined"
  expect ann(accepted() + [reply("ann", :no, 0, sent: 0)]) == "confirmed confirmed confirmed"
  expect ann(accepted() + [reply("ann", :no, 0, sent: 1)]) == "declined declined declined"
  expect ann(accepted() + [reply("ann", :undecided, 0, sent: 2)]) == "no_answer no_answer no_answer"
}

test "a late no to an old time doesn't undo a yes to the new one" {
  answers = [reply("ann", :yes, 1, sent: 1), reply("ann", :no, 0, each(none, 10), sent: 2)]
  expect ann([first(), invite(1, 11, "ann")] + answers) == "confirmed confirmed confirmed"
}

test "accepting the series doesn't undo a no to one date" {
  expect ann(accepted() + [reply("ann", :no, 0, 10, sent: 0)]) == "confirmed declined confirmed"
}

test "declining the series takes back earlier dates, even moved ones, but not later dates" {
  texts = [
    first(),
    invite_on(1, 10, 11, "ann"),
    reply("ann", :yes, 1, 10, sent: 1),
    reply("ann", :no, 0, sent: 2),
    reply("ann", :yes, 0, 17, sent: 3),
  ]
  expect ann(texts) == "declined declined confirmed"
  expect ann(texts + [reply("ann", :yes, 0, sent: 4)]) == "confirmed ask_again confirmed"
}

test "a no to one date doesn't come back once it's been replaced" {
  on_date = [reply("ann", :no, 0, 10, sent: 1), reply("ann", :yes, 0, 10, sent: 2)]
  on_series = [reply("ann", :no, 0, sent: 3), reply("ann", :yes, 0, sent: 4)]
  expect ann([first()] + on_date + on_series) == "confirmed confirmed confirmed"
  expect ann([first()] + on_date[..1] + on_series) == "confirmed declined confirmed"
}

test "a late no to an old time doesn't turn a maybe into a yes" {
  texts = [
    first(),
    invite(1, 11, "ann"),
    reply("ann", :yes, 1),
    reply("ann", :maybe, 1, 10, sent: 1),
  ]
  expect ann(texts + [reply("ann", :no, 0, sent: 2)]) == "confirmed ask_again confirmed"
  expect ann(texts + [reply("ann", :no, 1, sent: 2)]) == "declined declined declined"
}

test "only an answer from after the no takes the place of a withdrawn maybe" {
  texts: List<Text> = [
    first(),
    invite(1, 11, "ann"),
    reply("ann", :maybe, 1, 10, sent: 1),
    reply("ann", :no, 0, sent: 3),
  ]
  expect ann(texts + [reply("ann", :yes, 1, sent: each(2, 3))]) == "confirmed ask_again confirmed"
  expect ann(texts + [reply("ann", :maybe, 1, sent: 2)]) == "tentative ask_again tentative"
  back = texts + [reply("ann", :yes, 1, sent: 4)]
  expect ann(back) == "confirmed confirmed confirmed"
  expect ann(back + [reply("ann", :no, 0, sent: 5)]) == "confirmed confirmed confirmed"
}

test "an answer to a revision that's missing confirms nothing, and puts a yes in doubt" {
  expect ann([first(), reply("ann", :yes, 1)]) == "ask_again ask_again ask_again"
  expect ann([invite(1, 11, "ann"), reply("ann", :yes, 0)]) == "ask_again ask_again ask_again"
  expect ann(accepted() + [reply("ann", :no, 1, 10, sent: 2)]) == "confirmed ask_again confirmed"
}

test "someone who wasn't invited to the revision that they accept isn't confirmed" {
  expect ann([invite(0, 10, "bo"), invite(1, 10, "ann bo"), reply("ann", :yes, 0)])
    == "ask_again ask_again ask_again"
}

test "if a time changed and its number didn't, only an answer that quotes the new time counts" {
  both = [first(), invite(0, 11, "ann", sent: 1)]
  day: Int? = each(none, 10)
  expect ann(both + [reply("ann", :yes, 0, day)]).words().get(1) == "ask_again"
  expect ann(both + [reply("ann", :yes, 0, day, quoting: 10)]).words().get(1) == "ask_again"
  expect ann(both[1..] + [reply("ann", :yes, 0, day, quoting: 10)]).words().get(1) == "ask_again"
  expect ann(both + [reply("ann", :yes, 0, day, quoting: 11)]).words().get(1) == "confirmed"
}

test "a moved date needs its own answer, even if it's sent along with the series" {
  weekly = event(1, "{duty(3, 10, "ann")}\nRRULE:FREQ=WEEKLY")
  moved = event(each(0, 1, 2), "RECURRENCE-ID:{at(10, 10)}\n{duty(10, 11, "ann")}")
  expect ann([calendar("REQUEST", weekly + moved), reply("ann", :yes, 1)])
    == "confirmed ask_again confirmed"
}

test "a no to the series lapses for good on a date that its sender has been off" {
  change = each(
    remove(1, "ann", 10),
    invite_on(1, 10, 10, "bo"),
    together(invite(1, 10, "ann bo"), invite_on(1, 10, 10, "bo")),
  )
  expect ann(declined() + [change, invite_on(2, 10, each(10, 11), "ann")])
    == "declined ask_again declined"
}

test "a no to the series doesn't count on a date that was going ahead without its sender" {
  without_her = together(invite(1, 10, "ann bo"), invite_on(1, 10, 10, "bo"))
  (change, answered) = each(
    (without_her, 1),
    (invite_on(0, 10, 10, "bo"), 0),
    (invite_on(1, 10, 10, "bo"), 2),
    (remove(1, "ann", 10), 2),
  )
  texts = [first(), change, reply("ann", :no, answered), invite_on(3, 10, 10, "ann")]
  expect ann(texts) == "declined ask_again declined"
  expect ann(texts + [cancel(answered, 10)]) == "declined declined declined"
}

test "a stand-in's no to the series counts once they're on the date" {
  texts = [invite(0, 10, "bo"), invite_on(1, 10, 10, "ann bo")]
  expect ann(texts + [reply("ann", :no, 0)]).words().get(1) == "ask_again"
  expect ann(texts + [reply("ann", :no, 1)]).words().get(1) == "declined"
  expect ann(texts + [reply("ann", :no, 1), invite(1, 10, "bo")]).words().get(1) == "declined"
}

// Moves the series to `hour`, apart from the 10th.
fn move_all_but_10th(revision: Int, hour: Int) -> Text {
  together(invite(revision, hour, "ann bo"), invite_on(revision, 10, 10, "ann bo"))
}

test "a no to the series outlasts changes to one date, and invitations that keep the weekly time" {
  change = each<List<Text>>(
    [invite_on(1, 10, 11, "ann"), together(invite(2, 10, "ann cy"), invite_on(2, 10, 11, "ann"))],
    [cancel(1, 10), invite(2, 10, "ann cy")],
    [invite(1, 10, "ann bo", "EXDATE:{at(10, 10)}"), invite_on(2, 10, 12, "ann")],
    [invite(1, 10, "ann", "LOCATION:Hall", count: 9)],
    [
      invite(1, 11, "ann")
        .replace("DTSTART:{at(3, 11)}", "DTSTART;TZID=Europe/Paris:20270103T110000"),
    ],
  )
  expect ann(declined() + change) == "declined declined declined"
}

test "a no to the series lapses for good on every date, even one that stays as it was" {
  change = each(
    invite(1, 11, "ann bo"),
    invite(1, 10, "ann bo", minutes: 120),
    invite(1, 10, "ann bo", first: 2),
    invite(1, 10, "ann bo")
      .replace("DTSTART:{at(3, 10)}", "DTSTART;TZID=Europe/Paris:20270103T100000"),
    invite(1, 10, "bo"),
  )
  earlier = reply("ann", each(:yes, :maybe, :no), 0, sent: 0)
  texts = declined() + [earlier, together(change, invite_on(1, 10, 10, "ann bo"))]
  expect ann(texts).words().get(1) == "ask_again"
  expect ann(texts + [invite(2, 10, "ann bo")]) == "ask_again ask_again ask_again"
  expect ann(texts + [invite(2, 10, "ann bo"), reply("ann", :yes, 2, sent: 0)])
    == "ask_again ask_again ask_again"
  expect ann(texts + [invite(2, 10, "ann bo"), reply("ann", :yes, 2, sent: each(1, 2))])
    == "confirmed confirmed confirmed"
}

test "a no to the series lapses once that's canceled, or its sender is taken off it" {
  change = each(cancel(0), cancel(1), remove(1, "ann"))
  expect ann(declined() + [change, invite(2, 10, "ann")]) == "ask_again ask_again ask_again"
}

test "a no to the series lapses on the day that the clocks skip its start" {
  early = first().replace("DTSTART:{at(3, 10)}", "DTSTART;TZID=Europe/London:20270328T013000")
  later = early.replace("SEQUENCE:0", "SEQUENCE:1").replace("T0130", "T0230")
  series = series_of([early, reply("ann", :no, 0), later])
  history = series.history(series.plan.first)
  service = history.current() else panic("a service")
  expect status_as_volunteer(history, service.slot, "ann@x.org") is :ask_again
}

test "a no to the series doesn't answer its sender's first invitation to it" {
  expect ann([invite(0, 10, "bo"), reply("ann", :no, 0), invite(1, 10, "ann bo")])
    == "ask_again ask_again ask_again"
}

test "a no that's older than every invitation here counts for nothing" {
  expect ann([invite(1, 10, "ann"), reply("ann", :no, 0)]) == "ask_again ask_again ask_again"
}

test "a yes to the series doesn't come back when the no that replaced it lapses" {
  texts = accepted() + [move_all_but_10th(1, 11)]
  expect ann(texts) == "ask_again confirmed ask_again"
  left = texts + [reply("ann", :no, 1, sent: 2)]
  expect ann(left) == "declined declined declined"
  expect ann(left + [move_all_but_10th(2, 12)]) == "ask_again ask_again ask_again"
}

test "a later no to the time that's in force isn't passed over for its old revision" {
  restored = [first(), cancel(1, 10), invite_on(2, 10, 10, "ann"), reply("ann", :yes, 2, 10)]
  expect ann(restored + [reply("ann", :no, 0, 10, sent: 1)]) == "no_answer ask_again no_answer"

  moved_back: List<Text> = [
    first(),
    invite(1, 11, "ann"),
    invite(2, 10, "ann"),
    reply("ann", :yes, 2),
  ]
  left = moved_back + [reply("ann", :no, 0, sent: 1)]
  expect ann(left) == "ask_again ask_again ask_again"
  expect ann(left + [reply("ann", :yes, 2, sent: 2)]) == "confirmed confirmed confirmed"
}

test "a later no that doesn't say which of two times it's for puts a yes in doubt" {
  texts = [first(), invite(0, 11, "ann", sent: 1), reply("ann", :yes, 0, sent: 2, quoting: 11)]
  expect ann(texts + [reply("ann", :no, 0, 10, sent: 3)]) == "confirmed ask_again confirmed"
  expect ann(texts + [reply("ann", :no, 0, 10, sent: 3, quoting: 10)])
    == "confirmed confirmed confirmed"
}

test "a later answer that matches no invitation puts a yes in doubt, even with a lower number" {
  texts = [invite(1, 11, "ann"), reply("ann", :yes, 1)]
  expect ann(texts + [reply("ann", each(:no, :maybe), 0, sent: 1)])
    == "ask_again ask_again ask_again"

  unnumbered = reply("ann", :no, 0, sent: 1, quoting: 11).replace("SEQUENCE:0\n", "")
  expect ann(texts + [first(), unnumbered]) == "ask_again ask_again ask_again"
}

// Ann accepts revision 0 from 10:00 on the 3rd or on `day`, and repeats its end or its length.
fn accepting(day: Int?, hours: Int) -> Text {
  end = each("DTEND:{at(day else 3, 10 + hours)}", "DURATION:PT{hours}H")
  reply("ann", :yes, 0, day, quoting: 10).replace("END:VEVENT", "{end}\nEND:VEVENT")
}

test "if a length changed and its number didn't, only an answer that quotes the new one counts" {
  longer = invite(0, 10, "ann", sent: 1, minutes: 240)
  texts = each<List<Text>>([longer], [first(), longer])
  day: Int? = each(none, 10)
  expect ann(texts + [accepting(day, hours: 1)]).words().get(1) == "ask_again"
  expect ann(texts + [accepting(day, hours: 4)]).words().get(1) == "confirmed"
}

// The same answer, as a plain reply and with a proposal of a new time.
fn either_way(response: Response, revision: Int, sent: Int) -> Text {
  each(reply("ann", response, revision, sent: sent), counter("ann", response, revision, sent: sent))
}

test "a maybe that follows a no to the series doesn't bring back an older yes" {
  texts = [
    invite(0, 10, "ann", "EXDATE:{at(10, 10)}"),
    invite(1, 10, "ann"),
    reply("ann", :yes, 1, sent: 1),
    reply("ann", :no, 0, sent: 2),
  ]
  expect ann(texts) == "declined declined declined"
  expect ann(texts + [either_way(:maybe, 0, sent: 3)]) == "tentative ask_again tentative"
}

test "a no that takes back a doubtful yes doesn't confirm its sender" {
  texts = [
    first(),
    invite(1, 11, "ann"),
    reply("ann", :yes, 1, 10, sent: 1),
    reply("ann", :no, 2, 10, sent: 2),
    reply("ann", :yes, 1, sent: 3),
  ]
  expect ann(texts) == "confirmed ask_again confirmed"
  expect ann(texts + [either_way(:no, 0, sent: 4)]) == "confirmed ask_again confirmed"
}

// Ann is only told of the series.
fn without_part(revision: Int, sent: Int = 0) -> Text {
  invite(revision, 10, "bo", "ATTENDEE;ROLE=NON-PARTICIPANT:mailto:ann@x.org", sent)
}

test "someone who's later given a part has yet to answer, even if the number is the same" {
  revision = each(0, 1)
  texts = [
    without_part(0),
    reply("ann", each(Response.all), 0, sent: 1),
    invite(revision, 10, "ann bo", sent: 2),
  ]
  expect ann(texts) == "no_answer no_answer no_answer"
  expect ann(texts + [reply("ann", :yes, revision, sent: 3)]) == "confirmed confirmed confirmed"
}

test "a no to an invitation that gives someone no part still takes back an earlier promise" {
  (promise, shown) = each<(Response, Str)>((:yes, "confirmed"), (:maybe, "tentative"))
  texts = [without_part(0), invite_on(1, 10, 10, "ann bo"), reply("ann", promise, 1, 10, sent: 2)]
  expect ann(texts + [reply("ann", :no, 0, sent: 1)]) == "no_answer {shown} no_answer"
  expect ann(texts + [reply("ann", :no, 0, sent: 3)]) == "no_answer ask_again no_answer"
}

test "such a no unsettles a yes to the series too" {
  texts = [without_part(0), invite(1, 10, "ann bo"), reply("ann", :yes, 1, sent: 1)]
  expect ann(texts + [reply("ann", :no, 0, 10, sent: 2)]) == "confirmed ask_again confirmed"
}
