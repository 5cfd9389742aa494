import ./mailbox { Mailbox }
import ./report { Window, rota, rota_of }
import ./samples { at, cancel, counter, invite, invite_on, january, reply, together }

fn warnings_of(texts: [Text]) -> List<Text> {
  rota(Mailbox.of(texts), Window { today: january(7) }).warnings
}

fn lost_time(day: Int) -> Text {
  "coffee on {january(day)}: it goes ahead, though a later invitation gives it another time"
}

type Few = Int where 0 <= it <= 2

table Day  | number: Int {
  first    | 3
  saturday | 9
  second   | 10
}

type Hour = Int where 10 <= it <= 11

// The Few is the exception's own number.
type Extra = exdate(Day) | exception(Day, Hour, Few)

// `whole` is an invitation to the first Sunday, and perhaps to the second.
type Order =
  | whole(Hour, has_second: Bool, Extra?)
  | single(Day, Hour)
  | cancellation(Day)
  | removal(Day)

// One of the coordinator's messages.
data Issued { revision: Few, sent: Few, is_long: Bool = false, order: Order }

fn Issued.hours(self) -> Int {
  if @is_long { 2 } else { 1 }
}

fn Issued.text(self) -> Text {
  // The title shows the stamp of the invitation in force.
  (title, minutes) = ("sent {@sent}", 60 * @hours())
  match @order {
    :whole(hour, has_second, extra) => {
      exdate = if extra is some(:exdate(day)) { "EXDATE:{at(day.number, 10)}" } else { "" }
      count = if has_second { 2 } else { 1 }
      whole = invite(@revision, hour, "ann", exdate, @sent, minutes, count: count, title: title)
      some(:exception(day, own_hour, number)) = extra else return whole
      together(whole, invite_on(number, day.number, own_hour, "ann", @sent, minutes, title: title))
    }
    :single(day, hour) =>
      invite_on(@revision, day.number, hour, "ann", @sent, minutes, title: title)
    :cancellation(day) => cancel(@revision, day.number, @sent)
    :removal(day) => samples.remove(@revision, "ann", day.number, @sent)
  }
}

// Returns the hour that the message has for this day, even if its EXDATE then cancels that.
fn Order.hour_on(self, day: Day) -> Hour? {
  match self {
    :whole(_, _, some(:exception(one, hour, _))) | :single(one, hour) if one == day => hour
    :whole(hour, has_second, _) if day is :first or (has_second and day is :second) => hour
    else => none
  }
}

fn Order.calls_off(self, day: Day) -> Bool {
  self is :cancellation(one) | :whole(_, _, some(:exdate(one))) and one == day
}

// Returns the time that the message gives this day, as the rota would print it.
fn Issued.time_on(self, day: Day) -> Text? {
  hour = try @order.hour_on(day)
  if @order.calls_off(day) { none } else { "{hour}:00-{hour + @hours()}:00" }
}

test "a message that doesn't fit gets one warning" {
  (text, warning) = each(
    (
      reply("ann", :yes, 4),
      "coffee: ann@x.org answered revision 4, but no invitation here matches that answer",
    ),
    (reply("bo", :yes, 0), "coffee: bo@x.org answered, but isn't invited to the series"),
    (
      reply("ann", :yes, 0, 11),
      "coffee on 2027-01-11: ann@x.org answered revision 0, but it doesn't invite them on that date",
    ),
    (invite(0, 11, "ann"), "coffee: revision 0 was sent with different times"),
    (
      cancel(1).replace("coffee", "tea"),
      "tea: its invitation is missing, so its other messages are left out",
    ),
    (counter("ann", :yes, 0), "coffee: ignored a COUNTER message for ann@x.org"),
    (
      counter("ann", :no, 0),
      "coffee: took the answer in a COUNTER message for ann@x.org, but not the time that it proposes",
    ),
  )
  expect warnings_of([invite(0, 10, "ann"), text]) == [warning]
}

test "an answer that's merely out of date gets no warning" {
  expect warnings_of([invite(0, 10, "ann"), invite(1, 11, "ann"), reply("ann", :yes, 0)]).is_empty()
}

test "a proposed time gets its warning even if the invitation is missing" {
  expect warnings_of([counter("ann", :no, 0)]).count(warning => warning.contains("COUNTER")) == 1
}

test "a room that's booked for one exception may answer the whole invitation" {
  booked = invite_on(0, 17, 11, "ann hall").replace(":mailto:hall", ";CUTYPE=ROOM:mailto:hall")
  answer = reply("hall", :yes, 1, each<Int?>(none, 17))
  expect warnings_of([together(invite(1, 10, "ann"), booked), answer]).is_empty()
}

test "a cancellation that names a moved service's new day gets a warning, and changes nothing" {
  moved = invite_on(1, 17, 10, "ann bo", moved_to: 16)
  texts: List<Text> = [invite(0, 10, "ann bo"), moved, reply("ann", :yes, 1, 17)]
  expect rota_of(texts + [cancel(2, 16)]) == rota_of(texts)
  expect warnings_of(texts + [cancel(2, 16)])
    == ["coffee on 2027-01-16: a cancellation names this day, which was never one of its dates"]
}

test "a later EXDATE that loses gets a warning, even if it's sent along with the winner" {
  moved = invite_on(1, 17, 11, "ann bo")
  left_out = invite(1, 10, "ann bo", "EXDATE:{at(17, 10)}", sent: 1)
  texts =
    [invite(0, 10, "ann bo")] + each<List<Text>>([moved, left_out], [together(left_out, moved)])
  expect rota_of(texts) == rota_of([texts[0], moved])
  expect warnings_of(texts)
    == ["coffee on 2027-01-17: it goes ahead by revision 1, though a later message cancels it"]
}

test "just the cancellations that went astray get a warning, on the days shown" (
  more: List<Issued>,
  has_second: Bool,
) {
  all = [Issued { revision: 0, sent: 0, order: :whole(10, has_second, none) }] + more.first_items(6)
  mailbox = Mailbox.of(all.map(each => each.text()))
  for day in Day.all {
    date = january(day.number)
    shown = rota(mailbox, Window { from: date, to: date, today: date })
    is_stray = all.any(each => each.order == :cancellation(day))
      and not all.any(each => each.order.hour_on(day) is not none)
    is_overruled = [0, 1].any(in_force => {
      shown.text.contains("sent {in_force}")
        and not shown.text.contains("canceled")
        and all.any(each => each.sent > in_force and each.order.calls_off(day))
    })

    warned = shown.warnings.filter(warning => warning.contains("cancel"))
    expect warned.size == if is_stray or is_overruled { 1 } else { 0 }
    expect warned.all(warning => warning.starts_with("coffee on {date}: "))
  }
}

test "a service that's shown on its new day still gets the warning about its cancellation" {
  moved = invite_on(1, 17, 10, "ann", moved_to: 16)
  mailbox = Mailbox.of([invite(0, 10, "ann"), moved, cancel(0, 17, sent: 1)])
  counts = [15, 16, 17, 18].map(day => {
    rota(mailbox, Window { from: january(day), to: january(day), today: january(7) }).warnings.size
  })

  expect counts == [0, 1, 1, 0]
}

test "a series that goes ahead despite a later cancellation gets a warning, whatever is shown" {
  (revision, sent) = (each(0..4), each(0..4))
  canceled = cancel(revision, sent: sent)

  // Neither an older invitation nor one to a single date is the series' invitation in force.
  others = [invite(0, 10, "ann", sent: 9), invite_on(4, 3, 10, "ann", sent: 10)]
  mailbox = Mailbox.of(others + [invite(2, 10, "ann", sent: 1), canceled])
  day = january(each(3, 4))
  warning = "coffee: it goes ahead by revision 2, though a later message cancels the series"
  expected: List<Text> = if revision < 2 and sent > 1 { [warning] } else { [] }
  expect rota(mailbox, Window { from: day, to: day, today: day }).warnings == expected
}

test "the newest invitation's EXDATE cancels its date, or else loses with a warning" (
  whole: (Few, Few),
  exceptions: List<(Few, Few, Hour)>,
  is_sent_alone_too: Bool,
  is_series_first: Bool,
) {
  (revision, sent) = whole
  carried = exceptions.first_items(2)
  var text = invite(revision, 10, "ann", "EXDATE:{at(17, 10)}", sent), texts = List<Text>()
  for (number, stamp, hour) in carried {
    single = invite_on(number, 17, hour, "ann", sent: stamp)
    text = if is_series_first { together(text, single) } else { together(single, text) }
    if is_sent_alone_too { texts.push(single) }
  }

  day = january(17)
  shown = rota(Mailbox.of(texts + [text]), Window { from: day, to: day, today: day })
  is_outranked = carried.any(((number, _, _)) => number >= revision)
  expect shown.text.ends_with("  canceled\n") == not is_outranked
  expect shown.warnings.any(warning => warning.ends_with("cancels it")) == is_outranked
}

test "the first service shown at a time that a later invitation changed gets the one warning" (
  more: List<Issued>,
  from: Day,
) {
  first = Issued { revision: 1, sent: 0, order: :whole(10, true, none) }
  all = [first] + more.first_items(5)
  mailbox = Mailbox.of(all.map(each => each.text()))
  shown = rota(mailbox, Window { from: january(from.number), today: january(7) })
  changed = Day.all.filter(day => {
    service = shown.text.split_text("\n\n").first_where(
      each => each.contains("{january(day.number)}") and not each.contains("canceled")
    ) else return false

    line = service.lines()[0]
    in_force = [0, 1, 2].first_where(sent => line.contains("sent {sent}")) else panic("a stamp")
    all.any(each => {
      each.sent > in_force and each.time_on(day) is some(given) and not line.contains(given)
    })
  })

  expect shown.warnings.filter(warning => warning.contains("another time"))
    == changed.first_items(1).map(day => lost_time(day.number))
}

test "a later invitation that moves the series to other days gets the warning" {
  (count, first) = each((5, 4), (5, 10), (1, 2), (1, 10))
  moved = invite(0, 10, "ann", sent: 1, first: first, count: count)
  expect warnings_of([invite(1, 10, "ann", count: count), moved]) == [lost_time(3)]
}

test "a later invitation that leaves each time as it's shown gets no warning" {
  moved = invite_on(2, 17, 11, "ann")
  later =
    each(together(invite(0, 10, "ann bo", sent: 1), moved), invite(0, 10, "ann", sent: 1, count: 2))
  expect warnings_of([invite(1, 10, "ann"), moved, later]).is_empty()
}

test "a rescheduling gets its warning only where the service is shown as going ahead" {
  moved = invite_on(1, 17, 10, "ann", moved_to: 16)
  texts: List<Text> = [invite(0, 10, "ann", sent: 1), moved]
  warned = [16, 17].map(day => {
    window = Window { from: january(day), to: january(day), today: january(7) }
    rota(Mailbox.of(texts), window).warnings
  })

  expect warned[0] == [lost_time(17)] and warned[1].is_empty()
  expect warnings_of(texts + [cancel(0)]).is_empty()
}
