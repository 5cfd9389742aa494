// A COUNTER, or a reply that lists several people, is read as the plain replies that it stands for.
import ./any_folder { Few, Folder, Hour, Name, Sunday, day_of, person, printed_rota }
import ./mailbox { Mailbox }
import ./notice { Response }
import ./report { Window }
import ./samples { january }

table Partstat | word: Str      | response: Response {
  accepted     | "ACCEPTED"     | :yes
  tentative    | "Tentative"    | :maybe
  declined     | "DECLINED"     | :no
  delegated    | "Delegated"    | :no
  needs_action | "NEEDS-ACTION" | :undecided
}

data Guest { name: Name, partstat: Partstat }
type Guests = List<Guest> where it.size <= 3

// A message from a volunteer's calendar, which may list several people.
data Returned { revision: Few, sent: Few, sunday: Sunday?, guests: Guests }

fn Returned.text(self, method: Str, more: Str = "") -> Text {
  var lines = @guests.map(guest => {
    "ATTENDEE;PARTSTAT={guest.partstat.word}:mailto:{person(guest.name)}"
  })

  if @sunday is some(one) { lines.push("RECURRENCE-ID:{samples.at(day_of(one), 10)}") }
  samples.calendar(method, samples.event(@revision, "{lines.join("\n")}\n{more}", @sent))
}

fn Returned.plain_reply(self, guest: Guest) -> Text {
  day = @sunday.map(one => day_of(one))
  samples.reply(guest.name.name, guest.partstat.response, @revision, day, @sent)
}

test "a COUNTER gives the rota of its one no or maybe, or of no message, and is named" (
  folder: Folder,
  counter: Returned,
  proposed: (Sunday, Hour, Few),
) {
  texts = [samples.invite(0, 10, "ann bo")] + folder.map(posted => posted.text())
  (sunday, hour, hours) = proposed
  text = counter.text("COUNTER", "DTSTART:{samples.at(day_of(sunday), hour)}\nDURATION:PT{hours}H")
  var listed = copy counter.guests
  listed.dedup()
  replies: List<Text> = match listed {
    [only] if only.partstat is :declined | :tentative => [counter.plain_reply(only)]
    else => []
  }

  rota = report.rota(Mailbox.of(texts + [text]), Window { today: january(1) })
  expect rota.text == printed_rota(texts + replies)
  expect rota.warnings.any(warning => {
    warning.starts_with("coffee: ")
      and warning.contains("COUNTER")
      and counter.guests.all(guest => warning.contains(person(guest.name).address))
  })
}

fn expect_read_as_plain_replies(texts: [Text], returned: Returned) {
  answering = returned.guests.filter(guest => {
    returned.guests.size == 1 or guest.partstat is not :needs_action
  })

  is_handover = answering.size == 2
    and Set.of(answering.map(guest => guest.name)).size == 2
    and answering.count(guest => guest.partstat is :delegated) == 1
  if answering.size != 1 and not is_handover {
    expect Mailbox.of(texts + [returned.text("REPLY")]) fails mailbox.Unreadable { .. }
    return
  }

  window = Window { today: january(1) }
  replies = answering.map(guest => returned.plain_reply(guest))
  expect report.rota(Mailbox.of(texts + [returned.text("REPLY")]), window)
    == report.rota(Mailbox.of(texts + replies), window)
}

test "a reply is from one person, or from each of two in a handover, or is refused" (
  folder: Folder,
  returned: Returned,
  giver: Name,
) {
  texts = [samples.invite(0, 10, "ann bo")] + folder.map(posted => posted.text())
  expect_read_as_plain_replies(texts, returned)

  // A handover is seldom drawn by chance.
  guests = [Guest { name: giver, partstat: :delegated }] + returned.guests.first_items(2)
  expect_read_as_plain_replies(texts, Returned { ..returned, guests })
}
