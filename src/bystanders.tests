// Rooms and other attendees who take no part change nothing, whatever the folder holds.
import ./any_folder { Few, Folder, Posted, Sunday, day_of }
import ./cover
import ./gaps
import ./mailbox { Mailbox }
import ./notice { Response }
import ./report { Window }
import ./samples { january, texts_of }

table Mark | parameter: Str {
  room     | "CUTYPE=ROOM"
  resource | "cutype=Resource"
  onlooker | "CUTYPE=INDIVIDUAL;ROLE=\"non-participant\""
}

// Lists an attendee with this mark in each of a message's events.
fn Mark.put_on(self, name: Str, text: Str) -> Text {
  text.replace("END:VEVENT", "ATTENDEE;{@parameter}:mailto:{name}@x.org\nEND:VEVENT")
}

// All that `show`, `gaps` and `cover` make of these messages.
fn outcome_of(texts: [Text]) -> List<Text> {
  mailbox = Mailbox.of(texts)
  window = Window { today: january(1) }
  (shown, short) = (report.rota(mailbox, window), gaps.rota(mailbox, window))
  arranged = cover.arrange(mailbox, window, [], Moment.epoch())
  [shown.text, short.text] + shown.warnings + texts_of(arranged.letters) + arranged.warnings
}

test "booking a room in every invitation changes nothing, whatever it answers" (
  folder: Folder,
  mark: Mark,
  response: Response,
) {
  first = Posted {
    revision: 0,
    sent: 0,
    is_long: false,
    mail: :whole(10, [true, true, false], none),
  }

  all = [first] + folder
  booked = all.flat_map(posted => {
    day: Int? = match posted.mail {
      :whole(_, _, _) => none
      :single(sunday, _, _) => day_of(sunday)
      else => return [posted.text()]
    }

    [mark.put_on("hall", posted.text()), samples.reply("hall", response, posted.revision, day)]
  })

  expect outcome_of(booked) == outcome_of(all.map(posted => posted.text()))
}

test "a volunteer's answer to an invitation that gives them no part changes nothing" (
  folder: Folder,
  mark: Mark,
  answer: (Response, Few, Sunday?, Few),
  is_counter: Bool,
) {
  (response, revision, sunday, sent) = answer
  others = folder.filter(posted => {
    // Even this no takes back an earlier promise. answers.tests has those cases.
    is_promise = posted.mail is :answer(_, :ann, :yes | :maybe, _) and posted.sent <= sent
    posted.revision != revision and not (response is :no and is_promise)
  })

  texts = others.map(posted => posted.text())
  invitation = samples.invite(revision, 10, "bo")
  day = sunday.map(one => day_of(one))
  said = if is_counter and response is :no | :maybe {
    samples.counter("ann", response, revision, day, sent)
  } else {
    samples.reply("ann", response, revision, day, sent)
  }

  expect outcome_of(texts + [mark.put_on("ann", invitation), said])
    == outcome_of(texts + [invitation])
}
