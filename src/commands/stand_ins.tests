// The copies of a message that stand-ins are sent.
import server/scenarios { run_command }
import /src/calendars { Calendar }
import /src/main { posted, text_of, with_messages }
import /src/samples { team, team_on }

type Hour = Int where 9 <= it <= 12
type Name = ann | bo | cy | di

// A change to the 17th, or to the whole series.
type Change =
  | move_series(Hour)
  | move_date(Hour)
  | cancel
  | restore
  | need
  | stand_in(Name, Name)
  | stand_down(Name, Name)
  | join(Name)
  | leave(Name)

type Changes = List<Change> where it.size <= 6

fn Change.command(self) -> Text {
  on = "m c --on 2027-01-17"
  match self {
    :move_series(hour) => "move m c --at {hour.zero_pad(2)}:00"
    :move_date(hour) => "move {on} --at {hour.zero_pad(2)}:00"
    :cancel => "cancel {on}"
    :restore => "restore {on}"
    :need => "need {on} --people 2"
    :stand_in(one, other) => "add {on} --who {one.name}@x.org --who {other.name}@x.org"
    :stand_down(one, other) => "drop {on} --who {one.name}@x.org --who {other.name}@x.org"
    :join(name) => "add m c --who {name.name}@x.org"
    :leave(name) => "drop m c --who {name.name}@x.org"
  }
}

// Mails each file to just those it's listed for, and compares the stand-ins' calendars with `show`.
fn expect_stand_ins_hold_what_is_shown(made: [Change]) {
  var held = Map.of(Name.all, name => (name, Calendar {})), regulars = Set.of([Name.ann])
  for change in made {
    result = run_command(change.command())
    expect result.exit_code is 0 | 1
    if result.exit_code == 1 { continue }
    if change is :join(name) { regulars.add(name) }
    if change is :leave(name) { _ = regulars.swap_remove(name) }
    shown = posted("show m --from 2027-01-17")
    start = "20270117T{shown.trim_prefix("Sun 2027-01-17 ").first_bytes(2)}0000"
    for name, edit calendar in held {
      for line in result.stdout.lines().filter(line => line.contains("{name.name}@")) {
        calendar.receive(text_of(line.cut(':').0))
      }

      expected: List<Text> = if shown.contains("{name.name}@") { [start] } else { [] }
      if not regulars.has(name) { expect calendar.duties.values() == expected }
    }
  }
}

// Runs a command, and describes each message about one date by its RECURRENCE-ID and recipients.
fn ids_sent(arguments: Str) -> List<Text> {
  posted(arguments).lines().filter_map(line => {
    (path, to) = line.cut_text(": send to ")
    text = text_of(path)
    if text.contains("FREQ=WEEKLY") { return none }
    id = try text.lines().first_where(each => each.starts_with("RECURRENCE-ID"))
    "{id.last_bytes(6)} {try to}".replace("@x.org", "")
  })
}

test "a stand-in's update and cancellation name the duty that they hold" with scenarios {
  with_messages(
    [
      team("c", "Coffee", "20270110T1000", "ann", rule: "COUNT=2"),
      team_on("c", "Coffee", "20270117T1000", "ann cy", revision: 1, sent: 2),
    ],
    () => {
      expect posted("move m c --at 11:00") == """
        m/c-r2-invitation-2027-01-17.ics: send to cy@x.org
        m/c-r2-invitation.ics: send to ann@x.org

        """
      id = "RECURRENCE-ID;TZID=Europe/London:20270117T"
      expect text_of("m/c-r2-invitation-2027-01-17.ics").contains("{id}100000")
      expect posted("cancel m c --on 2027-01-17") == """
        m/c-r3-cancellation-2027-01-17.ics: send to ann@x.org
        m/c-r3-cancellation-2027-01-17-2.ics: send to cy@x.org

        """
      for_ann = text_of("m/c-r3-cancellation-2027-01-17.ics")
      expect for_ann.contains("{id}110000")
      expect text_of("m/c-r3-cancellation-2027-01-17-2.ics")
        == for_ann.replace("{id}110000", "{id}100000")
    },
  )
}

test "a stand-in on a date with its own time keeps their RECURRENCE-ID too" with scenarios {
  with_messages(
    [
      team("c", "Coffee", "20270110T1000", "ann", rule: "COUNT=2"),
      team_on(
        "c",
        "Coffee",
        "20270117T1000",
        "ann cy",
        moved_to: "20270117T1500",
        revision: 1,
        sent: 2,
      ),
    ],
    () => {
      expect ids_sent("move m c --at 11:00").is_empty()
      expect ids_sent("move m c --on 2027-01-17 --at 16:00") == ["110000 ann", "100000 cy"]
      expect ids_sent("drop m c --on 2027-01-17 --who cy@x.org") == ["100000 cy"]
    },
  )
}

test "the weekly time's copy comes first, and then the others from the earliest" with scenarios {
  with_messages([team("c", "Coffee", "20270110T1000", "ann", rule: "COUNT=2")], () => {
    for (who, at) in [("bo", "09:00"), ("cy", "11:00"), ("di", "10:30")] {
      _ = posted("add m c --on 2027-01-17 --who {who}@x.org")
      _ = posted("move m c --at {at}")
    }

    expect ids_sent("add m c --on 2027-01-17 --who ed@x.org") == ["103000 ed"]
    others: List<Text> = ["090000 cy", "100000 bo", "110000 di"]
    expect ids_sent("move m c --minutes 60") == ["103000 ed"] + others
    expect ids_sent("need m c --on 2027-01-17 --people 2") == ["103000 nobody"]
    expect ids_sent("reply m c --on 2027-01-17 --who bo@x.org --says yes") == ["103000 pat"]
    expect ids_sent("cancel m c --on 2027-01-17") == ["103000 ann, ed"] + others
    _ = posted("add m c --who bo@x.org")
    expect ids_sent("restore m c --on 2027-01-17") == ["103000 ann, bo"]
  })
}

test "stand-ins whom another calendar invited at different weekly times each get a copy"
    with scenarios {
  own_time = "20270117T1500"
  texts = [
    team("c", "Coffee", "20270110T1000", "ann", rule: "COUNT=2"),
    team_on("c", "Coffee", "20270117T1000", "ann cy", own_time, revision: 1, sent: 1),
    team("c", "Coffee", "20270110T0900", "ann", rule: "COUNT=2", revision: 2, sent: 2),
    team_on("c", "Coffee", "20270117T0900", "ann cy di", own_time, revision: 3, sent: 3),
    team("c", "Coffee", "20270110T1100", "ann", rule: "COUNT=2", revision: 4, sent: 4),
    team_on("c", "Coffee", "20270117T1100", "ann cy di", own_time, revision: 5, sent: 5),
  ]
  with_messages(texts, () => {
    expect posted("move m c --on 2027-01-17 --at 16:00") == """
      m/c-r6-invitation-2027-01-17.ics: send to ann@x.org
      m/c-r6-invitation-2027-01-17-2.ics: send to di@x.org
      m/c-r6-invitation-2027-01-17-3.ics: send to cy@x.org

      """
  })
}

test "a RECURRENCE-ID that's the weekly time in another zone needs no copy" with scenarios {
  in_utc = team_on("c", "Coffee", "20270117T1000", "ann cy")
    .replace("ID;TZID=Europe/London:20270117T100000", "ID:20270117T100000Z")
  with_messages([team("c", "Coffee", "20270110T1000", "ann", rule: "COUNT=2"), in_utc], () => {
    expect ids_sent("cancel m c --on 2027-01-17") == ["100000 ann, cy"]
  })
}

test "a stand-in keeps a RECURRENCE-ID that the clocks skip" with scenarios {
  with_messages([team("c", "Vigil", "20270328T0130", "ann")], () => {
    _ = posted("add m c --on 2027-03-28 --who cy@x.org")
    _ = posted("move m c --at 02:30")
    expect ids_sent("cancel m c --on 2027-03-28") == ["023000 ann", "013000 cy"]
  })
}

test "a stand-in holds one duty at the time shown, or none if they're off" (
  before: Changes,
  after: Changes,
) with scenarios {
  set_time_limit(120s)
  moved = [Change.stand_in(:cy, :cy), Change.move_series(11)]
  with_messages(
    [team("c", "Coffee", "20270110T1000", "ann", rule: "COUNT=2")],
    () => expect_stand_ins_hold_what_is_shown(before + moved + after),
  )
}

test "a newcomer who's asked along with an earlier stand-in keeps their own copy" with scenarios {
  hour = each<Hour>(9, 11)
  with_messages(
    [team("c", "Coffee", "20270110T1000", "ann", rule: "COUNT=2")],
    () => expect_stand_ins_hold_what_is_shown([
      :stand_in(:cy, :cy),
      :move_series(hour),
      :stand_down(:cy, :cy),
      :stand_in(:cy, :di),
      :move_series(12),
      :move_series(10),
      :cancel,
    ]),
  )
}
