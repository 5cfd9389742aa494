// A change does what it says and nothing else, whatever the folder holds.
import ./answers { Status }
import ./any_folder {
  Few, Folder, Name, Sunday, Team, day_of, hour_of, names_in, person, printed_rota,
}
import ./changes { Refusal, Step, letters_for, reply }
import ./mailbox { Mailbox }
import ./notice { Response }
import ./report { Window }
import ./samples { january, texts_of }

// Lists where everyone but `changed` stands on each date.
fn standings_without(changed: Name, texts: [Text]) -> List<Text> {
  series = samples.series_of(texts)
  var standings = List<Text>()
  for day in [3, 10, 17] {
    history = series.history(january(day))
    service = history.current() else continue
    for other in service.duty.people.filter(other => other != person(changed)) {
      standings.push(
        "{day} {other} {answers.status_as_volunteer(history, service.slot, other.address).name}"
      )
    }
  }

  standings
}

// Tries every way of adding or dropping one volunteer.
fn expect_others_unmoved(texts: [Text]) {
  mailbox = Mailbox.of(texts)
  scopes: List<Sunday?> = [none, 0, 1, 2]
  for name in Name.all {
    before = standings_without(name, texts)
    for step in scopes.flat_map(scope => [Step.add(scope, name), Step.drop(scope, name)]) {
      letters = letters_for(step, mailbox.about("coffee")) catch Refusal(_) { continue }
      expect standings_without(name, texts + texts_of(letters)) == before
    }
  }
}

test "adding or dropping a volunteer never changes where another stands" (
  folder: Folder,
  declined: Few?,
) {
  var texts: List<Text> = [samples.invite(0, 10, "ann bo")] + folder.map(posted => posted.text())

  // A no to the series has the most rules, and is seldom drawn by chance.
  if declined is some(revision) { texts.push(samples.reply("ann", :no, revision, sent: 2)) }
  expect_others_unmoved(texts)
}

test "setting a number leaves the printed rota as it was" (folder: Folder, sunday: Sunday?) {
  texts = [samples.invite(0, 10, "ann bo")] + folder.map(posted => posted.text())
  letters = letters_for(:need(sunday, 2), Mailbox.of(texts).about("coffee")) catch Refusal(_) {
    return
  }

  expect letters.all(letter => letter.reads_back() and letter.to.is_empty())
  expect printed_rota(texts + texts_of(letters)) == printed_rota(texts)
}

test "canceling one date leaves the rest of the printed rota as it was" (
  folder: Folder,
  sunday: Sunday,
) {
  texts = [samples.invite(0, 10, "ann bo")] + folder.map(posted => posted.text())
  letters = letters_for(:cancel(sunday), Mailbox.of(texts).about("coffee")) catch Refusal(_) {
    return
  }

  before = printed_rota(texts).split_text("\n\n").list()
  after = printed_rota(texts + texts_of(letters)).split_text("\n\n").list()
  expect after.size == before.size
  for at, service in after {
    if at == sunday {
      expect service.ends_with("\n  canceled")
    } else {
      expect service == before[at]
    }
  }
}

test "an answer that reply writes for a date is shown, whatever else the folder holds" (
  folder: Folder,
  sunday: Sunday,
  response: Response,
) {
  texts = [samples.invite(0, 10, "ann bo")] + folder.map(posted => posted.text())
  date = january(day_of(sunday))
  service = samples.series_of(texts).history(date).current() else return
  expected: Status = match response {
    :yes => :confirmed
    :maybe => :tentative
    :undecided => :no_answer
    :no => :declined
  }

  for who in service.duty.people {
    letter = reply(Mailbox.of(texts).about("coffee"), date, who, response, Moment.epoch())
    history = samples.series_of(texts + texts_of([letter])).history(date)
    expect answers.status_as_volunteer(history, service.slot, who.address) == expected
  }
}

test "a move ends with a removal for each date that lacks a regular, and those change nothing" (
  folder: Folder,
  teams: [Team; 2],
) {
  texts = folder.map(posted => posted.text()) + [
    samples.invite(0, 10, "ann bo"),
    samples.invite_on(3, 17, 10, names_in(teams[0])),
    samples.invite_on(3, 3, 9, names_in(teams[1])),
  ]
  letters = letters_for(:move(none, 11), Mailbox.of(texts).about("coffee")) catch Refusal(_) {
    return
  }

  at = letters.find_where(letter => letter.date() is none) else panic("an invitation to the series")
  moved = texts + texts_of(letters[..at + 1])
  expected = [3, 10, 17].filter_map(day => {
    service = try samples.series_of(moved).history(january(day)).current()
    off = letters[at].to.filter(regular => not service.duty.people.has(regular))
    if off.is_empty() { none } else { (some(january(day)), off) }
  })

  removals = letters[at + 1..]
  expect removals.map(removal => (removal.date(), removal.to)) == expected
  for removal in removals {
    expect removal.purpose is :removal and removal.revision == letters[at].revision + 1
    expect removal.event.duty.people == removal.to and removal.reads_back()
  }

  window = Window { today: january(1) }
  expect report.rota(Mailbox.of(moved + texts_of(removals)), window)
    == report.rota(Mailbox.of(moved), window)
}

test "a move that stopped after the stand-in's letter is finished by running it again" {
  var texts: List<Text> = [samples.invite(0, 10, "ann"), samples.invite_on(1, 10, 10, "ann cy")]
  [for_stand_in, _] =
    letters_for(:move(none, 11), Mailbox.of(texts).about("coffee")) else panic("two")
  texts.extend(texts_of([for_stand_in]))
  [whole] = letters_for(:move(none, 11), Mailbox.of(texts).about("coffee")) else panic("one")
  expect whole.to == [person(:ann)]
  :whole(plan) = whole.subject else panic("a plan")
  for day in [3, 10, 17] {
    event = plan.event_on(january(day)) else panic("a service")
    expect event.start.wall.time == hour_of(11) and event.duty.has("cy@x.org") == (day == 10)
  }
}
