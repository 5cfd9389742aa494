// Plays out a coordinator's changes and her volunteers' answers, some to invitations that are long
// out of date. The messages are read back, in another order, and compared with a plain model.
import random
import ./answers { Status }
import ./cover
import ./gaps
import ./mailbox { Mailbox }
import ./report { Window }
import ./samples { january, texts_of }

type Sunday = Int where 0 <= it <= 2
type Hour = Int where 9 <= it <= 11
type Name = ann | bo | cy

type Step =
  | move(Sunday?, Hour)
  | cancel(Sunday)
  | restore(Sunday)
  | add(Sunday?, Name)
  | drop(Sunday?, Name)
  | need(Sunday?, Few)
  // The u8 picks one of the invitations that have been sent.
  | accept(Sunday?, Name, u8)
  | waver(Sunday?, Name, u8)
  | decline(Sunday?, Name, u8)

type Steps = List<Step> where it.size <= 16

// An hour of none means that it's canceled. `asked` has the revision since which each person has
// been on the duty at this hour.
data ModelDate { hour: Hour?, asked: Map<Name, Int>, own_need: Few? = none }

// `covers` is the dates for which a yes to the whole of this invitation would do, and `dates` is
// how each date stood then.
data Sent { revision: Int, sunday: Sunday?, covers: List<Sunday>, dates: List<ModelDate> }
data Said { turn: Int, name: Name, sunday: Sunday?, to: Sent, response: Response }

data Model {
  revision: Int = 0,
  hour: Hour = 10,
  need: Few = 1,
  regulars: Set<Name>,
  dates: List<ModelDate>,
  sent: List<Sent>,
  said: List<Said> = [],
  // A no to the series has lapsed on a date if it's to an older revision than this.
  refusals_since: Map<(Sunday, Name), Int> = Map(),
}

const sundays: List<Sunday> = [0, 1, 2]

fn Model.new() -> Model {
  date = ModelDate { hour: 10, asked: Map.of_pairs([(Name.ann, 0), (Name.bo, 0)]) }
  Model {
    regulars: Set.of([Name.ann, Name.bo]),
    dates: List.filled(3, date),
    sent: [Sent { revision: 0, sunday: none, covers: [0, 1, 2], dates: List.filled(3, date) }],
  }
}

fn ModelDate.reschedule(edit self, hour: Hour, revision: Int) {
  @hour = hour
  for _, edit since in @asked { since = revision }
}

// Ends this person's refusals so far, on one date or on them all.
fn Model.end_refusals(edit self, scope: Sunday?, name: Name) {
  for sunday in sundays {
    if scope is none or scope == sunday { @refusals_since[(sunday, name)] = @revision }
  }
}

// Makes one of the coordinator's changes. Returns false if it should be refused.
fn Model.change(edit self, step: Step) -> Bool {
  next = @revision + 1
  match step {
    :move(none, hour) => {
      if hour == @hour { return false }
      for edit date in @dates {
        if date.hour == @hour { date.reschedule(hour, next) }
      }

      @hour = hour
    }
    :move(some(sunday), hour) => {
      if @dates[sunday].hour is none or @dates[sunday].hour == hour { return false }
      @dates[sunday].reschedule(hour, next)
    }
    :cancel(sunday) => {
      if @dates[sunday].hour is none { return false }
      @dates[sunday] = ModelDate { hour: none, asked: Map() }
    }
    :restore(sunday) => {
      if @dates[sunday].hour is not none { return false }
      @dates[sunday] = ModelDate {
        hour: @hour,
        asked: Map.of(@regulars.keys(), name => (name, next)),
      }
    }
    :add(none, name) => {
      if @regulars.has(name) { return false }
      @regulars.add(name)
      for edit date in @dates {
        if date.hour is not none and not date.asked.has(name) { date.asked[name] = next }
      }
    }
    :add(some(sunday), name) => {
      if @dates[sunday].hour is none or @dates[sunday].asked.has(name) { return false }
      @dates[sunday].asked[name] = next
    }
    :drop(none, name) => {
      if not @regulars.has(name) and not @dates.any(date => date.asked.has(name)) { return false }
      _ = @regulars.swap_remove(name)
      for edit date in @dates { _ = date.asked.swap_remove(name) }
    }
    :drop(some(sunday), name) => if @dates[sunday].asked.swap_remove(name) is none { return false }
    :need(none, people) => {
      if people == @need { return false }
      @need = people
    }
    :need(some(sunday), people) => {
      if @dates[sunday].hour is none or (@dates[sunday].own_need else @need) == people {
        return false
      }

      @dates[sunday].own_need = people
    }
    :accept(_, _, _) | :waver(_, _, _) | :decline(_, _, _) => panic("not a change")
  }

  @revision = next
  match step {
    :move(none, _) => for name in Name.all { @end_refusals(none, name) }
    :add(none, name) => @end_refusals(none, name)
    :drop(scope, name) => @end_refusals(scope, name)
    else => {}
  }

  true
}

fn Model.note_invitation(edit self, sunday: Sunday?) {
  covers = sundays.filter(each => @dates[each].hour == @hour)
  @sent.push(Sent { revision: @revision, sunday, covers, dates: @dates })
  for held in sundays.filter(each => (sunday else each) == each and @dates[each].hour is not none) {
    for name in Name.all {
      if not @dates[held].asked.has(name) { @end_refusals(held, name) }
    }
  }
}

// After the series has moved, one more revision takes regulars off the dates that they're not on.
fn Model.note_removals(edit self) {
  absences = sundays.filter(each => @dates[each].hour is not none).flat_map(held => {
    @regulars.keys().filter(name => not @dates[held].asked.has(name)).map(name => (held, name))
  })

  if not absences.is_empty() { @revision += 1 }
  for (sunday, name) in absences { @end_refusals(sunday, name) }
}

// Goes through someone's answers in the order that they gave them.
fn Model.status(self, sunday: Sunday, name: Name) -> Status {
  theirs = @said.filter(said => said.name == name and (said.sunday else sunday) == sunday)
  if theirs.is_empty() { return :no_answer }
  var for_series: Said? = none, for_date: Said? = none, has_left = false
  for index, said in theirs {
    is_current = said.to.revision >= @dates[sunday].asked[name]
    is_covered = is_current and said.to.covers.has(sunday)
    if said.sunday is not none {
      if is_current { for_date = said }
    } else if said.response is not :no {
      if is_covered { for_series = said }
      if said.response is :yes { has_left = false }
    } else {
      is_last = theirs[index + 1..].all(later => later.sunday is not none)
      has_lapsed = said.to.revision < (@refusals_since.get((sunday, name)) else 0)
      was_off = said.to.dates[sunday].hour is not none and not said.to.dates[sunday].asked.has(name)
      counts = (is_last or is_covered) and not has_lapsed and not was_off
      if not has_lapsed and not was_off { has_left = true }
      was_in_doubt =
        for_date is some(own) and own.response is :yes and @has_refused_since(theirs, own, sunday)
      if for_date?.response == :maybe or (was_in_doubt and for_series?.response == :yes) {
        for_series = none
      }

      if for_date?.response != :no { for_date = none }
      if counts {
        for_series = said
      } else if for_series is some(earlier)
          and earlier.response is not :no
          and earlier.to.revision <= said.to.revision {
        for_series = none
      }
    }
  }

  deciding = (for_date else for_series) else return :ask_again
  is_in_doubt = @has_refused_since(theirs, deciding, sunday) or (for_date is none and has_left)
  match deciding.response {
    :yes if not is_in_doubt => :confirmed
    :maybe => :tentative
    :no => :declined
    else => :ask_again
  }
}

fn Model.has_refused_since(self, theirs: [Said], yes: Said, sunday: Sunday) -> Bool {
  theirs.any(said => {
    said.turn > yes.turn
      and said.response is :no
      and said.to.dates[sunday].hour == @dates[sunday].hour
  })
}

fn day_of(sunday: Sunday) -> Int { 3 + 7 * sunday }
fn date_of(sunday: Sunday?) -> Date? { sunday.map(one => january(day_of(one))) }
fn person(name: Name) -> Person { Person { address: "{name.name}@x.org" } }
fn hour_of(hour: Hour) -> TimeOfDay { TimeOfDay.of(hour, 0, 0) else panic("an hour") }

fn letters_for(step: Step, notices: [Notice]) -> List<Letter> {
  now = january(1).start_of_day()
  match step {
    :move(none, hour) => move_series(notices, hour_of(hour), none, now)
    :move(some(sunday), hour) => {
      [move_date(notices, january(day_of(sunday)), Timing { starts_at: hour_of(hour) }, now)]
    }
    :cancel(sunday) => [cancel(notices, date_of(sunday), now)]
    :restore(sunday) => [restore(notices, january(day_of(sunday)), now)]
    :add(sunday, name) => [add(notices, date_of(sunday), [person(name)], now)]
    :drop(sunday, name) => [drop(notices, date_of(sunday), [person(name)], now)]
    :need(sunday, people) => [need(notices, date_of(sunday), people, now)]
    :accept(_, _, _) | :waver(_, _, _) | :decline(_, _, _) => panic("not a change")
  }
}

// Whoever gains or loses a duty, or has its time changed, is sent a letter that covers that date.
fn expect_those_concerned_are_told(before: [ModelDate], after: [ModelDate], letters: [Letter]) {
  for sunday in sundays {
    date = january(day_of(sunday))
    for name in Name.all {
      if before[sunday].hour_for(name) != after[sunday].hour_for(name) {
        expect letters.any(
          letter => (letter.date else date) == date and letter.to.has(person(name))
        )
      }
    }
  }
}

// A calendar goes by the highest number that it's sent, and shows each date that's in an
// invitation, whoever is named on it. That has to leave each person with just the dates that
// they're on.
fn expect_calendars_are_right(dates: [ModelDate], letters: [Letter]) {
  for sunday in sundays {
    date = january(day_of(sunday))
    for name in Name.all {
      theirs =
        letters.filter(letter => (letter.date else date) == date and letter.to.has(person(name)))
      newest = theirs.max_by(letter => letter.revision) else continue
      is_shown = newest.purpose is :invitation
        and (newest.date == date or newest.plan.event_on(date) is not none)
      expect is_shown == dates[sunday].asked.has(name)
    }
  }
}

fn ModelDate.hour_for(self, name: Name) -> Hour? {
  if @asked.has(name) { @hour } else { none }
}

// Writes one date as the rota should print it.
fn Model.printed(self, sunday: Sunday) -> Text {
  day = "Sun {january(day_of(sunday))}"
  hour = @dates[sunday].hour else @hour
  var text = "{day} {hours_from(hour)} UTC  Coffee  [coffee]\n"
  if @dates[sunday].hour is none { return text + "  canceled\n" }
  if hour != @hour { text += "  moved from: {day} {hours_from(@hour)} UTC\n" }
  on_duty = Name.all.filter(name => @dates[sunday].asked.has(name))
  if not on_duty.any(name => @status(sunday, name) is :confirmed) {
    text += "  nobody is confirmed\n"
  }

  for wanted in [Status.confirmed, :tentative, :declined, :ask_again, :no_answer] {
    for name in on_duty.filter(name => @status(sunday, name) == wanted) {
      text += "  {wanted.name.replace("_", " ")}: {name.name}@x.org\n"
    }
  }

  text
}

fn hours_from(hour: Int) -> Text { "{hour.zero_pad(2)}:00-{hour + 1}:00" }

fn printed_rota(texts: [Text]) -> Text {
  report.rota(Mailbox.of(texts), Window { today: january(1) }).text
}

fn take_step(edit model: Model, edit texts: List<Text>, step: Step) {
  if step is :accept(sunday, name, pick)
      | :waver(sunday, name, pick)
      | :decline(sunday, name, pick) {
    offers = model.sent.filter(sent => sent.sunday is none or sent.sunday == sunday).reversed()
    response: Response = match step {
      :accept(_, _, _) => :yes
      :waver(_, _, _) => :maybe
      else => :no
    }

    to = offers[Int(pick) % offers.size]
    said = Said { turn: model.said.size, name, sunday, to, response }
    model.said.push(said)
    day = sunday.map(one => day_of(one))
    texts.push(samples.reply(name.name, response, said.to.revision, day, sent: model.said.size))
    return
  }

  letters = letters_for(step, Mailbox.of(texts).about("coffee")) catch Refusal(_) { [] }
  before = copy model.dates
  expect model.change(step) == not letters.is_empty()
  expect_those_concerned_are_told(before, model.dates, letters)
  expect_calendars_are_right(model.dates, letters)
  for letter in letters {
    expect letter.reads_back()
    texts.extend(texts_of([letter]))
  }

  if letters.is_empty() { return }
  if step is :move(sunday, _) | :add(sunday, _) | :need(sunday, _) { model.note_invitation(sunday) }
  if step is :restore(sunday) { model.note_invitation(sunday) }
  if step is :move(none, _) { model.note_removals() }
}

fn play(steps: [Step], seed: u64) {
  var model = Model.new()
  var texts: List<Text> = [samples.invite(0, 10, "ann bo", count: 3)]
  var rng = random.new(seed)
  for step in steps { take_step(edit model, edit texts, step) }
  expect printed_rota(texts) == sundays.map(sunday => model.printed(sunday)).join("\n")

  // This bypasses a Mailbox, whose sorting would hide a rule that depended on the order.
  rng.shuffle(edit texts)
  series = samples.series_of(texts)
  for index, expected in model.dates {
    sunday = Sunday(index)
    history = series.history(january(day_of(sunday)))
    expect history.current().map(service => Int(time.time_of_day(service.slot.start).hour))
      == expected.hour.map(hour => Int(hour))
    service = history.current() else continue
    expect series.plan.need_for(service.duty) == (expected.own_need else model.need)
    for name in Name.all {
      address = person(name).address
      expect service.duty.has(address) == expected.asked.has(name)
      if expected.asked.has(name) {
        expect answers.status_as_volunteer(history, service.slot, address)
          == model.status(sunday, name)
      }
    }
  }
}

test "the rota agrees with a plain model" (steps: Steps, seed: u64) { play(steps, seed) }

test "the rota agrees with the model when two have accepted from the start" (
  steps: Steps,
  seed: u64,
) {
  play([Step.accept(none, :ann, 0), Step.accept(1, :bo, 0)] + steps, seed)
}

test "the rota agrees with the model when two have declined from the start" (
  steps: Steps,
  seed: u64,
) {
  play(
    [Step.decline(none, :ann, 0), Step.waver(1, :bo, 0), Step.decline(none, :bo, 0)] + steps,
    seed,
  )
}

test "the rota agrees with the model when a late no has taken back a maybe" (
  steps: Steps,
  seed: u64,
) {
  answered = [Step.accept(none, :ann, 0), Step.waver(1, :ann, 0), Step.decline(none, :ann, 1)]
  play([Step.move(none, 11)] + answered + steps, seed)
}

test "the rota agrees with the model when someone declines while off a date" (
  before: Steps,
  seed: u64,
) {
  declining = [Step.drop(1, :ann), Step.add(none, :cy), Step.decline(none, :ann, 0)]
  play(before + declining + [Step.add(1, :ann)], seed)
}

test "the rota agrees with the model when one date has a number of its own" (
  steps: Steps,
  seed: u64,
) {
  numbered = [Step.need(none, 2), Step.need(1, 3), Step.add(2, :cy), Step.need(none, 3)]
  play([Step.accept(none, :ann, 0)] + numbered + steps + [Step.need(none, 0)], seed)
}

test "an older yes doesn't come back when the answer after a withdrawn maybe is withdrawn too" {
  late_no = Step.decline(none, :ann, 1)
  wavering = [Step.move(none, 11), Step.accept(none, :ann, 0), Step.waver(1, :ann, 0)]
  play(wavering + [late_no, Step.accept(1, :ann, 0), late_no], 0)

  // A maybe that she replaced herself was never taken back.
  play(wavering + [Step.accept(1, :ann, 0), late_no], 0)
}

test "the rota agrees with the model when one person keeps answering old invitations" (
  words: [(Bool, Few, Few); 7],
  seed: u64,
) {
  changed: List<Step> = [Step.move(none, 11), Step.cancel(1), Step.add(none, :cy), Step.restore(1)]
  resent = [Step.drop(none, :cy), Step.add(none, :cy)]
  steps = words.map(((is_for_date, word, pick)) => {
    sunday: Sunday? = if is_for_date { 1 } else { none }
    match word {
      0 => Step.waver(sunday, :ann, u8(pick))
      1 => Step.decline(sunday, :ann, u8(pick))
      2 => Step.accept(sunday, :ann, u8(pick))
      else => Step.accept(sunday, :ann, 0)
    }
  })

  play(changed + resent + steps, seed)
}

test "a move that stopped after the stand-in's letter is finished by running it again" {
  var texts: List<Text> = [samples.invite(0, 10, "ann"), samples.invite_on(1, 10, 10, "ann cy")]
  [for_stand_in, _] =
    letters_for(:move(none, 11), Mailbox.of(texts).about("coffee")) else panic("two")
  texts.extend(texts_of([for_stand_in]))
  [whole] = letters_for(:move(none, 11), Mailbox.of(texts).about("coffee")) else panic("one")
  expect whole.to == [person(:ann)]
  for day in [3, 10, 17] {
    event = whole.plan.event_on(january(day)) else panic("a service")
    expect event.start.wall.time == hour_of(11) and event.duty.has("cy@x.org") == (day == 10)
  }
}

// Any message that a folder might hold, from this program or another. Its numbers are few, so that
// they clash, and it needn't make sense with the rest.
type Few = Int where 0 <= it <= 3
type Team = [Bool; 3]  // which of the Names are in it

type Mail =
  | whole(Hour, Team, (Sunday, Hour, Team)?)
  | single(Sunday, Hour, Team)
  | cancellation(Sunday?)
  | removal(Sunday?, Name)
  | answer(Sunday?, Name, Response, Hour?)

data Posted { revision: Few, sent: Few, is_long: Bool, mail: Mail }
type Folder = List<Posted> where it.size <= 8

fn names_in(team: Team) -> Text {
  Name.all.filter(name => team[Int(name)]).map(name => name.name).join(" ")
}

fn Posted.text(self) -> Text {
  minutes = if @is_long { 120 } else { 60 }
  match @mail {
    :whole(hour, team, exception) => {
      whole = samples.invite(@revision, hour, names_in(team), sent: @sent, minutes: minutes)
      (sunday, own_hour, own_team) = exception else return whole
      samples.together(
        whole,
        samples.invite_on(
          @revision,
          day_of(sunday),
          own_hour,
          names_in(own_team),
          sent: 0,
          minutes: minutes,
        ),
      )
    }
    :single(sunday, hour, team) =>
      samples.invite_on(@revision, day_of(sunday), hour, names_in(team), @sent, minutes)
    :cancellation(sunday) => samples.cancel(@revision, sunday.map(one => day_of(one)), @sent)
    :removal(sunday, name) =>
      samples.remove(@revision, name.name, sunday.map(one => day_of(one)), @sent)
    :answer(sunday, name, response, quoting) => {
      day = sunday.map(one => day_of(one))
      samples.reply(name.name, response, @revision, day, @sent, quoting.map(hour => Int(hour)))
    }
  }
}

// Lists where everyone but `changed` stands on each date.
fn standings_without(changed: Name, texts: [Text]) -> List<Text> {
  series = samples.series_of(texts)
  var standings = List<Text>()
  for day in [3, 10, 17] {
    history = series.history(january(day))
    service = history.current() else continue
    for other in service.duty.people.filter(other => other != person(changed)) {
      standings.push(
        "{day} {other} {answers.status_as_volunteer(history, service.slot, other.address).name}"
      )
    }
  }

  standings
}

// Tries every way of adding or dropping one volunteer.
fn expect_others_unmoved(texts: [Text]) {
  mailbox = Mailbox.of(texts)
  scopes: List<Sunday?> = [none, 0, 1, 2]
  for name in Name.all {
    before = standings_without(name, texts)
    for step in scopes.flat_map(scope => [Step.add(scope, name), Step.drop(scope, name)]) {
      letters = letters_for(step, mailbox.about("coffee")) catch Refusal(_) { continue }
      expect standings_without(name, texts + texts_of(letters)) == before
    }
  }
}

test "adding or dropping a volunteer never changes where another stands" (
  folder: Folder,
  declined: Few?,
) {
  var texts: List<Text> = [samples.invite(0, 10, "ann bo")] + folder.map(posted => posted.text())

  // A no to the series has the most rules, and is seldom drawn by chance.
  if declined is some(revision) { texts.push(samples.reply("ann", :no, revision, sent: 2)) }
  expect_others_unmoved(texts)
}

test "setting a number leaves the printed rota as it was" (folder: Folder, sunday: Sunday?) {
  texts = [samples.invite(0, 10, "ann bo")] + folder.map(posted => posted.text())
  letters = letters_for(:need(sunday, 2), Mailbox.of(texts).about("coffee")) catch Refusal(_) {
    return
  }

  expect letters.all(letter => letter.reads_back() and letter.to.is_empty())
  expect printed_rota(texts + texts_of(letters)) == printed_rota(texts)
}

test "of two invitations to a date that differ only in their numbers, the same one is in force" {
  plain = samples.invite_on(1, 10, 10, "ann")
  numbered = plain.replace("END:VEVENT", "X-ROTA-NEED:0\nEND:VEVENT")
  texts = [samples.invite(0, 10, "ann")] + each<List<Text>>([plain, numbered], [numbered, plain])
  expect samples.series_of(texts).history(january(10)).current()?.duty.own_need == 0
}

test "of two invitations with one number and stamp, one is in force on every date" {
  later_start = samples.invite(0, 10, "ann", first: 10)
  texts: List<Text> = [samples.invite(0, 11, "ann"), later_start]
  written = letters_for(:add(none, :bo), Mailbox.of(texts).about("coffee"))
  for folder in [texts, texts.reversed(), texts + texts_of(written)] {
    series = samples.series_of(folder)
    hours = [3, 10, 17].map(day => {
      series.history(january(day)).current().map(held => time.time_of_day(held.slot.start))
    })

    expect hours == [none, hour_of(10), hour_of(10)]
  }
}

test "canceling one date leaves the rest of the printed rota as it was" (
  folder: Folder,
  sunday: Sunday,
) {
  texts = [samples.invite(0, 10, "ann bo")] + folder.map(posted => posted.text())
  letters = letters_for(:cancel(sunday), Mailbox.of(texts).about("coffee")) catch Refusal(_) {
    return
  }

  before = printed_rota(texts).split_text("\n\n").list()
  after = printed_rota(texts + texts_of(letters)).split_text("\n\n").list()
  expect after.size == before.size
  for at, service in after {
    if at == sunday {
      expect service.ends_with("\n  canceled")
    } else {
      expect service == before[at]
    }
  }
}

test "an answer that reply writes for a date is shown, whatever else the folder holds" (
  folder: Folder,
  sunday: Sunday,
  response: Response,
) {
  texts = [samples.invite(0, 10, "ann bo")] + folder.map(posted => posted.text())
  date = january(day_of(sunday))
  service = samples.series_of(texts).history(date).current() else return
  expected: Status = match response {
    :yes => :confirmed
    :maybe => :tentative
    :undecided => :no_answer
    :no => :declined
  }

  for who in service.duty.people {
    letter = reply(Mailbox.of(texts).about("coffee"), date, who, response, Moment.epoch())
    history = samples.series_of(texts + texts_of([letter])).history(date)
    expect answers.status_as_volunteer(history, service.slot, who.address) == expected
  }
}

test "a move ends with a removal for each date that lacks a regular, and those change nothing" (
  folder: Folder,
  teams: [Team; 2],
) {
  texts = folder.map(posted => posted.text()) + [
    samples.invite(0, 10, "ann bo"),
    samples.invite_on(3, 17, 10, names_in(teams[0])),
    samples.invite_on(3, 3, 9, names_in(teams[1])),
  ]
  letters = letters_for(:move(none, 11), Mailbox.of(texts).about("coffee")) catch Refusal(_) {
    return
  }

  at = letters.find_where(letter => letter.date is none) else panic("an invitation to the series")
  moved = texts + texts_of(letters[..at + 1])
  expected = [3, 10, 17].filter_map(day => {
    service = try samples.series_of(moved).history(january(day)).current()
    off = letters[at].to.filter(regular => not service.duty.people.has(regular))
    if off.is_empty() { none } else { (some(january(day)), off) }
  })

  removals = letters[at + 1..]
  expect removals.map(removal => (removal.date, removal.to)) == expected
  for removal in removals {
    expect removal.purpose is :removal and removal.revision == letters[at].revision + 1
    expect removal.event.duty.people == removal.to and removal.reads_back()
  }

  window = Window { today: january(1) }
  expect report.rota(Mailbox.of(moved + texts_of(removals)), window)
    == report.rota(Mailbox.of(moved), window)
}

table Partstat | word: Str      | response: Response {
  accepted     | "ACCEPTED"     | :yes
  tentative    | "Tentative"    | :maybe
  declined     | "DECLINED"     | :no
  delegated    | "Delegated"    | :no
  needs_action | "NEEDS-ACTION" | :undecided
}

data Guest { name: Name, partstat: Partstat }
type Guests = List<Guest> where it.size <= 3

// A message from a volunteer's calendar, which may list several people.
data Returned { revision: Few, sent: Few, sunday: Sunday?, guests: Guests }

fn Returned.text(self, method: Str, more: Str = "") -> Text {
  var lines = @guests.map(guest => {
    "ATTENDEE;PARTSTAT={guest.partstat.word}:mailto:{person(guest.name)}"
  })

  if @sunday is some(one) { lines.push("RECURRENCE-ID:{samples.at(day_of(one), 10)}") }
  samples.calendar(method, samples.event(@revision, "{lines.join("\n")}\n{more}", @sent))
}

fn Returned.plain_reply(self, guest: Guest) -> Text {
  day = @sunday.map(one => day_of(one))
  samples.reply(guest.name.name, guest.partstat.response, @revision, day, @sent)
}

test "a COUNTER gives the rota of its one no or maybe, or of no message, and is named" (
  folder: Folder,
  counter: Returned,
  proposed: (Sunday, Hour, Few),
) {
  texts = [samples.invite(0, 10, "ann bo")] + folder.map(posted => posted.text())
  (sunday, hour, hours) = proposed
  text = counter.text("COUNTER", "DTSTART:{samples.at(day_of(sunday), hour)}\nDURATION:PT{hours}H")
  var listed = copy counter.guests
  listed.dedup()
  replies: List<Text> = match listed {
    [only] if only.partstat is :declined | :tentative => [counter.plain_reply(only)]
    else => []
  }

  rota = report.rota(Mailbox.of(texts + [text]), Window { today: january(1) })
  expect rota.text == printed_rota(texts + replies)
  expect rota.warnings.any(warning => {
    warning.starts_with("coffee: ")
      and warning.contains("COUNTER")
      and counter.guests.all(guest => warning.contains(person(guest.name).address))
  })
}

fn expect_read_as_plain_replies(texts: [Text], returned: Returned) {
  answering = returned.guests.filter(guest => {
    returned.guests.size == 1 or guest.partstat is not :needs_action
  })

  is_handover = answering.size == 2
    and Set.of(answering.map(guest => guest.name)).size == 2
    and answering.count(guest => guest.partstat is :delegated) == 1
  if answering.size != 1 and not is_handover {
    expect Mailbox.of(texts + [returned.text("REPLY")]) fails mailbox.Unreadable { .. }
    return
  }

  window = Window { today: january(1) }
  replies = answering.map(guest => returned.plain_reply(guest))
  expect report.rota(Mailbox.of(texts + [returned.text("REPLY")]), window)
    == report.rota(Mailbox.of(texts + replies), window)
}

test "a reply is from one person, or from each of two in a handover, or is refused" (
  folder: Folder,
  returned: Returned,
  giver: Name,
) {
  texts = [samples.invite(0, 10, "ann bo")] + folder.map(posted => posted.text())
  expect_read_as_plain_replies(texts, returned)

  // A handover is seldom drawn by chance.
  guests = [Guest { name: giver, partstat: :delegated }] + returned.guests.first_items(2)
  expect_read_as_plain_replies(texts, Returned { ..returned, guests })
}

table Mark | parameter: Str {
  room     | "CUTYPE=ROOM"
  resource | "cutype=Resource"
  onlooker | "CUTYPE=INDIVIDUAL;ROLE=\"non-participant\""
}

// Lists an attendee with this mark in each of a message's events.
fn Mark.put_on(self, name: Str, text: Str) -> Text {
  text.replace("END:VEVENT", "ATTENDEE;{@parameter}:mailto:{name}@x.org\nEND:VEVENT")
}

// All that `show`, `gaps` and `cover` make of these messages.
fn outcome_of(texts: [Text]) -> List<Text> {
  mailbox = Mailbox.of(texts)
  window = Window { today: january(1) }
  (shown, short) = (report.rota(mailbox, window), gaps.rota(mailbox, window))
  arranged = cover.arrange(mailbox, window, [], Moment.epoch())
  [shown.text, short.text] + shown.warnings + texts_of(arranged.letters) + arranged.warnings
}

test "booking a room in every invitation changes nothing, whatever it answers" (
  folder: Folder,
  mark: Mark,
  response: Response,
) {
  first = Posted {
    revision: 0,
    sent: 0,
    is_long: false,
    mail: :whole(10, [true, true, false], none),
  }

  all = [first] + folder
  booked = all.flat_map(posted => {
    day: Int? = match posted.mail {
      :whole(_, _, _) => none
      :single(sunday, _, _) => day_of(sunday)
      else => return [posted.text()]
    }

    [mark.put_on("hall", posted.text()), samples.reply("hall", response, posted.revision, day)]
  })

  expect outcome_of(booked) == outcome_of(all.map(posted => posted.text()))
}

test "a volunteer's answer to an invitation that gives them no part changes nothing" (
  folder: Folder,
  mark: Mark,
  answer: (Response, Few, Sunday?, Few),
  is_counter: Bool,
) {
  (response, revision, sunday, sent) = answer
  others = folder.filter(posted => {
    // Even this no takes back an earlier promise. answers.tests has those cases.
    is_promise = posted.mail is :answer(_, :ann, :yes | :maybe, _) and posted.sent <= sent
    posted.revision != revision and not (response is :no and is_promise)
  })

  texts = others.map(posted => posted.text())
  invitation = samples.invite(revision, 10, "bo")
  day = sunday.map(one => day_of(one))
  said = if is_counter and response is :no | :maybe {
    samples.counter("ann", response, revision, day, sent)
  } else {
    samples.reply("ann", response, revision, day, sent)
  }

  expect outcome_of(texts + [mark.put_on("ann", invitation), said])
    == outcome_of(texts + [invitation])
}
