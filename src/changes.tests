// Plays out a coordinator's changes and her volunteers' answers, some to invitations that are long
// out of date. The messages are read back, in another order, and compared with a plain model.
import random
import ./answers { Status }
import ./any_folder { Few, Hour, Name, Sunday, date_of, day_of, hour_of, person, printed_rota }
import ./mailbox { Mailbox }
import ./samples { january, texts_of }

pub type Step =
  | move(Sunday?, Hour)
  | cancel(Sunday)
  | restore(Sunday)
  | add(Sunday?, Name)
  | drop(Sunday?, Name)
  | need(Sunday?, Few)
  // The u8 picks one of the invitations that have been sent.
  | accept(Sunday?, Name, u8)
  | waver(Sunday?, Name, u8)
  | decline(Sunday?, Name, u8)

type Steps = List<Step> where it.size <= 16

// An hour of none means that it's canceled. `asked` has the revision since which each person has
// been on the duty at this hour.
data ModelDate { hour: Hour?, asked: Map<Name, Int>, own_need: Few? = none }

// `covers` is the dates for which a yes to the whole of this invitation would do, and `dates` is
// how each date stood then.
data Sent { revision: Int, sunday: Sunday?, covers: List<Sunday>, dates: List<ModelDate> }
data Said { turn: Int, name: Name, sunday: Sunday?, to: Sent, response: Response }

data Model {
  revision: Int = 0,
  hour: Hour = 10,
  need: Few = 1,
  regulars: Set<Name>,
  dates: List<ModelDate>,
  sent: List<Sent>,
  said: List<Said> = [],
  // A no to the series has lapsed on a date if it's to an older revision than this.
  refusals_since: Map<(Sunday, Name), Int> = Map(),
}

const sundays: List<Sunday> = [0, 1, 2]

fn Model.new() -> Model {
  date = ModelDate { hour: 10, asked: Map.of_pairs([(Name.ann, 0), (Name.bo, 0)]) }
  Model {
    regulars: Set.of([Name.ann, Name.bo]),
    dates: List.filled(3, date),
    sent: [Sent { revision: 0, sunday: none, covers: [0, 1, 2], dates: List.filled(3, date) }],
  }
}

fn ModelDate.reschedule(edit self, hour: Hour, revision: Int) {
  @hour = hour
  for _, edit since in @asked { since = revision }
}

// Ends this person's refusals so far, on one date or on them all.
fn Model.end_refusals(edit self, scope: Sunday?, name: Name) {
  for sunday in sundays {
    if scope is none or scope == sunday { @refusals_since[(sunday, name)] = @revision }
  }
}

// Makes one of the coordinator's changes. Returns false if it should be refused.
fn Model.change(edit self, step: Step) -> Bool {
  next = @revision + 1
  match step {
    :move(none, hour) => {
      if hour == @hour { return false }
      for edit date in @dates {
        if date.hour == @hour { date.reschedule(hour, next) }
      }

      @hour = hour
    }
    :move(some(sunday), hour) => {
      if @dates[sunday].hour is none or @dates[sunday].hour == hour { return false }
      @dates[sunday].reschedule(hour, next)
    }
    :cancel(sunday) => {
      if @dates[sunday].hour is none { return false }
      @dates[sunday] = ModelDate { hour: none, asked: Map() }
    }
    :restore(sunday) => {
      if @dates[sunday].hour is not none { return false }
      @dates[sunday] = ModelDate {
        hour: @hour,
        asked: Map.of(@regulars.keys(), name => (name, next)),
      }
    }
    :add(none, name) => {
      if @regulars.has(name) { return false }
      @regulars.add(name)
      for edit date in @dates {
        if date.hour is not none and not date.asked.has(name) { date.asked[name] = next }
      }
    }
    :add(some(sunday), name) => {
      if @dates[sunday].hour is none or @dates[sunday].asked.has(name) { return false }
      @dates[sunday].asked[name] = next
    }
    :drop(none, name) => {
      if not @regulars.has(name) and not @dates.any(date => date.asked.has(name)) { return false }
      _ = @regulars.swap_remove(name)
      for edit date in @dates { _ = date.asked.swap_remove(name) }
    }
    :drop(some(sunday), name) => if @dates[sunday].asked.swap_remove(name) is none { return false }
    :need(none, people) => {
      if people == @need { return false }
      @need = people
    }
    :need(some(sunday), people) => {
      if @dates[sunday].hour is none or (@dates[sunday].own_need else @need) == people {
        return false
      }

      @dates[sunday].own_need = people
    }
    :accept(_, _, _) | :waver(_, _, _) | :decline(_, _, _) => panic("not a change")
  }

  @revision = next
  match step {
    :move(none, _) => for name in Name.all { @end_refusals(none, name) }
    :add(none, name) => @end_refusals(none, name)
    :drop(scope, name) => @end_refusals(scope, name)
    else => {}
  }

  true
}

fn Model.note_invitation(edit self, sunday: Sunday?) {
  covers = sundays.filter(each => @dates[each].hour == @hour)
  @sent.push(Sent { revision: @revision, sunday, covers, dates: @dates })
  for held in sundays.filter(each => (sunday else each) == each and @dates[each].hour is not none) {
    for name in Name.all {
      if not @dates[held].asked.has(name) { @end_refusals(held, name) }
    }
  }
}

// After the series has moved, one more revision takes regulars off the dates that they're not on.
fn Model.note_removals(edit self) {
  absences = sundays.filter(each => @dates[each].hour is not none).flat_map(held => {
    @regulars.keys().filter(name => not @dates[held].asked.has(name)).map(name => (held, name))
  })

  if not absences.is_empty() { @revision += 1 }
  for (sunday, name) in absences { @end_refusals(sunday, name) }
}

// Goes through someone's answers in the order that they gave them.
fn Model.status(self, sunday: Sunday, name: Name) -> Status {
  theirs = @said.filter(said => said.name == name and (said.sunday else sunday) == sunday)
  if theirs.is_empty() { return :no_answer }
  var for_series: Said? = none, for_date: Said? = none, has_left = false
  for index, said in theirs {
    is_current = said.to.revision >= @dates[sunday].asked[name]
    is_covered = is_current and said.to.covers.has(sunday)
    if said.sunday is not none {
      if is_current { for_date = said }
    } else if said.response is not :no {
      if is_covered { for_series = said }
      if said.response is :yes { has_left = false }
    } else {
      is_last = theirs[index + 1..].all(later => later.sunday is not none)
      has_lapsed = said.to.revision < (@refusals_since.get((sunday, name)) else 0)
      was_off = said.to.dates[sunday].hour is not none and not said.to.dates[sunday].asked.has(name)
      counts = (is_last or is_covered) and not has_lapsed and not was_off
      if not has_lapsed and not was_off { has_left = true }
      was_in_doubt =
        for_date is some(own) and own.response is :yes and @has_refused_since(theirs, own, sunday)
      if for_date?.response == :maybe or (was_in_doubt and for_series?.response == :yes) {
        for_series = none
      }

      if for_date?.response != :no { for_date = none }
      if counts {
        for_series = said
      } else if for_series is some(earlier)
          and earlier.response is not :no
          and earlier.to.revision <= said.to.revision {
        for_series = none
      }
    }
  }

  deciding = (for_date else for_series) else return :ask_again
  is_in_doubt = @has_refused_since(theirs, deciding, sunday) or (for_date is none and has_left)
  match deciding.response {
    :yes if not is_in_doubt => :confirmed
    :maybe => :tentative
    :no => :declined
    else => :ask_again
  }
}

fn Model.has_refused_since(self, theirs: [Said], yes: Said, sunday: Sunday) -> Bool {
  theirs.any(said => {
    said.turn > yes.turn
      and said.response is :no
      and said.to.dates[sunday].hour == @dates[sunday].hour
  })
}

pub fn letters_for(step: Step, notices: [Notice]) -> List<Letter> {
  now = january(1).start_of_day()
  match step {
    :move(none, hour) => move_series(notices, hour_of(hour), none, now)
    :move(some(sunday), hour) => {
      [move_date(notices, january(day_of(sunday)), Timing { starts_at: hour_of(hour) }, now)]
    }
    :cancel(sunday) => [cancel(notices, date_of(sunday), now)]
    :restore(sunday) => [restore(notices, january(day_of(sunday)), now)]
    :add(sunday, name) => [add(notices, date_of(sunday), [person(name)], now)]
    :drop(sunday, name) => [drop(notices, date_of(sunday), [person(name)], now)]
    :need(sunday, people) => [need(notices, date_of(sunday), people, now)]
    :accept(_, _, _) | :waver(_, _, _) | :decline(_, _, _) => panic("not a change")
  }
}

// Whoever gains or loses a duty, or has its time changed, is sent a letter that covers that date.
fn expect_those_concerned_are_told(before: [ModelDate], after: [ModelDate], letters: [Letter]) {
  for sunday in sundays {
    date = january(day_of(sunday))
    for name in Name.all {
      if before[sunday].hour_for(name) != after[sunday].hour_for(name) {
        expect letters.any(
          letter => (letter.date() else date) == date and letter.to.has(person(name))
        )
      }
    }
  }
}

// A calendar goes by the highest number that it's sent, and shows each date that's in an
// invitation, whoever is named on it. That has to leave each person with just the dates that
// they're on.
fn expect_calendars_are_right(dates: [ModelDate], letters: [Letter]) {
  for sunday in sundays {
    date = january(day_of(sunday))
    for name in Name.all {
      theirs =
        letters.filter(letter => (letter.date() else date) == date and letter.to.has(person(name)))
      newest = theirs.max_by(letter => letter.revision) else continue
      is_shown = newest.purpose is :invitation
        and if newest.subject is :whole(plan) { plan.event_on(date) is not none } else { true }
      expect is_shown == dates[sunday].asked.has(name)
    }
  }
}

fn ModelDate.hour_for(self, name: Name) -> Hour? {
  if @asked.has(name) { @hour } else { none }
}

// Writes one date as the rota should print it.
fn Model.printed(self, sunday: Sunday) -> Text {
  day = "Sun {january(day_of(sunday))}"
  hour = @dates[sunday].hour else @hour
  var text = "{day} {hours_from(hour)} UTC  Coffee  [coffee]\n"
  if @dates[sunday].hour is none { return text + "  canceled\n" }
  if hour != @hour { text += "  moved from: {day} {hours_from(@hour)} UTC\n" }
  on_duty = Name.all.filter(name => @dates[sunday].asked.has(name))
  if not on_duty.any(name => @status(sunday, name) is :confirmed) {
    text += "  nobody is confirmed\n"
  }

  for wanted in [Status.confirmed, :tentative, :declined, :ask_again, :no_answer] {
    for name in on_duty.filter(name => @status(sunday, name) == wanted) {
      text += "  {wanted.name.replace("_", " ")}: {name.name}@x.org\n"
    }
  }

  text
}

fn hours_from(hour: Int) -> Text { "{hour.zero_pad(2)}:00-{hour + 1}:00" }

fn take_step(edit model: Model, edit texts: List<Text>, step: Step) {
  if step is :accept(sunday, name, pick)
      | :waver(sunday, name, pick)
      | :decline(sunday, name, pick) {
    offers = model.sent.filter(sent => sent.sunday is none or sent.sunday == sunday).reversed()
    response: Response = match step {
      :accept(_, _, _) => :yes
      :waver(_, _, _) => :maybe
      else => :no
    }

    to = offers[Int(pick) % offers.size]
    said = Said { turn: model.said.size, name, sunday, to, response }
    model.said.push(said)
    day = sunday.map(one => day_of(one))
    texts.push(samples.reply(name.name, response, said.to.revision, day, sent: model.said.size))
    return
  }

  letters = letters_for(step, Mailbox.of(texts).about("coffee")) catch Refusal(_) { [] }
  before = copy model.dates
  expect model.change(step) == not letters.is_empty()
  expect_those_concerned_are_told(before, model.dates, letters)
  expect_calendars_are_right(model.dates, letters)
  for letter in letters {
    expect letter.reads_back()
    texts.extend(texts_of([letter]))
  }

  if letters.is_empty() { return }
  if step is :move(sunday, _) | :add(sunday, _) | :need(sunday, _) { model.note_invitation(sunday) }
  if step is :restore(sunday) { model.note_invitation(sunday) }
  if step is :move(none, _) { model.note_removals() }
}

fn play(steps: [Step], seed: u64) {
  var model = Model.new()
  var texts: List<Text> = [samples.invite(0, 10, "ann bo", count: 3)]
  var rng = random.new(seed)
  for step in steps { take_step(edit model, edit texts, step) }
  expect printed_rota(texts) == sundays.map(sunday => model.printed(sunday)).join("\n")

  // This bypasses a Mailbox, whose sorting would hide a rule that depended on the order.
  rng.shuffle(edit texts)
  series = samples.series_of(texts)
  for index, expected in model.dates {
    sunday = Sunday(index)
    history = series.history(january(day_of(sunday)))
    expect history.current().map(service => Int(time.time_of_day(service.slot.start).hour))
      == expected.hour.map(hour => Int(hour))
    service = history.current() else continue
    expect series.plan.need_for(service.duty) == (expected.own_need else model.need)
    for name in Name.all {
      address = person(name).address
      expect service.duty.has(address) == expected.asked.has(name)
      if expected.asked.has(name) {
        expect answers.status_as_volunteer(history, service.slot, address)
          == model.status(sunday, name)
      }
    }
  }
}

test "the rota agrees with a plain model" (steps: Steps, seed: u64) { play(steps, seed) }

test "the rota agrees with the model when two have accepted from the start" (
  steps: Steps,
  seed: u64,
) {
  play([Step.accept(none, :ann, 0), Step.accept(1, :bo, 0)] + steps, seed)
}

test "the rota agrees with the model when two have declined from the start" (
  steps: Steps,
  seed: u64,
) {
  play(
    [Step.decline(none, :ann, 0), Step.waver(1, :bo, 0), Step.decline(none, :bo, 0)] + steps,
    seed,
  )
}

test "the rota agrees with the model when a late no has taken back a maybe" (
  steps: Steps,
  seed: u64,
) {
  answered = [Step.accept(none, :ann, 0), Step.waver(1, :ann, 0), Step.decline(none, :ann, 1)]
  play([Step.move(none, 11)] + answered + steps, seed)
}

test "the rota agrees with the model when someone declines while off a date" (
  before: Steps,
  seed: u64,
) {
  declining = [Step.drop(1, :ann), Step.add(none, :cy), Step.decline(none, :ann, 0)]
  play(before + declining + [Step.add(1, :ann)], seed)
}

test "the rota agrees with the model when one date has a number of its own" (
  steps: Steps,
  seed: u64,
) {
  numbered = [Step.need(none, 2), Step.need(1, 3), Step.add(2, :cy), Step.need(none, 3)]
  play([Step.accept(none, :ann, 0)] + numbered + steps + [Step.need(none, 0)], seed)
}

test "an older yes doesn't come back when the answer after a withdrawn maybe is withdrawn too" {
  late_no = Step.decline(none, :ann, 1)
  wavering = [Step.move(none, 11), Step.accept(none, :ann, 0), Step.waver(1, :ann, 0)]
  play(wavering + [late_no, Step.accept(1, :ann, 0), late_no], 0)

  // A maybe that she replaced herself was never taken back.
  play(wavering + [Step.accept(1, :ann, 0), late_no], 0)
}

test "the rota agrees with the model when one person keeps answering old invitations" (
  words: [(Bool, Few, Few); 7],
  seed: u64,
) {
  changed: List<Step> = [Step.move(none, 11), Step.cancel(1), Step.add(none, :cy), Step.restore(1)]
  resent = [Step.drop(none, :cy), Step.add(none, :cy)]
  steps = words.map(((is_for_date, word, pick)) => {
    sunday: Sunday? = if is_for_date { 1 } else { none }
    match word {
      0 => Step.waver(sunday, :ann, u8(pick))
      1 => Step.decline(sunday, :ann, u8(pick))
      2 => Step.accept(sunday, :ann, u8(pick))
      else => Step.accept(sunday, :ann, 0)
    }
  })

  play(changed + resent + steps, seed)
}
