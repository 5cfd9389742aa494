// Compares gaps and cover with a plain model, which looks at every date of every series each time,
// and asks for cover by running `add --on` and reading the folder again.
import time { Date, TimeOfDay }
import ./answers { Status }
import ./gaps
import ./notice { Person }
import ./samples { january, texts_of }
import ./series { Series }

type Few = Int where 0 <= it <= 3
type Name = ann | bo | cy | di | ed
type Part = off | yes | no | away | maybe | keen | silent  // so that off and yes are the likeliest

// Two dates, from the 3rd of January or a week later. `is_spread` puts twelve weeks between them.
data Team {
  is_coffee: Bool,
  is_late: Bool,
  is_spread: Bool,
  hour: Few,
  hours: Few,
  need: Few?,
  parts: [Part; 5],
}

type Change = move(Few, Few) | lengthen | cancel | drop(Name) | decline(Name) | need(Few)

// Each change is to the first or the second date of one team.
data Parish { teams: [Team; 4], changes: [(Few, Bool, Change); 4] }

fn address(name: Name) -> Text { "{name.name}@x.org" }
fn in_days(date: Date, days: Int) -> Date { date.plus_days(days) else panic("a date") }
fn now() -> Moment { january(2).start_of_day() }

fn Team.weeks_apart(self) -> Int {
  if @is_spread { 12 } else { 1 }
}

fn Team.date(self, is_second: Bool) -> Date {
  in_days(january(if @is_late { 10 } else { 3 }), if is_second { 7 * @weeks_apart() } else { 0 })
}

fn Team.names(self, parts: [Part]) -> Text {
  Name.all.filter(name => parts.has(@parts[Int(name)])).map(name => name.name).join(" ")
}

fn Team.texts(self, id: Str) -> List<Text> {
  invitation = samples.team(
    id,
    if @is_coffee { "Coffee" } else { "Sound" },
    "{@date(false).text().replace("-", "")}T1{@hour}00",
    @names([:yes, :keen, :no, :maybe, :silent]),
    rule: "COUNT=2;INTERVAL={@weeks_apart()}",
    minutes: 60 * @hours,
    need: @need.map(need => Int(need)),
  )

  [invitation]
    + samples.replies(id, :yes, @names([:yes, :keen]))
    + samples.replies(id, :no, @names([:no]))
    + samples.replies(id, :maybe, @names([:maybe]))
}

fn Change.letter(self, notices: [notice.Notice], date: Date) -> Letter {
  match self {
    :move(days, hour) => {
      timing = changes.Timing {
        day: in_days(date, days - 1),
        starts_at: TimeOfDay.of(10 + hour, 0, 0),
      }

      changes.move_date(notices, date, timing, now())
    }
    :lengthen => changes.move_date(notices, date, changes.Timing { length: 200 * 24h }, now())
    :cancel => changes.cancel(notices, date, now())
    :drop(name) => changes.drop(notices, date, [Person { address: address(name) }], now())
    :decline(name) => changes.reply(notices, date, Person { address: address(name) }, :no, now())
    :need(people) => changes.need(notices, date, people, now())
  }
}

fn Parish.texts(self) -> List<Text> {
  var texts = List<Text>()
  for at, team in @teams { texts.append(team.texts("t{at}")) }
  for (at, is_second, change) in @changes {
    letter = change.letter(
      Mailbox.of(texts).about("t{at}"),
      @teams[at].date(is_second),
    ) catch Refusal(_) {
      continue
    }

    texts.append(texts_of([letter]))
  }

  texts
}

// Returns the addresses of those of these people who are on some team.
fn Parish.invited(self, names: [Name]) -> List<Text> {
  names
    .filter(name => @teams.any(team => team.parts[Int(name)] is not :off | :away))
    .map(name => address(name))
}

data Plain {
  id: Text,
  date: Date,
  day: Date,
  title: Text,
  start: Moment,
  end: Moment,
  need: Int,
  people: Map<Text, Status>,
  ever_on: List<Text>,
}

fn plain_services(texts: [Text]) -> List<Plain> {
  var all = List<Plain>()
  for id, notices in Mailbox.of(texts).by_series {
    series = Series.of(notices) else panic("an invitation")
    for date in [series.plan.first, series.plan.last else panic("an end")] {
      history = series.history(date)
      service = history.current() else continue
      all.push(Plain {
        id,
        date,
        day: series.plan.zone.wall_at(service.slot.start).date,
        title: service.duty.title,
        start: service.slot.start,
        end: service.slot.start + service.slot.length,
        need: service.duty.own_need else series.plan.need else 1,
        people: Map.of(service.duty.people, person => {
          (person.address, answers.status_as_volunteer(history, service.slot, person.address))
        }),
        ever_on: Name.all.map(name => address(name)).filter(who => {
          history.versions.any(version => version.service?.duty.has(who) == true)
        }),
      })
    }
  }

  all.sorted_by(one => (one.start, one.id[..], one.date))
}

fn Plain.has_start_of(self, other: Plain) -> Bool {
  other.start == @start or @start < other.start < @end
}

fn Plain.clashes(self, all: [Plain]) -> List<Plain> {
  all.filter(other => {
    (other.id != @id or other.date != @date) and (@has_start_of(other) or other.has_start_of(self))
  })
}

fn Plain.with_status(self, statuses: [Status]) -> List<Text> {
  @people.keys().filter(who => statuses.has(@people[who])).sorted()
}

const not_declined: List<Status> = [:confirmed, :tentative, :ask_again, :no_answer]

fn Plain.free(self, all: [Plain]) -> List<Text> {
  nearby = all.filter(other => in_days(@day, -84) <= other.day <= in_days(@day, 84))
  free = Name.all.map(name => address(name)).filter(who => {
    nearby.any(other => other.title == @title and other.people.get(who) == :confirmed)
      and not @ever_on.has(who)
      and not @clashes(all).any(other => other.people.has(who))
      and not all.any(other => other.day == @day and other.people.get(who) == :declined)
  })

  free.sorted_by(who => (nearby.count(other => other.with_status(not_declined).has(who)), who[..]))
}

fn list_line(label: Str, addresses: [Text]) -> Text {
  if addresses.is_empty() { "" } else { "  {label}: {addresses.join(", ")}\n" }
}

// The headings are taken from what `show` prints, which has the same services in the same order.
fn plain_gaps(texts: [Text], first: Date, last: Date) -> Text {
  all = plain_services(texts)
  shown = report.rota(Mailbox.of(texts), Window { from: first, to: last, today: first }).text
  blocks = shown.split_text("\n\n").filter(block => not block.contains("  canceled"))
  var printed = List<Text>()
  for at, one in all.filter(one => first <= one.day <= last) {
    confirmed = one.with_status([:confirmed])
    doubled =
      confirmed.filter(who => one.clashes(all).any(other => other.people.get(who) == :confirmed))
    if confirmed.size - doubled.size >= one.need { continue }
    heading = blocks[at].lines().filter(line => line.ends_with("]") or line.contains("moved from"))
    printed.push(
      "{heading.join("\n")}\n  {confirmed.size - doubled.size} of {one.need} confirmed\n"
        + list_line("double-booked", doubled)
        + list_line("chase", one.with_status([:tentative, :ask_again, :no_answer]))
        + list_line("free", one.free(all))
    )
  }

  if printed.is_empty() { "No gaps.\n" } else { printed.join("\n") }
}

fn plain_cover(take texts: List<Text>, first: Date, last: Date, preferred: [Text]) -> Cover {
  var cover = Cover {}
  for at, one in plain_services(texts) {
    if not (first <= one.day <= last) { continue }
    all = plain_services(texts)
    wanted = max(one.need - one.with_status(not_declined).size, 0)
    free = all[at].free(all)
    var asked = List<Person>()
    for who in preferred + free {
      if asked.size < wanted and free.has(who) { asked.push_unique(Person { address: who }) }
    }

    if asked.size < wanted { cover.warnings.push("{one.id} on {one.date}") }
    if asked.is_empty() { continue }
    letter = changes.add(Mailbox.of(texts).about(one.id), one.date, asked, now())
    texts.append(texts_of([letter]))
    cover.letters.push(letter)
  }

  cover
}

fn days(pick: Few) -> (Date, Date) {
  (from, count) = [(1, 120), (3, 0), (4, 6), (10, 84)][pick]
  (january(from), in_days(january(from), count))
}

test "gaps agrees with a plain model" (parish: Parish, pick: Few) {
  texts = parish.texts()
  (first, last) = days(pick)
  expect gaps.rota(Mailbox.of(texts), Window { from: first, to: last, today: first }).text
    == plain_gaps(texts, first, last)
}

test "cover writes what add would, for the people that a plain model asks" (
  parish: Parish,
  pick: Few,
  keenest: List<Name>,
) {
  texts = parish.texts()
  preferred = parish.invited(keenest)
  expect_plain_cover(texts, pick, [])
  expect_plain_cover(texts, pick, preferred)
}

fn expect_plain_cover(texts: List<Text>, pick: Few, preferred: [Text]) {
  (first, last) = days(pick)
  window = Window { from: first, to: last, today: first }
  cover = arrange(Mailbox.of(texts), window, preferred, now())
  expected = plain_cover(texts, first, last, preferred)
  expect texts_of(cover.letters) == texts_of(expected.letters)
  expect cover.letters.map(letter => letter.to) == expected.letters.map(letter => letter.to)
  expect cover.warnings.size == expected.warnings.size
  for at, warning in cover.warnings { expect warning.starts_with(expected.warnings[at]) }

  // A run that was cut short is finished by the next.
  for saved in 1..=cover.letters.size {
    again = arrange(Mailbox.of(texts + texts_of(cover.letters[..saved])), window, preferred, now())
    expect texts_of(again.letters) == texts_of(cover.letters[saved..])
  }
}

test "cover only adds people, who aren't confirmed and aren't anywhere else" (
  parish: Parish,
  keenest: List<Name>,
) {
  texts = parish.texts()
  preferred = parish.invited(keenest)
  expect_harmless_cover(texts, [])
  expect_harmless_cover(texts, preferred)
}

fn expect_harmless_cover(texts: List<Text>, preferred: [Text]) {
  cover = arrange(Mailbox.of(texts), Window { today: january(1) }, preferred, now())
  (before, after) = (plain_services(texts), plain_services(texts + texts_of(cover.letters)))
  expect after.size == before.size
  for at, one in after {
    expect Plain { ..one, people: before[at].people, ever_on: before[at].ever_on } == before[at]
    expect before[at].people.all((who, status) => one.people.get(who) == status)
    for who, status in one.people {
      if before[at].people.has(who) { continue }
      expect status is :no_answer | :ask_again
      expect not one.clashes(after).any(other => other.people.has(who))
      expect one.with_status(not_declined).size <= one.need
    }
  }
}

test "cover is refused if someone who's preferred is on no team" (
  parish: Parish,
  keenest: List<Name>,
) {
  if parish.invited(keenest).size == keenest.size { return }
  preferred = keenest.map(name => address(name))
  expect arrange(
    Mailbox.of(parish.texts()),
    Window { today: january(1) },
    preferred,
    now(),
  ) fails Refusal { .. }
}
