import ./notice
import ./samples { about, january, replies, team }

fn gaps_on(day: Int, texts: [Text]) -> Text {
  window = Window { from: january(day), to: january(day), today: january(7) }
  rota(Mailbox.of(texts), window).text.replace("@x.org", "")
}

// Ann has said yes to Coffee, from 10:00 to 11:30 on the 10th, and to this other series.
fn with_other(other: Text) -> List<Text> {
  [team("c", "Coffee", "20270110T1000", "ann"), other]
    + replies("c", :yes, "ann")
    + replies("s", :yes, "ann")
}

fn is_double_booked(start: Str, minutes: Int) -> Bool {
  gaps_on(10, with_other(team("s", "Sound", start, "ann", minutes: minutes)))
    .contains("[c]\n  0 of 1 confirmed\n  double-booked: ann\n")
}

test is_double_booked {
  "20270110T0900", 60            => false
  "20270110T0900", 61            => true
  "20270110T1000", 0             => true
  "20270110T1129", 0             => true
  "20270110T1130", 0             => false
  "20270110T1130", 60            => false
  "20270109T2300", 661           => true
  "20200105T1000", 2_147_483_647 => true
}

test "a long service overlaps a date that's years after those shown" {
  long = team("s", "Sound", "20270103T1000", "ann", minutes: 2_000_000)
  later = team("c", "Coffee", "20300106T1000", "ann", rule: "INTERVAL=1")
  texts = [long, later] + replies("c", :yes, "ann") + replies("s", :yes, "ann")
  expect gaps_on(3, texts).ends_with("[s]\n  0 of 1 confirmed\n  double-booked: ann\n")
}

test "services in different zones overlap by the moment, whatever their days" {
  early = team("s", "Sound", "20270111T0000", "ann").replace("Europe/London", "Pacific/Kiritimati")
  expect gaps_on(10, with_other(early)).contains("double-booked: ann")
}

test "only being confirmed for a service that's going ahead double-books someone" {
  texts = with_other(team("s", "Sound", "20270110T1000", "ann", need: 0))
  change = each(samples.cancel(1), samples.cancel(1, 10), samples.reply("ann", :maybe, 0, sent: 1))
  expect gaps_on(10, texts + [about("s", change)]) == "No gaps.\n"
}

test "everyone who's neither confirmed nor declined is to be chased" {
  texts = [
    team("c", "Coffee", "20270110T1000", "ed di cy bo ann", need: 3),
    about("c", samples.reply("ann", :yes, 7)),
  ]
    + replies("c", :no, "bo")
    + replies("c", :yes, "cy")
    + replies("c", :maybe, "ed")
  expect gaps_on(10, texts)
    == "Sun 2027-01-10 10:00-11:30  Coffee  [c]\n  1 of 3 confirmed\n  chase: ann, di, ed\n"
}

// Says who is free for Coffee on the 10th, which Ann is on.
fn free_given(texts: [Text]) -> Text {
  shown = gaps_on(10, [team("c", "Coffee", "20270110T1000", "ann")] + texts)
  coffee = shown.split_text("\n\n").first_where(gap => gap.contains("[c]")) else panic("a gap")
  coffee.lines().filter_map(line => line.strip_prefix("  free: ")).join("")
}

fn free_by(title: Str, start: Str, zone: Str, response: notice.Response) -> Text {
  other = team("t", title, start, "bo").replace("Europe/London", zone)
  free_given([other] + replies("t", response, "bo"))
}

test free_by {
  "Coffee", "20261018T0000", "Pacific/Kiritimati", :yes => "bo"
  "Coffee", "20261017T2359", "Pacific/Pago_Pago", :yes  => ""
  "Coffee", "20270404T2359", "Pacific/Pago_Pago", :yes  => "bo"
  "Coffee", "20270405T0000", "Pacific/Kiritimati", :yes => ""
  "Coffee", "20270110T1130", "UTC", :yes                => "bo"
  "Coffee", "20270110T1129", "UTC", :yes                => ""
  "Coffee", "20270117T1000", "UTC", :maybe              => ""
  "coffee", "20270117T1000", "UTC", :yes                => ""
}

// Bo and Cy are confirmed for Coffee on the 17th.
fn next_week() -> List<Text> {
  [team("t", "Coffee", "20270117T1000", "bo cy")] + replies("t", :yes, "bo cy")
}

test "someone who was ever on the date isn't free for it" {
  off_again = each(samples.remove(2, "bo", 10), samples.invite_on(2, 10, 10, "ann"))
  changes = [samples.invite_on(1, 10, 10, "ann bo"), off_again].map(text => about("c", text))
  expect free_given(next_week() + changes) == "cy"
}

test "a no rules someone out for that day, and otherwise makes them less busy" {
  (start, free) = each(("20270110T1800", "bo"), ("20270111T0000", "cy, bo"))
  texts = next_week() + [team("r", "Reading", start, "bo cy")] + replies("r", :no, "cy")
  expect free_given(texts) == free
}

test "a series that never ends is nearby beyond the days that are shown of it" {
  endless = team("t", "Coffee", "20261101T1000", "bo", rule: "INTERVAL=26")
  texts = [endless, team("c", "Coffee", "20270425T1000", "ann")] + replies("t", :yes, "bo")
  expect rota(Mailbox.of(texts), Window { today: january(7) }).text.ends_with("free: bo@x.org\n")
}

test "the calendar's first and last days have neighbors too" {
  (short, other) = each(("99991226T1000", "99991231T1000"), ("00000101T0000", "00000102T1000"))
  texts =
    [team("c", "Coffee", short, "ann"), team("t", "Coffee", other, "bo")] + replies("t", :yes, "bo")
  expect rota(Mailbox.of(texts), Window { today: january(7) }).text.ends_with("free: bo@x.org\n")
}
