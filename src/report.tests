import ./samples { cancel, invite, invite_on, january, reply }

pub fn rota_of(texts: [Text], from: Int = 1, to: Int = 31) -> Text {
  rota(Mailbox.of(texts), Window { from: january(from), to: january(to), today: january(7) }).text
}

test "each service lists its people by where they stand" {
  texts = [
    invite(0, 10, "ann bo cy"),
    invite_on(1, 10, 23, "ann bo"),
    cancel(2, 17),
    reply("cy", :yes, 0),
    reply("bo", :maybe, 0),
  ]
  expect rota_of(texts, to: 17) == """
    Sun 2027-01-03 10:00-11:00 UTC  Coffee  [coffee]
      confirmed: cy@x.org
      tentative: bo@x.org
      no answer: ann@x.org

    Sun 2027-01-10 23:00 to Mon 2027-01-11 00:00 UTC  Coffee  [coffee]
      moved from: Sun 2027-01-10 10:00-11:00 UTC
      nobody is confirmed
      ask again: bo@x.org
      no answer: ann@x.org

    Sun 2027-01-17 10:00-11:00 UTC  Coffee  [coffee]
      canceled

    """
}

test "a moved service is shown on the day that it's held" {
  texts = [invite(0, 10, "ann"), invite_on(1, 10, 9, "ann", moved_to: 9)]
  expect rota_of(texts, from: 9, to: 9).starts_with("Sat 2027-01-09 09:00-10:00")
  expect rota_of(texts, from: 10, to: 10) == "No services.\n"
}

test "series are kept apart, and listed by time" {
  early = invite(0, 9, "ann").replace("coffee", "welcome")
  lines = rota_of([invite(0, 10, "ann"), early, reply("ann", :yes, 0)], to: 3)
    .lines()
    .map(line => line.last_bytes(9))
  expect lines == ["[welcome]", "confirmed", "ann@x.org", "", " [coffee]", "ann@x.org"]
}

test "a series that never ends is shown for twelve weeks from today" {
  endless = Mailbox.of([invite(0, 10, "ann").replace(";COUNT=5", "")])
  shown = rota(endless, Window { today: january(10) })
  expect shown.text.count("[coffee]") == 14
  expect shown.warnings
    == ["coffee: it never ends, so it's shown up to 2027-04-04. Use --to for another day"]
}

test "a title can't add a line to the rota" {
  forged = invite(0, 10, "ann").replace("Coffee", `x\n  confirmed: bo`)
  expect not rota_of([forged]).contains("\n  confirmed")
}
