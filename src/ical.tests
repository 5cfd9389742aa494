fn calendar(inside: Str) -> Text { "BEGIN:VCALENDAR\n{inside}\nEND:VCALENDAR\n" }

fn reason_for(file: [u8]) -> Text {
  {
    for message in split_messages(file) { _ = parse(message) }
  } catch e {
    return e.reason
  }

  "it was read"
}

test "folded lines are joined, whatever ends them" {
  end = each("\n", "\r\n")
  file = "\u{feff}BEGIN:VCALENDAR{end}SUMMARY:Cof{end} fee{end}\t rota{end}{end}END:VCALENDAR"
  expect split_messages(file) == [calendar("SUMMARY:Coffee rota")]
}

test "a fold may fall inside a character" {
  file = concat(["BEGIN:VCALENDAR\nX:Zo", [0xc3], "\r\n ", [0xab], "\nEND:VCALENDAR\n"])
  expect split_messages(file) == [calendar("X:Zoë")]
}

test "a file may hold several messages" {
  expect split_messages(calendar("A:1") + calendar("B:2")) == [calendar("A:1"), calendar("B:2")]
}

test "a quoted parameter may hold separators" {
  property =
    parse(calendar(`attendee;cn="Lee; ^'Ann^': A^^n";RSVP=TRUE:mailto:a@b`)).required("ATTENDEE")
  expect property.parameter("CN") == `Lee; "Ann": A^n`
  expect property.parameter("RSVP") == "TRUE"
  expect property.value == "mailto:a@b"
}

test "a nested component keeps its own properties" {
  parsed = parse(calendar("BEGIN:VEVENT\nBEGIN:valarm\nSUMMARY:Ring\nEND:VALARM\nEND:VEVENT"))
  expect parsed.children[0].text("SUMMARY") == ""
  expect parsed.children[0].children[0].text("SUMMARY") == "Ring"
}

expect unescape(`tea\, cake\; \\n\Nmilk`) == "tea, cake; \\n\nmilk"
expect unescape(`CHURCH\pat`) == `CHURCH\pat`
expect parse(calendar("UID:a\nUID:b")).optional("UID") fails Problem { .. }

test "broken text is refused, with the reason" {
  expect reason_for("") == "it's empty"
  expect reason_for([0xff]) == "it isn't UTF-8 text"
  expect reason_for("Dear Ann") == `expected BEGIN:VCALENDAR, but found "Dear Ann"`
  expect reason_for("BEGIN:VCALENDAR\nUID:a") == "it ends before END:VCALENDAR"
  expect reason_for(calendar("BEGIN:VEVENT")) == `expected END:VEVENT, but found "END:VCALENDAR"`
  expect reason_for(calendar(`X;CN="a:b`)) == `can't read "X;CN="a:b"`
  expect reason_for(calendar("BEGIN:X\n".repeat(99))) == "its components nest too deeply"
}

fn expect_round_trip(text: Str) {
  property = Property { name: "X", parameters: [("CN", text)], value: escape(text) }
  written = write(Component { name: "VCALENDAR", properties: [property] })
  expect written.split_text("\r\n")
    .all(line => line.size <= 75 and not line.has('\r') and not line.has('\n'))
  [message] = split_messages(written) else panic("expected one message")

  // Calendar text has only one kind of line break.
  expected = text.replace("\r", "\n")
  expect parse(message).text("X") == expected
  expect parse(message).required("X").parameter("CN") == expected
}

test "any text is written in short lines, and reads back" (text: Text, times: u8) {
  expect_round_trip(text.repeat(times % 8))
}

test "awkward text reads back" {
  expect_round_trip(each("a\r\nEND:VCALENDAR", `"^n^^'";:,\n\`, " ", "é€😀").repeat(each(1, 40)))
}
