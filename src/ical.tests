fn calendar(inside: Str) -> Text { "BEGIN:VCALENDAR\n{inside}\nEND:VCALENDAR\n" }

fn reason_for(file: [u8]) -> Text {
  {
    for message in split_messages(file) { _ = parse(message) }
  } catch e {
    return e.reason
  }

  "it was read"
}

test "folded lines are joined, whatever ends them" {
  end = each("\n", "\r\n")
  file = "\u{feff}BEGIN:VCALENDAR{end}SUMMARY:Cof{end} fee{end}\t rota{end}{end}END:VCALENDAR"
  expect split_messages(file) == [calendar("SUMMARY:Coffee rota")]
}

test "a fold may fall inside a character" {
  file = concat(["BEGIN:VCALENDAR\nX:Zo", [0xc3], "\r\n ", [0xab], "\nEND:VCALENDAR\n"])
  expect split_messages(file) == [calendar("X:Zoë")]
}

test "a file may hold several messages" {
  expect split_messages(calendar("A:1") + calendar("B:2")) == [calendar("A:1"), calendar("B:2")]
}

test "a quoted parameter may hold separators" {
  property =
    parse(calendar(`attendee;cn="Lee; ^'Ann^': A^^n";RSVP=TRUE:mailto:a@b`)).required("ATTENDEE")
  expect property.parameter("CN") == `Lee; "Ann": A^n`
  expect property.parameter("RSVP") == "TRUE"
  expect property.value == "mailto:a@b"
}

test "a nested component keeps its own properties" {
  parsed = parse(calendar("BEGIN:VEVENT\nBEGIN:valarm\nSUMMARY:Ring\nEND:VALARM\nEND:VEVENT"))
  expect parsed.children[0].text("SUMMARY") == ""
  expect parsed.children[0].children[0].text("SUMMARY") == "Ring"
}

expect unescape(`tea\, cake\; \\n\Nmilk`) == "tea, cake; \\n\nmilk"
expect parse(calendar("UID:a\nUID:b")).optional("UID") fails Problem { .. }

test "broken text is refused, with the reason" {
  expect reason_for("") == "it's empty"
  expect reason_for([0xff]) == "it isn't UTF-8 text"
  expect reason_for("Dear Ann") == `expected BEGIN:VCALENDAR, but found "Dear Ann"`
  expect reason_for("BEGIN:VCALENDAR\nUID:a") == "it ends before END:VCALENDAR"
  expect reason_for(calendar("BEGIN:VEVENT")) == `expected END:VEVENT, but found "END:VCALENDAR"`
  expect reason_for(calendar(`X;CN="a:b`)) == `can't read "X;CN="a:b"`
  expect reason_for(calendar("BEGIN:X\n".repeat(99))) == "its components nest too deeply"
}
