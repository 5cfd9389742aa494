// The commands that start or change a series: `invite`, `cancel`, `move`, `add`, `drop` and `need`.
import server/scenarios { CommandResult, read_file, run_command, write_file }
import /src/main { day, posted, refusal, untouched, with_messages, with_tool }
import /src/samples { about, reply, team, team_on }

const tea = "--title 'Tea, cake' --first 2027-03-21 --count 2 --every 2 --at 15:00 --minutes 90"
  + " --zone Europe/London --organizer pat@x.org --who 'Lee; Ann <Ann@x.org>'"

test "invite writes an invitation, which show reads" with scenarios {
  with_tool(() => {
    expect run_command("invite new tea {tea} --who bo@x.org")
      == CommandResult { stdout: "new/tea-r0-invitation.ics: send to ann@x.org, bo@x.org\n" }
    expect run_command("show new --from 2027-03-22").stdout == """
      Sun 2027-04-04 15:00-16:30  Tea, cake  [tea]
        nobody is confirmed
        no answer: Lee; Ann <ann@x.org>
        no answer: bo@x.org

      """
    expect run_command("invite new tea {tea}")
      == refusal("rota: tea: there's already a series with this name")
  })
}

test "invite checks its options" with scenarios {
  (good, bad) = each(
    ("Europe/London", "Narnia"),
    ("--count 2", "--count 999999"),
    ("--count 2", "--count 0"),
    ("--count 2", "--count 2 --need 1000"),
    ("--count 2", "--count 2 --need -1"),
    ("pat@x.org", "pat"),
    ("15:00", "15:00:00.5"),
  )
  with_tool(() => {
    expect run_command("invite mail tea {tea.replace(good, bad)}").exit_code == 2
  })
}

test "invite writes a number only if it's given one, and show doesn't print it" with scenarios {
  need = each(0, 1, 999)
  with_tool(() => {
    _ = posted("invite plain tea {tea}")
    _ = posted("invite new tea {tea} --need {need}")
    expect read_file("plain/tea-r0-invitation.ics")?.contains("X-ROTA-NEED") == false
    expect read_file("new/tea-r0-invitation.ics")?.contains("\r\nX-ROTA-NEED:{need}\r\n") == true
    expect posted("show new") == posted("show plain")
  })
}

test "a file that has the name already is left alone" with scenarios {
  with_tool(() => {
    write_file("mail/a_b-r0-invitation.ics", reply("bo", :no, 0))
    expect run_command("invite mail a/b {tea}").stdout.starts_with("mail/a_b-r0-invitation-2.ics:")
    expect read_file("mail/a_b-r0-invitation.ics") == reply("bo", :no, 0)
  })
}

test "nothing is written that would be read as another series" with scenarios {
  with_tool(() => {
    result = run_command("invite mail 'a\rb' {tea}")
    expect result.exit_code == 1 and result.stdout == ""
    expect result.stderr.ends_with("that can't be written in a way that reads back the same\n")
    expect not posted("show mail").contains("Tea")
  })
}

test "a change needs a series, one of its dates, and a revision number to spare" with scenarios {
  with_tool(() => {
    expect run_command("cancel mail tea")
      == refusal("rota: tea: the folder has no invitation to this series")
    expect run_command("cancel mail coffee --on 2027-01-11").stderr
      .contains("isn't one of its dates")
    expect run_command("cancel nowhere coffee").exit_code == 1
    write_file("mail/stray.ics", reply("bo", :yes, 2_147_483_647))
    expect run_command("cancel mail coffee")
      == refusal("rota: coffee: its revision numbers have run out")
  })
}

test "cancel calls off one date, and then the series" with scenarios {
  with_tool(() => {
    expect posted("cancel mail coffee --on 2027-01-10")
      == "mail/coffee-r1-cancellation-2027-01-10.ics: send to ann@x.org, bo@x.org\n"
    expect [day(3), day(10), day(17)] == [untouched, "10:00-11:00; canceled", untouched]
    expect run_command("cancel mail coffee --on 2027-01-10")
      == refusal("rota: coffee: 2027-01-10 has been canceled")
    expect posted("cancel mail coffee")
      == "mail/coffee-r2-cancellation.ics: send to ann@x.org, bo@x.org\n"
    expect day(3) == "10:00-11:00; canceled"
    expect run_command("cancel mail coffee") == refusal("rota: coffee: it has been canceled")
    expect posted("invite mail coffee {tea}").starts_with("mail/coffee-r3-invitation.ics")
  })
}

test "a moved date is still known by its original one" with scenarios {
  with_tool(() => {
    expect posted("move mail coffee --on 2027-01-10 --to 2027-01-09 --at 18:00")
      == "mail/coffee-r1-invitation-2027-01-10.ics: send to ann@x.org, bo@x.org\n"
    _ = posted("move mail coffee --on 2027-01-10 --minutes 30")
    expect day(9).starts_with("Sat 2027-01-09 18:00-18:30; moved from: Sun 2027-01-10 10:00-11:00")
    expect day(9).ends_with("nobody is confirmed; ask again: ann; no answer: bo")
    expect [day(3), day(10), day(17)] == [untouched, "No services.", untouched]
    expect run_command("move mail coffee --on 2027-01-10 --at 18:00")
      == refusal("rota: coffee: 2027-01-10 is already at that time")
    expect run_command("move mail coffee --to 2027-01-09").exit_code == 2
  })
}

// Greenland's clocks go from 23:00 on Saturday the 27th straight to midnight.
test "a service that the clocks push past midnight is still known by its date" with scenarios {
  with_tool(() => {
    _ = posted(
      "invite m vigil --title Vigil --first 2027-03-20 --count 3 --at 23:30 --minutes 20"
        + " --zone America/Nuuk --organizer pat@x.org --who ann@x.org"
    )
    expect posted("show m --from 2027-03-28 --to 2027-03-28").starts_with("Sun 2027-03-28 00:30")
    _ = posted("cancel m vigil --on 2027-03-27")
    expect posted("show m --from 2027-03-21 --to 2027-03-28")
      == "Sun 2027-03-28 00:30-00:50  Vigil  [vigil]\n  canceled\n"
  })
}

test "moving the series keeps what was changed on single dates" with scenarios {
  with_tool(() => {
    _ = posted("cancel mail coffee --on 2027-01-03")
    _ = posted("move mail coffee --on 2027-01-10 --at 08:00")
    _ = posted("drop mail coffee --on 2027-01-17 --who bo@x.org")
    expect posted("add mail coffee --on 2027-01-17 --who cy@x.org")
      .ends_with(": send to cy@x.org\n")
    expect posted("move mail coffee --at 11:00") == """
      mail/coffee-r5-invitation-2027-01-17.ics: send to cy@x.org
      mail/coffee-r5-invitation.ics: send to ann@x.org, bo@x.org
      mail/coffee-r6-removal-2027-01-17.ics: send to bo@x.org

      """
    expect day(3) == "11:00-12:00; canceled"
    expect day(10).starts_with("08:00-09:00")
    expect day(17) == "11:00-12:00; nobody is confirmed; ask again: ann; no answer: cy"
    expect day(24) == "11:00-12:00; nobody is confirmed; ask again: ann; no answer: bo"
  })
}

test "moving the series tells a regular again of a date that they're off" with scenarios {
  with_tool(() => {
    _ = posted("drop mail coffee --on 2027-01-17 --who ann@x.org")
    expect posted("move mail coffee --at 11:00") == """
      mail/coffee-r2-invitation.ics: send to ann@x.org, bo@x.org
      mail/coffee-r3-removal-2027-01-17.ics: send to ann@x.org

      """
    expect day(17) == "11:00-12:00; nobody is confirmed; no answer: bo"
    _ = posted("reply mail coffee --who bo@x.org --says yes")
    expect day(17) == "11:00-12:00; confirmed: bo"
  })
}

test "a move needs a second revision number only if it has removals" with scenarios {
  with_tool(() => {
    _ = posted("drop mail coffee --on 2027-01-17 --who ann@x.org")
    write_file("mail/stray.ics", reply("bo", :yes, 2_147_483_646, 31))
    expect run_command("move mail coffee --at 11:00")
      == refusal("rota: coffee: its revision numbers have run out")
    expect day(3) == untouched
    write_file("mail/cancel.ics", samples.cancel(2, 17))
    expect posted("move mail coffee --at 11:00").lines().size == 1
  })
}

test "adding someone leaves the others confirmed, and restoring a date doesn't" with scenarios {
  with_tool(() => {
    _ = posted("cancel mail coffee --on 2027-01-10")
    expect posted("add mail coffee --who cy@x.org")
      == "mail/coffee-r2-invitation.ics: send to cy@x.org\n"
    expect [day(3), day(10)] == ["{untouched}; no answer: cy", "10:00-11:00; canceled"]
    expect run_command("add mail coffee --who cy@x.org")
      == refusal("rota: coffee: cy@x.org is already on the series")
    _ = posted("restore mail coffee --on 2027-01-10")
    expect day(10)
      == "10:00-11:00; nobody is confirmed; ask again: ann; no answer: bo; no answer: cy"
    expect run_command("restore mail coffee --on 2027-01-10")
      == refusal("rota: coffee: 2027-01-10 isn't canceled")
  })
}

test "drop writes only to those who are taken off" with scenarios {
  with_tool(() => {
    expect posted("drop mail coffee --on 2027-01-10 --who BO@x.org")
      == "mail/coffee-r1-removal-2027-01-10.ics: send to bo@x.org\n"
    expect [day(3), day(10)] == [untouched, "10:00-11:00; confirmed: ann"]
    expect posted("drop mail coffee --who ann@x.org")
      == "mail/coffee-r2-removal.ics: send to ann@x.org\n"
    expect day(3) == "10:00-11:00; nobody is confirmed; no answer: bo"
    expect run_command("drop mail coffee --who ann@x.org")
      == refusal("rota: coffee: ann@x.org isn't on the series")
  })
}

test "need writes to nobody, and is refused if it's canceled or needs that many" with scenarios {
  with_tool(() => {
    expect run_command("need mail coffee --people 1")
      == refusal("rota: coffee: the series already needs 1")
    expect posted("need mail coffee --people 2")
      == "mail/coffee-r1-invitation.ics: send to nobody\n"
    expect run_command("need mail coffee --on 2027-01-10 --people 2")
      == refusal("rota: coffee: 2027-01-10 already needs 2")
    expect posted("need mail coffee --on 2027-01-10 --people 0")
      == "mail/coffee-r2-invitation-2027-01-10.ics: send to nobody\n"
    expect [day(3), day(10)] == [untouched, untouched]
    for wrong in ["", "--people 1000", "--people -1"] {
      expect run_command("need mail coffee {wrong}").exit_code == 2
    }

    _ = posted("cancel mail coffee --on 2027-01-10")
    expect run_command("need mail coffee --on 2027-01-10 --people 3")
      == refusal("rota: coffee: 2027-01-10 has been canceled")
    _ = posted("cancel mail coffee")
    expect run_command("need mail coffee --people 3")
      == refusal("rota: coffee: it has been canceled")
  })
}

test "a fortnightly series is invited, answered and cut down across a change of the clocks"
    with scenarios {
  with_messages([], () => {
    expect posted(
      "invite m c --title Coffee --first 2027-03-21 --count 3 --every 2 --at 10:00 --minutes 90"
        + " --zone Europe/London --organizer pat@x.org --who bo@x.org --who 'Ann Lee <Ann@X.org>'"
    ) == "m/c-r0-invitation.ics: send to ann@x.org, bo@x.org\n"
    expect posted("reply m c --on 2027-04-04 --who ann@x.org --says yes")
      == "m/c-r0-reply-2027-04-04-ann_x_org.ics: send to pat@x.org\n"
    expect posted("drop m c --on 2027-04-04 --who bo@x.org")
      == "m/c-r1-removal-2027-04-04.ics: send to bo@x.org\n"
    expect posted("show m --from 2027-03-22") == """
      Sun 2027-04-04 10:00-11:30  Coffee  [c]
        confirmed: Ann Lee <ann@x.org>

      Sun 2027-04-18 10:00-11:30  Coffee  [c]
        nobody is confirmed
        no answer: Ann Lee <ann@x.org>
        no answer: bo@x.org

      """
  })
}

test "restore invites the series' people, and not those who were last on the date" with scenarios {
  texts = [
    team("c", "Coffee", "20270110T1000", "ann bo", rule: "COUNT=2"),
    team_on("c", "Coffee", "20270117T1000", "ann cy", "20270117T1500", revision: 1, sent: 1),
    about("c", samples.cancel(2, 17, sent: 2)),
  ]
  with_messages(texts, () => {
    expect posted("restore m c --on 2027-01-17")
      == "m/c-r3-invitation-2027-01-17.ics: send to ann@x.org, bo@x.org\n"
  })
}
