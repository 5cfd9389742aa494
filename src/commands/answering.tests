// `reply`, and the answers that come from volunteers' own calendars.
import server/scenarios { CommandResult, run_command, write_file }
import /src/main { day, posted, refusal, untouched, with_tool }
import /src/samples { counter, far_future, invite, reply }

test "reply answers the newest invitation, and outranks the sender's earlier answers"
    with scenarios {
  with_tool(() => {
    write_file("mail/fast-clock.ics", reply("bo", :no, 0, sent: far_future))
    _ = posted("move mail coffee --on 2027-01-10 --at 08:00")
    expect posted("reply mail coffee --who bo@x.org --says yes")
      == "mail/coffee-r0-reply-bo_x_org.ics: send to pat@x.org\n"
    expect day(3) == "10:00-11:00; confirmed: ann; confirmed: bo"
    expect day(10).ends_with("ask again: ann; ask again: bo")
    for (says, shown) in [
      ("no", "declined: bo"),
      ("yes", "confirmed: bo"),
      ("maybe", "tentative: bo"),
    ] {
      _ = posted("reply mail coffee --on 2027-01-10 --who bo@x.org --says {says}")
      expect day(10).contains(shown)
    }

    expect run_command("reply mail coffee --who cy@x.org --says yes")
      == refusal("rota: coffee: cy@x.org isn't on the series")
  })
}

test "reply settles a duty that was made longer without a new number" with scenarios {
  with_tool(() => {
    write_file("mail/longer.ics", invite(0, 10, "ann bo", sent: 1, minutes: 240))
    _ = posted("reply mail coffee --who bo@x.org --says yes")
    expect run_command("show mail --to 2027-01-03").stdout
      .ends_with("  confirmed: bo@x.org\n  ask again: ann@x.org\n")
  })
}

test "a yes that's stamped in the future beats a real no, until reply records that" with scenarios {
  (on, option) = each<(Int?, Str)>((none, ""), (17, " --on 2027-01-17"))
  with_tool(() => {
    write_file("mail/fast.ics", reply("ann", :yes, 0, on, sent: far_future))
    write_file("mail/real.ics", reply("ann", :no, 0, on, sent: 1))
    expect day(17) == untouched
    _ = posted("reply mail coffee{option} --who ann@x.org --says no")
    expect day(17).contains("declined: ann")
  })
}

test "a no counts, however its sender's calendar spells their address" with scenarios {
  (typed, sent) = each(
    ("ann+rota", "ann%2Brota"),
    ("zoë", "zo%C3%AB"),
    ("ZOË", "zoë"),
    ("a%41", "a%2541"),
    ("a%z", "a%z"),
  )
  with_tool(() => {
    _ = posted("add mail coffee --who {typed}@x.org")
    _ = posted("reply mail coffee --who {typed}@x.org --says yes")
    write_file("mail/no.ics", reply(sent, :no, 1, sent: far_future))
    expect run_command("show mail --to 2027-01-03").stdout.contains("  declined: ")
  })
}

test "declining with a proposal of a new time takes back a yes, and moves nothing" with scenarios {
  with_tool(() => {
    write_file("mail/counter.ics", counter("ann", :no, 0, 17, sent: 1))
    result = run_command("show mail --from 2027-01-10 --to 2027-01-17")
    expect result.stdout == """
      Sun 2027-01-10 10:00-11:00 UTC  Coffee  [coffee]
        confirmed: ann@x.org
        no answer: bo@x.org

      Sun 2027-01-17 10:00-11:00 UTC  Coffee  [coffee]
        nobody is confirmed
        declined: ann@x.org
        no answer: bo@x.org

      """
    expect result.exit_code == 0 and result.stderr.contains("ann@x.org")
  })
}

test "a proposal of a new time can be a maybe, but not a yes" with scenarios {
  with_tool(() => {
    write_file("mail/ann.ics", counter("ann", :maybe, 0, sent: 1))
    write_file("mail/bo.ics", counter("bo", :yes, 0, sent: 2))
    result = run_command("show mail")
    service = "10:00-11:00 UTC  Coffee  [coffee]\n"
      + "  nobody is confirmed\n  tentative: ann@x.org\n  no answer: bo@x.org\n"
    expect result.stdout.count(service) == 5
    expect result.exit_code == 0 and result.stderr.contains("bo@x.org")
  })
}

test "a delegate's acceptance declines for whoever asked them" with scenarios {
  with_tool(() => {
    ann = "ATTENDEE;PARTSTAT=DELEGATED;DELEGATED-TO=\"mailto:cy@x.org\":mailto:ann@x.org"
    handover = reply("cy", :yes, 0, 17, sent: 1).replace("END:VEVENT", "{ann}\nEND:VEVENT")
    write_file("mail/cy.ics", handover)
    expect run_command("show mail --from 2027-01-17 --to 2027-01-17") == CommandResult {
      stdout: "Sun 2027-01-17 10:00-11:00 UTC  Coffee  [coffee]\n"
        + "  nobody is confirmed\n  declined: ann@x.org\n  no answer: bo@x.org\n",
      stderr: "rota: coffee on 2027-01-17: cy@x.org answered revision 0,"
        + " but it doesn't invite them on that date\n",
    }

    expect day(10) == untouched
    _ = posted("add mail coffee --on 2027-01-17 --who cy@x.org")
    write_file("mail/cy.ics", handover.replace("SEQUENCE:0", "SEQUENCE:1"))
    expect day(17) == "10:00-11:00; confirmed: cy; declined: ann; no answer: bo"
  })
}
