// These tests run the real main on a simulated machine.
import server/scenarios {
  CommandResult, check_all_or_nothing, check_concurrent, read_file, run_command, write_file,
}
import ./calendars { Calendar }
import ./samples { about, counter, far_future, invite, january, replies, reply, team, team_on }

// Runs a test's commands on a machine where Ann and Bo have been invited, and Ann has accepted.
fn with_tool(scene: fn()) {
  invitation = invite(0, 10, "ann bo")
  acceptance = reply("ann", :yes, 0)
  saved: List<(Str, [u8])> = [("mail/coffee.ics", invitation), ("mail/in/ann.ICS", acceptance)]
  scenarios.run(main, autostart: false, files: saved, scene)
}

fn refusal(lines: Str) -> CommandResult { CommandResult { exit_code: 1, stderr: "{lines}\n" } }

test "show reads the calendar files below a folder, or those that are named" with scenarios {
  with_tool(() => {
    write_file("mail/notes.txt", "not a calendar")
    write_file("mail/in/._ann.ics", "not a calendar")
    stdout = """
      Sun 2027-01-10 10:00-11:00 UTC  Coffee  [coffee]
        confirmed: ann@x.org
        no answer: bo@x.org

      """
    for paths in ["mail", "mail/in/ann.ICS mail/coffee.ics", "mail/coffee.ics mail"] {
      expect run_command("show {paths} --from 2027-01-04 --to 2027-01-10")
        == CommandResult { stdout }
    }
  })
}

test "no rota is printed if any message can't be read, and each is named" with scenarios {
  with_tool(() => {
    write_file("mail/a.ics", invite(1, 11, "ann").replace("DTSTAMP", "X-STAMP"))
    write_file("mail/b.ics", invite(1, 11, "ann").first_bytes(50))
    expect run_command("show mail") == refusal(
      "rota: mail/a.ics: a VEVENT has no DTSTAMP\nrota: mail/b.ics: it ends before END:VCALENDAR"
    )
    expect run_command("show mail/coffee.ics mail/b.ics")
      == refusal("rota: mail/b.ics: it ends before END:VCALENDAR")
    expect run_command("show nowhere") == refusal("rota: nowhere: no such file or folder")
  })
}

test "a wrong command line exits with 2" with scenarios {
  with_tool(() => {
    for arguments in [
      "show",
      "show mail --to soon",
      "show mail --from 2027-01-02 --to 2027-01-01",
    ] {
      expect run_command(arguments).exit_code == 2
    }
  })
}

const tea = "--title 'Tea, cake' --first 2027-03-21 --count 2 --every 2 --at 15:00 --minutes 90"
  + " --zone Europe/London --organizer pat@x.org --who 'Lee; Ann <Ann@x.org>'"

test "invite writes an invitation, which show reads" with scenarios {
  with_tool(() => {
    expect run_command("invite new tea {tea} --who bo@x.org")
      == CommandResult { stdout: "new/tea-r0-invitation.ics: send to ann@x.org, bo@x.org\n" }
    expect run_command("show new --from 2027-03-22").stdout == """
      Sun 2027-04-04 15:00-16:30  Tea, cake  [tea]
        nobody is confirmed
        no answer: Lee; Ann <ann@x.org>
        no answer: bo@x.org

      """
    expect run_command("invite new tea {tea}")
      == refusal("rota: tea: there's already a series with this name")
  })
}

test "a file that has the name already is left alone" with scenarios {
  with_tool(() => {
    write_file("mail/a_b-r0-invitation.ics", reply("bo", :no, 0))
    expect run_command("invite mail a/b {tea}").stdout.starts_with("mail/a_b-r0-invitation-2.ics:")
    expect read_file("mail/a_b-r0-invitation.ics") == reply("bo", :no, 0)
  })
}

test "invite checks its options" with scenarios {
  (good, bad) = each(
    ("Europe/London", "Narnia"),
    ("--count 2", "--count 999999"),
    ("--count 2", "--count 0"),
    ("--count 2", "--count 2 --need 1000"),
    ("--count 2", "--count 2 --need -1"),
    ("pat@x.org", "pat"),
    ("15:00", "15:00:00.5"),
  )
  with_tool(() => {
    expect run_command("invite mail tea {tea.replace(good, bad)}").exit_code == 2
  })
}

// Runs a command that should write messages, and returns what it printed.
fn posted(arguments: Str) -> Text {
  result = run_command(arguments)
  expect result.stderr == "" and result.exit_code == 0
  result.stdout
}

// Shows one day in January, on one line and without the parts that are always the same.
fn day(number: Int) -> Text {
  date = january(number)
  shown = posted("show mail --from {date} --to {date}")
    .replace("@x.org", "")
    .replace(" UTC  Coffee  [coffee]", "")
  shown.lines().map(line => line.trim().trim_prefix("Sun {date} ")).join("; ")
}

const untouched = "10:00-11:00; confirmed: ann; no answer: bo"

test "cancel calls off one date, and then the series" with scenarios {
  with_tool(() => {
    expect posted("cancel mail coffee --on 2027-01-10")
      == "mail/coffee-r1-cancellation-2027-01-10.ics: send to ann@x.org, bo@x.org\n"
    expect [day(3), day(10), day(17)] == [untouched, "10:00-11:00; canceled", untouched]
    expect run_command("cancel mail coffee --on 2027-01-10")
      == refusal("rota: coffee: 2027-01-10 has been canceled")
    expect posted("cancel mail coffee")
      == "mail/coffee-r2-cancellation.ics: send to ann@x.org, bo@x.org\n"
    expect day(3) == "10:00-11:00; canceled"
    expect run_command("cancel mail coffee") == refusal("rota: coffee: it has been canceled")
    expect posted("invite mail coffee {tea}").starts_with("mail/coffee-r3-invitation.ics")
  })
}

test "drop writes only to those who are taken off" with scenarios {
  with_tool(() => {
    expect posted("drop mail coffee --on 2027-01-10 --who BO@x.org")
      == "mail/coffee-r1-removal-2027-01-10.ics: send to bo@x.org\n"
    expect [day(3), day(10)] == [untouched, "10:00-11:00; confirmed: ann"]
    expect posted("drop mail coffee --who ann@x.org")
      == "mail/coffee-r2-removal.ics: send to ann@x.org\n"
    expect day(3) == "10:00-11:00; nobody is confirmed; no answer: bo"
    expect run_command("drop mail coffee --who ann@x.org")
      == refusal("rota: coffee: ann@x.org isn't on the series")
  })
}

test "a change needs a series, one of its dates, and a revision number to spare" with scenarios {
  with_tool(() => {
    expect run_command("cancel mail tea")
      == refusal("rota: tea: the folder has no invitation to this series")
    expect run_command("cancel mail coffee --on 2027-01-11").stderr
      .contains("isn't one of its dates")
    expect run_command("cancel nowhere coffee").exit_code == 1
    write_file("mail/stray.ics", reply("bo", :yes, 2_147_483_647))
    expect run_command("cancel mail coffee")
      == refusal("rota: coffee: its revision numbers have run out")
  })
}

test "a moved date is still known by its original one" with scenarios {
  with_tool(() => {
    expect posted("move mail coffee --on 2027-01-10 --to 2027-01-09 --at 18:00")
      == "mail/coffee-r1-invitation-2027-01-10.ics: send to ann@x.org, bo@x.org\n"
    _ = posted("move mail coffee --on 2027-01-10 --minutes 30")
    expect day(9).starts_with("Sat 2027-01-09 18:00-18:30; moved from: Sun 2027-01-10 10:00-11:00")
    expect day(9).ends_with("nobody is confirmed; ask again: ann; no answer: bo")
    expect [day(3), day(10), day(17)] == [untouched, "No services.", untouched]
    expect run_command("move mail coffee --on 2027-01-10 --at 18:00")
      == refusal("rota: coffee: 2027-01-10 is already at that time")
    expect run_command("move mail coffee --to 2027-01-09").exit_code == 2
  })
}

test "moving the series keeps what was changed on single dates" with scenarios {
  with_tool(() => {
    _ = posted("cancel mail coffee --on 2027-01-03")
    _ = posted("move mail coffee --on 2027-01-10 --at 08:00")
    _ = posted("drop mail coffee --on 2027-01-17 --who bo@x.org")
    expect posted("add mail coffee --on 2027-01-17 --who cy@x.org")
      .ends_with(": send to cy@x.org\n")
    expect posted("move mail coffee --at 11:00") == """
      mail/coffee-r5-invitation-2027-01-17.ics: send to cy@x.org
      mail/coffee-r5-invitation.ics: send to ann@x.org, bo@x.org
      mail/coffee-r6-removal-2027-01-17.ics: send to bo@x.org

      """
    expect day(3) == "11:00-12:00; canceled"
    expect day(10).starts_with("08:00-09:00")
    expect day(17) == "11:00-12:00; nobody is confirmed; ask again: ann; no answer: cy"
    expect day(24) == "11:00-12:00; nobody is confirmed; ask again: ann; no answer: bo"
  })
}

test "adding someone leaves the others confirmed, and restoring a date doesn't" with scenarios {
  with_tool(() => {
    _ = posted("cancel mail coffee --on 2027-01-10")
    expect posted("add mail coffee --who cy@x.org")
      == "mail/coffee-r2-invitation.ics: send to cy@x.org\n"
    expect [day(3), day(10)] == ["{untouched}; no answer: cy", "10:00-11:00; canceled"]
    expect run_command("add mail coffee --who cy@x.org")
      == refusal("rota: coffee: cy@x.org is already on the series")
    _ = posted("restore mail coffee --on 2027-01-10")
    expect day(10)
      == "10:00-11:00; nobody is confirmed; ask again: ann; no answer: bo; no answer: cy"
    expect run_command("restore mail coffee --on 2027-01-10")
      == refusal("rota: coffee: 2027-01-10 isn't canceled")
  })
}

test "two changes at once act as if one came after the other" with scenarios {
  other = each("move mail coffee --at 11:00", "cancel mail coffee --on 2027-01-10", "show mail")
  with_tool(() => check_concurrent("add mail coffee --who cy@x.org", other, reads: ["show mail"]))
}

test "whatever fails, a change is made whole or not at all" with scenarios {
  has_removal = each(false, true)
  with_tool(() => {
    if has_removal {
      _ = posted("drop mail coffee --on 2027-01-17 --who ann@x.org")
    }

    check_all_or_nothing("move mail coffee --at 11:00", reads: ["show mail"])
  })
}

test "reply answers the newest invitation, and outranks the sender's earlier answers"
    with scenarios {
  with_tool(() => {
    write_file("mail/fast-clock.ics", reply("bo", :no, 0, sent: far_future))
    _ = posted("move mail coffee --on 2027-01-10 --at 08:00")
    expect posted("reply mail coffee --who bo@x.org --says yes")
      == "mail/coffee-r0-reply-bo_x_org.ics: send to pat@x.org\n"
    expect day(3) == "10:00-11:00; confirmed: ann; confirmed: bo"
    expect day(10).ends_with("ask again: ann; ask again: bo")
    for (says, shown) in [
      ("no", "declined: bo"),
      ("yes", "confirmed: bo"),
      ("maybe", "tentative: bo"),
    ] {
      _ = posted("reply mail coffee --on 2027-01-10 --who bo@x.org --says {says}")
      expect day(10).contains(shown)
    }

    expect run_command("reply mail coffee --who cy@x.org --says yes")
      == refusal("rota: coffee: cy@x.org isn't on the series")
  })
}

test "show prints its warnings apart from the rota" with scenarios {
  with_tool(() => {
    write_file("mail/cy.ics", reply("cy", :yes, 0))
    result = run_command("show mail")
    expect result.exit_code == 0 and not result.stdout.contains("cy@")
    expect result.stderr == "rota: coffee: cy@x.org answered, but isn't invited to the series\n"
  })
}

const outlook_reply: [u8] = embed "../test/mail/zoe.ics"
const folded_invitation: [u8] = embed "../test/mail/invitation.ics"
const two_changes: [u8] = embed "../test/mail/changes.ics"

// A thorough run also damages these files, which have every part of the format in them.
test "messages from other calendars can be shown and changed" with scenarios {
  saved = [("m/a.ics", outlook_reply), ("m/b.ics", folded_invitation), ("m/c.ics", two_changes)]
  scenarios.run(main, autostart: false, files: saved, () => {
    _ = posted("move m welcome@stmarys.example --at 10:30")
    expect posted("show m --from 2027-03-28").contains("confirmed: Zoë")
  })
}

// Runs commands in an empty folder, after inviting Ann and Bo to two Sundays, and expects the
// labels that `show` then gives Ann.
fn expect_ann_after(commands: [Str], labels: Str) {
  scenarios.run(main, autostart: false, () => {
    _ = posted(
      "invite m c --title Coffee --first 2027-01-10 --count 2 --at 10:00 --minutes 90"
        + " --zone Europe/London --organizer pat@x.org --who ann@x.org --who bo@x.org"
    )
    for command in commands { _ = posted(command) }
    shown = posted("show m")
    expect shown.lines().filter_map(line => line.trim().strip_suffix(": ann@x.org")).join(", ")
      == labels
  })
}

const ann_declines = "reply m c --who ann@x.org --says no"

test "someone who declined and was taken off is asked again when they're put back" with scenarios {
  put_back = "add m c --on 2027-01-17 --who ann@x.org"
  expect_ann_after([ann_declines, "drop m c --who ann@x.org", put_back], "ask again")
}

test "being taken off one date ends a no to the series on that date alone" with scenarios {
  on_17th = "m c --on 2027-01-17 --who ann@x.org"
  expect_ann_after([ann_declines, "drop {on_17th}", "add {on_17th}"], "declined, ask again")
}

const add_cy = "add m c --who cy@x.org"
const move_17th = "move m c --on 2027-01-17 --at 11:00"

test "finding a replacement doesn't undo a no to the series" with scenarios {
  maybe = "reply m c --on 2027-01-17 --who ann@x.org --says maybe"
  cancel = "cancel m c --on 2027-01-17"
  restore = "restore m c --on 2027-01-17"
  commands = each<List<Str>>(
    [move_17th, ann_declines, add_cy],
    [move_17th, maybe, ann_declines, add_cy],
    [ann_declines, cancel, restore, add_cy],
    [ann_declines, cancel, add_cy, restore],
  )
  expect_ann_after(commands, "declined, declined")
}

test "a no to the series doesn't come back with the weekly time" with scenarios {
  there_and_back = [ann_declines, "move m c --at 11:00", "move m c --at 10:00"]
  expect_ann_after(there_and_back, "ask again, ask again")
}

// Greenland's clocks go from 23:00 on Saturday the 27th straight to midnight.
test "a service that the clocks push past midnight is still known by its date" with scenarios {
  with_tool(() => {
    _ = posted(
      "invite m vigil --title Vigil --first 2027-03-20 --count 3 --at 23:30 --minutes 20"
        + " --zone America/Nuuk --organizer pat@x.org --who ann@x.org"
    )
    expect posted("show m --from 2027-03-28 --to 2027-03-28").starts_with("Sun 2027-03-28 00:30")
    _ = posted("cancel m vigil --on 2027-03-27")
    expect posted("show m --from 2027-03-21 --to 2027-03-28")
      == "Sun 2027-03-28 00:30-00:50  Vigil  [vigil]\n  canceled\n"
  })
}

test "nothing is written that would be read as another series" with scenarios {
  with_tool(() => {
    result = run_command("invite mail 'a\rb' {tea}")
    expect result.exit_code == 1 and result.stdout == ""
    expect result.stderr.ends_with("that can't be written in a way that reads back the same\n")
    expect not posted("show mail").contains("Tea")
  })
}

test "reply settles a duty that was made longer without a new number" with scenarios {
  with_tool(() => {
    write_file("mail/longer.ics", invite(0, 10, "ann bo", sent: 1, minutes: 240))
    _ = posted("reply mail coffee --who bo@x.org --says yes")
    expect run_command("show mail --to 2027-01-03").stdout
      .ends_with("  confirmed: bo@x.org\n  ask again: ann@x.org\n")
  })
}

test "a list of people in one --who is refused, and not taken for one person" with scenarios {
  list = each("Cy <cy@x.org>, Di <di@x.org>", "cy@x.org;di@x.org")
  with_tool(() => {
    expect run_command("add mail coffee --who '{list}'").exit_code == 2
    expect day(3) == untouched
  })
}

test "an option that's given twice is refused, and not half obeyed" with scenarios {
  arguments = each(
    "cancel mail coffee --on 2027-01-03 --on 2027-01-10",
    "reply mail coffee --who ann@x.org --who bo@x.org --says no",
  )
  with_tool(() => {
    result = run_command(arguments)
    expect result.exit_code == 2 and result.stderr.contains("was given twice")
    expect [day(3), day(10)] == [untouched, untouched]
  })
}

test "a no counts, however its sender's calendar spells their address" with scenarios {
  (typed, sent) = each(
    ("ann+rota", "ann%2Brota"),
    ("zoë", "zo%C3%AB"),
    ("ZOË", "zoë"),
    ("a%41", "a%2541"),
    ("a%z", "a%z"),
  )
  with_tool(() => {
    _ = posted("add mail coffee --who {typed}@x.org")
    _ = posted("reply mail coffee --who {typed}@x.org --says yes")
    write_file("mail/no.ics", reply(sent, :no, 1, sent: far_future))
    expect run_command("show mail --to 2027-01-03").stdout.contains("  declined: ")
  })
}

test "declining with a proposal of a new time takes back a yes, and moves nothing" with scenarios {
  with_tool(() => {
    write_file("mail/counter.ics", counter("ann", :no, 0, 17, sent: 1))
    result = run_command("show mail --from 2027-01-10 --to 2027-01-17")
    expect result.stdout == """
      Sun 2027-01-10 10:00-11:00 UTC  Coffee  [coffee]
        confirmed: ann@x.org
        no answer: bo@x.org

      Sun 2027-01-17 10:00-11:00 UTC  Coffee  [coffee]
        nobody is confirmed
        declined: ann@x.org
        no answer: bo@x.org

      """
    expect result.exit_code == 0 and result.stderr.contains("ann@x.org")
  })
}

test "a proposal of a new time can be a maybe, but not a yes" with scenarios {
  with_tool(() => {
    write_file("mail/ann.ics", counter("ann", :maybe, 0, sent: 1))
    write_file("mail/bo.ics", counter("bo", :yes, 0, sent: 2))
    result = run_command("show mail")
    service = "10:00-11:00 UTC  Coffee  [coffee]\n"
      + "  nobody is confirmed\n  tentative: ann@x.org\n  no answer: bo@x.org\n"
    expect result.stdout.count(service) == 5
    expect result.exit_code == 0 and result.stderr.contains("bo@x.org")
  })
}

test "a delegate's acceptance declines for whoever asked them" with scenarios {
  with_tool(() => {
    ann = "ATTENDEE;PARTSTAT=DELEGATED;DELEGATED-TO=\"mailto:cy@x.org\":mailto:ann@x.org"
    handover = reply("cy", :yes, 0, 17, sent: 1).replace("END:VEVENT", "{ann}\nEND:VEVENT")
    write_file("mail/cy.ics", handover)
    expect run_command("show mail --from 2027-01-17 --to 2027-01-17") == CommandResult {
      stdout: "Sun 2027-01-17 10:00-11:00 UTC  Coffee  [coffee]\n"
        + "  nobody is confirmed\n  declined: ann@x.org\n  no answer: bo@x.org\n",
      stderr: "rota: coffee on 2027-01-17: cy@x.org answered revision 0,"
        + " but it doesn't invite them on that date\n",
    }

    expect day(10) == untouched
    _ = posted("add mail coffee --on 2027-01-17 --who cy@x.org")
    write_file("mail/cy.ics", handover.replace("SEQUENCE:0", "SEQUENCE:1"))
    expect day(17) == "10:00-11:00; confirmed: cy; declined: ann; no answer: bo"
  })
}

test "moving the series tells a regular again of a date that they're off" with scenarios {
  with_tool(() => {
    _ = posted("drop mail coffee --on 2027-01-17 --who ann@x.org")
    expect posted("move mail coffee --at 11:00") == """
      mail/coffee-r2-invitation.ics: send to ann@x.org, bo@x.org
      mail/coffee-r3-removal-2027-01-17.ics: send to ann@x.org

      """
    expect day(17) == "11:00-12:00; nobody is confirmed; no answer: bo"
    _ = posted("reply mail coffee --who bo@x.org --says yes")
    expect day(17) == "11:00-12:00; confirmed: bo"
  })
}

test "a move needs a second revision number only if it has removals" with scenarios {
  with_tool(() => {
    _ = posted("drop mail coffee --on 2027-01-17 --who ann@x.org")
    write_file("mail/stray.ics", reply("bo", :yes, 2_147_483_646, 31))
    expect run_command("move mail coffee --at 11:00")
      == refusal("rota: coffee: its revision numbers have run out")
    expect day(3) == untouched
    write_file("mail/cancel.ics", samples.cancel(2, 17))
    expect posted("move mail coffee --at 11:00").lines().size == 1
  })
}

test "wherever the disk fails, a move that's run again doesn't lose its removal" with scenarios {
  passing = each(0..12)
  with_tool(() => {
    _ = posted("drop mail coffee --on 2027-01-17 --who ann@x.org")
    scenarios.main_host()
      .edit_disk(disk => { disk.failing_changes = [disk.changes_tried + passing] })
    for _ in 0..2 { _ = run_command("move mail coffee --at 11:00") }
    moved = [2, 4].first_where(
      number => read_file("mail/coffee-r{number}-invitation.ics") is not none
    ) else panic("it wasn't moved")
    expect read_file("mail/coffee-r{moved + 1}-removal-2027-01-17.ics") is not none
  })
}

test "a maybe doesn't come back when the no that took it back lapses" with scenarios {
  maybe = "reply m c --on 2027-01-17 --who ann@x.org --says maybe"
  expect_ann_after([move_17th, maybe, ann_declines, "move m c --at 09:00"], "ask again, ask again")
}

test "a no to the series doesn't refuse a date that its sender was off at the time" with scenarios {
  on_17th = "m c --on 2027-01-17 --who ann@x.org"
  expect_ann_after(["drop {on_17th}", add_cy, ann_declines, "add {on_17th}"], "declined, ask again")
}

test "a yes that's stamped in the future beats a real no, until reply records that" with scenarios {
  (on, option) = each<(Int?, Str)>((none, ""), (17, " --on 2027-01-17"))
  with_tool(() => {
    write_file("mail/fast.ics", reply("ann", :yes, 0, on, sent: far_future))
    write_file("mail/real.ics", reply("ann", :no, 0, on, sent: 1))
    expect day(17) == untouched
    _ = posted("reply mail coffee{option} --who ann@x.org --says no")
    expect day(17).contains("declined: ann")
  })
}

test "invite writes a number only if it's given one, and show doesn't print it" with scenarios {
  need = each(0, 1, 999)
  with_tool(() => {
    _ = posted("invite plain tea {tea}")
    _ = posted("invite new tea {tea} --need {need}")
    expect read_file("plain/tea-r0-invitation.ics")?.contains("X-ROTA-NEED") == false
    expect read_file("new/tea-r0-invitation.ics")?.contains("\r\nX-ROTA-NEED:{need}\r\n") == true
    expect posted("show new") == posted("show plain")
  })
}

test "need writes to nobody, and is refused if it's canceled or needs that many" with scenarios {
  with_tool(() => {
    expect run_command("need mail coffee --people 1")
      == refusal("rota: coffee: the series already needs 1")
    expect posted("need mail coffee --people 2")
      == "mail/coffee-r1-invitation.ics: send to nobody\n"
    expect run_command("need mail coffee --on 2027-01-10 --people 2")
      == refusal("rota: coffee: 2027-01-10 already needs 2")
    expect posted("need mail coffee --on 2027-01-10 --people 0")
      == "mail/coffee-r2-invitation-2027-01-10.ics: send to nobody\n"
    expect [day(3), day(10)] == [untouched, untouched]
    for wrong in ["", "--people 1000", "--people -1"] {
      expect run_command("need mail coffee {wrong}").exit_code == 2
    }

    _ = posted("cancel mail coffee --on 2027-01-10")
    expect run_command("need mail coffee --on 2027-01-10 --people 3")
      == refusal("rota: coffee: 2027-01-10 has been canceled")
    _ = posted("cancel mail coffee")
    expect run_command("need mail coffee --people 3")
      == refusal("rota: coffee: it has been canceled")
  })
}

// Runs a test's commands on a machine that has these messages in the folder m.
fn with_messages(texts: [Text], scene: fn()) {
  scenarios.run(main, autostart: false, () => {
    for at, text in texts { write_file("m/{at}.ics", text) }
    scene()
  })
}

test "gaps counts someone who's double-booked for neither service" with scenarios {
  texts = [
    team("c", "Coffee", "20270110T1000", "ann bo", rule: "COUNT=3", need: 2),
    team("s", "Sound", "20270110T1100", "ann"),
    team("w", "Washing up", "20270110T1130", "bo"),
    about("c", samples.invite_on(1, 17, 11, "ann bo", minutes: 90)),
    about("c", reply("bo", :yes, 1, 17, sent: 1)),
    about("c", samples.cancel(2, 24)),
  ]
    + replies("c", :yes, "ann bo")
    + replies("s", :yes, "ann")
    + replies("w", :yes, "bo")
  with_messages(texts, () => {
    expect posted("gaps m") == """
      Sun 2027-01-10 10:00-11:30  Coffee  [c]
        1 of 2 confirmed
        double-booked: ann@x.org

      Sun 2027-01-10 11:00-12:30  Sound  [s]
        0 of 1 confirmed
        double-booked: ann@x.org

      Sun 2027-01-17 11:00-12:30  Coffee  [c]
        moved from: Sun 2027-01-17 10:00-11:30
        1 of 2 confirmed
        chase: ann@x.org

      """
  })
}

test "gaps warns of a later cancellation of the series, even if it has no gaps" with scenarios {
  texts = [
    team("vestry", "Coffee", "20270110T1000", "ann", revision: 2),
    about("vestry", reply("ann", :yes, 2)),
    about("vestry", samples.cancel(1, sent: 5)),
  ]
  with_messages(texts, () => {
    expect run_command("gaps m") == CommandResult {
      stdout: "No gaps.\n",
      stderr: "rota: vestry: it goes ahead by revision 2, though a later message cancels the series\n",
    }
  })
}

test "gaps has just the warnings and the failures of show" with scenarios {
  with_tool(() => {
    write_file("mail/endless.ics", team("tea", "Tea", "20270110T1500", "cy", rule: "INTERVAL=1"))
    write_file("mail/stray.ics", reply("bo", :yes, 7, 24))
    write_file("bad/need.ics", team("tea", "Tea", "20270110T1500", "cy", need: 1000))
    for arguments in ["mail", "mail --to 2027-01-17", "mail bad", "nowhere", "mail --to soon"] {
      (shown, short) = (run_command("show {arguments}"), run_command("gaps {arguments}"))
      expect short.exit_code == shown.exit_code
      expect short.stderr == shown.stderr.replace("rota show", "rota gaps")
      expect short.stdout.count("[tea]") == shown.stdout.count("[tea]")
    }
  })
}

// Two teams take turns at Coffee. Bo has declined, and Di is reading on the 10th.
fn two_teams() -> List<Text> {
  [
    team("a", "Coffee", "20270110T1000", "ann bo", rule: "INTERVAL=2;COUNT=2", need: 2),
    team("b", "Coffee", "20270117T1000", "cy di ed flo", rule: "INTERVAL=2;COUNT=2"),
    team("r", "Reading", "20270110T1100", "di gil", minutes: 30),
  ]
    + replies("a", :yes, "ann")
    + replies("a", :no, "bo")
    + replies("b", :yes, "cy di ed")
    + replies("r", :yes, "di gil")
}

test "gaps lists who is free, with the least busy first" with scenarios {
  with_messages(two_teams(), () => {
    expect posted("gaps m --to 2027-01-24") == """
      Sun 2027-01-10 10:00-11:30  Coffee  [a]
        1 of 2 confirmed
        free: cy@x.org, ed@x.org

      Sun 2027-01-24 10:00-11:30  Coffee  [a]
        1 of 2 confirmed
        free: cy@x.org, ed@x.org, di@x.org

      """
  })
}

const cover_january = "cover m --from 2027-01-10 --to 2027-01-31"

test "cover takes turns among those who are free, and asks only once" with scenarios {
  with_messages(two_teams(), () => {
    expect posted(cover_january) == """
      m/a-r1-invitation-2027-01-10.ics: send to cy@x.org
      m/a-r2-invitation-2027-01-24.ics: send to ed@x.org

      """
    expect posted(cover_january) == "Nobody to ask.\n"
    expect posted("need m a --on 2027-01-24 --people 3")
      == "m/a-r3-invitation-2027-01-24.ics: send to nobody\n"
    expect posted("gaps m --from 2027-01-24 --to 2027-01-24") == """
      Sun 2027-01-24 10:00-11:30  Coffee  [a]
        1 of 3 confirmed
        chase: ed@x.org
        free: cy@x.org, di@x.org

      """
  })
}

test "cover puts nobody in two places, and warns if too few are free" with scenarios {
  texts = [
    team("hall", "Coffee", "20270110T1000", "ann bo"),
    team("porch", "Coffee", "20270110T1100", "flo", need: 2),
    team("team", "Coffee", "20270117T1000", "bo cy di"),
    team("evening", "Reading", "20270110T1800", "cy gil"),
    about("hall", samples.remove(1, "bo", 10)),
  ]
    + replies("hall", :no, "ann")
    + replies("porch", :no, "flo")
    + replies("team", :yes, "bo cy di")
    + replies("evening", :no, "cy")
    + replies("evening", :yes, "gil")
  with_messages(texts, () => {
    expect run_command("cover m --from 2027-01-10 --to 2027-01-10") == CommandResult {
      stdout: "m/hall-r2-invitation-2027-01-10.ics: send to di@x.org\n"
        + "m/porch-r1-invitation-2027-01-10.ics: send to bo@x.org\n",
      stderr: "rota: porch on 2027-01-10: too few are free, so it has 1 of 2\n",
    }
  })
}

test "cover replaces someone who's double-booked only once they've been dropped" with scenarios {
  texts = [
    team("c", "Coffee", "20270110T1000", "ann"),
    team("s", "Sound", "20270110T1100", "ann"),
    team("t", "Coffee", "20270117T1000", "bo"),
  ]
    + replies("c", :yes, "ann")
    + replies("s", :yes, "ann")
    + replies("t", :yes, "bo")
  with_messages(texts, () => {
    expect posted(cover_january) == "Nobody to ask.\n"
    _ = posted("drop m c --on 2027-01-10 --who ann@x.org")
    expect posted(cover_january) == "m/c-r2-invitation-2027-01-10.ics: send to bo@x.org\n"
  })
}

test "cover finds a moved service on its new day, and keeps a stand-in's name" with scenarios {
  named = team("n", "Coffee", "20270207T1000", "cy").replace("ATTENDEE:", "ATTENDEE;CN=Cy Lee:")
  with_messages(two_teams() + [named] + replies("n", :yes, "cy"), () => {
    _ = posted("move m a --on 2027-01-10 --to 2027-01-09")
    _ = posted("need m a --on 2027-01-10 --people 9")
    expect posted("cover m --from 2027-01-10 --to 2027-01-10") == "Nobody to ask.\n"
    expect run_command("cover m --from 2027-01-09 --to 2027-01-09") == CommandResult {
      stdout: "m/a-r3-invitation-2027-01-10.ics: send to cy@x.org, di@x.org, ed@x.org\n",
      stderr: "rota: a on 2027-01-10 (moved to 2027-01-09): too few are free, so it has 4 of 9\n",
    }

    expect posted("show m --to 2027-01-09").contains("no answer: Cy Lee <cy@x.org>")
  })
}

test "cover needs both dates, in order, and a folder that can be read" with scenarios {
  with_messages(two_teams(), () => {
    for days in ["", "--from 2027-01-10", "--to 2027-01-10", "--from 2027-01-10 --to 2027-01-09"] {
      expect run_command("cover m {days}").exit_code == 2
    }

    write_file("m/bad.ics", "")
    expect run_command(cover_january) == refusal("rota: m/bad.ics: it's empty")
  })
}

test "cover writes nothing if a later message would be refused" with scenarios {
  (text, reason) = each(
    (
      team("z", "Coffee", "20270131T1500", "").replace("ORGANIZER", "X-BY"),
      "z: its invitation names no ORGANIZER",
    ),
    (about("a", reply("ann", :yes, 2_147_483_646, 31)), "a: its revision numbers have run out"),
  )
  with_messages(two_teams() + [text], () => {
    before = run_command("show m")
    expect run_command(cover_january) == refusal("rota: {reason}")
    expect run_command("show m") == before
  })
}

test "wherever the disk fails, running cover again asks the same people" with scenarios {
  passing = each(0..12)
  with_messages(two_teams(), () => {
    scenarios.main_host()
      .edit_disk(disk => { disk.failing_changes = [disk.changes_tried + passing] })
    for _ in 0..2 { _ = run_command(cover_january) }
    expect posted("gaps m").lines().filter_map(line => line.strip_prefix("  chase: "))
      == ["cy@x.org", "ed@x.org"]
    expect read_file("m/a-r2-invitation-2027-01-24.ics") is not none
  })
}

test "whatever fails, a stand-in is asked or isn't" with scenarios {
  with_messages(two_teams(), () => {
    check_all_or_nothing("cover m --from 2027-01-10 --to 2027-01-10", reads: ["show m"])
  })
}

test "cover and another change at once act as if one came after the other" with scenarios {
  other = each(cover_january, "add m r --who cy@x.org", "need m a --people 3")
  with_messages(two_teams(), () => check_concurrent(cover_january, other, reads: ["gaps m"]))
}

// Two teams take turns at Coffee, and Ed is the busiest. Bo is away on the first team's last two
// dates.
fn with_busy_ed(scene: fn()) {
  fortnightly = "INTERVAL=2;COUNT=3"
  invitations = [
    team("a", "Coffee", "20270110T1000", "ann bo", rule: fortnightly, need: 2),
    team("b", "Coffee", "20270117T1000", "cy di ed", rule: fortnightly, need: 3),
    team("w", "Welcome", "20270117T1800", "ed", rule: fortnightly, need: 1),
  ]
  texts = invitations.map(text => text.replace(":mailto:ed@", ";CN=Ed Poe:mailto:ed@"))
    + replies("a", :yes, "ann bo")
    + replies("b", :yes, "cy di ed")
    + replies("w", :yes, "ed")
  with_messages(texts, () => {
    for date in ["2027-01-24", "2027-02-07"] {
      _ = posted("reply m a --on {date} --who bo@x.org --says no")
    }

    scene()
  })
}

const cover_winter = "cover m --from 2027-01-01 --to 2027-02-28"

// Says who is asked for each service in turn.
fn asked_given(preferences: Str) -> List<Text> {
  posted("{cover_winter} {preferences}")
    .lines()
    .map(line => (line.cut_text(": send to ").1 else line).replace("@x.org", ""))
}

test "cover asks someone who's preferred first, however busy, by their usual name" with scenarios {
  ed = each("ed@x.org", "'Eddie <ED@X.ORG>'")
  with_busy_ed(() => {
    expect posted("{cover_winter} --prefer {ed}") == """
      m/a-r1-invitation-2027-01-24.ics: send to ed@x.org
      m/a-r2-invitation-2027-02-07.ics: send to ed@x.org

      """
    expect posted("show m --from 2027-01-24 --to 2027-01-24") == """
      Sun 2027-01-24 10:00-11:30  Coffee  [a]
        confirmed: ann@x.org
        declined: bo@x.org
        no answer: Ed Poe <ed@x.org>

      """
    expect posted("{cover_winter} --prefer di@x.org") == "Nobody to ask.\n"
  })
}

test "the preferred are asked in the order first given, and then the others" with scenarios {
  (preferences, second) = each(
    ("--prefer 'Eddie <ED@X.ORG>' --prefer di@x.org --prefer ed@x.org", "di, ed"),
    ("--prefer bo@x.org --prefer ann@x.org --prefer ed@x.org", "cy, ed"),
    ("--prefer ed@x.org --prefer ed@x.org", "cy, ed"),
  )
  with_busy_ed(() => {
    _ = posted("reply m a --on 2027-02-07 --who ann@x.org --says no")
    expect asked_given(preferences) == ["ed", second]
  })
}

test "someone who's preferred is passed over where they aren't free" with scenarios {
  texts = each<List<Text>>(
    [team("s", "Sound", "20270124T1100", "ed")],
    [team("s", "Sound", "20270124T1800", "ed flo")] + replies("s", :no, "ed"),
    [
      about("a", samples.invite_on(1, 24, 10, "ann bo ed", minutes: 90)),
      about("a", samples.remove(2, "ed", 24)),
    ],
  )
  with_busy_ed(() => {
    for at, text in texts { write_file("m/more-{at}.ics", text) }
    expect asked_given("--prefer ed@x.org --prefer di@x.org") == ["di", "ed"]
  })
}

test "someone who's preferred isn't asked for a duty that they don't do" with scenarios {
  with_messages(two_teams(), () => { expect asked_given("--prefer gil@x.org") == ["cy", "ed"] })
}

test "a preference lasts for one run" with scenarios {
  with_busy_ed(() => {
    _ = posted("{cover_january} --prefer ed@x.org")
    expect asked_given("") == ["cy"]
  })
}

test "each --prefer is one person, and only cover takes it" with scenarios {
  with_busy_ed(() => {
    for arguments in [
      "{cover_winter} --prefer ed",
      "{cover_winter} --prefer ''",
      "{cover_winter} --prefer ed@x.org,di@x.org",
      "{cover_winter} --prefer 'di@x.org <ed@x.org>'",
      "gaps m --prefer ed@x.org",
    ] {
      result = run_command(arguments)
      expect result.exit_code == 2 and result.stdout == "" and result.stderr.contains("--prefer")
    }

    expect asked_given("") == ["cy", "di"]
  })
}

test "cover names each preferred address that's in no invitation, and writes nothing"
    with scenarios {
  with_busy_ed(() => {
    expect run_command("{cover_winter} --prefer ed@x.org --prefer edd@x.org")
      == refusal("rota: no invitation has edd@x.org as an attendee")
    expect posted(cover_winter) == """
      m/a-r1-invitation-2027-01-24.ics: send to cy@x.org
      m/a-r2-invitation-2027-02-07.ics: send to di@x.org

      """

    // By now nothing is short.
    expect run_command("{cover_winter} --prefer edd@x.org --prefer dy@x.org --prefer EDD@x.org")
      == refusal("rota: no invitation has edd@x.org or dy@x.org as an attendee")
  })
}

test "any invitation makes an address one that can be preferred" with scenarios {
  texts = each<List<Text>>(
    [invite(0, 15, "ann zoe"), invite(1, 15, "ann")],
    [invite(0, 15, "zoe"), samples.cancel(1)],
    [samples.together(invite(0, 15, "ann"), samples.invite_on(0, 17, 15, "zoe"))],
    [samples.invite_on(1, 17, 15, "zoe")],
    [team("old", "Coffee", "20200105T1000", "Z%6Fe").replace("REQUEST", "PUBLISH")],
  )
  with_messages(two_teams() + texts, () => {
    expect asked_given("--prefer zoe@x.org") == ["cy", "ed"]
  })
}

test "being an organizer, replying or being taken off isn't being invited" with scenarios {
  text = each(
    invite(1, 15, "ann").replace("pat@", "zoe@"),
    reply("zoe", :yes, 0),
    samples.remove(1, "zoe"),
    invite(1, 15, "zoe", more: "STATUS:CANCELLED"),
  )
  with_messages(two_teams() + [invite(0, 15, "ann"), text], () => {
    expect run_command("{cover_winter} --prefer zoe@x.org")
      == refusal("rota: no invitation has zoe@x.org as an attendee")
  })
}

fn text_of(path: Str) -> Text { read_file(path) else panic("a saved message") }

// Runs a command, and describes each message about one date by its RECURRENCE-ID and recipients.
fn ids_sent(arguments: Str) -> List<Text> {
  posted(arguments).lines().filter_map(line => {
    (path, to) = line.cut_text(": send to ")
    text = text_of(path)
    if text.contains("FREQ=WEEKLY") { return none }
    id = try text.lines().first_where(each => each.starts_with("RECURRENCE-ID"))
    "{id.last_bytes(6)} {try to}".replace("@x.org", "")
  })
}

test "a stand-in's update and cancellation name the duty that they hold" with scenarios {
  with_messages(
    [
      team("c", "Coffee", "20270110T1000", "ann", rule: "COUNT=2"),
      team_on("c", "Coffee", "20270117T1000", "ann cy", revision: 1, sent: 2),
    ],
    () => {
      expect posted("move m c --at 11:00") == """
        m/c-r2-invitation-2027-01-17.ics: send to cy@x.org
        m/c-r2-invitation.ics: send to ann@x.org

        """
      id = "RECURRENCE-ID;TZID=Europe/London:20270117T"
      expect text_of("m/c-r2-invitation-2027-01-17.ics").contains("{id}100000")
      expect posted("cancel m c --on 2027-01-17") == """
        m/c-r3-cancellation-2027-01-17.ics: send to ann@x.org
        m/c-r3-cancellation-2027-01-17-2.ics: send to cy@x.org

        """
      for_ann = text_of("m/c-r3-cancellation-2027-01-17.ics")
      expect for_ann.contains("{id}110000")
      expect text_of("m/c-r3-cancellation-2027-01-17-2.ics")
        == for_ann.replace("{id}110000", "{id}100000")
    },
  )
}

test "a stand-in on a date with its own time keeps their RECURRENCE-ID too" with scenarios {
  with_messages(
    [
      team("c", "Coffee", "20270110T1000", "ann", rule: "COUNT=2"),
      team_on(
        "c",
        "Coffee",
        "20270117T1000",
        "ann cy",
        moved_to: "20270117T1500",
        revision: 1,
        sent: 2,
      ),
    ],
    () => {
      expect ids_sent("move m c --at 11:00").is_empty()
      expect ids_sent("move m c --on 2027-01-17 --at 16:00") == ["110000 ann", "100000 cy"]
      expect ids_sent("drop m c --on 2027-01-17 --who cy@x.org") == ["100000 cy"]
    },
  )
}

test "the weekly time's copy comes first, and then the others from the earliest" with scenarios {
  with_messages([team("c", "Coffee", "20270110T1000", "ann", rule: "COUNT=2")], () => {
    for (who, at) in [("bo", "09:00"), ("cy", "11:00"), ("di", "10:30")] {
      _ = posted("add m c --on 2027-01-17 --who {who}@x.org")
      _ = posted("move m c --at {at}")
    }

    expect ids_sent("add m c --on 2027-01-17 --who ed@x.org") == ["103000 ed"]
    others: List<Text> = ["090000 cy", "100000 bo", "110000 di"]
    expect ids_sent("move m c --minutes 60") == ["103000 ed"] + others
    expect ids_sent("need m c --on 2027-01-17 --people 2") == ["103000 nobody"]
    expect ids_sent("reply m c --on 2027-01-17 --who bo@x.org --says yes") == ["103000 pat"]
    expect ids_sent("cancel m c --on 2027-01-17") == ["103000 ann, ed"] + others
    _ = posted("add m c --who bo@x.org")
    expect ids_sent("restore m c --on 2027-01-17") == ["103000 ann, bo"]
  })
}

test "a RECURRENCE-ID that's the weekly time in another zone needs no copy" with scenarios {
  in_utc = team_on("c", "Coffee", "20270117T1000", "ann cy")
    .replace("ID;TZID=Europe/London:20270117T100000", "ID:20270117T100000Z")
  with_messages([team("c", "Coffee", "20270110T1000", "ann", rule: "COUNT=2"), in_utc], () => {
    expect ids_sent("cancel m c --on 2027-01-17") == ["100000 ann, cy"]
  })
}

test "a stand-in keeps a RECURRENCE-ID that the clocks skip" with scenarios {
  with_messages([team("c", "Vigil", "20270328T0130", "ann")], () => {
    _ = posted("add m c --on 2027-03-28 --who cy@x.org")
    _ = posted("move m c --at 02:30")
    expect ids_sent("cancel m c --on 2027-03-28") == ["023000 ann", "013000 cy"]
  })
}

type Hour = Int where 9 <= it <= 12
type Name = ann | bo | cy | di

// A change to the 17th, or to the whole series.
type Change =
  | move_series(Hour)
  | move_date(Hour)
  | cancel
  | restore
  | need
  | stand_in(Name, Name)
  | stand_down(Name, Name)
  | join(Name)
  | leave(Name)

type Changes = List<Change> where it.size <= 6

fn Change.command(self) -> Text {
  on = "m c --on 2027-01-17"
  match self {
    :move_series(hour) => "move m c --at {hour.zero_pad(2)}:00"
    :move_date(hour) => "move {on} --at {hour.zero_pad(2)}:00"
    :cancel => "cancel {on}"
    :restore => "restore {on}"
    :need => "need {on} --people 2"
    :stand_in(one, other) => "add {on} --who {one.name}@x.org --who {other.name}@x.org"
    :stand_down(one, other) => "drop {on} --who {one.name}@x.org --who {other.name}@x.org"
    :join(name) => "add m c --who {name.name}@x.org"
    :leave(name) => "drop m c --who {name.name}@x.org"
  }
}

// Mails each file to just those it's listed for, and compares the stand-ins' calendars with `show`.
fn expect_stand_ins_hold_what_is_shown(made: [Change]) {
  var held = Map.of(Name.all, name => (name, Calendar {})), regulars = Set.of([Name.ann])
  for change in made {
    result = run_command(change.command())
    expect result.exit_code is 0 | 1
    if result.exit_code == 1 { continue }
    if change is :join(name) { regulars.add(name) }
    if change is :leave(name) { _ = regulars.swap_remove(name) }
    shown = posted("show m --from 2027-01-17")
    start = "20270117T{shown.trim_prefix("Sun 2027-01-17 ").first_bytes(2)}0000"
    for name, edit calendar in held {
      for line in result.stdout.lines().filter(line => line.contains("{name.name}@")) {
        calendar.receive(text_of(line.cut(':').0))
      }

      expected: List<Text> = if shown.contains("{name.name}@") { [start] } else { [] }
      if not regulars.has(name) { expect calendar.duties.values() == expected }
    }
  }
}

test "a stand-in holds one duty at the time shown, or none if they're off" (
  before: Changes,
  after: Changes,
) with scenarios {
  set_time_limit(120s)
  moved = [Change.stand_in(:cy, :cy), Change.move_series(11)]
  with_messages(
    [team("c", "Coffee", "20270110T1000", "ann", rule: "COUNT=2")],
    () => expect_stand_ins_hold_what_is_shown(before + moved + after),
  )
}

test "a newcomer who's asked along with an earlier stand-in keeps their own copy" with scenarios {
  hour = each<Hour>(9, 11)
  with_messages(
    [team("c", "Coffee", "20270110T1000", "ann", rule: "COUNT=2")],
    () => expect_stand_ins_hold_what_is_shown([
      :stand_in(:cy, :cy),
      :move_series(hour),
      :stand_down(:cy, :cy),
      :stand_in(:cy, :di),
      :move_series(12),
      :move_series(10),
      :cancel,
    ]),
  )
}

const lost_time = "it goes ahead, though a later invitation gives it another time"

test "show warns of a rescheduling that loses on its number" with scenarios {
  texts = [
    team("c", "Coffee", "20270110T1000", "ann", rule: "COUNT=2"),
    team("c", "Coffee", "20270110T1000", "ann", rule: "COUNT=2", need: 2, revision: 1, sent: 2),
    team("c", "Coffee", "20270110T1000", "ann bo", rule: "COUNT=2", need: 2, revision: 2, sent: 3),
    about("c", reply("bo", :yes, 2, sent: 4)),
    team("c", "Coffee", "20270110T1400", "ann", rule: "COUNT=2", revision: 1, sent: 5),
  ]
  with_messages(texts, () => {
    stdout = """
      Sun 2027-01-10 10:00-11:30  Coffee  [c]
        confirmed: bo@x.org
        no answer: ann@x.org

      Sun 2027-01-17 10:00-11:30  Coffee  [c]
        confirmed: bo@x.org
        no answer: ann@x.org

      """
    expect run_command("show m")
      == CommandResult { stdout, stderr: "rota: c on 2027-01-10: {lost_time}\n" }
  })
}

test "gaps warns of one date that stays behind, though it isn't short" with scenarios {
  texts = [
    team("c", "Coffee", "20270110T1000", "ann", rule: "COUNT=2"),
    team_on("c", "Coffee", "20270117T1000", "ann bo", revision: 1, sent: 2),
    about("c", reply("bo", :yes, 1, 17, sent: 3, quoting: 10)),
    team("c", "Coffee", "20270110T1400", "ann", rule: "COUNT=2", revision: 1, sent: 5),
  ]
  with_messages(texts, () => {
    stdout = """
      Sun 2027-01-10 14:00-15:30  Coffee  [c]
        0 of 1 confirmed
        chase: ann@x.org
        free: bo@x.org

      """
    expect run_command("gaps m")
      == CommandResult { stdout, stderr: "rota: c on 2027-01-17: {lost_time}\n" }
  })
}

const exdate = "EXDATE:20270117T100000Z"

test "an EXDATE cancels its date, though an older exception is sent with it" with scenarios {
  moved =
    team_on("c", "Coffee", "20270117T1000", "ann", moved_to: "20270117T1100", revision: 1, sent: 3)
  texts = [
    team("c", "Coffee", "20270110T1000", "ann", rule: "COUNT=2"),
    about("c", reply("ann", :yes, 0, sent: 2)),
    moved,
    about("c", reply("ann", :yes, 1, 17, sent: 4)),
    samples.together(
      team(
        "c",
        "Coffee",
        "20270110T1000",
        "ann",
        rule: "COUNT=2",
        revision: 2,
        sent: 5,
        more: exdate,
      ),
      moved,
    ),
  ]
  with_messages(texts, () => {
    expect posted("show m") == """
      Sun 2027-01-10 10:00-11:30  Coffee  [c]
        confirmed: ann@x.org

      Sun 2027-01-17 10:00-11:30  Coffee  [c]
        canceled

      """
  })
}

test "an exception that beats its message's EXDATE gets a warning while it's in force"
    with scenarios {
  texts = [
    samples.together(
      team(
        "c",
        "Coffee",
        "20270110T1000",
        "ann",
        rule: "COUNT=2",
        revision: 2,
        sent: 5,
        more: exdate,
      ),
      team_on(
        "c",
        "Coffee",
        "20270117T1000",
        "ann",
        moved_to: "20270117T1100",
        revision: 2,
        sent: 5,
      ),
    ),
    about("c", reply("ann", :yes, 2, 17, sent: 6)),
  ]
  with_messages(texts, () => {
    stdout = """
      Sun 2027-01-17 11:00-12:30  Coffee  [c]
        moved from: Sun 2027-01-17 10:00-11:30
        confirmed: ann@x.org

      """
    expect run_command("show m --from 2027-01-17") == CommandResult {
      stdout,
      stderr: "rota: c on 2027-01-17: it goes ahead by revision 2, though a later message cancels it\n",
    }

    _ = posted("move m c --on 2027-01-17 --at 12:00")
    expect posted("show m --from 2027-01-17").starts_with("Sun 2027-01-17 12:00")
  })
}

test "a no with no METHOD is refused, and not taken for an invitation" with scenarios {
  with_tool(() => {
    write_file(
      "mail/bare.ics",
      reply("ann", :no, 0, sent: 1, quoting: 10).replace("METHOD:REPLY\n", ""),
    )
    expect run_command("show mail") == refusal(
      "rota: mail/bare.ics: it needs a METHOD, since it could be a reply or an invitation"
    )
  })
}

// Ann's Coffee books the hall, which has accepted, and she has declined. Bo is alone on the 24th.
fn with_hall(scene: fn()) {
  others = """
    ATTENDEE;CUTYPE=ROOM:mailto:hall@x.org
    ATTENDEE;CUTYPE=resource:mailto:urn@x.org
    ATTENDEE;ROLE=NON-PARTICIPANT:mailto:office@x.org
    """
  texts = [
    team("c", "Coffee", "20270110T1000", "ann", rule: "COUNT=2", more: others),
    team("d", "Coffee", "20270124T1000", "bo", need: 2),
  ]
    + replies("c", :yes, "hall")
    + replies("c", :no, "ann")
    + replies("d", :yes, "bo")
  with_messages(texts, scene)
}

test "a room fills no place, and isn't chased or asked to cover" with scenarios {
  with_hall(() => {
    expect posted("gaps m") == """
      Sun 2027-01-10 10:00-11:30  Coffee  [c]
        0 of 1 confirmed
        free: bo@x.org

      Sun 2027-01-17 10:00-11:30  Coffee  [c]
        0 of 1 confirmed
        free: bo@x.org

      Sun 2027-01-24 10:00-11:30  Coffee  [d]
        1 of 2 confirmed

      """
    expect run_command("cover m --from 2027-01-17 --to 2027-01-24 --prefer hall@x.org")
      == CommandResult {
        stdout: "m/c-r1-invitation-2027-01-17.ics: send to bo@x.org\n",
        stderr: "rota: d on 2027-01-24: too few are free, so it has 1 of 2\n",
      }
  })
}

test "a rewritten invitation leaves a room out" with scenarios {
  with_hall(() => {
    expect posted("move m c --at 11:00") == "m/c-r1-invitation.ics: send to ann@x.org\n"
    expect text_of("m/c-r1-invitation.ics").count("ATTENDEE") == 1
  })
}
