// The warnings that `show` and `gaps` print.
import server/scenarios { CommandResult, run_command, write_file }
import /src/main { posted, with_messages, with_tool }
import /src/samples { about, reply, team, team_on }

const lost_time = "it goes ahead, though a later invitation gives it another time"

const exdate = "EXDATE:20270117T100000Z"

test "show prints its warnings apart from the rota" with scenarios {
  with_tool(() => {
    write_file("mail/cy.ics", reply("cy", :yes, 0))
    result = run_command("show mail")
    expect result.exit_code == 0 and not result.stdout.contains("cy@")
    expect result.stderr == "rota: coffee: cy@x.org answered, but isn't invited to the series\n"
  })
}

test "gaps has just the warnings and the failures of show" with scenarios {
  with_tool(() => {
    write_file("mail/endless.ics", team("tea", "Tea", "20270110T1500", "cy", rule: "INTERVAL=1"))
    write_file("mail/stray.ics", reply("bo", :yes, 7, 24))
    write_file("bad/need.ics", team("tea", "Tea", "20270110T1500", "cy", need: 1000))
    for arguments in ["mail", "mail --to 2027-01-17", "mail bad", "nowhere", "mail --to soon"] {
      (shown, short) = (run_command("show {arguments}"), run_command("gaps {arguments}"))
      expect short.exit_code == shown.exit_code
      expect short.stderr == shown.stderr.replace("rota show", "rota gaps")
      expect short.stdout.count("[tea]") == shown.stdout.count("[tea]")
    }
  })
}

test "gaps warns of a later cancellation of the series, even if it has no gaps" with scenarios {
  texts = [
    team("vestry", "Coffee", "20270110T1000", "ann", revision: 2),
    about("vestry", reply("ann", :yes, 2)),
    about("vestry", samples.cancel(1, sent: 5)),
  ]
  with_messages(texts, () => {
    expect run_command("gaps m") == CommandResult {
      stdout: "No gaps.\n",
      stderr: "rota: vestry: it goes ahead by revision 2, though a later message cancels the series\n",
    }
  })
}

test "show warns of a rescheduling that loses on its number" with scenarios {
  texts = [
    team("c", "Coffee", "20270110T1000", "ann", rule: "COUNT=2"),
    team("c", "Coffee", "20270110T1000", "ann", rule: "COUNT=2", need: 2, revision: 1, sent: 2),
    team("c", "Coffee", "20270110T1000", "ann bo", rule: "COUNT=2", need: 2, revision: 2, sent: 3),
    about("c", reply("bo", :yes, 2, sent: 4)),
    team("c", "Coffee", "20270110T1400", "ann", rule: "COUNT=2", revision: 1, sent: 5),
  ]
  with_messages(texts, () => {
    stdout = """
      Sun 2027-01-10 10:00-11:30  Coffee  [c]
        confirmed: bo@x.org
        no answer: ann@x.org

      Sun 2027-01-17 10:00-11:30  Coffee  [c]
        confirmed: bo@x.org
        no answer: ann@x.org

      """
    expect run_command("show m")
      == CommandResult { stdout, stderr: "rota: c on 2027-01-10: {lost_time}\n" }
  })
}

test "gaps warns of one date that stays behind, though it isn't short" with scenarios {
  texts = [
    team("c", "Coffee", "20270110T1000", "ann", rule: "COUNT=2"),
    team_on("c", "Coffee", "20270117T1000", "ann bo", revision: 1, sent: 2),
    about("c", reply("bo", :yes, 1, 17, sent: 3, quoting: 10)),
    team("c", "Coffee", "20270110T1400", "ann", rule: "COUNT=2", revision: 1, sent: 5),
  ]
  with_messages(texts, () => {
    stdout = """
      Sun 2027-01-10 14:00-15:30  Coffee  [c]
        0 of 1 confirmed
        chase: ann@x.org
        free: bo@x.org

      """
    expect run_command("gaps m")
      == CommandResult { stdout, stderr: "rota: c on 2027-01-17: {lost_time}\n" }
  })
}

test "restating a date ends the warning about its lost rescheduling or cancellation"
    with scenarios {
  lost = each(samples.invite_on(0, 17, 14, "ann bo", sent: 1), samples.cancel(0, 17, sent: 1))
  restating = each("add mail coffee --who cy@x.org", "need mail coffee --on 2027-01-17 --people 2")
  with_tool(() => {
    write_file("mail/newer.ics", samples.invite(1, 10, "ann bo"))
    write_file("mail/lost.ics", lost)
    expect run_command("show mail").stderr.starts_with("rota: coffee on 2027-01-17: it goes ahead")
    _ = posted(restating)
    expect run_command("show mail").stderr == ""
  })
}

test "an EXDATE cancels its date, though an older exception is sent with it" with scenarios {
  moved =
    team_on("c", "Coffee", "20270117T1000", "ann", moved_to: "20270117T1100", revision: 1, sent: 3)
  texts = [
    team("c", "Coffee", "20270110T1000", "ann", rule: "COUNT=2"),
    about("c", reply("ann", :yes, 0, sent: 2)),
    moved,
    about("c", reply("ann", :yes, 1, 17, sent: 4)),
    samples.together(
      team(
        "c",
        "Coffee",
        "20270110T1000",
        "ann",
        rule: "COUNT=2",
        revision: 2,
        sent: 5,
        more: exdate,
      ),
      moved,
    ),
  ]
  with_messages(texts, () => {
    expect posted("show m") == """
      Sun 2027-01-10 10:00-11:30  Coffee  [c]
        confirmed: ann@x.org

      Sun 2027-01-17 10:00-11:30  Coffee  [c]
        canceled

      """
  })
}

test "an exception that beats its message's EXDATE gets a warning while it's in force"
    with scenarios {
  texts = [
    samples.together(
      team(
        "c",
        "Coffee",
        "20270110T1000",
        "ann",
        rule: "COUNT=2",
        revision: 2,
        sent: 5,
        more: exdate,
      ),
      team_on(
        "c",
        "Coffee",
        "20270117T1000",
        "ann",
        moved_to: "20270117T1100",
        revision: 2,
        sent: 5,
      ),
    ),
    about("c", reply("ann", :yes, 2, 17, sent: 6)),
  ]
  with_messages(texts, () => {
    stdout = """
      Sun 2027-01-17 11:00-12:30  Coffee  [c]
        moved from: Sun 2027-01-17 10:00-11:30
        confirmed: ann@x.org

      """
    expect run_command("show m --from 2027-01-17") == CommandResult {
      stdout,
      stderr: "rota: c on 2027-01-17: it goes ahead by revision 2, though a later message cancels it\n",
    }

    _ = posted("move m c --on 2027-01-17 --at 12:00")
    expect posted("show m --from 2027-01-17").starts_with("Sun 2027-01-17 12:00")
  })
}
