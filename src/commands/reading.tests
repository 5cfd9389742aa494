// Which files `show` reads, and what it does with those that it can't.
import server/scenarios { CommandResult, run_command, write_file }
import /src/main { posted, refusal, with_files, with_tool }
import /src/samples { invite, reply }

const outlook_reply: [u8] = embed "../../test/mail/zoe.ics"
const folded_invitation: [u8] = embed "../../test/mail/invitation.ics"
const two_changes: [u8] = embed "../../test/mail/changes.ics"

test "show reads the calendar files below a folder, or those that are named" with scenarios {
  with_tool(() => {
    write_file("mail/notes.txt", "not a calendar")
    write_file("mail/in/._ann.ics", "not a calendar")
    stdout = """
      Sun 2027-01-10 10:00-11:00 UTC  Coffee  [coffee]
        confirmed: ann@x.org
        no answer: bo@x.org

      """
    for paths in ["mail", "mail/in/ann.ICS mail/coffee.ics", "mail/coffee.ics mail"] {
      expect run_command("show {paths} --from 2027-01-04 --to 2027-01-10")
        == CommandResult { stdout }
    }
  })
}

test "no rota is printed if any message can't be read, and each is named" with scenarios {
  with_tool(() => {
    write_file("mail/a.ics", invite(1, 11, "ann").replace("DTSTAMP", "X-STAMP"))
    write_file("mail/b.ics", invite(1, 11, "ann").first_bytes(50))
    expect run_command("show mail") == refusal(
      "rota: mail/a.ics: a VEVENT has no DTSTAMP\nrota: mail/b.ics: it ends before END:VCALENDAR"
    )
    expect run_command("show mail/coffee.ics mail/b.ics")
      == refusal("rota: mail/b.ics: it ends before END:VCALENDAR")
    expect run_command("show nowhere") == refusal("rota: nowhere: no such file or folder")
  })
}

test "a no with no METHOD is refused, and not taken for an invitation" with scenarios {
  with_tool(() => {
    write_file(
      "mail/bare.ics",
      reply("ann", :no, 0, sent: 1, quoting: 10).replace("METHOD:REPLY\n", ""),
    )
    expect run_command("show mail") == refusal(
      "rota: mail/bare.ics: it needs a METHOD, since it could be a reply or an invitation"
    )
  })
}

// A thorough run also damages these files, which have every part of the format in them.
test "messages from other calendars can be shown and changed" with scenarios {
  saved = [("m/a.ics", outlook_reply), ("m/b.ics", folded_invitation), ("m/c.ics", two_changes)]
  with_files(saved, () => {
    _ = posted("move m welcome@stmarys.example --at 10:30")
    expect posted("show m --from 2027-03-28").contains("confirmed: Zoë")
  })
}
