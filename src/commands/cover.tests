// Whom `cover` asks, and when it's refused.
import server/scenarios { CommandResult, run_command, write_file }
import /src/main { cover_january, posted, refusal, two_teams, with_messages }
import /src/samples { about, replies, reply, team }

test "cover takes turns among those who are free, and asks only once" with scenarios {
  with_messages(two_teams(), () => {
    expect posted(cover_january) == """
      m/a-r1-invitation-2027-01-10.ics: send to cy@x.org
      m/a-r2-invitation-2027-01-24.ics: send to ed@x.org

      """
    expect posted(cover_january) == "Nobody to ask.\n"
    expect posted("need m a --on 2027-01-24 --people 3")
      == "m/a-r3-invitation-2027-01-24.ics: send to nobody\n"
    expect posted("gaps m --from 2027-01-24 --to 2027-01-24") == """
      Sun 2027-01-24 10:00-11:30  Coffee  [a]
        1 of 3 confirmed
        chase: ed@x.org
        free: cy@x.org, di@x.org

      """
  })
}

test "cover puts nobody in two places, and warns if too few are free" with scenarios {
  texts = [
    team("hall", "Coffee", "20270110T1000", "ann bo"),
    team("porch", "Coffee", "20270110T1100", "flo", need: 2),
    team("team", "Coffee", "20270117T1000", "bo cy di"),
    team("evening", "Reading", "20270110T1800", "cy gil"),
    about("hall", samples.remove(1, "bo", 10)),
  ]
    + replies("hall", :no, "ann")
    + replies("porch", :no, "flo")
    + replies("team", :yes, "bo cy di")
    + replies("evening", :no, "cy")
    + replies("evening", :yes, "gil")
  with_messages(texts, () => {
    expect run_command("cover m --from 2027-01-10 --to 2027-01-10") == CommandResult {
      stdout: "m/hall-r2-invitation-2027-01-10.ics: send to di@x.org\n"
        + "m/porch-r1-invitation-2027-01-10.ics: send to bo@x.org\n",
      stderr: "rota: porch on 2027-01-10: too few are free, so it has 1 of 2\n",
    }
  })
}

test "cover replaces someone who's double-booked only once they've been dropped" with scenarios {
  texts = [
    team("c", "Coffee", "20270110T1000", "ann"),
    team("s", "Sound", "20270110T1100", "ann"),
    team("t", "Coffee", "20270117T1000", "bo"),
  ]
    + replies("c", :yes, "ann")
    + replies("s", :yes, "ann")
    + replies("t", :yes, "bo")
  with_messages(texts, () => {
    expect posted(cover_january) == "Nobody to ask.\n"
    _ = posted("drop m c --on 2027-01-10 --who ann@x.org")
    expect posted(cover_january) == "m/c-r2-invitation-2027-01-10.ics: send to bo@x.org\n"
  })
}

test "cover finds a moved service on its new day, and keeps a stand-in's name" with scenarios {
  named = team("n", "Coffee", "20270207T1000", "cy").replace("ATTENDEE:", "ATTENDEE;CN=Cy Lee:")
  with_messages(two_teams() + [named] + replies("n", :yes, "cy"), () => {
    _ = posted("move m a --on 2027-01-10 --to 2027-01-09")
    _ = posted("need m a --on 2027-01-10 --people 9")
    expect posted("cover m --from 2027-01-10 --to 2027-01-10") == "Nobody to ask.\n"
    expect run_command("cover m --from 2027-01-09 --to 2027-01-09") == CommandResult {
      stdout: "m/a-r3-invitation-2027-01-10.ics: send to cy@x.org, di@x.org, ed@x.org\n",
      stderr: "rota: a on 2027-01-10 (moved to 2027-01-09): too few are free, so it has 4 of 9\n",
    }

    expect posted("show m --to 2027-01-09").contains("no answer: Cy Lee <cy@x.org>")
  })
}

test "cover needs both dates, in order, and a folder that can be read" with scenarios {
  with_messages(two_teams(), () => {
    for days in ["", "--from 2027-01-10", "--to 2027-01-10", "--from 2027-01-10 --to 2027-01-09"] {
      expect run_command("cover m {days}").exit_code == 2
    }

    write_file("m/bad.ics", "")
    expect run_command(cover_january) == refusal("rota: m/bad.ics: it's empty")
  })
}

test "cover writes nothing if a later message would be refused" with scenarios {
  (text, reason) = each(
    (
      team("z", "Coffee", "20270131T1500", "").replace("ORGANIZER", "X-BY"),
      "z: its invitation names no ORGANIZER",
    ),
    (about("a", reply("ann", :yes, 2_147_483_646, 31)), "a: its revision numbers have run out"),
  )
  with_messages(two_teams() + [text], () => {
    before = run_command("show m")
    expect run_command(cover_january) == refusal("rota: {reason}")
    expect run_command("show m") == before
  })
}
