// Rooms, and other attendees who take no part.
import server/scenarios { CommandResult, run_command }
import /src/main { posted, text_of, with_messages }
import /src/samples { about, replies, reply, team, team_on }

// Ann's Coffee books the hall, which has accepted, and she has declined. Bo is alone on the 24th.
fn with_hall(scene: fn()) {
  others = """
    ATTENDEE;CUTYPE=ROOM:mailto:hall@x.org
    ATTENDEE;CUTYPE=resource:mailto:urn@x.org
    ATTENDEE;ROLE=NON-PARTICIPANT:mailto:office@x.org
    """
  texts = [
    team("c", "Coffee", "20270110T1000", "ann", rule: "COUNT=2", more: others),
    team("d", "Coffee", "20270124T1000", "bo", need: 2),
  ]
    + replies("c", :yes, "hall")
    + replies("c", :no, "ann")
    + replies("d", :yes, "bo")
  with_messages(texts, scene)
}

test "a room fills no place, and isn't chased or asked to cover" with scenarios {
  with_hall(() => {
    expect posted("gaps m") == """
      Sun 2027-01-10 10:00-11:30  Coffee  [c]
        0 of 1 confirmed
        free: bo@x.org

      Sun 2027-01-17 10:00-11:30  Coffee  [c]
        0 of 1 confirmed
        free: bo@x.org

      Sun 2027-01-24 10:00-11:30  Coffee  [d]
        1 of 2 confirmed

      """
    expect run_command("cover m --from 2027-01-17 --to 2027-01-24 --prefer hall@x.org")
      == CommandResult {
        stdout: "m/c-r1-invitation-2027-01-17.ics: send to bo@x.org\n",
        stderr: "rota: d on 2027-01-24: too few are free, so it has 1 of 2\n",
      }
  })
}

test "a rewritten invitation leaves a room out" with scenarios {
  with_hall(() => {
    expect posted("move m c --at 11:00") == "m/c-r1-invitation.ics: send to ann@x.org\n"
    expect text_of("m/c-r1-invitation.ics").count("ATTENDEE") == 1
  })
}

test "a non-participant's no to the series takes back their yes to one date" with scenarios {
  onlooker = "ATTENDEE;ROLE=NON-PARTICIPANT:mailto:ann@x.org"
  texts = [
    team("c", "Coffee", "20270110T1000", "bo", rule: "COUNT=2", more: onlooker),
    team_on("c", "Coffee", "20270117T1000", "ann bo", revision: 1, sent: 1),
    about("c", reply("ann", :yes, 1, 17, sent: 2)),
    about("c", reply("ann", :no, 0, sent: 3)),
  ]
  with_messages(texts, () => {
    expect posted("show m") == """
      Sun 2027-01-10 10:00-11:30  Coffee  [c]
        nobody is confirmed
        no answer: bo@x.org

      Sun 2027-01-17 10:00-11:30  Coffee  [c]
        nobody is confirmed
        ask again: ann@x.org
        no answer: bo@x.org

      """
  })
}
