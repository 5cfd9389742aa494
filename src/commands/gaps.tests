// What `gaps` prints.
import server/scenarios
import /src/main { posted, two_teams, with_messages }
import /src/samples { about, replies, reply, team }

test "gaps counts someone who's double-booked for neither service" with scenarios {
  texts = [
    team("c", "Coffee", "20270110T1000", "ann bo", rule: "COUNT=3", need: 2),
    team("s", "Sound", "20270110T1100", "ann"),
    team("w", "Washing up", "20270110T1130", "bo"),
    about("c", samples.invite_on(1, 17, 11, "ann bo", minutes: 90)),
    about("c", reply("bo", :yes, 1, 17, sent: 1)),
    about("c", samples.cancel(2, 24)),
  ]
    + replies("c", :yes, "ann bo")
    + replies("s", :yes, "ann")
    + replies("w", :yes, "bo")
  with_messages(texts, () => {
    expect posted("gaps m") == """
      Sun 2027-01-10 10:00-11:30  Coffee  [c]
        1 of 2 confirmed
        double-booked: ann@x.org

      Sun 2027-01-10 11:00-12:30  Sound  [s]
        0 of 1 confirmed
        double-booked: ann@x.org

      Sun 2027-01-17 11:00-12:30  Coffee  [c]
        moved from: Sun 2027-01-17 10:00-11:30
        1 of 2 confirmed
        chase: ann@x.org

      """
  })
}

test "gaps lists who is free, with the least busy first" with scenarios {
  with_messages(two_teams(), () => {
    expect posted("gaps m --to 2027-01-24") == """
      Sun 2027-01-10 10:00-11:30  Coffee  [a]
        1 of 2 confirmed
        free: cy@x.org, ed@x.org

      Sun 2027-01-24 10:00-11:30  Coffee  [a]
        1 of 2 confirmed
        free: cy@x.org, ed@x.org, di@x.org

      """
  })
}
