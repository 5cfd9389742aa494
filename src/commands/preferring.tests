// `cover --prefer`.
import server/scenarios { run_command, write_file }
import /src/main { cover_january, posted, refusal, two_teams, with_messages }
import /src/samples { about, invite, replies, reply, team }

const cover_winter = "cover m --from 2027-01-01 --to 2027-02-28"

// Two teams take turns at Coffee, and Ed is the busiest. Bo is away on the first team's last two
// dates.
fn with_busy_ed(scene: fn()) {
  fortnightly = "INTERVAL=2;COUNT=3"
  invitations = [
    team("a", "Coffee", "20270110T1000", "ann bo", rule: fortnightly, need: 2),
    team("b", "Coffee", "20270117T1000", "cy di ed", rule: fortnightly, need: 3),
    team("w", "Welcome", "20270117T1800", "ed", rule: fortnightly, need: 1),
  ]
  texts = invitations.map(text => text.replace(":mailto:ed@", ";CN=Ed Poe:mailto:ed@"))
    + replies("a", :yes, "ann bo")
    + replies("b", :yes, "cy di ed")
    + replies("w", :yes, "ed")
  with_messages(texts, () => {
    for date in ["2027-01-24", "2027-02-07"] {
      _ = posted("reply m a --on {date} --who bo@x.org --says no")
    }

    scene()
  })
}

// Says who is asked for each service in turn.
fn asked_given(preferences: Str) -> List<Text> {
  posted("{cover_winter} {preferences}")
    .lines()
    .map(line => (line.cut_text(": send to ").1 else line).replace("@x.org", ""))
}

test "cover asks someone who's preferred first, however busy, by their usual name" with scenarios {
  ed = each("ed@x.org", "'Eddie <ED@X.ORG>'")
  with_busy_ed(() => {
    expect posted("{cover_winter} --prefer {ed}") == """
      m/a-r1-invitation-2027-01-24.ics: send to ed@x.org
      m/a-r2-invitation-2027-02-07.ics: send to ed@x.org

      """
    expect posted("show m --from 2027-01-24 --to 2027-01-24") == """
      Sun 2027-01-24 10:00-11:30  Coffee  [a]
        confirmed: ann@x.org
        declined: bo@x.org
        no answer: Ed Poe <ed@x.org>

      """
    expect posted("{cover_winter} --prefer di@x.org") == "Nobody to ask.\n"
  })
}

test "the preferred are asked in the order first given, and then the others" with scenarios {
  (preferences, second) = each(
    ("--prefer 'Eddie <ED@X.ORG>' --prefer di@x.org --prefer ed@x.org", "di, ed"),
    ("--prefer bo@x.org --prefer ann@x.org --prefer ed@x.org", "cy, ed"),
    ("--prefer ed@x.org --prefer ed@x.org", "cy, ed"),
  )
  with_busy_ed(() => {
    _ = posted("reply m a --on 2027-02-07 --who ann@x.org --says no")
    expect asked_given(preferences) == ["ed", second]
  })
}

test "someone who's preferred is passed over where they aren't free" with scenarios {
  texts = each<List<Text>>(
    [team("s", "Sound", "20270124T1100", "ed")],
    [team("s", "Sound", "20270124T1800", "ed flo")] + replies("s", :no, "ed"),
    [
      about("a", samples.invite_on(1, 24, 10, "ann bo ed", minutes: 90)),
      about("a", samples.remove(2, "ed", 24)),
    ],
  )
  with_busy_ed(() => {
    for at, text in texts { write_file("m/more-{at}.ics", text) }
    expect asked_given("--prefer ed@x.org --prefer di@x.org") == ["di", "ed"]
  })
}

test "someone who's preferred isn't asked for a duty that they don't do" with scenarios {
  with_messages(two_teams(), () => { expect asked_given("--prefer gil@x.org") == ["cy", "ed"] })
}

test "a preference lasts for one run" with scenarios {
  with_busy_ed(() => {
    _ = posted("{cover_january} --prefer ed@x.org")
    expect asked_given("") == ["cy"]
  })
}

test "each --prefer is one person, and only cover takes it" with scenarios {
  with_busy_ed(() => {
    for arguments in [
      "{cover_winter} --prefer ed",
      "{cover_winter} --prefer ''",
      "{cover_winter} --prefer ed@x.org,di@x.org",
      "{cover_winter} --prefer 'di@x.org <ed@x.org>'",
      "gaps m --prefer ed@x.org",
    ] {
      result = run_command(arguments)
      expect result.exit_code == 2 and result.stdout == "" and result.stderr.contains("--prefer")
    }

    expect asked_given("") == ["cy", "di"]
  })
}

test "cover names each preferred address that's in no invitation, and writes nothing"
    with scenarios {
  with_busy_ed(() => {
    expect run_command("{cover_winter} --prefer ed@x.org --prefer edd@x.org")
      == refusal("rota: no invitation has edd@x.org as an attendee")
    expect posted(cover_winter) == """
      m/a-r1-invitation-2027-01-24.ics: send to cy@x.org
      m/a-r2-invitation-2027-02-07.ics: send to di@x.org

      """

    // By now nothing is short.
    expect run_command("{cover_winter} --prefer edd@x.org --prefer dy@x.org --prefer EDD@x.org")
      == refusal("rota: no invitation has edd@x.org or dy@x.org as an attendee")
  })
}

test "any invitation makes an address one that can be preferred" with scenarios {
  texts = each<List<Text>>(
    [invite(0, 15, "ann zoe"), invite(1, 15, "ann")],
    [invite(0, 15, "zoe"), samples.cancel(1)],
    [samples.together(invite(0, 15, "ann"), samples.invite_on(0, 17, 15, "zoe"))],
    [samples.invite_on(1, 17, 15, "zoe")],
    [team("old", "Coffee", "20200105T1000", "Z%6Fe").replace("REQUEST", "PUBLISH")],
  )
  with_messages(two_teams() + texts, () => {
    expect asked_given("--prefer zoe@x.org") == ["cy", "ed"]
  })
}

test "being an organizer, replying or being taken off isn't being invited" with scenarios {
  text = each(
    invite(1, 15, "ann").replace("pat@", "zoe@"),
    reply("zoe", :yes, 0),
    samples.remove(1, "zoe"),
    invite(1, 15, "zoe", more: "STATUS:CANCELLED"),
  )
  with_messages(two_teams() + [invite(0, 15, "ann"), text], () => {
    expect run_command("{cover_winter} --prefer zoe@x.org")
      == refusal("rota: no invitation has zoe@x.org as an attendee")
  })
}
