// Runs the real main on a simulated machine. The helpers here are shared with commands/, which has
// a file of tests for each subject. The tests here are of the command line itself.
import server/scenarios { CommandResult, read_file, run_command, write_file }
import ./samples { invite, january, replies, reply, team }

// Runs a test's commands on a machine that has these files.
pub fn with_files(files: [(Str, [u8])], scene: fn()) {
  scenarios.run(main, autostart: false, files: files, scene)
}

// Runs a test's commands on a machine where Ann and Bo have been invited, and Ann has accepted.
pub fn with_tool(scene: fn()) {
  invitation = invite(0, 10, "ann bo")
  acceptance = reply("ann", :yes, 0)
  saved: List<(Str, [u8])> = [("mail/coffee.ics", invitation), ("mail/in/ann.ICS", acceptance)]
  with_files(saved, scene)
}

// Runs a test's commands on a machine that has these messages in the folder m.
pub fn with_messages(texts: [Text], scene: fn()) {
  with_files([], () => {
    for at, text in texts { write_file("m/{at}.ics", text) }
    scene()
  })
}

// Two teams take turns at Coffee. Bo has declined, and Di is reading on the 10th.
pub fn two_teams() -> List<Text> {
  [
    team("a", "Coffee", "20270110T1000", "ann bo", rule: "INTERVAL=2;COUNT=2", need: 2),
    team("b", "Coffee", "20270117T1000", "cy di ed flo", rule: "INTERVAL=2;COUNT=2"),
    team("r", "Reading", "20270110T1100", "di gil", minutes: 30),
  ]
    + replies("a", :yes, "ann")
    + replies("a", :no, "bo")
    + replies("b", :yes, "cy di ed")
    + replies("r", :yes, "di gil")
}

pub const cover_january = "cover m --from 2027-01-10 --to 2027-01-31"

pub fn refusal(lines: Str) -> CommandResult { CommandResult { exit_code: 1, stderr: "{lines}\n" } }

// Runs a command that should write messages, and returns what it printed.
pub fn posted(arguments: Str) -> Text {
  result = run_command(arguments)
  expect result.stderr == "" and result.exit_code == 0
  result.stdout
}

pub fn text_of(path: Str) -> Text { read_file(path) else panic("a saved message") }

// Shows one day in January, on one line and without the parts that are always the same.
pub fn day(number: Int) -> Text {
  date = january(number)
  shown = posted("show mail --from {date} --to {date}")
    .replace("@x.org", "")
    .replace(" UTC  Coffee  [coffee]", "")
  shown.lines().map(line => line.trim().trim_prefix("Sun {date} ")).join("; ")
}

pub const untouched = "10:00-11:00; confirmed: ann; no answer: bo"

test "a wrong command line exits with 2" with scenarios {
  with_tool(() => {
    for arguments in [
      "show",
      "show mail --to soon",
      "show mail --from 2027-01-02 --to 2027-01-01",
    ] {
      expect run_command(arguments).exit_code == 2
    }
  })
}

test "a list of people in one --who is refused, and not taken for one person" with scenarios {
  list = each("Cy <cy@x.org>, Di <di@x.org>", "cy@x.org;di@x.org")
  with_tool(() => {
    expect run_command("add mail coffee --who '{list}'").exit_code == 2
    expect day(3) == untouched
  })
}

test "an option that's given twice is refused, and not half obeyed" with scenarios {
  arguments = each(
    "cancel mail coffee --on 2027-01-03 --on 2027-01-10",
    "reply mail coffee --who ann@x.org --who bo@x.org --says no",
  )
  with_tool(() => {
    result = run_command(arguments)
    expect result.exit_code == 2 and result.stderr.contains("was given twice")
    expect [day(3), day(10)] == [untouched, untouched]
  })
}
