// The rota command: reads the command line, and reports what happened.
import cli
import io
import system
import time { Date }
import ./files { BadFiles, Found }
import ./report { Window }

// Keeps track of a weekly rota that's sent as calendar invitations.
type Command =
  | show(paths: Paths, Show)  // print who is confirmed, from these .ics files and folders

type Paths = List<cli.File> where it.size > 0

data Show {
  from: Date?,  // the first day to show
  to: Date?,    // the last day to show
} where not (from is some(first) and to is some(last) and first > last), "--from is after --to"

Command is cli.Cli
Show is cli.Cli { from as "--from DATE", to as "--to DATE" }

fn show(paths: Paths, options: Show) {
  var found = List<Found>()
  for path in paths { found.append(files.read(path.path(), path.text())) }
  window = Window { from: options.from, to: options.to, today: time.date(Clock.now()) }
  rota = report.rota(files.mailbox_of(found), window)
  io.with_stdout(print => print(rota.text))
  for warning in rota.warnings { tell(warning) }
}

fn run(command: Command) {
  match command {
    :show(paths, options) => show(paths, options)
  }
}

// Prints a line on standard error, with any control characters escaped.
fn tell(message: Str) { Log.line("rota: {system.unquoted_line(message)}") }

fn main() -> u8 {
  command = cli.read<Command>("rota") catch e { return cli.report(e) }
  run(command) catch failure {
    match failure {
      BadFiles(bad) => for line in bad.lines { tell(line) }
      io.Error(reason) => tell(reason.unquoted())
    }

    return 1
  }

  0
}
