// The rota command: reads the command line, and reports what happened.
import cli
import io
import printf
import system
import time
import ./changes { Refusal, Timing }
import ./copies
import ./cover
import ./folders { BadFiles, Found }
import ./gaps
import ./letter { Letter }
import ./mailbox { Mailbox }
import ./notice { Notice }
import ./options { Command, Covering, Move, Paths, Show }
import ./report { Window }

type View = everything | gaps

fn show(paths: Paths, days: Show, view: View) {
  claim never uses files except [files.read]

  // No rota is printed from messages that couldn't all be read.
  claim if folders.read failed _ or folders.mailbox_of failed _ { io.with_stdout never called }
  claim before report.rota(given, _) {
    last folders.mailbox_of returned read and identical(read, given)
  }

  claim before gaps.rota(given, _) {
    last folders.mailbox_of returned read and identical(read, given)
  }

  var found = List<Found>()
  for path in paths { found.append(folders.read(path.path(), path.text())) }
  window = Window { from: days.from, to: days.to, today: time.date(Clock.now()) }
  mailbox = folders.mailbox_of(found)
  rota = match view {
    :everything => report.rota(mailbox, window)
    :gaps => gaps.rota(mailbox, window)
  }

  io.with_stdout(print => print(rota.text))
  for warning in rota.warnings { tell(warning) }
}

// Reads a folder for `change` to work from, and keeps other runs out until that's done. Otherwise
// two of them could give one revision number to different changes.
fn with_locked_folder<E>(folder: cli.File, change: fn(Mailbox) fails E) {
  path = folder.path()
  _lock = io.lock("{path}/")
  change(folders.mailbox_of(folders.read(path, folder.text())))
}

// Saves the letters that `compose` writes, given all that the folder has about a series.
fn post(
  folder: cli.File,
  series: Str,
  compose: fn([Notice], Moment) -> List<Letter> fails Refusal,
) {
  with_locked_folder(folder, mailbox => {
    known = mailbox.about(series)
    letters = compose(known, Clock.now()) catch refusal { fail refusal.naming(series) }
    save_and_list(folder, copies.to_send(letters, known))
  })
}

fn ask_for_cover(folder: cli.File, covering: Covering) {
  with_locked_folder(folder, mailbox => {
    now = Clock.now()
    window = Window { from: covering.from, to: covering.to, today: time.date(now) }
    arranged = cover.arrange(mailbox, window, covering.prefer.map(person => person.address), now)

    // Nobody who's asked has ever been on that date, so one copy does for them all.
    save_and_list(folder, arranged.letters)
    if arranged.letters.is_empty() {
      // A run that was cut short may have left its last invitation where a power cut would lose it.
      io.sync(folder.path())
      Console.print("Nobody to ask.")
    }

    for warning in arranged.warnings { tell(warning) }
  })
}

// Saves none of the letters unless they all read back.
fn save_and_list(folder: cli.File, letters: [Letter]) {
  path = folder.path()
  if letters.first_where(letter => not letter.reads_back()) is some(bad) {
    fail Refusal { reason: "that can't be written in a way that reads back the same" }.naming(
      bad.series
    )
  }

  // A move can't be run again once its invitation is saved, so its removals are saved first.
  early_names = letters.map(letter => {
    if letter.purpose is :removal { some(folders.save(path, letter)) } else { none }
  })

  for at, letter in letters {
    name = early_names[at] else folders.save(path, letter)
    recipients = if letter.to.is_empty() {
      "nobody"
    } else {
      letter.to.map(person => person.address).join(", ")
    }

    line = "{folder.text().trim_suffix("/")}/{name}: send to {recipients}"
    Console.print(printf.replace_control_chars(line))
  }
}

fn moved(notices: [Notice], move: Move, now: Moment) -> List<Letter> {
  length = move.minutes.map(minutes => 1m * minutes)
  date = move.on else return changes.move_series(notices, move.at, length, now)
  [changes.move_date(notices, date, Timing { day: move.to, starts_at: move.at, length }, now)]
}

fn run(command: Command) {
  // No file is ever replaced or removed.
  claim never uses files except [files.read, io.lock, io.make_folders, io.save_new, io.sync]

  // Nothing is saved that would be read as something else, or would make the folder unreadable.
  claim before folders.save(_, letter) { letter.reads_back() }
  claim never uses io.save_new except [folders.save]

  match command {
    :show(paths, days) => show(paths, days, :everything)
    :gaps(paths, days) => show(paths, days, :gaps)
    :invite(folder, id, invite) => {
      io.make_folders(folder.path())
      post(folder, id, (known, now) => [changes.invite(known, id, invite.plan(), now)])
    }
    :move(folder, id, move) => post(folder, id, (known, now) => moved(known, move, now))
    :cancel(folder, id, scope) => {
      post(folder, id, (known, now) => [changes.cancel(known, scope.on, now)])
    }
    :restore(folder, id, restore) => {
      post(folder, id, (known, now) => [changes.restore(known, restore.on, now)])
    }
    :add(folder, id, staff) => {
      post(folder, id, (known, now) => [changes.add(known, staff.on, staff.who, now)])
    }
    :drop(folder, id, staff) => {
      post(folder, id, (known, now) => [changes.drop(known, staff.on, staff.who, now)])
    }
    :need(folder, id, count) => {
      post(folder, id, (known, now) => [changes.need(known, count.on, count.people, now)])
    }
    :cover(folder, covering) => ask_for_cover(folder, covering)
    :reply(folder, id, reply) => {
      post(folder, id, (known, now) => [changes.reply(known, reply.on, reply.who, reply.says, now)])
    }
  }
}

// Prints a line on standard error, with any control characters escaped.
fn tell(message: Str) { Log.line("rota: {system.unquoted_line(message)}") }

fn main() -> u8 {
  command = cli.read<Command>("rota", reject_repeats: true) catch e { return cli.report(e) }
  run(command) catch failure {
    match failure {
      BadFiles(bad) => for line in bad.lines { tell(line) }
      Refusal(refusal) => tell(refusal.reason)
      io.Error(reason) => tell(reason.unquoted())
    }

    return 1
  }

  0
}
