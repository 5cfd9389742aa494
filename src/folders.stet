// Finds and reads the files that hold messages.
import io
import ./ical
import ./letter { Letter }
import ./mailbox { Mailbox }

// Each line names a file and says what's wrong with it.
pub data BadFiles { lines: List<Text> }

pub data Found { name: Text, contents: List<u8> }

// A Mac leaves hidden files such as ._reply.ics on shared disks, and they aren't calendars.
fn is_hidden(below: Str) -> Bool { below.starts_with(".") or below.contains("/.") }

// Reads a file, or every .ics file in a folder and the folders below it.
pub fn read(path: Path, name: Str) -> List<Found> {
  if io.stat(path)?.kind != :folder { return [Found { name, contents: io.read(path) }] }
  var found = List<Found>()
  for entry in io.walk(path, below => not is_hidden(below)) {
    if is_hidden(entry.name) or entry.stat.kind is :folder { continue }
    if entry.name.lower_ascii().ends_with(".ics") {
      found.push(Found {
        name: "{name.trim_suffix("/")}/{entry.name}",
        contents: io.read(entry.path),
      })
    } else if entry.stat.kind is :link {
      // It may lead to a folder of messages, and we may not look outside this one to see.
      fail io.error(entry.path, :link)
    }
  }

  found
}

pub fn mailbox_of(files: [Found]) -> Mailbox {
  // No file is passed over, and nor is any message that's rejected.
  claim if succeeds { ical.split_messages never failed and Mailbox.of never failed }

  var names = Map<Text, List<Text>>(), problems = List<Text>()
  for file in files {
    invariant if problems.is_empty() { ical.split_messages never failed }

    texts = ical.split_messages(file.contents) catch problem {
      problems.push("{file.name}: {problem.reason}")
      continue
    }

    for text in take texts { names.get_or_insert(text, []).push(file.name) }
  }

  mailbox = Mailbox.of(names.keys()) catch unreadable {
    for rejected in unreadable.messages {
      for name in names[rejected.text] { problems.push("{name}: {rejected.reason}") }
    }

    fail BadFiles { lines: problems.sorted() }
  }

  if not problems.is_empty() { fail BadFiles { lines: problems.sorted() } }
  mailbox
}

// Saves a letter under a name that no file has, and returns that name.
pub fn save(folder: Path, letter: Letter) -> Text {
  stem = letter.file_stem()
  text = letter.text()
  var name = "{stem}.ics", attempt = 1
  loop {
    io.save_new("{folder}/{name}", text) catch io.Error { reason: :exists, .. } {
      attempt += 1
      name = "{stem}-{attempt}.ics"
      continue
    }

    return name
  }
}
