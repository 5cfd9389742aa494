// How long a no to the whole series lasts.
import server/scenarios
import /src/main { posted, with_files }

const ann_declines = "reply m c --who ann@x.org --says no"

const add_cy = "add m c --who cy@x.org"
const move_17th = "move m c --on 2027-01-17 --at 11:00"

// Runs commands in an empty folder, after inviting Ann and Bo to two Sundays, and expects the
// labels that `show` then gives Ann.
fn expect_ann_after(commands: [Str], labels: Str) {
  with_files([], () => {
    _ = posted(
      "invite m c --title Coffee --first 2027-01-10 --count 2 --at 10:00 --minutes 90"
        + " --zone Europe/London --organizer pat@x.org --who ann@x.org --who bo@x.org"
    )
    for command in commands { _ = posted(command) }
    shown = posted("show m")
    expect shown.lines().filter_map(line => line.trim().strip_suffix(": ann@x.org")).join(", ")
      == labels
  })
}

test "someone who declined and was taken off is asked again when they're put back" with scenarios {
  put_back = "add m c --on 2027-01-17 --who ann@x.org"
  expect_ann_after([ann_declines, "drop m c --who ann@x.org", put_back], "ask again")
}

test "being taken off one date ends a no to the series on that date alone" with scenarios {
  on_17th = "m c --on 2027-01-17 --who ann@x.org"
  expect_ann_after([ann_declines, "drop {on_17th}", "add {on_17th}"], "declined, ask again")
}

test "a no to the series doesn't refuse a date that its sender was off at the time" with scenarios {
  on_17th = "m c --on 2027-01-17 --who ann@x.org"
  expect_ann_after(["drop {on_17th}", add_cy, ann_declines, "add {on_17th}"], "declined, ask again")
}

test "finding a replacement doesn't undo a no to the series" with scenarios {
  maybe = "reply m c --on 2027-01-17 --who ann@x.org --says maybe"
  cancel = "cancel m c --on 2027-01-17"
  restore = "restore m c --on 2027-01-17"
  commands = each<List<Str>>(
    [move_17th, ann_declines, add_cy],
    [move_17th, maybe, ann_declines, add_cy],
    [ann_declines, cancel, restore, add_cy],
    [ann_declines, cancel, add_cy, restore],
  )
  expect_ann_after(commands, "declined, declined")
}

test "a no to the series doesn't come back with the weekly time" with scenarios {
  there_and_back = [ann_declines, "move m c --at 11:00", "move m c --at 10:00"]
  expect_ann_after(there_and_back, "ask again, ask again")
}

test "a maybe doesn't come back when the no that took it back lapses" with scenarios {
  maybe = "reply m c --on 2027-01-17 --who ann@x.org --says maybe"
  expect_ann_after([move_17th, maybe, ann_declines, "move m c --at 09:00"], "ask again, ask again")
}
