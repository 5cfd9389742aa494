// Two commands at once, crashes and failing disks.
import server/scenarios { check_all_or_nothing, check_concurrent, read_file, run_command }
import /src/main { cover_january, posted, two_teams, with_messages, with_tool }

test "two changes at once act as if one came after the other" with scenarios {
  other = each("move mail coffee --at 11:00", "cancel mail coffee --on 2027-01-10", "show mail")
  with_tool(() => check_concurrent("add mail coffee --who cy@x.org", other, reads: ["show mail"]))
}

test "cover and another change at once act as if one came after the other" with scenarios {
  other = each(cover_january, "add m r --who cy@x.org", "need m a --people 3")
  with_messages(two_teams(), () => check_concurrent(cover_january, other, reads: ["gaps m"]))
}

test "whatever fails, a change is made whole or not at all" with scenarios {
  has_removal = each(false, true)
  with_tool(() => {
    if has_removal {
      _ = posted("drop mail coffee --on 2027-01-17 --who ann@x.org")
    }

    check_all_or_nothing("move mail coffee --at 11:00", reads: ["show mail"])
  })
}

test "whatever fails, a stand-in is asked or isn't" with scenarios {
  with_messages(two_teams(), () => {
    check_all_or_nothing("cover m --from 2027-01-10 --to 2027-01-10", reads: ["show m"])
  })
}

test "wherever the disk fails, a move that's run again doesn't lose its removal" with scenarios {
  passing = each(0..12)
  with_tool(() => {
    _ = posted("drop mail coffee --on 2027-01-17 --who ann@x.org")
    scenarios.main_host()
      .edit_disk(disk => { disk.failing_changes = [disk.changes_tried + passing] })
    for _ in 0..2 { _ = run_command("move mail coffee --at 11:00") }
    moved = [2, 4].first_where(
      number => read_file("mail/coffee-r{number}-invitation.ics") is not none
    ) else panic("it wasn't moved")
    expect read_file("mail/coffee-r{moved + 1}-removal-2027-01-17.ics") is not none
  })
}

test "wherever the disk fails, running cover again asks the same people" with scenarios {
  passing = each(0..12)
  with_messages(two_teams(), () => {
    scenarios.main_host()
      .edit_disk(disk => { disk.failing_changes = [disk.changes_tried + passing] })
    for _ in 0..2 { _ = run_command(cover_january) }
    expect posted("gaps m").lines().filter_map(line => line.strip_prefix("  chase: "))
      == ["cy@x.org", "ed@x.org"]
    expect read_file("m/a-r2-invitation-2027-01-24.ics") is not none
  })
}
