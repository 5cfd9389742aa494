import file_details
import system { FakeDisk }

with Fs, Disk, FileInfo, FileControl = FakeDisk.new()

test "a linked subfolder isn't passed over" {
  Fs.files["mail/coffee.ics"] = copy "invitation".bytes
  Fs.files["inbox/ann.ics"] = copy "no".bytes
  file_details.make_symlink("../inbox", "mail/replies")
  expect read("mail", "mail") fails io.Error { reason: :link, .. }
}

// What one name on the way to a message is. A link leads to a hidden place, in the folder or not.
type Hop = plain | link_inside | link_outside

// Puts a message at mail/SUBFOLDER/a.ics.
fn plant(subfolder: Str, to_folder: Hop, to_file: Hop) {
  io.make_folders("mail")
  folder: Path = match to_folder {
    :plain => "mail/{subfolder}"
    :link_inside => "/here/mail/.folder"
    :link_outside => "/here/.folder"
  }

  file: Path = match to_file {
    :plain => "{folder}/a.ics"
    :link_inside => "/here/mail/.file"
    :link_outside => "/here/.file"
  }

  io.make_folders(folder)
  io.save(file, "a message")
  if to_file is not :plain { file_details.make_symlink(file, "{folder}/a.ics") }
  if to_folder is not :plain { file_details.make_symlink(folder, "mail/{subfolder}") }
}

test "a message that can be reached in the folder is read, or else the folder is refused" {
  subfolder = each("replies", "replies.txt", "replies.ics")
  (to_folder, to_file) = (each(Hop.all), each(Hop.all))
  plant(subfolder, to_folder, to_file)
  found = read("mail", "mail") catch _ {
    expect to_folder is not :plain or to_file is not :plain
    return
  }

  expect found == [Found { name: "mail/{subfolder}/a.ics", contents: copy "a message".bytes }]
}
