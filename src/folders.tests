import file_details
import system { FakeDisk }

with Fs, Disk, FileInfo, FileControl = FakeDisk.new()

test "a linked subfolder isn't passed over" {
  Fs.files["mail/coffee.ics"] = copy "invitation".bytes
  Fs.files["inbox/ann.ics"] = copy "no".bytes
  file_details.make_symlink("../inbox", "mail/replies")
  expect read("mail", "mail") fails io.Error { reason: :link, .. }
}
