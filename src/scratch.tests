import file_details
import system { FakeDisk }

with Fs, Disk, FileInfo, FileControl = FakeDisk.new()

test "a scratch file is private and has no name, and its failures name the folder" {
  file = create(io.Folder.open_or_create("out"))
  file.add("text")
  expect file.read_all() == "text".bytes and io.list_names("out").is_empty()
  expect file_details.metadata_of(file).mode == 0o600
  Fs.free_bytes = 0
  expect file.add("more") fails io.Error { path: "out", reason: :full, .. }
}
