import file_details
import system { FakeDisk }

with Fs, Disk, FileInfo, FileControl = FakeDisk.new()

test "a scratch file is private and has no name, and its failures name the folder" {
  file = create(io.Folder.open_or_create("out"))
  file.add("text")
  expect file.read_all() == "text".bytes and io.list_names("out").is_empty()
  expect file_details.metadata_of(file).mode == 0o600
  Fs.free_bytes = 0
  expect file.add("more") fails io.Error { path: "out", reason: :full, .. }
}

test "a scratch file's name that's taken is passed over, and its file is left alone" {
  folder = io.Folder.open_or_create("out")
  for name in ["tmp-1", "tmp-2"] { folder.save(name, "left by a power cut") }
  Random.below.answer_next(1)
  expect create(folder).size() == 0 and io.list_names("out") == ["tmp-1", "tmp-2"]
}
