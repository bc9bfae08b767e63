import system { FakeDisk }

with Fs, Disk, FileInfo, FileControl = FakeDisk.new()

test "it gives back all that it was given, in order and in small blocks, each time it's used" (
  fillings: List<List<List<u8>>>,
  block_bytes: u8,
) {
  folder = io.Folder.open_to_edit(".")
  var spool = Spool.new(folder, block_bytes)
  for records in fillings {
    most_bytes = block_bytes + (records.map(record => record.size).max() else 0)
    for record in records {
      spool.make_room()
      spool.records.add(record)
      expect spool.records.size <= most_bytes
    }

    var given = List<u8>()
    while not spool.is_empty() {
      spool.load_oldest()
      expect 0 < spool.records.size <= most_bytes
      given.extend(spool.records.filled())
      spool.records.clear()
    }

    expect given == records.flat_map(record => record)
  }
}

test "a spool that's never full leaves the disk alone" {
  Fs.failing_changes = [0]
  folder = io.Folder.open_to_edit(".")
  var spool = Spool.new(folder, 4)
  for record in ["ab", "cd", "ef"] {
    spool.make_room()
    spool.records.add(record)
  }

  spool.load_oldest()
  expect spool.records.filled() == "abcdef".bytes
  expect spool.make_room() fails _
}
