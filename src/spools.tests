import system { FakeDisk }

with Fs, Disk, FileInfo, FileControl = FakeDisk.new()

test "a spool gives back all it was given, in order and in small blocks, each time it's used" (
  fillings: List<List<List<u8>>>,
  block_bytes: u8,
) {
  folder = io.Folder.open_to_edit(".")
  var spool = Spool.new(folder, block_bytes)
  for records in fillings {
    most_bytes = block_bytes + (records.map(record => record.size).max() else 0)
    for record in records {
      spool.spill_if_full()
      spool.records.add(record)
      expect spool.records.size <= most_bytes
    }

    var given = List<u8>()
    while not spool.is_empty() {
      before = given.size
      size = spool.take_block((edit held) => given.extend(held.filled()))
      expect 0 < size <= most_bytes and size == given.size - before
    }

    expect given == records.flat_map(record => record)
  }
}

test "a spool that's never full leaves the disk alone" {
  Fs.failing_changes = [0]
  folder = io.Folder.open_to_edit(".")
  var spool = Spool.new(folder, 4)
  for record in ["ab", "cd", "ef"] {
    spool.spill_if_full()
    spool.records.add(record)
  }

  var given = List<u8>()
  _ = spool.take_block((edit held) => given.extend(held.filled()))
  expect given == "abcdef".bytes
  spool.records.add(given)
  expect spool.spill_if_full() fails _
}
