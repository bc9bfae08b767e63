import system { FakeDisk }
import ./fixtures

with Fs, Disk, FileInfo, FileControl = FakeDisk.new()

// Keeps the records that have an even size.
fn expect_steps_through(edit cursor: Cursor, expected: [List<u8>]) {
  for at in 0..=expected.size {
    cursor.refill()
    for offset in -1..=1 {
      expect cursor.record(offset) == (expected.get(at + offset) else [])
    }

    expect cursor.is_done() == (at == expected.size)
    if cursor.is_done() { return }
    if cursor.record(0).size % 2 == 0 { cursor.keep() }
    cursor.advance()
  }
}

test "a cursor sees each record's neighbors, and then those that it kept, in memory or on disk" (
  strings: List<List<u8>>,
  batch_bytes: u8,
  buffer_bytes: u8,
) {
  limits = sorter.Limits {
    batch_bytes: each(Int(batch_bytes), 1 << 20),
    merge_bytes: 100,
    buffer_bytes,
  }

  folder = io.Folder.open_to_edit(".")
  var cursor = fixtures.cursor_on(strings, folder, limits, block_bytes: 32)
  expect_steps_through(edit cursor, strings.sorted())
  cursor.rewind()
  expect_steps_through(edit cursor, strings.filter(string => string.size % 2 == 0).sorted())
}
