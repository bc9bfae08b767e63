import file_changes
import system { FakeDisk }
import ./batch { Batch }
import ./fixtures { batch_of, pile_of }

with Fs, Disk, FileInfo, FileControl = FakeDisk.new()

type WriteSize = Int where 1 <= it <= 300

test "sorting each bucket sorts them all, and piles can share a file" (
  strings: List<List<u8>>,
  block_bytes: u8,
  write_bytes: WriteSize,
) {
  io.make_folders("scratch")
  file = file_changes.create_unnamed("scratch")
  splitters = Splitters.of(batch_of(strings), 4)
  for pile in List.filled_by(2, _ => pile_of(strings, splitters, file, block_bytes, write_bytes)) {
    var sorted = List<List<u8>>()
    for chain in pile.chains {
      var bucket = Batch.new()
      bucket.edit_records((edit records) => chain.read(file, edit records, _ => {}))
      bucket.sort()
      expect chain.count == bucket.count() and chain.bytes == bucket.records.size
      for position in 0..bucket.count() { sorted.push(bucket.record(position)) }
    }

    expect sorted == strings.sorted()
  }
}
