import io
import random
import system { FakeDisk }

with Fs, Disk, FileInfo, FileControl = FakeDisk.new()

fn sort_on_disk(strings: [List<u8>], limits: Limits) -> List<List<u8>> {
  folder = io.Folder.open_or_create("scratch")
  var sorter = Sorter.new(folder, limits), held = Batch.new()
  for string in strings {
    var records = Buffer.new()
    block.add_record(edit records, string)
    sorter.add(records.filled(), edit held)
  }

  var stream = sorter.finish(folder, edit held).into_stream()
  var next = Buffer.new(), sorted = List<List<u8>>()
  while stream.move_to(edit next) {
    sorted.push(block.record_at(next.bytes, 0))
    next.clear()
  }

  sorted
}

test "the merge sort sorts as std does, whatever the limits" (
  strings: List<List<u8>>,
  batch_bytes: u8,
  merge_bytes: u8,
  buffer_bytes: u8,
) {
  expect sort_on_disk(strings, Limits { batch_bytes, merge_bytes, buffer_bytes })
    == strings.sorted()
  expect io.list_names("scratch").is_empty()
}

// Sixteen bytes of 255 are also how a finished run looks in the tournament.
test "many runs merge in one pass or several, when records tie on their first 16 bytes" {
  var rng = random.new(1)
  prefix = List.filled(each(0, 16), u8(255))
  strings = List.filled_by(300, _ => prefix + List.filled_by(rng.below(4), _ => u8(rng.below(256))))
  limits = Limits { batch_bytes: 300, merge_bytes: each(0, 100, 10_000), buffer_bytes: 64 }
  expect sort_on_disk(strings, limits) == strings.sorted()
}

test "a full disk fails the sort" {
  Fs.free_bytes = 100
  strings = List.filled(10, List.filled(20, u8(1)))
  limits = Limits { batch_bytes: 100, merge_bytes: 100, buffer_bytes: 10 }
  expect sort_on_disk(strings, limits) fails io.Error { reason: :full, .. }
}
