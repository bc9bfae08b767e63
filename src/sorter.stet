// An external merge sort, for any number of records in a fixed amount of memory.
import ./block { Block, header_size, record_at }
import ./radix
import ./runs { Merge, RunFile }

// How much memory a sort may take. One record is always allowed, even if it's larger.
pub data Limits {
  batch_bytes: Size,   // for the records that are sorted at once
  merge_bytes: Size,   // for all of a merge's read buffers
  buffer_bytes: Size,  // for one read or write, if there's room
}

const spill_buffers = 8

pub type Sorter { limits: Limits, batch: Block, file: RunFile }

// `folder` is where the scratch files go.
pub fn Sorter.new(folder: Path, limits: Limits) -> Sorter {
  Sorter { limits, batch: Block.new(), file: RunFile.create(folder) }
}

pub inline fn memory_to_sort(bytes: Int, count: Int) -> Int {
  bytes + count * radix.bytes_per_entry
}

// A sort inside a fold gets just one core, and stalls the others. So a caller that adds from a fold
// ends it after about this much, which leaves room for a last piece, and then calls `spill`.
pub fn Limits.lap_bytes(self) -> Int { max(1, @batch_bytes / 16 * 15) }

pub fn Sorter.add(edit self, records: Block) {
  needed = memory_to_sort(@batch.bytes.size + records.bytes.size, @batch.count + records.count)
  if needed > @limits.batch_bytes { @spill() }
  @batch.add_all(records)
}

// Sorts the batch, and writes it as one run.
pub fn Sorter.spill(edit self) {
  entries = radix.sorted_entries(@batch)
  (bytes, size) = (@batch.bytes[..], @limits.buffer_bytes)
  edit file = @file

  // One core gathers records in order, while another writes those that it has gathered.
  var buffers = List.filled(spill_buffers, Block.new()), next = 0
  _ = buffers.pipeline(
    Int.max_value(),
    (_, edit out) => gather(bytes, entries, edit next, size, edit out),
    (_, edit out) => flush(edit out, edit file),
  )

  @file.end_run()
  @batch.clear()
}

// Copies about `size` bytes of records to `out`, from `entries[next]` on. Returns false at the end.
fn gather(
  bytes: [u8],
  entries: [radix.Entry],
  edit next: Int,
  size: Size,
  edit out: Block,
) -> Bool {
  for index in next..entries.size {
    if entries.get(index + radix.prefetch_distance) is some(later) {
      bytes.prefetch(later.at)
      bytes.prefetch(later.at + 64)
    }

    out.add(record_at(bytes, entries[index].at))
    if out.bytes.size >= size { break }
  }

  next += out.count
  out.count > 0
}

fn flush(edit records: Block, edit file: RunFile) {
  file.write(records)
  records.clear()
}

// Records that are all on disk, in few enough runs to merge at once. It takes almost no memory.
pub type Sorted { limits: Limits, file: RunFile }

pub fn Sorter.finish(take self, folder: Path) -> Sorted {
  @spill()
  @batch = Block.new()
  var file = take @file
  fan_in = max(2, @limits.merge_bytes / smallest_buffer(file, @limits))
  while file.runs.size > fan_in { file = merge_pass(file, fan_in, folder, @limits) }
  Sorted { limits: @limits, file }
}

// Shorter reads save a pass over the data, but below this they'd cost more than they save.
fn smallest_buffer(file: RunFile, limits: Limits) -> Size {
  max(limits.buffer_bytes / 4, header_size + file.longest_record)
}

fn open_merge(file: RunFile, chosen: [runs.Run], limits: Limits) -> Merge {
  share = min(limits.merge_bytes / max(chosen.size, 1), limits.buffer_bytes)
  Merge.new(file, chosen, max(share, smallest_buffer(file, limits)))
}

// Merges each `fan_in` runs into one, in a new file.
fn merge_pass(source: RunFile, fan_in: Size, folder: Path, limits: Limits) -> RunFile {
  var target = RunFile.create(folder), out = Block.new()
  for chosen in source.runs.chunks(fan_in) {
    var merge = open_merge(source, chosen, limits)
    while merge.peek() is some(record) {
      out.add(record)
      merge.advance(source)
      if out.bytes.size >= limits.buffer_bytes { flush(edit out, edit target) }
    }

    flush(edit out, edit target)
    target.end_run()
  }

  target
}

// Gives the records in order.
pub type Stream { file: RunFile, merge: Merge }

pub fn Sorted.into_stream(take self) -> Stream {
  merge = open_merge(@file, @file.runs, @limits)
  Stream { file: take @file, merge }
}

// Replaces `record` with the next one. Returns false, and empties it, at the end.
pub inline fn Stream.read(edit self, edit record: List<u8>) -> Bool {
  record.clear()
  record.extend(@merge.peek() else return false)
  @merge.advance(@file)
  true
}
