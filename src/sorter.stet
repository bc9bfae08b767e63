// An external merge sort, for any number of records in a fixed amount of memory.
import io
import ./batch { Batch }
import ./block { max_header_size, size_at }
import ./buffer { Buffer }
import ./runs { Merge, RunFile }

// How much memory a sort may take. One record is always allowed, even if it's larger.
pub data Limits {
  batch_bytes: Size,   // for the records that are sorted at once
  merge_bytes: Size,   // for all of a merge's read buffers
  buffer_bytes: Size,  // for one read or write, if there's room
}

// Each call has to be lent the same batch, which is empty at first and at the end.
pub type Sorter { limits: Limits, count: Size = 0, file: RunFile }

// `folder` is where the scratch files go.
pub fn Sorter.new(folder: io.Folder, limits: Limits) -> Sorter {
  Sorter { limits, file: RunFile.create(folder, limits.buffer_bytes) }
}

pub inline fn memory_to_sort(bytes: Int, count: Int) -> Int {
  bytes + count * batch.bytes_per_entry
}

// Adds a block of records.
pub fn Sorter.add(edit self, records: [u8], edit held: Batch) {
  var at = 0
  while at < records.size {
    size = size_at(records, at)
    if memory_to_sort(held.records.size + size, @count + 1) > @limits.batch_bytes {
      @spill(edit held)
    }

    held.add(records[at..at + size])
    @count += 1
    at += size
  }
}

// Sorts the batch, and writes it as one run.
fn Sorter.spill(edit self, edit held: Batch) {
  held.sort()
  for position in 0..@count {
    held.prefetch_after(position)
    @file.add(held.record(position))
  }

  @file.end_run()
  held.clear()
  @count = 0
}

// Records that are all on disk, in few enough runs to merge at once. It takes almost no memory.
pub data Sorted { limits: Limits, file: RunFile }

pub fn Sorter.finish(take self, folder: io.Folder, edit held: Batch) -> Sorted {
  @spill(edit held)
  var file = take @file
  fan_in = max(2, @limits.merge_bytes / smallest_buffer(file, @limits))
  while file.runs.size > fan_in { file = merge_pass(file, fan_in, folder, @limits) }
  Sorted { limits: @limits, file }
}

// Shorter reads save a pass over the data, but below this they'd cost more than they save.
fn smallest_buffer(file: RunFile, limits: Limits) -> Size {
  max(limits.buffer_bytes / 4, max_header_size + file.longest_record)
}

fn open_merge(file: RunFile, chosen: [runs.Run], limits: Limits) -> Merge {
  share = min(limits.merge_bytes / max(chosen.size, 1), limits.buffer_bytes)
  Merge.new(file, chosen, max(share, smallest_buffer(file, limits)))
}

// Merges each `fan_in` runs into one, in a new file.
fn merge_pass(source: RunFile, fan_in: Size, folder: io.Folder, limits: Limits) -> RunFile {
  var target = RunFile.create(folder, limits.buffer_bytes)
  for chosen in source.runs.chunks(fan_in) {
    var merge = open_merge(source, chosen, limits)
    while merge.peek() is some(record) {
      target.add(record)
      merge.advance(source)
    }

    target.end_run()
  }

  target
}

// Gives the records in order.
pub type Stream { file: RunFile, merge: Merge }

pub fn Sorted.into_stream(take self) -> Stream {
  merge = open_merge(@file, @file.runs, @limits)
  Stream { file: take @file, merge }
}

pub fn Stream.is_done(self) -> Bool { @merge.peek() is none }

// Adds the next record to a block. Returns false at the end.
pub inline fn Stream.move_to(edit self, edit records: Buffer) -> Bool {
  block.add_record(edit records, @merge.peek() else return false)
  @merge.advance(@file)
  true
}
