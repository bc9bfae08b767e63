// Steps through one file's records of a bucket, in order. A bucket usually fits in memory. One that
// doesn't, as when millions of payments have one key, is merge sorted and seen a window at a time.
import io
import ./batch { Batch }
import ./block
import ./buffer { Buffer }
import ./piles { Pile, link_size }
import ./records { Order, Record }
import ./runs { RunFile }
import ./sorter { Sorted, Sorter, Stream }
import ./splitters { Splitters }

// `kept` has the records of earlier windows that are wanted again.
type OnDisk { stream: Stream, kept: RunFile }

// `at` is the current record's position in the batch.
pub type Cursor {
  folder: read io.Folder,
  limits: sorter.Limits,
  pub readonly batch: Batch,
  pub readonly at: Size = 0,
  refill_at: Int = Int.max_value(),
  on_disk: OnDisk? = none,
}

// `folder` is where any scratch files go.
pub fn Cursor.new(folder: io.Folder, limits: sorter.Limits) -> Cursor {
  Cursor { folder, limits, batch: Batch.new() }
}

// Whether the batch is the whole bucket, and not a window on it.
pub spec fn Cursor.is_in_memory(self) -> Bool { @on_disk is none }

pub spec fn Cursor.is_at_start(self) -> Bool { @at == 0 or not @is_in_memory() }

// Whether this is `earlier`, after it has passed `count` records.
pub spec fn Cursor.is_past(self, earlier: Cursor, count: Int) -> Bool {
  @at == earlier.at + count
    and @batch.strings() == earlier.batch.strings()
    and @is_in_memory() == earlier.is_in_memory()
}

// Returns how many bytes and records a bucket has, or none if they don't fit in memory.
fn Cursor.size_in_memory(self, piles: [Pile], bucket: Size) -> (Size, Size)? {
  bytes = piles.sum(pile => pile.chains[bucket].bytes)
  count = piles.sum(pile => pile.chains[bucket].count)
  if sorter.memory_to_sort(bytes, count) > @limits.batch_bytes { return none }
  (bytes, count)
}

// Makes room at once for the largest bucket of either kind, since a list leaves its old memory
// behind each time that it grows. Returns how many bytes that bucket has.
pub fn Cursor.prepare_for(edit self, payments: [Pile], mentions: [Pile]) -> Size {
  var most_bytes = 0, most_records = 0
  for bucket in 0..payments[0].chains.size {
    for piles in [payments, mentions] {
      (bytes, count) = @size_in_memory(piles, bucket)
        else (@limits.batch_bytes, @limits.batch_bytes / batch.bytes_per_entry)
      (most_bytes, most_records) = (max(most_bytes, bytes), max(most_records, count))
    }
  }

  @batch = Batch.with_room(most_bytes + link_size, most_records)
  most_bytes
}

// Starts on a bucket, whose records agree on their first `depth` bytes. `files` has each lane's.
pub fn Cursor.load(edit self, files: [io.File], piles: [Pile], bucket: Size, depth: Size) {
  claim if succeeds { @is_at_start() }

  @on_disk = none
  @batch.clear()
  (bytes, _) = @size_in_memory(piles, bucket) else {
    sorted = @sort_on_disk(files, piles, bucket)
    return @start_on_disk(sorted)
  }

  @batch.edit_records((edit records) => {
    records.make_room(bytes)
    for pile in piles {
      pile.chains[bucket].read(files[pile.lane], edit records, _ => {})
    }
  })

  @batch.sort(depth)
  (@at, @refill_at) = (0, Int.max_value())
}

fn Cursor.sort_on_disk(edit self, files: [io.File], piles: [Pile], bucket: Size) -> Sorted {
  var sorting = Sorter.new(@folder, @limits), records = Buffer.new()
  for pile in piles {
    pile.chains[bucket].read(files[pile.lane], edit records, (edit more) => {
      sorting.add(more.filled(), edit @batch)
      more.clear()
    })
  }

  sorting.finish(@folder, edit @batch)
}

fn Cursor.start_on_disk(edit self, take sorted: Sorted) {
  claim if succeeds { not @is_in_memory() }

  @on_disk = OnDisk {
    stream: sorted.into_stream(),
    kept: RunFile.create(@folder, @limits.buffer_bytes),
  }

  @batch.clear()
  @batch.keep_order()
  (@at, @refill_at) = (0, 0)
  @refill()
}

// Whether the batch lacks the record after the current one, though there is one.
pub inline fn Cursor.needs_refill(self) -> Bool { @at >= @refill_at }

// Moves the window on, if that's needed. It keeps the record before the current one.
pub fn Cursor.refill(edit self) {
  claim @is_in_memory() == (old self).is_in_memory()
  claim if @is_in_memory() { @is_past(old self, 0) }

  if not @needs_refill() { return }
  edit on_disk = @on_disk else panic("only a bucket on disk needs refilling")
  on_disk.save_kept(@batch)
  first = max(@at - 1, 0)
  staying = List.filled_by(@batch.count() - first, index => copy @batch.record(first + index))
  var count = staying.size
  @batch.edit_records((edit records) => {
    records.clear()
    for record in staying { block.add_record(edit records, record) }
    while (count < 3 or records.size < @limits.buffer_bytes)
        and on_disk.stream.move_to(edit records) {
      count += 1
    }
  })

  @batch.keep_order()
  @at -= first
  @refill_at = if on_disk.stream.is_done() { Int.max_value() } else { count - 1 }
}

fn OnDisk.save_kept(edit self, window: Batch) { window.each_kept(record => @kept.add(record)) }

// Whether all the batch's payments belong in a bucket. It's sorted, so its ends speak for the rest.
pub fn Cursor.is_within(self, splitters: Splitters, bucket: Size, order: Order) -> Bool {
  @batch.count() == 0 or [0, @batch.count() - 1].all(position => {
    splitters.is_in(bucket, Record.at(@batch.records, @batch.start(position)).bucket_key(order))
  })
}

pub inline fn Cursor.is_done(self) -> Bool { @at == @batch.count() }

// Returns the current record, or the one before or after it. It's empty if there's none.
pub inline fn Cursor.record(self, offset: Int) -> [u8] {
  position = @at + offset
  if 0 <= position < @batch.count() { @batch.record(position) } else { @batch.records.bytes[..0] }
}

// Like `record`, for a payment.
pub inline fn Cursor.payment(self, offset: Int) -> Record? {
  claim (result is not none) == (0 <= @at + offset < @batch.count())
  claim if result is some(record) { record.string() == @batch.strings()[@at + offset] }

  position = @at + offset
  if 0 <= position < @batch.count() {
    Record.at(@batch.records, @batch.start(position))
  } else {
    none
  }
}

pub inline fn Cursor.head(self) -> Record {
  claim @batch.strings().get(@at) == result.string()

  Record.at(@batch.records, @batch.start(@at))
}

pub inline fn Cursor.usual_head(self) -> Record? {
  claim if result is some(record) { @batch.strings().get(@at) == record.string() }

  if @at < @batch.count() { Record.usual_at(@batch.records, @batch.start(@at)) } else { none }
}

pub inline fn Cursor.advance(edit self) {
  claim @is_past(old self, 1)

  @batch.prefetch_after(@at)
  @at += 1
}

// Keeps the current record for after `rewind`.
pub inline fn Cursor.keep(edit self) {
  claim @is_past(old self, 0)

  @batch.keep(@at)
}

// Starts again, with only the records that were kept.
pub fn Cursor.rewind(edit self) {
  claim if succeeds { @is_at_start() }

  var on_disk = @on_disk.take() else {
    @batch.drop_unkept()
    @at = 0
    return
  }

  on_disk.save_kept(@batch)
  on_disk.kept.end_run()
  @start_on_disk(Sorted { limits: @limits, file: take on_disk.kept })
}
