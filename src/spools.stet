// Holds any number of records in a fixed amount of memory, and gives them back in the same order, a
// block at a time. Most spools never get enough to need the disk.
import io
import ./buffer { Buffer }
import ./scratch

// Each block in the file comes after its size. Those from `start` up to `end` are yet to be read.
type OnDisk { file: io.File, start: Size = 0, end: Size = 0 }

const size_bytes = 8

// Add to `records`, and call `spill_if_full` before each addition.
pub type Spool {
  folder: read io.Folder,
  block_bytes: Size,
  pub records: Buffer,
  on_disk: OnDisk? = none,
}

// `folder` is where any scratch file goes.
pub fn Spool.new(folder: io.Folder, block_bytes: Size) -> Spool {
  Spool { folder, block_bytes, records: Buffer.new() }
}

pub inline fn Spool.is_empty(self) -> Bool { @records.size == 0 and @on_disk is none }

pub inline fn Spool.spill_if_full(edit self) {
  if @records.size > @block_bytes { @spill() }
}

fn Spool.spill(edit self) {
  if @on_disk is none { @on_disk = OnDisk { file: scratch.create(@folder) } }

  edit on_disk = @on_disk else panic("the file has just been made")
  on_disk.file.write_at(on_disk.end, u64(@records.size).le_bytes())
  on_disk.file.write_at(on_disk.end + size_bytes, @records.filled())
  on_disk.end += size_bytes + @records.size
  @records.clear()
}

// Passes the oldest block to `visit`, and then drops it. Returns the size that it had.
pub inline fn Spool.take_block<E>(edit self, visit: fn(edit Buffer) fails E | io.Error) -> Size {
  if @on_disk is not none { @read_block() }
  size = @records.size
  visit(edit @records)
  @records.clear()
  size
}

fn Spool.read_block(edit self) {
  if @records.size > 0 { @spill() }
  edit on_disk = @on_disk else panic("only a spool with a file reads it")
  @records.add_from(on_disk.file, on_disk.start, size_bytes)
  size = Int(@records.bytes.load_le64(0))
  @records.clear()
  @records.add_from(on_disk.file, on_disk.start + size_bytes, size)
  on_disk.start += size_bytes + size
  if on_disk.start == on_disk.end { @on_disk = none }
}
