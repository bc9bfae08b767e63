// Sorted runs of records in a scratch file, and the merge that reads several as one.
import io
import ./block { max_header_size, word_at }
import ./buffer { Buffer }
import ./scratch

// A range of offsets in the file.
pub data Run { start: Size, end: Size }

// The file has no name, so the system frees it however the program ends.
pub type RunFile {
  file: io.File,
  size: Size = 0,
  unwritten: Buffer,
  write_bytes: Size,
  pub readonly runs: List<Run> = [],
  pub readonly longest_record: Size = 0,
}

pub fn RunFile.create(folder: io.Folder, write_bytes: Size) -> RunFile {
  RunFile { file: scratch.create(folder), unwritten: Buffer.new(), write_bytes }
}

// Adds a record to the run that's being written.
pub fn RunFile.add(edit self, record: [u8]) {
  block.add_record(edit @unwritten, record)
  @longest_record = max(@longest_record, record.size)
  if @unwritten.size >= @write_bytes { @write() }
}

fn RunFile.write(edit self) {
  @file.write_at(@size, @unwritten.filled())
  @size += @unwritten.size
  @unwritten.clear()
}

pub fn RunFile.end_run(edit self) {
  if @unwritten.size > 0 { @write() }
  start = @runs.last()?.end else 0
  if start < @size { @runs.push(Run { start, end: @size }) }
}

// Reads one run. `buffer[start..end]` is the current record, and the buffer is filled to `filled`.
type RunReader {
  unread: Run,
  buffer: List<u8>,
  start: Size = 0,
  end: Size = 0,
  filled: Size = 0,
  is_done: Bool = false,
}

inline fn RunReader.record(self) -> [u8] { @buffer[@start..@end] }

inline fn RunReader.has_whole_record(self) -> Bool {
  block.has_whole_record(@buffer[@end..@filled])
}

inline fn RunReader.advance(edit self, file: io.File) {
  if not @has_whole_record() {
    @refill(file)
    @is_done = @filled == 0
    if @is_done { return }
  }

  (start, size) = block.span_at(@buffer, @end)
  (@start, @end) = (start, start + size)
}

fn RunReader.refill(edit self, file: io.File) {
  kept = @filled - @end
  @buffer.copy_items(@end, 0, kept)
  wanted = min(@buffer.size - kept, @unread.end - @unread.start)
  if file.read_at(@unread.start, edit @buffer[kept..kept + wanted]) < wanted {
    fail file.error(:changed)
  }

  @unread.start += wanted
  (@start, @end, @filled) = (0, 0, kept + wanted)
  if @filled > 0 and not @has_whole_record() { panic("a buffer has room for any record") }
}

// A reader's place in the tournament. The first 16 bytes of its record settle most comparisons.
data Contender { high: u64, low: u64, reader: Size }

// A loser tree. Node 0 holds the reader with the least record, and each other node holds the loser
// of the match there. Node n's children are 2n and 2n + 1, and the readers are the leaves.
pub type Merge { readers: List<RunReader>, nodes: List<Contender> }

pub fn Merge.new(source: RunFile, runs: [Run], buffer_bytes: Size) -> Merge {
  require buffer_bytes >= max_header_size + source.longest_record

  var merge = Merge { readers: [], nodes: [] }
  for run in runs {
    buffer = List.filled(min(buffer_bytes, run.end - run.start), u8(0))
    var reader = RunReader { unread: run, buffer }
    reader.advance(source.file)
    merge.readers.push(reader)
  }

  if not runs.is_empty() {
    merge.nodes = List.filled(runs.size, merge.contender(0))
    merge.nodes[0] = merge.play(1)
  }

  merge
}

inline fn Merge.contender(self, index: Size) -> Contender {
  reader = @readers[index]
  if reader.is_done {
    return Contender { high: u64.max_value(), low: u64.max_value(), reader: index }
  }

  Contender { high: word_at(reader.record(), 0), low: word_at(reader.record(), 8), reader: index }
}

inline fn Merge.beats(self, a: Contender, b: Contender) -> Bool {
  if a.high != b.high { return a.high < b.high }
  if a.low != b.low { return a.low < b.low }
  first = @readers[a.reader]
  second = @readers[b.reader]
  not first.is_done and (second.is_done or first.record().less(second.record()))
}

// Plays all the matches at and below a node, and returns the winner.
fn Merge.play(edit self, node: Size) -> Contender {
  if node >= @readers.size { return @contender(node - @readers.size) }
  left = @play(2 * node)
  right = @play(2 * node + 1)
  (winner, loser) = if @beats(right, left) { (right, left) } else { (left, right) }
  @nodes[node] = loser
  winner
}

// Returns the least record that's left.
pub inline fn Merge.peek(self) -> [u8]? {
  reader = @readers[(try @nodes.first()).reader]
  if reader.is_done { none } else { reader.record() }
}

// Drops the record that `peek` returned. `source` is the file that the merge was made from.
pub fn Merge.advance(edit self, source: RunFile) {
  index = @nodes[0].reader
  @readers[index].advance(source.file)
  var winner = @contender(index), node = (index + @readers.size) / 2
  while node > 0 {
    if @beats(@nodes[node], winner) { swap(edit @nodes[node], edit winner) }
    node /= 2
  }

  @nodes[0] = winner
}
