// Deals records into buckets on disk. Each bucket fills a small block in memory, and full blocks go
// to a scratch file. Each ends with a link to its bucket's block before, so the memory that this
// takes doesn't grow with the file.
import hint
import io
import ./block { record_at, size_at }
import ./buffer { Buffer }
import ./splitters { Splitters }

// Where a block's records are in the file. A size of 0 ends a chain.
data Link { at: Size = 0, size: Size = 0 }

const link_size = 16

// One bucket's blocks, and how many bytes and records they hold.
pub type Chain { last: Link = Link {}, pub readonly bytes: Size = 0, pub readonly count: Size = 0 }

// What one lane has dealt to its file, with a chain for each bucket.
pub data Pile { lane: Size, chains: List<Chain> }

// Adds each block's records to `into`, and then calls `visit`, which may empty that.
pub fn Chain.read<E>(
  self,
  file: io.File,
  edit into: Buffer,
  visit: fn(edit Buffer) fails E | io.Error,
) {
  var link = @last
  while link.size > 0 {
    into.add_from(file, link.at, link.size + link_size)
    into.size -= link_size
    link = Link {
      at: Int(into.bytes.load_le64(into.size)),
      size: Int(into.bytes.load_le64(into.size + 8)),
    }

    visit(edit into)
  }
}

// Adds blocks to a file. The system is much quicker with writes that are large and aligned.
pub type Writer { file: read io.File, written: Size, staged: Buffer, write_bytes: Size }

pub fn Writer.new(file: io.File, write_bytes: Size) -> Writer {
  Writer { file, written: file.size().round_up(write_bytes), staged: Buffer.new(), write_bytes }
}

fn Writer.add(edit self, records: [u8], count: Size, edit chain: Chain) {
  link = Link { at: @written + @staged.size, size: records.size }
  @staged.add(records)
  @staged.add(u64(chain.last.at).le_bytes())
  @staged.add(u64(chain.last.size).le_bytes())
  chain = Chain { last: link, bytes: chain.bytes + records.size, count: chain.count + count }
  if @staged.size >= @write_bytes { @write(@staged.size.round_down(@write_bytes)) }
}

fn Writer.write(edit self, size: Size) {
  @file.write_at(@written, @staged.bytes[..size])
  @written += size
  @staged.size -= size
  @staged.bytes.copy_items(size, 0, @staged.size)
}

pub fn Writer.finish(take self) {
  if @staged.size > 0 { @write(@staged.size) }
}

// How much of a bucket's block in memory is used.
data Fill { bytes: u32 = 0, count: u32 = 0 }

pub type Dealer {
  splitters: read Splitters,
  block_bytes: Size,
  blocks: List<u8>,
  fills: List<Fill>,
  chains: List<Chain>,
}

pub fn Dealer.new(splitters: Splitters, block_bytes: Size) -> Dealer {
  buckets = splitters.buckets()
  Dealer {
    splitters,
    block_bytes,
    blocks: List.filled(buckets * block_bytes, u8(0)),
    fills: List.filled(buckets, Fill {}),
    chains: List.filled(buckets, Chain {}),
  }
}

// Deals all of `records`, and empties it.
pub fn Dealer.deal(edit self, edit records: Buffer, edit writer: Writer) {
  var at = 0
  while at < records.size {
    size = size_at(records.bytes, at)
    bucket = @splitters.bucket_of(record_at(records.bytes, at))
    if @fills[bucket].bytes + size > @block_bytes { @flush(bucket, edit writer) }
    if size > @block_bytes {
      writer.add(records.bytes[at..at + size], 1, edit @chains[bucket])
    } else {
      edit fill = @fills[bucket]
      to = bucket * @block_bytes + fill.bytes
      @blocks[to..to + size].copy_from(records.bytes[at..at + size])
      fill = Fill { bytes: fill.bytes + u32(size), count: fill.count + 1 }
    }

    at += size
  }

  records.clear()
}

fn Dealer.flush(edit self, bucket: Size, edit writer: Writer) {
  hint.no_inline()
  fill = replace(edit @fills[bucket], Fill {})
  if fill.count == 0 { return }
  writer.add(@blocks.chunk(bucket, @block_bytes)[..fill.bytes], fill.count, edit @chains[bucket])
}

// The pile can be read once the writer has finished too.
pub fn Dealer.finish(edit self, lane: Size, edit writer: Writer) -> Pile {
  for bucket in 0..@fills.size { @flush(bucket, edit writer) }
  Pile { lane, chains: @chains.take() }
}
