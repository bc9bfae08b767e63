// Deals records into buckets on disk. Each bucket fills a small block in memory, and full blocks go
// to a scratch file. Each ends with a link to its bucket's block before, so the memory that this
// takes doesn't grow with the file.
import io
import ./buffer { Buffer, vector_size }
import ./splitters { Splitters }

// Where a block's records are in the file. A size of 0 ends a chain.
data Link { at: Size = 0, size: Size = 0 }

pub const link_size = 16

// One bucket's blocks, and how many bytes and records they hold.
pub type Chain { last: Link = Link {}, pub readonly bytes: Size = 0, pub readonly count: Size = 0 }

// What one lane has dealt to its file, with a chain for each bucket.
pub data Pile { lane: Size, chains: List<Chain> }

// Adds each block's records to `into`, and then calls `visit`, which may empty that.
pub fn Chain.read<E>(
  self,
  file: io.File,
  edit into: Buffer,
  visit: fn(edit Buffer) fails E | io.Error,
) {
  var link = @last
  while link.size > 0 {
    into.add_from(file, link.at, link.size + link_size)
    into.size -= link_size
    link = Link {
      at: Int(into.bytes.load_le64(into.size)),
      size: Int(into.bytes.load_le64(into.size + 8)),
    }

    visit(edit into)
  }
}

// Adds blocks to a file. The system is much quicker with writes that are large and aligned.
pub type Writer { file: read io.File, written: Size, staged: Buffer, write_bytes: Size }

pub fn Writer.new(file: io.File, write_bytes: Size) -> Writer {
  Writer {
    file,
    written: file.size().round_up(write_bytes),
    staged: Buffer.new(write_bytes + write_bytes / 4),
    write_bytes,
  }
}

fn Writer.add(edit self, records: [u8], count: Size, edit chain: Chain) {
  link = Link { at: @written + @staged.size, size: records.size }
  @staged.add(records)
  @staged.add(u64(chain.last.at).le_bytes())
  @staged.add(u64(chain.last.size).le_bytes())
  chain = Chain { last: link, bytes: chain.bytes + records.size, count: chain.count + count }
  if @staged.size >= @write_bytes { @write(@staged.size.round_down(@write_bytes)) }
}

fn Writer.write(edit self, size: Size) {
  @file.write_at(@written, @staged.bytes[..size])
  @written += size
  @staged.size -= size
  @staged.bytes.copy_items(size, 0, @staged.size)
}

pub fn Writer.finish(take self) {
  if @staged.size > 0 { @write(@staged.size) }
}

// A bucket's block in memory, and how many bytes and records it has so far.
data Filling { block: List<u8>, size: u32 = 0, count: u32 = 0 }

pub type Dealer {
  splitters: read Splitters,
  block_bytes: u16,
  fillings: List<Filling>,
  chains: List<Chain>,
}

pub fn Dealer.new(splitters: Splitters, block_bytes: Size) -> Dealer {
  buckets = splitters.buckets()
  Dealer {
    splitters,
    block_bytes: u16(block_bytes),
    fillings: List.filled_by(buckets, _ => Filling {
      block: List.filled(block_bytes + vector_size, u8(0)),
    }),
    chains: List.filled(buckets, Chain {}),
  }
}

// Deals all of `records`, and empties it.
pub simd fn Dealer.deal(edit self, edit records: Buffer, edit writer: Writer) {
  var at = 0
  while at < records.size {
    group = @splitters.next_group(records.filled(), at)
    for k in 0..group.count {
      start = group.starts[k]
      @add(records.bytes[start..], group.starts[k + 1] - start, group.buckets[k], edit writer)
    }

    at = group.starts[group.count]
  }

  records.clear()
}

// Adds the record in the first `size` bytes of `padded`.
inline fn Dealer.add(edit self, padded: [u8], size: u32, bucket: u32, edit writer: Writer) {
  edit filling = @fillings[bucket]
  if Int(filling.size) + size > @block_bytes {
    filling.flush(edit @chains[bucket], edit writer)
    if size > @block_bytes { return writer.add(padded[..size], 1, edit @chains[bucket]) }
  }

  at = Int(filling.size)
  if size <= vector_size {
    from = padded[..vector_size]
    edit into = filling.block[at..at + vector_size]
    for k in 0..vector_size { into[k] = from[k] }
  } else {
    filling.block[at..at + size].copy_from(padded[..size])
  }

  filling.block.prefetch(at + size + vector_size)  // The bucket's next record will reach this far.
  filling.size += size
  filling.count += 1
}

fn Filling.flush(edit self, edit chain: Chain, edit writer: Writer) {
  if @count > 0 { writer.add(@block[..@size], @count, edit chain) }
  (@size, @count) = (0, 0)
}

// The pile can be read once the writer has finished too. The dealer then starts on another.
pub fn Dealer.finish(edit self, lane: Size, edit writer: Writer) -> Pile {
  for bucket, edit filling in @fillings { filling.flush(edit @chains[bucket], edit writer) }
  Pile { lane, chains: replace(edit @chains, List.filled(@fillings.size, Chain {})) }
}
