// Divides the memory budget among the parts of a run.
//
// Some is set aside for the program itself and the totals. Each core works in a lane of its own,
// and the lanes share a third of the rest. A lane's peak is in rounds 1 and 2, when its share
// holds:
//
//   2 files' records of a bucket            1/4 each
//   2 files' leftovers being dealt          1/8 each
//   2 buckets' rows that await their turn   1/8 each
//
// What's left is for the pieces, merges and trail under way, the lists of buckets, and memory
// that's been freed and not yet reused. These are limits. Larger buckets and blocks than those
// below are no quicker, so most runs take far less.
import ./pieces
import ./sorter

pub const min_bytes = 32 << 20

// The totals take half of this if there's every currency.
const set_aside_bytes = 16 << 20

// The least budget has room for two cores. A lane's real peak can be over 9M, since much of it
// doesn't shrink with its share, so each further one needs well more than that.
const bytes_per_extra_core = 16 << 20

// More than eight cores would only wait for their turn to write.
const max_cores = 8

// How a lane deals records into buckets.
pub data Dealing {
  bucket_bytes: Size,  // how much of the two exports a bucket should stand for
  block_bytes: Size,   // for each block, if there's room
  memory_bytes: Size,  // for a block of each bucket
}

pub data Budget {
  reading: pieces.Limits,
  by_reference: Dealing,
  by_amount: Dealing,
  sorting: sorter.Limits,
  sample_bytes: Size,  // how much of the exports may be read to choose the buckets
  rows_bytes: Size,    // for rows that wait for their turn
  cores: Int = 1,
}

spec fn Budget.lane_bytes(self) -> Int {
  dealing = @by_reference.memory_bytes + @by_amount.memory_bytes
  walking = 2 * (@sorting.batch_bytes + @by_amount.memory_bytes + @rows_bytes)
  max(dealing, walking)
}

pub fn Budget.of(bytes: Int, machine_cores: Int = max_cores) -> Budget {
  require bytes >= min_bytes, machine_cores > 0
  claim 1 <= result.cores <= machine_cores

  // The lanes' limits fit in a third of what isn't set aside, whether they're dealing or walking.
  claim 3 * result.cores * result.lane_bytes() <= bytes - set_aside_bytes

  // Which lines are too long doesn't depend on the machine.
  claim result.reading.max_line_bytes == min(bytes / 512, 1 << 30)

  // A record has to fit its 32-bit size, and a batch its 32-bit offsets.
  max_line_bytes = min(bytes / 512, 1 << 30)
  cores = min(2 + (bytes - min_bytes) / bytes_per_extra_core, min(machine_cores, max_cores))
  share = min((bytes - set_aside_bytes) / 3 / cores, 1 << 32)
  Budget {
    reading: pieces.Limits { piece_bytes: min(max_line_bytes, 64 << 10), max_line_bytes },
    by_reference: Dealing {
      bucket_bytes: min(share / 4, 1792 << 10),
      block_bytes: 6 << 10,
      memory_bytes: share / 4 * 3,
    },
    by_amount: Dealing {
      bucket_bytes: min(share / 4, 4 << 20),
      block_bytes: 2 << 10,
      memory_bytes: share / 8,
    },
    sorting: sorter.Limits {
      batch_bytes: share / 4,
      merge_bytes: share / 8,
      buffer_bytes: 32 << 10,
    },
    sample_bytes: min(bytes / 32, 1 << 30),
    rows_bytes: share / 8,
    cores,
  }
}

// How many cores may go on working once a line of this size has been read. A lane's buffers come to
// hold some thirty copies of a long line, which no share covers. This keeps those to an eighth of
// the budget.
pub fn cores_for(line_bytes: Size, limits: pieces.Limits) -> Int {
  (2 * limits.max_line_bytes / max(line_bytes, 1)).clamp(1, max_cores)
}

test cores_for {
  0, Budget.of(min_bytes).reading        => 8
  64 << 10, Budget.of(min_bytes).reading => 2
  40 << 10, Budget.of(80 << 20).reading  => 8
  80 << 10, Budget.of(80 << 20).reading  => 4
}
