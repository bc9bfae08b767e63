// Divides the memory budget among the parts of a run.
//
// The peak is during a round, which merges two files while it collects both files' leftovers:
//
//   2 batches being sorted    3/16 each
//   2 merges                  1/16 each
//   the pieces under way      up to 3/16: four on each core, which can triple as they're formatted
//
// The rest is for the program itself, the totals, and for memory that's been freed and not yet
// reused.
import ./sorter

pub const min_bytes = 32 << 20

// Each core holds some pieces, and more than eight would only wait for the merge.
const bytes_per_core = 8 << 20
const max_cores = 8

pub data Budget {
  sorting: sorter.Limits,
  piece_bytes: Size,     // how much a core takes at a time
  max_line_bytes: Size,  // counting the line's ending
  cores: Int = 1,
} where 0 < piece_bytes <= max_line_bytes

pub fn Budget.of(bytes: Int) -> Budget {
  require bytes >= min_bytes

  // A record has to fit its 32-bit size.
  max_line_bytes = min(bytes / 512, 1 << 30)
  Budget {
    sorting: sorter.Limits {
      batch_bytes: min(bytes / 16 * 3, 1 << 48),
      merge_bytes: min(bytes / 16, 1 << 48),
      buffer_bytes: min(max_line_bytes, 128 << 10),
    },
    piece_bytes: min(max_line_bytes, 256 << 10),
    max_line_bytes,
    cores: min(bytes / bytes_per_core, max_cores),
  }
}
