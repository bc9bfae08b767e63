// Gets the tests' records into batches, piles and cursors.
import file_changes
import io
import ./batch { Batch }
import ./cursors { Cursor }
import ./piles { Dealer, Pile, Writer }
import ./sorter
import ./splitters { Splitters }

pub fn batch_of(strings: [List<u8>]) -> Batch {
  var batch = Batch.new()
  for string in strings { batch.add_record(string) }
  batch
}

// Deals the records to the end of `file`, as lane 0.
pub fn pile_of(
  strings: [List<u8>],
  splitters: Splitters,
  file: io.File,
  block_bytes: Size,
  write_bytes: Size,
) -> Pile {
  var writer = Writer.new(file, write_bytes), dealer = Dealer.new(splitters, block_bytes)
  var batch = batch_of(strings)
  batch.edit_records((edit records) => dealer.deal(edit records, edit writer))
  pile = dealer.finish(0, edit writer)
  writer.finish()
  pile
}

// Returns a cursor that's at the start of one bucket with all the records.
pub fn cursor_on(
  strings: [List<u8>],
  folder: io.Folder,
  limits: sorter.Limits,
  block_bytes: Size,
) -> Cursor {
  files: List<io.File> = [file_changes.create_unnamed(".")]
  pile = pile_of(strings, Splitters.of(Batch.new(), 1), files[0], block_bytes, 64)
  var cursor = Cursor.new(folder, limits)
  cursor.load(files, [pile], 0, 0)
  cursor
}
