import system { FakeDisk }

with Fs, Disk, FileInfo, FileControl = FakeDisk.new()

type Few = Int where 1 <= it <= 20

const max_line_bytes = 250

// Returns what was read before any line that's too long, and whether there was one.
fn read_in_parts(file: io.File, part_bytes: Size, piece_bytes: Size) -> (Text, Bool) {
  range = Range { start: 0, end: file.size() }
  all = Lines { file, range, limits: Limits { piece_bytes, max_line_bytes } }
  var text = "", piece = Buffer.new()
  for part in 0..range.size().ceil_div(part_bytes) {
    var lines = all.part(part * part_bytes, (part + 1) * part_bytes, edit piece)
    while (lines.read_piece(edit piece) catch LineTooLong(_) { return (text, true) }) {
      text.add(piece.filled().utf8_lossy())
    }
  }

  (text, false)
}

test "a file's parts have each line once, up to the first that's too long" (
  sizes: List<u8>,
  part: Few,
  piece: Few,
  is_copied: Bool,
) {
  text = sizes.map(size => "x".repeat(size)).join("\n")
  io.save("in", text)
  var reader = io.reader("in")
  folder = io.Folder.open_to_edit(".")
  file = if is_copied { copy_to_disk(edit reader, folder, max_line_bytes) } else { io.open("in") }

  lines = text.bytes.split_inclusive('\n')
  too_long = lines.find_where(line => line.size > max_line_bytes)
  expected = lines[..too_long else lines.size].map(line => "{line.trim().utf8_lossy()}\n").join("")
  expect read_in_parts(file, part * part, piece * 12) == (expected, too_long is not none)
}

test "the first line may lack an ending, and can't be too long" {
  io.save("in", "abc\nde")
  var reader = io.reader("in")
  expect take_line(edit reader, 3) fails LineTooLong {}
  expect take_line(edit reader, 4) == "abc\n".bytes
  expect take_line(edit reader, 2) == "de".bytes
  expect take_line(edit reader, 2).is_empty()
}
