import system { FakeDisk }
import ./buffer { Padded }
import ./payment { Money, currency_of }

with Fs, Disk, FileInfo, FileControl = FakeDisk.new()

fn names_with(reference: Str) -> Text { "{reference}\0m\0USD" }

fn Trail.add_line(edit self, side: Side, reference: Str) {
  @spill_if_full()
  @add(side, names_with(reference), Fields {
    reference: Padded.of(reference),
    merchant: Padded.of("m"),
    money: Money { currency: currency_of("USD"), cents: 1 },
    time: 0,
    time_text: Padded.of("t"),
    place: 0,
    needs_quotes: false,
  })
}

fn Trail.drop_block(edit self, folder: io.Folder) {
  numbering = Numbering { section_bits: 8, first_lines: [2] }
  var groups = 0, rows = Rows.new(), leftovers = [Spool.new(folder, 1000), Spool.new(folder, 1000)]
  _ = @hand_on([numbering, numbering], edit groups, edit rows, edit leftovers)
}

fn trail_of_b(folder: io.Folder) -> Trail {
  var trail = Trail.new(Fee {}, folder, each(1, 1000))
  for side in Side.all { trail.add_line(side, "b") }
  trail
}

test "a trail takes its own lines, and no stranger" {
  folder = io.Folder.open_to_edit(".")
  reference = each("a", "b", "bb")
  expect trail_of_b(folder).can_take(names_with(reference)) == (reference == "b")
}

test "a trail takes no lines while it's handed on, and afterward only those of a later trail" {
  folder = io.Folder.open_to_edit(".")
  var trail = trail_of_b(folder)
  reference = each("a", "b", "bb")
  trail.drop_block(folder)
  expect not trail.can_take(names_with(reference))
  trail.drop_block(folder)
  expect trail.can_take(names_with(reference)) == (reference == "bb")
}
