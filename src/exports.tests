import system { FakeDisk }

with Fs, Disk, FileInfo, FileControl = FakeDisk.new()

const header = "reference,merchant,currency,amount,time"
const rest = "m,USD,1,2027-01-05T12:00:00Z"

// Returns each payment's reference and line, in sorted order.
fn sort_export(text: Str, piece_bytes: Size, max_line_bytes: Size = 200) -> List<Text> {
  io.save("in", text)
  sorting = sorter.Limits { batch_bytes: 200, merge_bytes: 200, buffer_bytes: 50 }
  var found = List<Text>()
  _ = results.save("out", drafts => {
    var sums = Totals.new(), postings = totals.Postings.new(), record = List<u8>()
    export = Export.open("in", :gateway, Budget { sorting, piece_bytes, max_line_bytes })
    var stream = export.sort("out", drafts, edit sums).into_stream()
    while stream.read(edit record) {
      payment = records.decode(record, :by_reference)
      postings.count_result(:gateway, :missing, payment.money)
      found.push("{payment.reference.utf8_lossy()}:{payment.line}")
    }

    sums.add_all(postings)
    sums
  })

  found
}

test "every line is read once, wherever the pieces end" {
  ending = each("\n", "\r\n")
  lines: List<Text> = [header, "c,{rest}", "", "a,{rest}", "junk", "b,{rest}"]
  text = lines.join(ending) + if each(true, false) { ending } else { "" }
  expect sort_export(text, each(1, 2, 31, 32, 33, 70, 200)) == ["a:4", "b:6", "c:2"]
  expect io.read_text("out/rejected.csv")
    == "file,line,reason,text\ngateway,3,blank_line,\ngateway,5,wrong_cell_count,junk\n"
}

test "a header alone is an empty export, and an empty file isn't an export" {
  expect sort_export(header, 50).is_empty()
  expect sort_export("", 50) fails BadExport { problem: :bad_header(_), .. }
}

test "a line that the budget can't hold stops the run" {
  line = "{"r".repeat(50)},{rest}{each("", "\n")}"
  piece_bytes = each(1, 7, 50)
  expect sort_export("{header}\n{line}", piece_bytes, line.size).size == 1
  expect sort_export("{header}\n{line}", piece_bytes, line.size - 1) fails BadExport {
    problem: :line_too_long(2),
    ..,
  }
}
