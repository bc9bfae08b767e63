import system { FakeDisk }
import ./payment { Money, Payment, currency_of }
import ./records
import ./results
import ./totals { Totals }

with Fs, Disk, FileInfo, FileControl = FakeDisk.new()

test "late probable matches go after the others" {
  _ = results.save("out", drafts => {
    for merchant in ["late", "early"] {
      money = Money { currency: currency_of("USD"), cents: 1 }
      paid = Payment { place: 2, reference: "", merchant, money, time: 0, time_text: "noon" }
      var written = Rows.new()
      line = rows.Line { fields: records.Fields.of(paid), number: 2 }
      written.add_probable(line, line)
      drafts.write(written, is_late: merchant == "late")
    }

    Totals.new()
  })

  text = io.read_text("out/probable.csv")
  expect text.lines().map(row => row.cut(',').0) == ["merchant", "early", "late"]
}

test "ambiguous rows are renumbered whole, wherever a piece of them ends" {
  filler = "x".repeat(renumbered_bytes - each(0..12))
  _ = results.save("out", drafts => {
    drafts.add_ambiguous("1,{filler}\n1,a\n2,{filler}\n", 9)
    Totals.new()
  })

  expect io.read_text("out/ambiguous.csv").lines()[1..].join(" ") == "10,{filler} 10,a 11,{filler}"
}
