import system { FakeDisk }
import tasks
import ./cursors { Cursor }
import ./pieces
import ./results
import ./totals
import ./ledger { Ledger }

with Fs, Disk, FileInfo, FileControl = FakeDisk.new()

const header = "reference,merchant,currency,amount,time"
const rest = "m,USD,1,2027-01-05T12:00:00Z"

// Returns each payment's reference and line, in sorted order.
fn sort_export(text: Str, piece_bytes: Size, max_line_bytes: Size = 200) -> List<Text> {
  io.save("in", text)
  limits = budget.Budget.of(budget.min_bytes)
  var found = List<Text>()
  _ = results.save("out", drafts => with Ledger = ledger.Books.new() {
    export =
      exports.open("in", :gateway, pieces.Limits { piece_bytes, max_line_bytes }, drafts.folder)
    files = List.filled_by(2, _ => scratch.create(drafts.folder))
    dealt = take_in(export, Plan.of(export, export, limits), files, drafts)
    var cursor = Cursor.new(drafts.folder, limits.sorting), postings = totals.Postings.new()
    for order in records.Order.all {
      cursor.load(
        files,
        if order == :by_reference { dealt.by_reference } else { dealt.by_amount },
        0,
        0,
      )
      while not cursor.is_done() {
        payment = cursor.head().fields(order)
        postings.count_written(:gateway, :missing, payment.money, payment.place)
        name = if order == :by_reference {
          payment.reference.text().utf8_lossy()
        } else {
          "leftover"
        }

        found.push("{name}:{dealt.numbering.line_at(payment.place)}")
        cursor.advance()
      }
    }

    Ledger.post(postings)
    Ledger.close()
  })

  found
}

test "every line is read once, wherever the pieces end" {
  ending = each("\n", "\r\n")
  lines: List<Text> = [header, "c,{rest}", "", "a,{rest}", "junk", "b,{rest}"]
  text = lines.join(ending) + if each(true, false) { ending } else { "" }
  expect sort_export(text, each(1, 2, 31, 32, 33, 70, 200)) == ["a:4", "b:6", "c:2"]
  expect io.read_text("out/rejected.csv")
    == "file,line,reason,text\ngateway,3,blank_line,\ngateway,5,wrong_cell_count,junk\n"
}

test "a header alone is an empty export, and an empty file isn't an export" {
  expect sort_export(header, 50).is_empty()
  expect sort_export("", 50) fails BadExport { problem: :bad_header(_), .. }
}

test "a line that the budget can't hold stops the run" {
  line = "{"r".repeat(50)},{rest}{each("", "\n")}"
  piece_bytes = each(1, 7, 50)
  expect sort_export("{header}\n{line}", piece_bytes, line.size).size == 1
  expect sort_export("{header}\n{line}", piece_bytes, line.size - 1) fails BadExport {
    problem: :line_too_long(2),
    ..,
  }
}

test "payments with no reference are left over" {
  expect sort_export("{header}\n,{rest}\na,{rest}\n,{rest}", 50)
    == ["a:3", "leftover:2", "leftover:4"]
}

type Stage = opened | sampled

// No rows are written, so a read that works has to end with a failure too.
type WasRead {}

// Reads an export that holds `text` until some stage, and then `later`.
fn read_changing(text: Str, later: Str, stage: Stage) {
  io.save("in", text)
  limits = budget.Budget.of(budget.min_bytes)
  _ = results.save("out", drafts => with Ledger = ledger.Books.new() {
    export = exports.open("in", :gateway, limits.reading, drafts.folder)
    if stage == :opened { rewrite_in_place(later) }
    plan = Plan.of(export, export, limits)
    if stage == :sampled { rewrite_in_place(later) }
    _ = take_in(export, plan, [scratch.create(drafts.folder)], drafts)
    fail WasRead {}
  })
}

fn rewrite_in_place(text: Str) {
  _ = tasks.sleep(1s)
  file = io.open_to_write("in")
  file.write_at(0, text)
  file.resize(text.size)
}

test "an export that grows while it's read stops the run" {
  text = "{header}\na,{rest}\n"
  expect read_changing(text, "{text}b,{rest}\n", :opened) fails io.Error { reason: :changed, .. }
}

test "any change to an export while it's read stops the run" (
  position: u8,
  removed: u8,
  added: Text,
  stage: Stage,
) {
  text = "{header}\na,{rest}\nb,{rest}\n"
  start = Int(position) % (text.size + 1)
  end = min(start + each(Int(removed), added.size), text.size)
  later = "{text[..start]}{added}{text[end..]}"
  if later == text { return }
  expect read_changing(text, later, stage) fails io.Error { reason: :changed, .. }
}
