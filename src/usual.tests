import ./buffer { Buffer }
import ./records
import ./samples

fn encoded(fields: Fields) -> List<u8> {
  var block = Buffer.new()
  records.encode(Fields { ..fields, needs_quotes: true }, :by_reference, edit block)
  block.filled()
}

const padding = "\n" + ",".repeat(reach)

// Returns whether the quick reader took the line, which has no LF.
fn expect_agrees(layout: Layout, line: [u8]) -> Bool {
  var quick = QuickReader.new(layout)
  padded = concat([line, padding])
  found = quick.read_plain(padded, 7) else quick.read_quoted(padded, 7) else return false
  payment = layout.read(line.strip_suffix("\r") else line, 7)
  expect found.size == line.size + 1 and encoded(found.fields) == encoded(Fields.of(payment))
  if concat([payment.reference, payment.merchant]).any(byte => byte is ',' | '"' | '\r') {
    expect found.fields.needs_quotes
  }

  true
}

test "a line with a byte changed, or cut short, is read as the general reader would or not at all" {
  layout = Layout.of("reference,merchant,currency,amount,time,note")
  line = each(
    "pay_0123456789abcdefghij,Acme Ltd,usd,19.99,2027-01-04T09:00:00Z,card",
    ",m,USD,1,2027-01-04T09:00:00.5+01:00,\r",
    `"r,1","Joe ""J""","EUR","-5.5","2027-01-04T09:00:00Z",""`,
  )

  expect expect_agrees(layout, line)
  for at in 0..line.size {
    _ = expect_agrees(layout, line.bytes[..at])
    var changed = copy line.bytes
    for byte in "\0\t\r \",-.0@Z[`z\{é".bytes {
      changed[at] = byte
      _ = expect_agrees(layout, changed)
    }
  }
}

test "the quick reader takes up to 255 cells, but only as many as the header" {
  unused = ",".repeat(each(0..=250))
  layout = Layout.of("{unused}reference,merchant,currency,amount,time")
  line = "{unused}r,m,USD,1,2027-01-04T09:00:00Z"
  expect expect_agrees(layout, line)
  expect not expect_agrees(layout, "{line},") and not expect_agrees(layout, ",".repeat(300))
}

test "generated lines are read as the general reader would or not at all" (seed: u64) {
  (export, _) = samples.exports(seed, 50)
  layout = Layout.of(export.lines()[0])
  for line in export.split('\n') { _ = expect_agrees(layout, line) }
}

test "the quick reader gives up on more than 255 cells, or a line of about 64 KB" {
  rest = "r,m,USD,1,2027-01-04T09:00:00Z"
  unused = ",".repeat(each(251, 252, 300))
  expect not expect_agrees(
    Layout.of("{unused}reference,merchant,currency,amount,time"),
    unused + rest,
  )

  layout = Layout.of("reference,merchant,currency,amount,time")
  for size in [65_400, 65_471, 65_472, 65_534, 65_535, 65_536, 70_000] {
    expect expect_agrees(layout, "r".repeat(size - rest.size) + rest) == (size < 65_535)
  }
}
