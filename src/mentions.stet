// A *mention* is the reference of a rejected line. It takes no part in any match, and only shows
// that its export has that reference. Its record sorts, and is dealt, with that reference's
// payments:
//
//   reference NUL place
//
// The place is only there because the sort is slow on records that tie.
import ./block
import ./buffer { Buffer }
import ./cursors { Cursor }
import ./records { Record }

// No payment has a NUL in its reference, and one here would pass for the end of a shorter one.
pub fn can_match(reference: [u8]) -> Bool { not reference.is_empty() and not reference.has(0) }

pub fn encode(reference: [u8], place: Size, edit into: Buffer) {
  require can_match(reference)

  block.add_with(edit into, reference.size + 1 + 8, (edit out) => {
    out[..reference.size].copy_from(reference)
    out[reference.size] = 0
    out.store_be64(reference.size + 1, u64(place))
  })
}

// Flags each of a block's leftovers whose reference is among `mentions`. They have to come in order
// of reference, from one call to the next too.
pub fn flag(edit leftovers: Buffer, edit mentions: Cursor) {
  var at = 0
  while at < leftovers.size {
    reference = Record.at(leftovers, at).fields(:by_amount).reference
    key = reference.bytes[..reference.size + 1]  // It has a NUL after it.
    while not mentions.is_done() and mentions.record(0).less(key) {
      mentions.advance()
      mentions.refill()
    }

    if mentions.record(0).starts_with(key) { records.flag_in_other_file(edit leftovers, at) }
    at += block.size_at(leftovers.bytes, at)
  }
}
