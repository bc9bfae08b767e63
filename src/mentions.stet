// A *mention* is the reference of a rejected line. It takes no part in any match, and only shows
// that its export has that reference, for other_file.stet. Its record sorts, and is dealt, with
// that reference's payments:
//
//   reference NUL place
//
// The place is only there because the sort is slow on records that tie.
import ./block
import ./buffer { Buffer }

// No payment has a NUL in its reference, and one here would pass for the end of a shorter one.
pub fn can_match(reference: [u8]) -> Bool { not reference.is_empty() and not reference.has(0) }

pub fn encode(reference: [u8], place: Size, edit into: Buffer) {
  require can_match(reference)

  block.add_with(edit into, reference.size + 1 + 8, (edit out) => {
    out[..reference.size].copy_from(reference)
    out[reference.size] = 0
    out.store_be64(reference.size + 1, u64(place))
  })
}
