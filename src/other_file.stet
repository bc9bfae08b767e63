// The rule for `reference_in_other_file`. It's yes exactly when the other export has the payment's
// reference, either on a payment or on a rejected line.
//
// A record starts out unflagged, and nothing ever clears its flag. One with no reference skips
// round 1, and so stays unflagged. Any other is in the same bucket as all the lines with its
// reference, and each half of the rule has a function here:
//
// - **On a payment.** Round 1 passes each payment that isn't an exact match through
//   `flagged_fields`.
// - **On a rejected line.** Copies and trails are flagged by then, since both exports have payments
//   in them. That leaves the other leftovers, which pass through `flag_mentioned` on their way to
//   round 3, if the other export has any mentions in their bucket.
import ./block
import ./buffer { Buffer }
import ./cursors { Cursor }
import ./records { Fields, Record }

// Returns the fields of the payment that round 1 has come to, flagged if any payment in `other` has
// its reference. If `other` is known to have a copy of it, there's no need to look.
pub inline fn flagged_fields(head: Record, other: Cursor, has_copy: Bool) -> Fields {
  from head

  var fields = head.fields(:by_reference)
  fields.is_reference_in_other_file = has_copy or is_on_payment(head, other)
  fields
}

// The head sorts between the other file's previous payment and its head, so if any payment there
// has this reference, one of those two does.
fn is_on_payment(head: Record, other: Cursor) -> Bool {
  reference = head.bucket_key(:by_reference)
  other.record(-1).starts_with(reference) or other.record(0).starts_with(reference)
}

// Flags each of a block's leftovers whose reference is among `mentions`. They have to come in order
// of reference, from one call to the next too.
pub fn flag_mentioned(edit leftovers: Buffer, edit mentions: Cursor) {
  var at = 0
  while at < leftovers.size {
    reference = Record.at(leftovers, at).fields(:by_amount).reference
    key = reference.bytes[..reference.size + 1]  // It has a NUL after it.
    while not mentions.is_done() and mentions.record(0).less(key) {
      mentions.advance()
      mentions.refill()
    }

    if mentions.record(0).starts_with(key) { records.flag_in_other_file(edit leftovers, at) }
    at += block.size_at(leftovers.bytes, at)
  }
}
