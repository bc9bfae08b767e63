// What a record's bytes mean, and the proofs that it reads back and sorts as a round needs.
part of records

spec fn part_of(bytes: [u8], start: Int, end: Int) -> [u8] {
  if 0 <= start <= end <= bytes.size { bytes[start..end] } else { [] }
}

spec fn number_of(bytes: [u8], at: Int, size: Int) -> Int {
  big_endian(part_of(bytes, at, at + size))
}

spec fn before_nul(text: [u8]) -> [u8] { text[..text.find(0) else text.size] }
spec fn after_nul(text: [u8]) -> [u8] { part_of(text, before_nul(text).size + 1, text.size) }

spec fn trailer_size(names_size: Int) -> Int {
  if names_size < long_mark { 1 } else { 5 }
}

spec fn names_size_of(record: [u8]) -> Int {
  last = byte_of(record, record.size - 1)
  if last < long_mark or record.size < 5 {
    Int(last)
  } else {
    Int(record.load_le32(record.size - 5))
  }
}

spec fn cents_size_of(record: [u8]) -> Int {
  if byte_of(record, names_size_of(record)) == narrow_tag { narrow_cents_size } else { 8 }
}

spec fn key_size_of(record: [u8]) -> Int { names_size_of(record) + 1 + cents_size_of(record) }

spec fn place_size_of(record: [u8]) -> Int {
  if byte_of(record, key_size_of(record) + 7) % 2 == 1 { 8 } else { narrow_place_size }
}

spec fn tail_start_of(record: [u8]) -> Int { key_size_of(record) + 8 + place_size_of(record) }
spec fn tail_end_of(record: [u8]) -> Int { record.size - trailer_size(names_size_of(record)) }
spec fn is_whole(record: [u8]) -> Bool { tail_start_of(record) <= tail_end_of(record) }

// The names without their last NUL and the currency.
spec fn names_of(record: [u8]) -> [u8] { part_of(record, 0, names_size_of(record) - 4) }

pub spec fn full_names_of(record: [u8]) -> [u8] { part_of(record, 0, names_size_of(record)) }

spec fn tail_of(record: [u8]) -> [u8] {
  part_of(record, tail_start_of(record), tail_end_of(record))
}

pub spec fn key_of(record: [u8]) -> [u8] { part_of(record, 0, key_size_of(record)) }

pub spec fn time_of(record: [u8]) -> Int {
  number_of(record, key_size_of(record), 8) / 2 - time_offset
}

spec fn currency_at(bytes: [u8], end: Int) -> Int {
  Int(byte_of(bytes, end - 3))
    + 256 * Int(byte_of(bytes, end - 2))
    + 65_536 * Int(byte_of(bytes, end - 1))
}

spec fn cents_for(number: Int, size: Int) -> Int {
  if size != 8 { return number - narrow_cents_offset }
  if number < 1 << 63 { number } else { number - (1 << 64) }
}

spec fn cents_of(record: [u8]) -> Int {
  size = cents_size_of(record)
  cents_for(number_of(record, names_size_of(record) + 1, size), size)
}

spec fn tag_for(cents: Int) -> Int {
  if cents < -narrow_cents_offset {
    0
  } else if cents < narrow_cents_offset {
    narrow_tag
  } else {
    2
  }
}

spec fn place_and_flags_of(record: [u8]) -> Int {
  number_of(record, key_size_of(record) + 8, place_size_of(record))
}

spec fn place_and_flags_for(fields: Fields) -> Int {
  fields.place * 4 + Int(fields.is_reference_in_other_file) * 2 + Int(fields.needs_quotes)
}

spec fn reference_of(record: [u8], order: Order) -> [u8] {
  before_nul(if order == :by_reference { names_of(record) } else { tail_of(record) })
}

spec fn merchant_of(record: [u8], order: Order) -> [u8] {
  if order == :by_reference { after_nul(names_of(record)) } else { names_of(record) }
}

spec fn time_text_of(record: [u8], order: Order) -> [u8] {
  if order == :by_reference { tail_of(record) } else { after_nul(tail_of(record)) }
}

// Whether these are the record's fields. No two sets of fields both are, but for their padding.
pub spec fn reads_as(record: [u8], fields: Fields, order: Order) -> Bool {
  fields.reference.string() == reference_of(record, order)
    and fields.merchant.string() == merchant_of(record, order)
    and fields.money.currency == currency_at(record, names_size_of(record))
    and fields.money.cents == cents_of(record)
    and fields.time == time_of(record)
    and fields.time_text.string() == time_text_of(record, order)
    and place_and_flags_for(fields) == place_and_flags_of(record)
}

// Whether a record has the form that `encode` gives it.
pub spec fn is_well_formed(record: [u8], order: Order) -> Bool {
  names_size = names_size_of(record)
  is_whole(record)
    and names_size >= 4
    and byte_of(record, names_size - 4) == 0
    and (order == :by_amount or names_of(record).has(0))
    and not merchant_of(record, order).has(0)
    and byte_of(record, names_size) == tag_for(cents_of(record))
    and time_of(record) <= 1 << 58
}

pub spec fn has_no_nul(fields: Fields) -> Bool {
  not fields.reference.string().has(0) and not fields.merchant.string().has(0)
}

spec fn is_record_of(record: [u8], fields: Fields, order: Order) -> Bool {
  not has_no_nul(fields) or (reads_as(record, fields, order) and is_well_formed(record, order))
}

// Whether a block has gained one record, and kept the others.
spec fn adds_record(before: Buffer, after: Buffer, fields: Fields, order: Order) -> Bool {
  part_of(after.bytes, 0, min(before.size, before.bytes.size))
      == part_of(before.bytes, 0, min(before.size, before.bytes.size))
    and end_at(after.bytes, before.size) == after.size
    and is_record_of(string_at(after.bytes, before.size), fields, order)
}

spec fn are_sizes_for(fields: Fields, cents_size: Int, place_size: Int) -> Bool {
  cents_size == (if tag_for(fields.money.cents) == narrow_tag { narrow_cents_size } else { 8 })
    and (place_size == narrow_place_size or place_size == 8)
}

spec fn names_for(fields: Fields, order: Order) -> [u8] {
  merchant = fields.merchant.string() + [0]
  if order == :by_reference { fields.reference.string() + [0] + merchant } else { merchant }
}

spec fn tail_for(fields: Fields, order: Order) -> [u8] {
  text = fields.time_text.string()
  if order == :by_reference { text } else { fields.reference.string() + [0] + text }
}

spec fn has_numbers(
  bytes: [u8],
  names_size: Int,
  fields: Fields,
  cents_size: Int,
  place_size: Int,
) -> Bool {
  time_at = names_size + 1 + cents_size
  3 <= names_size
    and time_at + 8 + place_size <= bytes.size
    and currency_at(bytes, names_size) == fields.money.currency
    and byte_of(bytes, names_size) == tag_for(fields.money.cents)
    and cents_for(number_of(bytes, names_size + 1, cents_size), cents_size) == fields.money.cents
    and number_of(bytes, time_at, 8) == (fields.time + time_offset) * 2 + Int(place_size == 8)
    and number_of(bytes, time_at + 8, place_size) == place_and_flags_for(fields)
}

// `encode` writes a record of some fields, and `Record.fields` returns fields that a record reads
// as. So the time comes back as it was written, and so does all the rest.
pub proof fn reads_back(record: [u8], written: Fields, found: Fields, order: Order) {
  require has_no_nul(written), is_record_of(record, written, order), reads_as(record, found, order)
  claim found.time == written.time and found.money == written.money and found.place == written.place
  claim found.reference.string() == written.reference.string()
    and found.merchant.string() == written.merchant.string()
    and found.time_text.string() == written.time_text.string()
  claim found.needs_quotes == written.needs_quotes
    and found.is_reference_in_other_file == written.is_reference_in_other_file
}

// Two payments have the same key exactly when they have the same merchant, currency and cents, and
// in round 1 the same reference.
pub proof fn same_key_means_same_payment(
  a: [u8],
  ours: Fields,
  b: [u8],
  theirs: Fields,
  order: Order,
) {
  require is_well_formed(a, order), reads_as(a, ours, order)
  require is_well_formed(b, order), reads_as(b, theirs, order)
  claim (key_of(a) == key_of(b))
    == (ours.money == theirs.money
      and ours.merchant.string() == theirs.merchant.string()
      and (order == :by_amount or ours.reference.string() == theirs.reference.string()))

  if key_of(a) == key_of(b) {
    key_sets_its_size(a, b, order)
  } else if ours.money == theirs.money and names_of(a) == names_of(b) {
    same_parts_same_key(a, b, order)
  }
}

// Two payments have the same names exactly when they have the same reference, merchant and
// currency.
pub proof fn same_names_mean_same_trail(a: [u8], ours: Fields, b: [u8], theirs: Fields) {
  require is_well_formed(a, :by_reference), reads_as(a, ours, :by_reference)
  require is_well_formed(b, :by_reference), reads_as(b, theirs, :by_reference)
  claim (full_names_of(a) == full_names_of(b))
    == (ours.reference.string() == theirs.reference.string()
      and ours.merchant.string() == theirs.merchant.string()
      and ours.money.currency == theirs.money.currency)
}

// Records whose bytes are in order are in order by key, and then by time.
pub proof fn bytes_sort_by_key_and_time(a: [u8], b: [u8], order: Order) {
  require is_well_formed(a, order), is_well_formed(b, order), not b.less(a)
  claim key_of(a).less(key_of(b)) or (key_of(a) == key_of(b) and time_of(a) <= time_of(b))

  spec size = min(key_size_of(a), key_size_of(b))
  if a[..size] == b[..size] {
    key_sets_its_size(a, b, order)
    less_past(b, a, size)
    spec (ours, theirs) = (a[size..size + 8], b[size..size + 8])
    big_endian_order(theirs, ours)
    if ours != theirs { less_before(b[size..], a[size..], 8) }
  } else {
    less_before(b, a, size)
    less_before(key_of(b), key_of(a), size)
  }
}

// No key begins with another.
pub proof fn key_sets_its_size(a: [u8], b: [u8], order: Order) {
  spec size = min(key_size_of(a), key_size_of(b))

  require is_well_formed(a, order), is_well_formed(b, order), a[..size] == b[..size]

  claim names_size_of(a) == names_size_of(b) and key_size_of(a) == key_size_of(b)
}

proof fn same_parts_same_key(a: [u8], b: [u8], order: Order) {
  spec (names_size, size) = (names_size_of(a), key_size_of(a))

  require is_well_formed(a, order), is_well_formed(b, order)
  require names_of(a) == names_of(b), cents_of(a) == cents_of(b)
  require currency_at(a, names_size) == currency_at(b, names_size_of(b))

  claim key_of(a) == key_of(b)

  spec (ours, theirs) = (a[names_size + 1..size], b[names_size + 1..size])

  big_endian_order(ours, theirs)
}

proof fn top_of_word(bytes: [u8], at: Int, size: Int) {
  require 0 <= at, at + 8 <= bytes.size, size == 4 or size == 5 or size == 8
  claim bytes.load_be64(at) >> (64 - 8 * size) == number_of(bytes, at, size)
}

// The first four arguments are the bytes after each part is written.
proof fn parts_read_back(
  named: [u8],
  numbered: [u8],
  tailed: [u8],
  out: [u8],
  fields: Fields,
  order: Order,
  cents_size: Int,
  place_size: Int,
) {
  spec (names, tail) = (names_for(fields, order), tail_for(fields, order))
  spec names_size = names.size + 3
  spec tail_at = names_size + 1 + cents_size + 8 + place_size
  spec trailer_at = tail_at + tail.size
  spec size = trailer_at + trailer_size(names_size)

  require are_sizes_for(fields, cents_size, place_size), appears_at(named, names, 0)
  require has_numbers(numbered, names_size, fields, cents_size, place_size)
  require numbered[..names.size] == named[..names.size]
  require appears_at(tailed, tail, tail_at), tailed[..tail_at] == numbered[..tail_at]
  require size <= out.size, out[..trailer_at] == tailed[..trailer_at]
  require names_size_of(out[..size]) == names_size

  claim is_record_of(out[..size], fields, order)

  spec record = out[..size]
  record_reads_back(record, fields, order, cents_size, place_size)
}

proof fn record_reads_back(
  record: [u8],
  fields: Fields,
  order: Order,
  cents_size: Int,
  place_size: Int,
) {
  spec (names, tail) = (names_for(fields, order), tail_for(fields, order))
  spec names_size = names.size + 3
  spec time_at = names_size + 1 + cents_size
  spec tail_at = time_at + 8 + place_size

  require are_sizes_for(fields, cents_size, place_size), names_size_of(record) == names_size
  require record.size == tail_at + tail.size + trailer_size(names_size)
  require has_numbers(record, names_size, fields, cents_size, place_size)
  require record[..names.size] == names, record[tail_at..tail_at + tail.size] == tail

  claim is_record_of(record, fields, order)
}
