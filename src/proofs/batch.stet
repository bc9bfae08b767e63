// The terms and lemmas for the proof that a batch sorts its records.
part of batch

spec fn string_for(bytes: [u8], entry: u64) -> [u8] { string_at(bytes, u32.wrap(entry)) }

spec fn is_sorted(bytes: [u8], entries: [u64]) -> Bool {
  every later in 0..entries.size {
    every earlier in 0..later {
      not string_for(bytes, entries[later]).less(string_for(bytes, entries[earlier]))
    }
  }
}

// An entry only says that some bytes set its record apart from both neighbors if they do.
spec fn is_marked_truly(bytes: [u8], entries: [u64], position: Int) -> Bool {
  require 0 <= position < entries.size

  (record, size) = (string_for(bytes, entries[position]), Int(entries[position] >> 32))
  size == u32.max_value()
    or (0 < position < entries.size - 1
      and not agree(string_for(bytes, entries[position - 1]), record, size)
      and not agree(record, string_for(bytes, entries[position + 1]), size))
}

// Whether `starts` has the header of each record in the first `size` bytes.
spec fn are_starts(bytes: [u8], size: Int, starts: [u32]) -> Bool {
  if starts.size == 0 { return size == 0 }
  starts[0] == 0
    and end_at(bytes, starts[starts.size - 1]) == size
    and every index in 1..starts.size { starts[index] == end_at(bytes, starts[index - 1]) }
}

spec fn starts_of(entries: [u64]) -> [u32] { entries.map(entry => u32.wrap(entry)) }

spec fn Batch.has_each_record_once(self) -> Bool {
  are_starts(@records.bytes, @records.size, @starts)
    and is_permutation(starts_of(@entries), @starts)
}

spec fn is_mask(mask: u64) -> Bool { mask & (mask +% 1) == 0 }

spec fn numbers_of(entries: [u64], mask: u64) -> [u64] { entries.map(entry => entry & mask) }

spec fn counting(count: Int) -> [u64] { range_list(0, count).map(number => u64.wrap(number)) }

spec fn Source.start(self, number: u64) -> u32 {
  if number < @starts.size { @starts[Int(number)] } else { 0 }
}

spec fn Source.string(self, number: u64) -> [u8] {
  if number < @starts.size { string_at(@bytes, @starts[Int(number)]) } else { [] }
}

spec fn Source.holds_words(self, entries: [u64], depth: Int) -> Bool {
  every entry in entries {
    entry & ~@mask == word_of(@string(entry & @mask), depth) & ~@mask
  }
}

spec fn Source.all_agree(self, entries: [u64], depth: Int) -> Bool {
  every a in entries {
    every b in entries { agree(@string(a & @mask), @string(b & @mask), depth) }
  }
}

spec fn Source.is_before(self, a: u64, b: u64) -> Bool {
  @string(a & @mask).less(@string(b & @mask))
}

spec fn Source.is_in_order(self, entries: [u64]) -> Bool {
  every later in 0..entries.size {
    every earlier in 0..later { not @is_before(entries[later], entries[earlier]) }
  }
}

// Whether those of the first `count` entries that hold one word are in order.
spec fn Source.are_ties_in_order(self, entries: [u64], count: Int) -> Bool {
  every later in 0..min(count, entries.size) {
    every earlier in 0..later {
      if entries[earlier] & ~@mask == entries[later] & ~@mask {
        not @is_before(entries[later], entries[earlier])
      }
    }
  }
}

spec fn do_words_rise(entries: [u64], mask: u64) -> Bool {
  every later in 0..entries.size {
    every earlier in 0..later { entries[earlier] & ~mask <= entries[later] & ~mask }
  }
}

// Whether the entry at `position` holds another word than the one before it.
spec fn differs_at(entries: [u64], position: Int, mask: u64) -> Bool {
  0 < position < entries.size and entries[position - 1] & ~mask != entries[position] & ~mask
}

// Whether `entry` is what `finish_entries` makes of `sorted[position]`.
spec fn Source.is_finished(self, entry: u64, sorted: [u64], position: Int, depth: Int) -> Bool {
  is_apart = differs_at(sorted, position, @mask) and differs_at(sorted, position + 1, @mask)
  0 <= position < sorted.size
    and sorted[position] & @mask < @starts.size
    and u32.wrap(entry) == @starts[Int(sorted[position] & @mask)]
    and entry >> 32 == if is_apart { depth + 8 } else { u32.max_value() }
}

proof fn joined_parts(word: u64, number: u64, mask: u64) {
  require is_mask(mask), number <= mask
  claim ((word & ~mask) | number) & mask == number by bits
  claim ((word & ~mask) | number) & ~mask == word & ~mask by bits
}

proof fn words_rise(entries: [u64], mask: u64) {
  require is_mask(mask), every i in 1..entries.size { entries[i - 1] <= entries[i] }
  claim do_words_rise(entries, mask)
}

proof fn word_decides(source: Source, a: u64, b: u64, depth: Int) {
  spec (first, second) = (source.string(a & source.mask), source.string(b & source.mask))

  require is_mask(source.mask), depth >= 0, agree(first, second, depth)
  require a & ~source.mask == word_of(first, depth) & ~source.mask
  require b & ~source.mask == word_of(second, depth) & ~source.mask

  claim if a & ~source.mask < b & ~source.mask { not source.is_before(b, a) }

  if word_of(first, depth) < word_of(second, depth) {
    block.lower_word_sorts_first(first, second, depth)
  }
}

proof fn words_decide(source: Source, entries: [u64], depth: Int) {
  require is_mask(source.mask), depth >= 0, do_words_rise(entries, source.mask)
  require source.holds_words(entries, depth), source.all_agree(entries, depth)
  require source.are_ties_in_order(entries, entries.size - 1)
  require entries.size < 2
    or source.are_ties_in_order(entries, entries.size)
    or differs_at(entries, entries.size - 1, source.mask)
  claim source.is_in_order(entries)

  prove every later in 0..entries.size {
    every earlier in 0..later { not source.is_before(entries[later], entries[earlier]) }
  } by {
    word_decides(source, entries[earlier], entries[later], depth)
  }
}

proof fn reordering_keeps_words(source: Source, before: [u64], after: [u64], depth: Int) {
  require is_permutation(after, before)
  require source.holds_words(before, depth), source.all_agree(before, depth)
  claim source.holds_words(after, depth) and source.all_agree(after, depth)
}

proof fn ties_agree_further(source: Source, entries: [u64], word: u64, depth: Int) {
  spec mask = source.mask

  require is_mask(mask), depth >= 0, every entry in entries { entry & ~mask == word }
  require source.holds_words(entries, depth), source.all_agree(entries, depth)

  claim source.all_agree(entries, depth + mask.leading_zeros() / 8)

  spec further = depth + mask.leading_zeros() / 8
  prove every a in entries {
    every b in entries {
      agree(source.string(a & mask), source.string(b & mask), further)
    }
  } by {
    equal_words_agree(source.string(a & mask), source.string(b & mask), depth, mask)
  }
}

proof fn equal_words_agree(a: [u8], b: [u8], depth: Int, mask: u64) {
  require agree(a, b, depth), word_of(a, depth) & ~mask == word_of(b, depth) & ~mask
  claim agree(a, b, depth + mask.leading_zeros() / 8)

  spec (first, second) = (word_of(a, depth), word_of(b, depth))
  prove every at in depth..depth + mask.leading_zeros() / 8 {
    block.byte_of(a, at) == block.byte_of(b, at)
  } by {
    top_bytes_are_equal(first, second, mask, at - depth)
    block.word_has_bytes(a, depth, at - depth)
  }
}

proof fn top_bytes_are_equal(a: u64, b: u64, mask: u64, k: Int) {
  require a & ~mask == b & ~mask, 0 <= k < mask.leading_zeros() / 8
  claim u8.wrap(a >> (56 - 8 * k)) == u8.wrap(b >> (56 - 8 * k)) by bits
}

proof fn same_numbers_same_entries(a: [u64], b: [u64], word: u64, mask: u64) {
  require every entry in a { entry & ~mask == word }, every entry in b { entry & ~mask == word }
  require is_permutation(numbers_of(a, mask), numbers_of(b, mask))
  claim is_permutation(a, b)

  permutation_map(numbers_of(a, mask), numbers_of(b, mask), number => word | number)
  prove numbers_of(a, mask).map(number => word | number) == a
  prove numbers_of(b, mask).map(number => word | number) == b
}

proof fn finished_entries_are_true(source: Source, sorted: [u64], entries: [u64], depth: Int) {
  spec (bytes, mask) = (source.bytes, source.mask)

  require depth >= 0, source.holds_words(sorted, depth), source.is_in_order(sorted)
  require entries.size == sorted.size
  require source.starts.size <= u64.max_value()
  require is_permutation(numbers_of(sorted, mask), counting(source.starts.size))
  require every i in 0..entries.size { source.is_finished(entries[i], sorted, i, depth) }

  claim is_sorted(bytes, entries) and is_permutation(starts_of(entries), source.starts)
  claim every position in 0..entries.size { is_marked_truly(bytes, entries, position) }

  prove every i in 0..entries.size {
    string_for(bytes, entries[i]) == source.string(sorted[i] & mask)
  }

  prove every i in 1..entries.size {
    if differs_at(sorted, i, mask) {
      not agree(string_for(bytes, entries[i - 1]), string_for(bytes, entries[i]), depth + 8)
    }
  }

  spec all = counting(source.starts.size)
  permutation_map(numbers_of(sorted, mask), all, number => source.start(number))
  prove numbers_of(sorted, mask).map(number => source.start(number)) == starts_of(entries)
  prove all.map(number => source.start(number)) == source.starts
}

proof fn kept_are_sorted(bytes: [u8], all: [u64], kept: [u32], entries: [u64]) {
  require is_sorted(bytes, all), entries.size == kept.size
  require every i in 0..kept.size { kept[i] < all.size and entries[i] == all[kept[i]] | unknown }
  require every later in 0..kept.size {
    every earlier in 0..later { kept[earlier] < kept[later] }
  }

  claim is_sorted(bytes, entries)
  claim every position in 0..entries.size { is_marked_truly(bytes, entries, position) }
}
