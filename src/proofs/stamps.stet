// Proves that a usual time is read as std reads it, and that a short one is written as it was read.
part of stamps

// Whether this is the time that `time.parse` finds in the text.
pub spec fn means(text: [u8], micros: Int) -> Bool {
  time.is_valid_timestamp(text)
    and time.parsed_timestamp(text) is some((seconds, nanos, _))
    and micros == seconds * 1_000_000 + nanos / 1000
}

pub spec fn is_short_text_of(text: [u8], micros: Int) -> Bool {
  text.size == short_size
    and starts_usually(text)
    and text[clock_end] == 'Z'
    and micros == seconds_shown(text) * 1_000_000
}

spec fn digit_at(text: [u8], at: Int) -> Int {
  if 0 <= at < text.size { Int(text[at]) - 48 } else { -1 }
}

spec fn has_pair_at(text: [u8], at: Int) -> Bool {
  0 <= digit_at(text, at) <= 9 and 0 <= digit_at(text, at + 1) <= 9
}

spec fn pair_at(text: [u8], at: Int) -> Int { 10 * digit_at(text, at) + digit_at(text, at + 1) }

// As in 27-01-04.
spec fn has_three_pairs_at(text: [u8], at: Int, between: u8) -> Bool {
  has_pair_at(text, at)
    and has_pair_at(text, at + 3)
    and has_pair_at(text, at + 6)
    and text[at + 2] == between
    and text[at + 5] == between
}

// The years count from 2000. These two are ordinary code so that the build can check the tables.
fn days_in(year: Int, month: Int) -> Int {
  if month == 2 { return 28 + Int(year % 4 == 0) }
  if month is 4 | 6 | 9 | 11 { 30 } else { 31 }
}

fn days_before(year: u8, month: u8) -> Int {
  in_year = (367 * Int(month) - 362) / 12 - if month > 2 { 2 - Int(year % 4 == 0) } else { 0 }
  365 * Int(year) + (Int(year) + 3) / 4 + in_year
}

spec fn is_day(year: Int, month: Int, day: Int) -> Bool {
  0 <= year < 100 and 1 <= month <= 12 and 1 <= day <= days_in(year, month)
}

spec fn day_shown(text: [u8]) -> Int {
  days_before(u8.wrap(pair_at(text, 2)), u8.wrap(pair_at(text, 5))) + pair_at(text, 8) - 1
}

spec fn starts_usually(text: [u8]) -> Bool {
  text.size > clock_end
    and text[0] == '2'
    and text[1] == '0'
    and text[10] == 'T'
    and has_three_pairs_at(text, 2, '-')
    and has_three_pairs_at(text, 11, ':')
    and is_day(pair_at(text, 2), pair_at(text, 5), pair_at(text, 8))
    and pair_at(text, 11) < 24
    and pair_at(text, 14) < 60
    and pair_at(text, 17) < 60
}

spec fn seconds_shown(text: [u8]) -> Int {
  clock = 3600 * pair_at(text, 11) + 60 * pair_at(text, 14) + pair_at(text, 17)
  century_start + day_shown(text) * day_seconds + clock
}

spec fn zone_start(ending: [u8]) -> Int {
  if ending.size > 0 and ending[0] == '.' { ending.skip(1, ascii_set("0123456789")) } else { 0 }
}

// What the digit at offset `at` of an ending is worth.
spec fn unit_of(at: Int) -> Int {
  if 1 <= at <= 6 { [100_000, 10_000, 1000, 100, 10, 1][at - 1] } else { 0 }
}

spec fn digit_before(ending: [u8], at: Int, end: Int) -> Int {
  if at < end { digit_at(ending, at) } else { 0 }
}

spec fn fraction_micros(ending: [u8], end: Int) -> Int {
  100_000 * digit_before(ending, 1, end)
    + 10_000 * digit_before(ending, 2, end)
    + 1000 * digit_before(ending, 3, end)
    + 100 * digit_before(ending, 4, end)
    + 10 * digit_before(ending, 5, end)
    + digit_before(ending, 6, end)
}

spec fn is_usual_ending(ending: [u8]) -> Bool {
  at = zone_start(ending)
  is_offset = ending.size == at + 6
    and (ending[at] == '+' or ending[at] == '-')
    and ending[at + 3] == ':'
    and has_pair_at(ending, at + 1)
    and pair_at(ending, at + 1) < 24
    and has_pair_at(ending, at + 4)
    and pair_at(ending, at + 4) < 60
  at != 1
    and at <= 1 + max_fraction_digits
    and (is_offset or (ending.size == at + 1 and ending[at] == 'Z'))
}

spec fn minutes_east(ending: [u8]) -> Int {
  at = zone_start(ending)
  if ending.size != at + 6 { return 0 }
  minutes = 60 * pair_at(ending, at + 1) + pair_at(ending, at + 4)
  if ending[at] == '-' { -minutes } else { minutes }
}

spec fn micros_added(ending: [u8]) -> Int {
  fraction_micros(ending, zone_start(ending)) - 60_000_000 * minutes_east(ending)
}

fn is_month_right(listed: Month, year: u8, month: u8) -> Bool {
  if not (1 <= month <= 12) { return listed.days == 0 }
  listed.days == days_in(year, month) and listed.start == days_before(year, month)
}

// The build checks each table against its type.
type Months = List<Month>
  where it.size == 128 * 32
    and every index in 0..100 * 32 { is_month_right(it[index], u8(index / 32), u8(index % 32)) }

fn is_date_listed(listed: [u64], year: u8, month: u8, day: u8) -> Bool {
  day > days_in(year, month)
    or listed.get(days_before(year, month) + day - 1) == word_for(year, month, day, '-')
}

fn word_for(first: u8, second: u8, third: u8, between: u8) -> u64 {
  pair_for(first)
    + (u64(between) << 16)
    + (pair_for(second) << 24)
    + (u64(between) << 40)
    + (pair_for(third) << 48)
}

fn pair_for(number: u8) -> u64 { u64(number / 10) + '0' + 256 * (u64(number % 10) + '0') }

type Dates = List<u64>
  where every year in 0..100 {
    every month in 1..13 {
      every day in 1..32 { is_date_listed(it, u8(year), u8(month), u8(day)) }
    }
  }

type Sixty = List<u16>
  where it.size == 60 and every number in 0..60 { it[number] == number / 10 + 256 * (number % 10) }

proof fn month_is_listed(year: Int, month: Int) {
  require 0 <= year < 100, 0 <= month < 20
  claim is_month_right(months[year * 32 + month], u8(year), u8(month))
}

proof fn word_is_for_pairs(text: [u8], at: Int, between: u8) {
  require 0 <= at, at + 8 <= text.size, has_three_pairs_at(text, at, between)
  claim text.load_le64(at) == word_for(
    u8(pair_at(text, at)),
    u8(pair_at(text, at + 3)),
    u8(pair_at(text, at + 6)),
    between,
  )
}

// Whether `put` would find these words for the time.
spec fn are_words_for(micros: Int, date: u64, clock: u64) -> Bool {
  seconds = micros / 1_000_000 - century_start
  seconds >= 0
    and dates.get(seconds / 3600 / 24) == date
    and clock == word_for(u8(seconds / 3600 % 24), u8(seconds / 60 % 60), u8(seconds % 60), ':')
}

proof fn short_text_is_written(text: [u8], micros: Int, out: [u8]) {
  require is_short_text_of(text, micros), out.size >= short_size
  require out[0] == '2', out[1] == '0', out[10] == 'T', out[clock_end] == 'Z'
  require are_words_for(micros, out.load_le64(2), out.load_le64(11))
  claim out[..short_size] == text

  spec seconds = micros / 1_000_000 - century_start
  prove day_shown(text) >= 0 and seconds == seconds_shown(text) - century_start
  prove seconds / 3600 == 24 * day_shown(text) + pair_at(text, 11)
  prove seconds / 60 == 60 * (seconds / 3600) + pair_at(text, 14)
  prove seconds / 3600 / 24 == day_shown(text) and seconds / 3600 % 24 == pair_at(text, 11)
  word_is_for_pairs(text, 2, '-')
  word_is_for_pairs(text, 11, ':')
  loads_same(out, 2, text, 2)
  loads_same(out, 11, text, 11)
}

proof fn date_has_numbers(text: [u8], date: u64) {
  require text.size > clock_end, three_numbers(text.load_le64(2), zero_date, highest_date) == date
  claim has_three_pairs_at(text, 2, '-') and pair_at(text, 5) < 20
  claim date & 127 == pair_at(text, 2) and (date >> 24) & 31 == pair_at(text, 5)
  claim u8.wrap(date >> 48) == pair_at(text, 8)
}

proof fn clock_has_numbers(text: [u8], clock: u64) {
  require text.size > clock_end,
    three_numbers(text.load_le64(11), zero_clock, highest_clock) == clock
  claim has_three_pairs_at(text, 11, ':') and pair_at(text, 14) < 60 and pair_at(text, 17) < 60
  claim u8.wrap(clock) == pair_at(text, 11) and u8.wrap(clock >> 24) == pair_at(text, 14)
  claim u8.wrap(clock >> 48) == pair_at(text, 17)
}

proof fn std_agrees(text: [u8]) {
  spec ending = text[clock_end..]

  require starts_usually(text)

  claim if is_usual_ending(ending) {
    means(text, seconds_shown(text) * 1_000_000 + micros_added(ending))
  }

  if is_usual_ending(ending) {
    spec date = time.Date {
      year: 2000 + pair_at(text, 2),
      month: pair_at(text, 5),
      day: pair_at(text, 8),
    }

    prove time.parsed_date(text[..10]) == date
    prove time.epoch_day(date) == century_start / day_seconds + day_shown(text)

    spec end = zone_start(ending)
    prove every at in 20..clock_end + end { '0' <= text[at] <= '9' }

    std_finds_the_parts(text, date, clock_end + end, minutes_east(ending))
  }
}

proof fn std_finds_the_parts(text: [u8], date: time.Date, zone: Int, east: Int) {
  spec clock = 3600 * pair_at(text, 11) + 60 * pair_at(text, 14) + pair_at(text, 17)
  spec minutes = 60 * pair_at(text, zone + 1) + pair_at(text, zone + 4)

  require clock_end <= zone <= 20 + max_fraction_digits, zone < text.size
  require time.parsed_date(text[..10]) == date, text[10] == 'T', has_three_pairs_at(text, 11, ':')
  require pair_at(text, 11) < 24, pair_at(text, 14) < 60, pair_at(text, 17) < 60
  require zone == clock_end or (zone > 20 and text[clock_end] == '.')
  require every at in 20..zone { '0' <= text[at] <= '9' }
  require if text.size == zone + 1 {
    text[zone] == 'Z' and east == 0
  } else {
    text.size == zone + 6
      and ((text[zone] == '+' and east == minutes) or (text[zone] == '-' and east == -minutes))
      and text[zone + 3] == ':'
      and has_pair_at(text, zone + 1)
      and pair_at(text, zone + 1) < 24
      and has_pair_at(text, zone + 4)
      and pair_at(text, zone + 4) < 60
  }

  claim time.parsed_timestamp(text) is some((seconds, nanos, _))
    and nanos == time.fraction_nanos(text[min(20, zone)..zone])
    and seconds == time.epoch_day(date) * day_seconds + clock - 60 * east
}
