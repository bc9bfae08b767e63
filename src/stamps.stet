// Reads and writes the usual forms of time, eight bytes at once. They're in the years 2000 to 2099,
// and have a capital T, no leap second, up to twelve decimals, and Z or an offset such as +01:00.
part proofs/stamps

import time
import ./payment { Micros }

const clock_end = "2027-01-04T09:00:00".size

// A usual time of this size has no fraction and ends with Z, so `put` can write its text again.
pub const short_size = clock_end + 1

const century_start = 946_684_800  // in seconds since 1970
const day_seconds = 86_400

// How many days of the century come before each of its months, and before its end.
const month_starts: List<u16> = List.filled_by(100 * 12 + 1, index => {
  (year, month) = (index / 12, index % 12)
  leap_days = (year + if month < 2 { 3 } else { 4 }) / 4
  u16(year * 365 + leap_days + [0, 31, 59, 90, 120, 151, 181, 212, 243, 273, 304, 334][month])
})

// The same by year and month, with 0 days for a month that doesn't exist.
data Month { start: u16 = 0, days: u16 = 0 }

const months: Months = List.filled_by(128 * 32, index => {
  (year, month) = (index / 32, index % 32)
  if year >= 100 or not (1 <= month <= 12) { return Month {} }
  start = month_starts[year * 12 + month - 1]
  Month { start, days: month_starts[year * 12 + month] - start }
})

const zero_date = "00-00-00".bytes.load_le64(0)
const zero_clock = "00:00:00".bytes.load_le64(0)
const highest_date = "99-19-39".bytes.load_le64(0)
const highest_clock = "29:59:59".bytes.load_le64(0)

// Reads the three numbers of a word such as 27-01-04, if each byte is from that of `zeros` to that
// of `highest`. Each number is left in the place of its first digit.
inline fn three_numbers(word: u64, zeros: u64, highest: u64) -> u64? {
  digits = word ^ zeros

  // Adding this sets the top bit of a byte that's too high.
  headroom = 0x7f7f_7f7f_7f7f_7f7f ^ highest ^ zeros
  if ((digits +% headroom) | digits) & 0x8080_8080_8080_8080 != 0 { return none }
  (digits *% 10) +% (digits >> 8)
}

// Returns the seconds since 1970 that the date and the clock show.
inline fn local_seconds(text: [u8]) -> Int? {
  require text.size > clock_end
  claim if result is some(seconds) { starts_usually(text) and seconds == seconds_shown(text) }

  if text[0] != '2' or text[1] != '0' or text[10] != 'T' { return none }
  date = try three_numbers(text.load_le64(2), zero_date, highest_date)
  proof date_has_numbers(text, date)
  proof month_is_listed(pair_at(text, 2), pair_at(text, 5))
  month = months[Int(date & 127) * 32 + Int((date >> 24) & 31)]
  day = Int(u8.wrap(date >> 48)) - 1
  if not (0 <= day < month.days) { return none }

  clock = try three_numbers(text.load_le64(11), zero_clock, highest_clock)
  proof clock_has_numbers(text, clock)
  seconds = Int(u8.wrap(clock)) * 3600 + Int(u8.wrap(clock >> 24)) * 60 + u8.wrap(clock >> 48)
  if seconds >= day_seconds { return none }
  century_start + (month.start + day) * day_seconds + seconds
}

const max_fraction_digits = 12

// Returns the microseconds that a fraction and an offset add.
fn ending_micros(ending: [u8]) -> Int? {
  claim if result is some(micros) { is_usual_ending(ending) and micros == micros_added(ending) }

  var micros = 0, at = 0
  if ending.first() == '.' {
    var unit = 100_000
    at = 1
    while ending.get(at)?.to_digit(10) is some(digit) {
      invariant 1 <= at <= ending.size and every i in 1..at { '0' <= ending[i] <= '9' }
      invariant unit == unit_of(at) and micros == fraction_micros(ending, at)

      micros += Int(digit) * unit
      unit /= 10
      at += 1
    }

    if at == 1 or at > 1 + max_fraction_digits { return none }
  }

  prove at == zone_start(ending) and micros == fraction_micros(ending, at)
  zone = ending[at..]
  if zone is ['Z'] { return micros }
  [sign, _, _, ':', _, _] = zone else return none
  minutes = (try zone[1..3].parse_digits_max(10, 23)) * 60 + try zone[4..].parse_digits_max(10, 59)
  match sign {
    '+' => micros - minutes * 60_000_000
    '-' => micros + minutes * 60_000_000
    else => none
  }
}

// Returns none for any other text, which `time.parse` may still accept.
pub inline fn parse(text: [u8]) -> Micros? {
  claim if result is some(micros) { means(text, micros) }
  claim if result is some(micros) and text.size == short_size { is_short_text_of(text, micros) }

  if text.size < short_size { return none }
  micros = (try local_seconds(text)) * 1_000_000
  proof std_agrees(text)
  if text.size == short_size and text[clock_end] == 'Z' { return micros }
  micros + try ending_micros(text[clock_end..])
}

inline fn two_digits(number: Int) -> u64 { u64(number / 10) | (u64(number % 10) << 8) }

// Each day of the century, as in 27-01-04.
const dates: Dates = List
  .filled_by(100 * 12, index => {
    month = zero_date | two_digits(index / 12) | (two_digits(index % 12 + 1) << 24)
    days = month_starts[index + 1] - month_starts[index]
    List.filled_by(days, day => month | (two_digits(day + 1) << 48))
  })
  .flatten()

const sixty: Sixty = List.filled_by(60, number => u16(two_digits(number)))

// Writes a time that was parsed from `short_size` bytes.
pub inline fn put(edit out: [u8], micros: Micros) {
  require out.size >= short_size
  claim every text: List<u8> {
    if is_short_text_of(text, micros) { out[..short_size] == text }
  }

  seconds = u32(u64(micros) / 1_000_000 - century_start)
  (minutes, hours) = (seconds / 60, seconds / 3600)
  clock =
    u64(sixty[hours % 24]) | (u64(sixty[minutes % 60]) << 24) | (u64(sixty[seconds % 60]) << 48)
  (out[0], out[1], out[10], out[clock_end]) = ('2', '0', 'T', 'Z')
  out.store_le64(2, dates[hours / 24])
  out.store_le64(11, zero_clock | clock)
  prove zero_clock | clock == word_for(u8(hours % 24), u8(minutes % 60), u8(seconds % 60), ':')
  prove every text: List<u8> {
    if is_short_text_of(text, micros) { out[..short_size] == text }
  } by {
    short_text_is_written(text, micros, out)
  }
}
