// Counts and writes the decimal digits of a u64, without dividing.

part proofs/digits

// The largest u64 has this many digits.
pub const max_count = 20

pub type Count = Int where 1 <= it <= max_count

const powers_of_ten = make_powers_of_ten()

fn make_powers_of_ten() -> [u64; max_count] {
  var powers = [u64(1); max_count]
  for exponent in 1..max_count { powers[exponent] = powers[exponent - 1] * 10 }
  powers
}

// The text of 00 to 99, with the first character in the low byte.
const pairs = make_pairs()

fn make_pairs() -> [u16; 100] {
  var texts = [u16(0); 100]
  for n in 0..100 { texts[n] = u16(('0' + n / 10) + ('0' + n % 10) * 256) }
  texts
}

// By how many of its top bits are zero, a number has the `fewest` digits, or one more if it reaches
// the `power` of ten.
data Lengths { fewest: [Fewest; 65], power: [u64; 65] }
type Fewest = u8 where 1 <= it < max_count

const lengths = make_lengths()

fn make_lengths() -> Lengths {
  var made = Lengths { fewest: [1; 65], power: [0; 65] }
  for bits in 0..=64 {
    // 1233 / 4096 is just under log10(2).
    fewest = max((bits * 1233) >> 12, 1)
    made.fewest[64 - bits] = u8(fewest)
    made.power[64 - bits] = powers_of_ten[fewest]
  }

  made
}

// Returns how many digits a number has. Zero has one.
pub inline fn count(number: u64) -> Count {
  claim drop_digits(number, result) == 0
  claim result == 1 or drop_digits(number, result - 1) > 0

  zero_bits = number.leading_zeros()
  Int(lengths.fewest[zero_bits]) + Int(number >= lengths.power[zero_bits])
}

// Fills `run` with a number's last digits, and with leading zeros if it has too few. Returns the
// number that the other digits make.
pub inline fn write(edit run: [u8], number: u64) -> u64 {
  claim result == drop_digits(number, run.size)
  claim every i, digit in run { digit == '0' + drop_digits(number, run.size - 1 - i) % 10 }

  // Each pass takes two pairs, so that it waits for only one wide multiplication.
  var rest = number, end = run.size
  while end >= 4 {
    invariant rest == drop_digits(number, run.size - end)
    invariant every i in end..run.size {
      run[i] == '0' + drop_digits(number, run.size - 1 - i) % 10
    }

    proof drop_four_more(number, run.size - end)
    above = over_10_000(rest)
    (high, low) = split_in_pairs(rest - above * 10_000)
    put_pair(edit run, end - 2, low)
    put_pair(edit run, end - 4, high)

    // The two pairs are the next four digits that division by ten would give.
    prove run[end - 1] == '0' + rest % 10
    prove run[end - 2] == '0' + rest / 10 % 10  // This isn't needed, but completes the pair.
    prove run[end - 3] == '0' + rest / 100 % 10
    prove run[end - 4] == '0' + rest / 1000 % 10  // This isn't needed, but completes the four.
    rest = above
    end -= 4
  }

  proof drop_four_more(number, run.size - end)
  match end {
    3 => {
      above = over_1000(rest)
      (high, low) = split_in_pairs(rest - above * 1000)
      put_pair(edit run, 1, low)
      run[0] = '0' + u8(high)
      above
    }
    2 => {
      above = over_100(rest)
      put_pair(edit run, 0, rest - above * 100)
      above
    }
    1 => {
      above = over_10(rest)
      run[0] = '0' + u8(rest - above * 10)
      above
    }
    else => rest
  }
}

inline fn put_pair(edit run: [u8], at: Size, pair: u64) {
  require at + 2 <= run.size, pair < 100
  claim run[at] == '0' + pair / 10, run[at + 1] == '0' + pair % 10
  claim every i in 0..run.size { i == at or i == at + 1 or run[i] == (old run)[i] }

  run.store_le16(at, pairs[pair])
}

// The functions below make digits in a block: a u64 that's read as eight bytes of text, with the
// first in its low byte. A digit is its value there, and not yet a character, so the leading zeros
// are empty bytes. The places in a block are counted from its right.

// ORing this into a block turns its digits into characters.
pub const zeros: u64 = 0x3030_3030_3030_3030

// `last_eight`, `last_four` and `last_pair` are only right for a short number, which has up to this
// many digits.
pub const max_short_count = 12
pub const short_limit = u64(10).pow(max_short_count)

// A number that's been split into its last few digits and the rest. A split can be made before the
// number is known to be short, which saves time, but whoever reads it has to prove that it was.
pub type Split { number: u64, low: u64, high: u64 }

// The last digits, as a block.
pub inline fn Split.block(self) -> u64 {
  proved require @number < short_limit

  @low
}

// The number that the other digits make.
pub inline fn Split.rest(self) -> u64 {
  proved require @number < short_limit

  @high
}

pub inline fn last_eight(number: u64) -> Split {
  claim result.is_of(number, 8, 0)

  first = last_four(number, 0)
  next = last_four(first.high, 4)
  proof splits_join(first, next, 4, 0)
  first.join(next)
}

// Returns all twenty digits of any number: the last eight, the eight before those, and the first
// four.
pub inline fn all_twenty(number: u64) -> (u64, u64, u64) {
  claim has_digits(result.0, number, 8, 0)
  claim has_digits(result.1, drop_digits(number, 8), 8, 0)
  claim has_digits(result.2, drop_digits(number, 16), 4, 0)

  // The parts are split off first, so that none has to wait for another's pairs.
  above = over_100_million(number)
  low = last_eight(number - above * 100_000_000).block()
  middle = last_eight(above).block()
  high = last_four(over_100_million(above), 0).block()
  proof drop_eight(number)
  proof drop_eight(above)
  (low, middle, high)
}

// Splits off four digits, and leaves `place` bytes empty to their right.
pub inline fn last_four(number: u64, place: Int) -> Split {
  require 0 <= place <= 4
  claim result.is_of(number, 4, place)

  first = last_pair(number, place)
  next = last_pair(first.high, place + 2)
  proof splits_join(first, next, 2, place)
  first.join(next)
}

// Adds the digits that were split off next.
inline fn Split.join(self, next: Split) -> Split {
  Split { number: @number, low: @low | next.low, high: next.high }
}

// One multiplication gives both the quotient and the pair. The product's high half is the whole
// part of number / 100, and its low half is the fraction, whose top seven bits tell the hundred
// remainders apart.
inline fn last_pair(number: u64, place: Int) -> Split {
  require 0 <= place <= 6
  claim result.is_of(number, 2, place)

  hundredth: u64 = 0x028f_5c28_f5c2_8f5d  // 2^64 / 100, rounded up
  fraction = Int((number *% hundredth) >> 57)
  low = spaced_pairs.load_le64(fraction * 8 + place)
  prove if number < short_limit { number.mul_high(hundredth) == number / 100 }
  prove if number < short_limit {
    number *% hundredth == number * hundredth - ((number / 100) << 64)
  }

  prove if number < short_limit { fraction == number % 100 * 128 / 100 }
  proof pair_is_spaced(number % 100)
  proof loaded_word_has_bytes(spaced_pairs, fraction * 8 + place)
  prove digit(number, 0) == number % 100 % 10, digit(number, 1) == number % 100 / 10
  Split { number, low, high: number.mul_high(hundredth) }
}

// A block for each fraction of 128, which ends with its pair. The bytes between the pairs are
// empty, so a load that starts a few bytes late moves the pair left, with no need for a shift.
const spaced_pairs = make_spaced_pairs()

fn make_spaced_pairs() -> [u8; 129 * 8] {
  var bytes = [u8(0); 129 * 8]
  for n in 0..100 {
    fraction = n * 128 / 100
    bytes[fraction * 8 + 6] = u8(n / 10)
    bytes[fraction * 8 + 7] = u8(n % 10)
  }

  bytes
}

// Each of these multiplies by a reciprocal: a power of two over the divisor, rounded up. For 100
// and 1000, no 64-bit reciprocal is precise enough until the divisor's factors of two have been
// shifted out.

inline fn over_10(number: u64) -> u64 {
  claim result == number / 10

  number.mul_high(0xcccc_cccc_cccc_cccd) >> 3  // 2^67 / 10
}

inline fn over_100(number: u64) -> u64 {
  claim result == number / 100

  (number >> 2).mul_high(0x28f5_c28f_5c28_f5c3) >> 2  // 2^66 / 25
}

inline fn over_1000(number: u64) -> u64 {
  claim result == number / 1000

  (number >> 3).mul_high(0x20c4_9ba5_e353_f7cf) >> 4  // 2^68 / 125
}

inline fn over_10_000(number: u64) -> u64 {
  claim result == number / 10_000

  number.mul_high(0x346d_c5d6_3886_594b) >> 11  // 2^75 / 10,000
}

inline fn over_100_million(number: u64) -> u64 {
  claim result == number / 100_000_000

  number.mul_high(0xabcc_7711_8461_cefd) >> 26  // 2^90 / 100,000,000
}

inline fn split_in_pairs(number: u64) -> (u64, u64) {
  require number < 10_000
  claim result == (number / 100, number % 100)

  high = (number * 5243) >> 19  // 2^19 / 100
  (high, number - high * 100)
}

// What's left of a number after dividing it by ten, so many times.
pub spec fn drop_digits(number: Int, times: Int) -> Int {
  claim if number >= 0 { 0 <= result <= number }
  decreases max(times, 0)

  if times <= 0 or number == 0 { number } else { drop_digits(number / 10, times - 1) }
}

// A number's digit at a place, which is counted from the right.
pub spec fn digit(number: Int, place: Int) -> Int { drop_digits(number, place) % 10 }

// The byte of a block that has `place` bytes to its right.
pub spec fn byte_at(block: u64, place: Int) -> u8 {
  require 0 <= place < 8

  byte_of(block, 7 - place)
}

// Whether a block has a number's last `count` digits, with `place` bytes to their right, and is
// otherwise empty.
pub spec fn has_digits(block: u64, number: Int, count: Int, place: Int) -> Bool {
  every at in 0..8 {
    byte_at(block, at) == if place <= at < place + count { digit(number, at - place) } else { 0 }
  }
}

// Whether this is a split of `number`, and is right if that's short.
pub spec fn Split.is_of(self, number: u64, count: Int, place: Int) -> Bool {
  @number == number
    and (number >= short_limit
      or has_digits(@low, number, count, place) and @high == drop_digits(number, count))
}
