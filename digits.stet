// Counts and writes the decimal digits of a u64, without dividing.

import arrays

// The largest u64 has this many digits.
pub const max_count = 20

pub type Count = Int where 1 <= it <= max_count

const powers_of_ten: [u64; max_count] = arrays.filled_by(exponent => u64(10).pow(exponent))

// Returns how many digits a number has. Zero has one.
pub inline fn count(number: u64) -> Count {
  tested claim number < ten_to(result)
  tested claim result == 1 or number >= ten_to(result - 1)

  // Setting the lowest bit gives zero its digit, and takes no other number to a power of ten.
  odd = number | 1

  // 1233 / 4096 is just under log10(2), so this is either the count or one less.
  estimate = (odd.bit_width() * 1233) >> 12
  estimate + Int(odd >= powers_of_ten[estimate])
}

spec fn ten_to(exponent: Int) -> Int {
  if exponent <= 0 { 1 } else { 10 * ten_to(exponent - 1) }
}
