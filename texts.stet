// Says what a number's text is: its digits, with any leading zeros and separators. Each way of
// writing is proved against the terms here.

import ./digits

// A byte that's printed beside the digits. It can't be a digit, or the ticket would show another
// number. For leading zeros, use `min_digits`.
pub type Mark = u8 where not it.is_digit(), "can't be a digit"

// Which end of a field the number goes to, if there's room left over.
pub type Align = left | right

// Puts `separator` between groups of `size` digits, which are counted from the right.
pub data Groups { size: GroupSize = 3, separator: Mark = ',' }
pub type GroupSize = Size where it >= 1

// At most, each digit of a `Size` has a separator.
internal type Width = Int where 1 <= it <= 1 << 57

// The rest of this file is for claims and their proofs, and is never built.

// The bytes that so many digits take, with a separator between each group and the next.
internal spec fn text_width(count: Int, groups: Groups?) -> Int {
  if groups is some(g) { count + count.ceil_div(g.size) - 1 } else { count }
}

// The byte of a number's text that has `after` bytes to its right.
internal spec fn text_byte(number: u64, groups: Groups?, after: Int) -> Int {
  g = groups else return '0' + digits.drop_digits(number, after) % 10
  if after % (g.size + 1) == g.size { return g.separator }
  '0' + digits.drop_digits(number, after - after / (g.size + 1)) % 10
}

// The same for a text of this width that has endless fill on both sides, which is how the two fast
// ways think of a field.
internal spec fn padded_byte(
  number: u64,
  groups: Groups?,
  fill: u8,
  width: Int,
  after: Int,
) -> Int {
  if 0 <= after < width { text_byte(number, groups, after) } else { fill }
}

// Whether a field has that text at one end, and fill in the rest.
internal spec fn shows(
  field: [u8],
  number: u64,
  groups: Groups?,
  fill: u8,
  align: Align,
  width: Int,
) -> Bool {
  end = if align == :left { width } else { field.size }
  every i, byte in field {
    byte == padded_byte(number, groups, fill, width, end - 1 - i)
  }
}
