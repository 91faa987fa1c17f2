// Writes padded, grouped serial numbers straight into a print buffer.

pub module

import ./digits

// A byte that's printed beside the digits. It can't be a digit, or the ticket would show another
// number. For leading zeros, use `min_digits`.
pub type Mark = u8 where not it.is_digit(), "can't be a digit"

// Which end of a field the number goes to, if there's room to spare.
pub type Align = left | right

// A number needs more bytes than its field has.
pub data TooNarrow { needed: Int, available: Size }

pub TooNarrow is Shown {
  fn text(self) -> Text {
    "the number needs {@needed} bytes, and its field has {@available}"
  }
}

// How serials are printed. Make one, as a constant if you can, and use it for every ticket.
pub type Format { min_digits: Size, fill: Mark, align: Align }

// A number gets leading zeros until it has `min_digits` digits, and the rest of its field is set to
// `fill`.
pub fn Format.new(min_digits: Size = 1, fill: Mark = ' ', align: Align = :right) -> Format {
  Format { min_digits, fill, align }
}

// Returns the size of the narrowest field that a number fits in.
pub fn Format.width(self, number: u64) -> Size { max(digits.count(number), @min_digits) }

// Writes a number over the whole of `field`, which is usually a slice of a larger buffer. If the
// number won't fit, it fails and changes nothing.
pub fn Format.write(self, edit field: [u8], number: u64) fails TooNarrow {
  claim fails == (@width(number) > field.size)
  claim if fails { field == old field }

  width = @width(number)
  if width > field.size { fail TooNarrow { needed: width, available: field.size } }

  start = match @align {
    :left => 0
    :right => field.size - width
  }

  field[..start].fill(@fill)
  field[start + width..].fill(@fill)
  _ = digits.write(edit field[start..start + width], number)
}
