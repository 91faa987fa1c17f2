// Writes padded, grouped serial numbers straight into a print buffer, one at a time or a whole
// sheet at once. This file is the package's front, and has every name that a caller can use.

pub module

// No number, format or field may crash the press, here or in the modules below.
must not panic

part proofs/numbering

import ./digits
import ./formats
import ./jobs
import ./orders
import ./texts { text_byte }

// A format writes one serial.
pub type Format = formats.Format
pub type TooNarrow = formats.TooNarrow
pub type Mark = texts.Mark
pub type Align = texts.Align
pub type Groups = texts.Groups
pub type GroupSize = texts.GroupSize

// A job numbers whole sheets.
pub type Job = jobs.Job
pub type Field = jobs.Field
pub type FieldId = jobs.FieldId
pub type BadJob = jobs.BadJob
pub type TooLong = jobs.TooLong
pub type BadStamp = jobs.BadStamp
pub type Order = orders.Order
pub type Books = orders.Books
pub type BookSize = orders.BookSize
pub type Place = orders.Place

// The rest of this file is what every format promises, and is never built. It's here because a
// caller's own proofs may use it.

// A field that a number fits in has room for every smaller one.
pub proof fn smaller_is_no_wider(format: Format, smaller: u64, number: u64) {
  require smaller <= number
  claim format.width(smaller) <= format.width(number)

  formats.widths_keep_order(format, smaller, number)
}

// A ticket must never show a number that's been cut short. However it's grouped, each of the
// number's digits has a place within the width that `write` insists on.
pub proof fn no_digit_is_lost(format: Format, number: u64, place: Int) {
  require place >= 0, digits.drop_digits(number, place) > 0

  spec after = if format.groups is some(g) { place + place / g.size } else { place }
  claim after < format.width(number)
  claim text_byte(number, format.groups, after) == '0' + digits.drop_digits(number, place) % 10

  spec count = digits.count(number)
  if place >= count { digits.drops_add_up(number, count, place - count) }
}

// Two holders must never be able to claim one prize. In one format and size of field, different
// numbers always look different.
pub proof fn no_two_tickets_match(format: Format, a: u64, b: u64, size: Size) {
  require a != b, format.width(a) <= size, format.width(b) <= size
  claim any i in 0..size {
    format.field_byte(a, size, i) != format.field_byte(b, size, i)
  }

  spec place = differing_place(a, b)
  spec after = if format.groups is some(g) { place + place / g.size } else { place }
  no_digit_is_lost(format, max(a, b), place)
  prove text_byte(min(a, b), format.groups, after) == '0' + digits.digit(min(a, b), place)

  // At the left of a field, texts of different widths differ where the wider one ends.
  spec wider = max(format.width(a), format.width(b))
  spec at = if format.align == :right {
    size - 1 - after
  } else if format.width(a) == format.width(b) {
    wider - 1 - after
  } else {
    wider - 1
  }

  // Where the wider text ends, it has a digit.
  text_ends_in_digits(format, a)
  text_ends_in_digits(format, b)  // Either may be the wider.

  // A digit can't be the fill, so the two fields differ there.
  prove 0 <= at < size, format.field_byte(a, size, at) != format.field_byte(b, size, at)
}

// A stray separator at either end would look like a ticket that had been cut off.
pub proof fn text_ends_in_digits(format: Format, number: u64) {
  claim '0' <= text_byte(number, format.groups, 0) <= '9'
  claim '0' <= text_byte(number, format.groups, format.width(number) - 1) <= '9'
}
