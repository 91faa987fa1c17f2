// Writes one serial over a field, by the fastest way that its format and the field's size allow.

part looped, proofs/formats

import ./blocks
import ./digits
import ./padding { pad }
import ./shuffled
import ./texts { Align, GroupSize, Groups, Mark, Width, text_byte, text_width }

// A number needs more bytes than its field has.
pub data TooNarrow { needed: Int, available: Size }

pub TooNarrow is Shown {
  fn text(self) -> LogLine {
    "the number needs {@needed} bytes, and its field has {@available}"
  }
}

// How serials are printed. Make one, as a constant if you can, and use it for every ticket.
pub type Format {
  min_digits: Size,
  internal readonly groups: Groups?,
  fill: Mark,
  internal readonly align: Align,

  // The bytes that a number of 1 to 20 digits takes, with its zeros and separators. Counting
  // separators takes a division, so it's done once here, and not for each ticket.
  widths: [Width; digits.max_count],

  // The same settings, worked out for each of the two fast ways to write.
  layout: blocks.Layout,
  pattern: shuffled.Pattern,
}
  claim every i, width in @widths { width == text_width(max(i + 1, @min_digits), @groups) }
  claim @layout == blocks.Layout(@widths, @groups, @fill, @align)
  claim @pattern == shuffled.Pattern(@groups, @fill, @align)

// A number gets leading zeros until it has `min_digits` digits. Those are grouped along with its
// own, and the rest of its field is set to `fill`.
pub fn Format.new(
  min_digits: Size = 1,
  groups: Groups? = none,
  fill: Mark = ' ',
  align: Align = :right,
) -> Format {
  claim result.min_digits == min_digits, result.groups == groups
  claim result.fill == fill, result.align == align

  var widths: [Width; digits.max_count] = [1; digits.max_count]
  for i in 0..digits.max_count {
    count = max(i + 1, min_digits)
    widths[i] = if groups is some(g) { count + (count - 1) / g.size } else { count }
  }

  layout = blocks.Layout(widths, groups, fill, align)
  pattern = shuffled.Pattern(groups, fill, align)
  Format { min_digits, groups, fill, align, widths, layout, pattern }
}

// Returns the size of the narrowest field that a number fits in.
pub fn Format.width(self, number: u64) -> Int {
  claim result == text_width(max(digits.count(number), @min_digits), @groups)

  @widths[digits.count(number) - 1]
}

// Writes a number over the whole of `field`, which is usually a slice of a larger buffer. If the
// number won't fit, it fails and changes nothing.
//
// It's inlined so that the tests of a constant size fold away, and so that two writes of one number
// share its count and its last eight digits.
pub inline fn Format.write(self, edit field: [u8], number: u64) fails TooNarrow {
  claim fails == (@width(number) > field.size)
  claim if fails { field == old field }
  claim if fails {
    fails TooNarrow { needed, available } and needed == @width(number) and available == field.size
  }

  claim if succeeds {
    every i, byte in field { byte == @field_byte(number, field.size, i) }
  }

  // Every way gives the same bytes, so only these claims would notice a write that took a slow one.
  claim if @is_usual(number, field.size) {
    shuffled.Pattern.write never called and Format.write_by_loop never called
  }

  claim if 16 <= field.size <= 32 { Format.write_by_loop never called }

  claim never allocates
  claim terminates

  available = field.size
  @write_by_best_way(
    edit field,
    number,
    check_width: needed => {
      if needed > available { fail TooNarrow { needed, available } }
    },
    fall_back: (edit bytes, width) => @write_by_loop(edit bytes, number, width),
  )
}

// The write for stamping, which knows that the number fits. Its claims hold it to the same bytes
// and the same ways as `write`.
internal inline fn Format.write_fitting(self, edit field: [u8], number: u64) {
  proved require @width(number) <= field.size
  claim every i, byte in field { byte == @field_byte(number, field.size, i) }
  claim if @is_usual(number, field.size) {
    shuffled.Pattern.write never called and Format.write_by_loop never called
  }

  claim if 16 <= field.size <= 32 { Format.write_by_loop never called }

  @write_by_best_way(
    edit field,
    number,
    check_width: _ => {},
    fall_back: (edit bytes, width) => @write_by_loop_out_of_line(edit bytes, number, width),
  )
}

// Chooses the way for every write. `check_width` has to fail if the text is wider than the field,
// and `fall_back` writes what no fast way takes.
//
// Keep those two as closures. With a flag in their place, the compiler stops inlining the loop into
// a program's only write, which then runs about a tenth more instructions.
inline fn Format.write_by_best_way<E>(
  self,
  edit field: [u8],
  number: u64,
  check_width: fn(Width) fails E,
  fall_back: fn(edit [u8], Width),
) fails E {
  count = digits.count(number)
  if @layout.write_short(edit field, number, count) { return }

  width = @widths[count - 1]
  check_width(width)
  if @layout.write_narrow(edit field, number, count, width) { return }
  if shuffled.takes_field(field.size) {
    @pattern.write(edit field, number, width, proof_only(@groups), proof_only(@fill))
  } else {
    fall_back(edit field, width)
  }
}

// Sets the whole of `field` for a spare, which has no serial. The word goes where a number would.
internal fn Format.write_spare(self, edit field: [u8], word: [u8]) {
  proved require word.size <= field.size
  claim every i, byte in field { byte == @spare_byte(word, field.size, i) }

  pad(edit field, @fill)
  if word.is_empty() { return }  // Even a copy of no bytes costs a call.
  start = if @align == :left { 0 } else { field.size - word.size }
  field[start..start + word.size].copy_from(word)
}

// The rest of this file is for the claims above and their proofs, and is never built.

// Whether a write is of the usual kind, which has to go a block at a time.
spec fn Format.is_usual(self, number: u64, field_size: Int) -> Bool {
  digits.count(number) <= 12
    and @width(number) <= 16
    and field_size <= 24
    and (@groups is none or @groups is some(g) and g.size >= 3)
}

// The byte that belongs at an index of a field.
internal spec fn Format.field_byte(self, number: u64, field_size: Int, index: Int) -> Int {
  end = if @align == :left { @width(number) } else { field_size }
  if end - @width(number) <= index < end {
    text_byte(number, @groups, end - 1 - index)
  } else {
    @fill
  }
}

// The byte that belongs at an index of a spare's field.
internal spec fn Format.spare_byte(self, word: [u8], field_size: Int, index: Int) -> Int {
  end = if @align == :left { word.size } else { field_size }
  if end - word.size <= index < end { word[word.size - (end - index)] } else { @fill }
}
