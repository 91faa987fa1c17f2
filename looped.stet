// The slowest way to write, which is a loop over the digits. It takes what the other two can't.

part of formats

// Writes any number that fits, in any format and field.
fn Format.write_by_loop(self, edit field: [u8], number: u64, width: Size) {
  require width <= field.size
  proved require width == @width(number)
  claim every i, byte in field { byte == @field_byte(number, field.size, i) }

  gap = field.size - width
  (start, gap_start) = match @align {
    :left => (0, width)
    :right => (gap, 0)
  }

  pad(edit field[gap_start..gap_start + gap], @fill)
  edit text = field[start..start + width]

  // The usual sizes are literals, so that each gets its own copy of the loop with no tests of size.
  match @groups {
    none => _ = digits.write(edit text, number)
    some(Groups { size: 2, separator }) => write_grouped(edit text, number, 2, separator)
    some(Groups { size: 3, separator }) => write_grouped(edit text, number, 3, separator)
    some(Groups { size: 4, separator }) => write_grouped(edit text, number, 4, separator)
    some(Groups { size, separator }) => write_grouped(edit text, number, size, separator)
  }
}

// The same, for stamping. `simd` keeps the loop from being inlined, which would slow all stamping
// by a tenth. A single write doesn't use this, since the call would slow a wide field by as much.
simd fn Format.write_by_loop_out_of_line(self, edit field: [u8], number: u64, width: Size) {
  proved require width <= field.size, width == @width(number)
  claim every i, byte in field { byte == @field_byte(number, field.size, i) }

  @write_by_loop(edit field, number, width)
}

// Fills `text` with groups from the right. The leftmost takes the room that's left.
inline fn write_grouped(edit text: [u8], number: u64, size: GroupSize, separator: Mark) {
  spec groups = Groups { size, separator }
  claim every i, byte in text { byte == text_byte(number, groups, text.size - 1 - i) }

  var rest = number, end = text.size
  spec var done = 0
  while end > size {
    invariant done >= 0 and text.size - end == done * (size + 1)
    invariant rest == digits.drop_digits(number, done * size)
    invariant every i in end..text.size { text[i] == text_byte(number, groups, text.size - 1 - i) }

    proof group_bytes(number, groups, done)
    rest = digits.write(edit text[end - size..end], rest)
    end -= size + 1
    text[end] = separator
    spec done += 1
  }

  proof group_bytes(number, groups, done)
  _ = digits.write(edit text[..end], rest)
}
