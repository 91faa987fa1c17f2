// Writes a million numbers of any length, in formats and fields that keep changing, and compares
// each with what repeated division gives. optimized.sh runs it on the real vector instructions.
import numbering { Align, Format, Groups }
import random

const formats = 10_000
const numbers_per_format = 100

// The field's bytes, or none if the number should be refused. A `group_size` of 0 means no groups.
fn expected(number: u64, min_digits: Int, group_size: Int, align: Align, size: Size) -> List<u8>? {
  var text = List<u8>(), rest = number, count = 0
  while rest > 0 or count < max(min_digits, 1) {
    if group_size > 0 and count > 0 and count % group_size == 0 { text.push(',') }
    text.push('0' + u8(rest % 10))
    rest /= 10
    count += 1
  }

  if text.size > size { return none }
  text.reverse()
  gap = List.filled(size - text.size, u8('*'))
  if align == :left { text + gap } else { gap + text }
}

fn main() {
  var rng = random.new(1)
  for _ in 0..formats {
    min_digits = rng.below(1 + rng.below(26))
    group_size = rng.below(10)
    align: Align = if rng.below(2) == 0 { :left } else { :right }
    groups = if group_size == 0 { none } else { Groups { size: group_size } }
    format = Format(min_digits, groups, '*', align)
    for _ in 0..numbers_per_format {
      number = ((u64(rng.below(1 << 32)) << 32) | u64(rng.below(1 << 32))) >> rng.below(64)
      size = rng.below(41)
      untouched = List.filled(size, u8('?'))
      var field = copy untouched
      format.write(edit field, number) catch _ {}
      if field != (expected(number, min_digits, group_size, align, size) else untouched) {
        panic("{number} was written as {field.utf8_lossy()}")
      }
    }
  }
}
