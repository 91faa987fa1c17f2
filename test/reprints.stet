// Writes a million numbers of any length, in formats and fields that keep changing, and compares
// the whole buffer with what repeated division gives. optimized.sh runs it on the real vector
// instructions.
import numbering { Align, Format, Groups, Mark }
import random { Rng }

const formats = 10_000
const numbers_per_format = 100
const max_field = 72

// The least room on each side of a field. A stray store could be as wide as the widest vector.
const margin = 64

// A `group_size` of 0 means no groups.
data Style { min_digits: Size, group_size: Size, separator: Mark, fill: Mark, align: Align }

fn plain_text(style: Style, number: u64) -> List<u8> {
  var text = List<u8>(), rest = number, count = 0
  while rest > 0 or count < max(style.min_digits, 1) {
    if style.group_size > 0 and count > 0 and count % style.group_size == 0 {
      text.push(style.separator)
    }

    text.push('0' + u8(rest % 10))
    rest /= 10
    count += 1
  }

  text.reverse()
  text
}

// Any byte but a digit. That includes those with the top bit set, which a shuffle treats specially
// if it mistakes one for an index.
fn any_mark(edit rng: Rng) -> Mark {
  loop {
    if Mark.of(u8(rng.below(256))) is some(mark) { return mark }
  }
}

fn any_style(edit rng: Rng) -> Style {
  group_size = match rng.below(10) {
    0..=4 => rng.below(10)
    5..=8 => 10 + rng.below(max_field - 10)
    // A large size mustn't be mistaken for the small one in its low bits.
    else => (1 << (8 + rng.below(48))) + rng.below(10)
  }

  Style {
    min_digits: rng.below(1 + rng.below(if rng.chance(0.75) { 26 } else { max_field })),
    group_size,
    separator: any_mark(edit rng),
    fill: any_mark(edit rng),
    align: if rng.chance(0.5) { :left } else { :right },
  }
}

// Most are of any length, and the others are at a power of ten or at an end of the range.
fn any_number(edit rng: Rng) -> u64 {
  match rng.below(20) {
    0 => u64.max_value() - u64(rng.below(2))
    1..=3 => u64(10).pow(rng.below(20)) - 1 + u64(rng.below(3))
    else => rng.next() >> rng.below(64)
  }
}

// Writes a number into `buffer[at..at + size]`, and checks every byte of the buffer.
fn check_write(style: Style, format: Format, number: u64, before: [u8], at: Size, size: Size) {
  text = plain_text(style, number)
  var expected = copy before, buffer = copy before
  if text.size <= size {
    gap = List.filled(size - text.size, u8(style.fill))
    expected[at..at + size].copy_from(if style.align == :left { text + gap } else { gap + text })
  }

  var refusal: (Int, Int)? = none
  format.write(edit buffer[at..at + size], number) catch e { refusal = (e.needed, e.available) }
  expected_refusal: (Int, Int)? = if text.size > size { (text.size, size) } else { none }
  if buffer != expected or refusal != expected_refusal {
    Log.line("{number} in {size} bytes at {at}, with {style}")
    panic("a reprint was wrong")
  }
}

fn main() {
  var rng = random.new(1)
  for _ in 0..formats {
    style = any_style(edit rng)
    groups = if style.group_size == 0 {
      none
    } else {
      Groups { size: style.group_size, separator: style.separator }
    }

    format = Format(style.min_digits, groups, style.fill, style.align)
    before = rng.bytes(3 * margin + max_field)
    for _ in 0..numbers_per_format {
      // Fields start at every alignment, and most are of the sizes that the fast ways take.
      at = margin + rng.below(margin)
      size = rng.below(1 + if rng.chance(0.8) { 34 } else { max_field })
      check_write(style, format, any_number(edit rng), before, at, size)
    }
  }
}
