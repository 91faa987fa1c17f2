import ./helpers { format_of }
import ./plain

fn written(format: Format, number: u64, size: Size) -> Text {
  var field = List.filled(size, u8('?'))
  format.write(edit field, number)
  field.utf8_lossy()
}

test "a number is padded with zeros, and then with the fill" {
  expect written(Format(), 0, 1) == "0"
  expect written(Format(), 42, 5) == "   42"
  expect written(Format(min_digits: 4), 42, 5) == " 0042"
  expect written(Format(min_digits: 4), 12_345, 5) == "12345"
  expect written(Format(min_digits: 3, fill: '*', align: :left), 42, 5) == "042**"
  expect written(Format(), u64.max_value(), 20) == "18446744073709551615"
}

test "groups are counted from the right" {
  thousands = Format(groups: Groups {})
  expect written(thousands, 999, 5) == "  999"
  expect written(thousands, 1000, 5) == "1,000"
  expect written(thousands, 100_000, 8) == " 100,000"
  expect written(thousands, u64.max_value(), 26) == "18,446,744,073,709,551,615"
  expect written(Format(groups: Groups { size: 1, separator: '.' }), 123, 5) == "1.2.3"
}

test "leading zeros are grouped too" {
  expect written(Format(min_digits: 8, groups: Groups { size: 4, separator: '-' }), 42, 9)
    == "0000-0042"
  expect written(Format(min_digits: 6, groups: Groups {}), 42, 8) == " 000,042"
}

test "a number is refused if only a separator is in the way" {
  expect written(Format(groups: Groups {}), 1000, 4) fails TooNarrow { needed: 5, available: 4 }
}

test "the largest settings don't overflow" {
  endless = Format(min_digits: 1 << 56, groups: Groups { size: 1 })
  expect written(endless, 7, 9) fails TooNarrow { needed: 0x1ff_ffff_ffff_ffff, available: 9 }
  expect written(Format(groups: Groups { size: 1 << 56 }), 1234, 5) == " 1234"
}

test "zero always has a digit" {
  expect written(Format(min_digits: 0), 0, 2) == " 0"
  expect written(Format(min_digits: 0), 0, 0) fails TooNarrow { needed: 1, available: 0 }
}

test "a number that won't fit is refused, even if only its zeros are in the way" {
  expect written(Format(), 1000, 3) fails TooNarrow { needed: 4, available: 3 }
  expect written(Format(min_digits: 6), 7, 5) fails TooNarrow { needed: 6, available: 5 }
  expect "{TooNarrow { needed: 6, available: 5 }}"
    == "the number needs 6 bytes, and its field has 5"
}

test "a digit can't be a mark" {
  for byte in 0..256 { expect (Mark.of(u8(byte)) is none) == (48 <= byte <= 57) }
}

// Writes a number in the middle of a buffer, and compares the whole buffer with the plain
// version's.
fn expect_plain_field(style: plain.Style, number: u64, size: Size) {
  format = format_of(style)
  needed = plain.text(style, number).size
  expect format.width(number) == needed

  before = List.filled_by(size + 16, i => u8(200 + i % 50))
  var buffer = copy before
  if plain.field(style, number, size) is some(field) {
    format.write(edit buffer[8..8 + size], number)
    expect buffer == concat([before[..8], field, before[8 + size..]])
  } else {
    expect format.write(edit buffer[8..8 + size], number) fails TooNarrow {
      needed,
      available: size,
    }

    expect buffer == before
  }
}

// Tries a field that's one byte short, one that's just right, and one with room left over.
fn expect_plain_fields(style: plain.Style, number: u64) {
  needed = plain.text(style, number).size
  for size in [needed - 1, needed, needed + 3] { expect_plain_field(style, number, size) }
}

test "the edge numbers match the plain version" {
  style = plain.Style {
    min_digits: each(1, 7, 23),
    group_size: each(0, 1, 2, 3, 4, 5, 8, 19, 20),
    separator: '-',
    fill: '*',
    is_left_aligned: each(false, true),
  }

  for number in plain.edge_numbers() { expect_plain_fields(style, number) }
}

test "a gap of any size is filled, and no further" {
  style = plain.Style {
    min_digits: 1,
    group_size: 0,
    separator: ',',
    fill: each('*', 0, 255),
    is_left_aligned: each(false, true),
  }

  for gap in 0..=40 { expect_plain_field(style, 42, 2 + gap) }
}

type Shift = Int where 0 <= it < 64

// Generated numbers lean toward small ones and the ends of ranges, so this mixes their bits, and
// then shifts them to any length.
fn scattered(seed: u64, shift: Shift) -> u64 { (seed *% 0x9e37_79b9_7f4a_7c15) >> shift }

test "any format, number and field match the plain version" (
  min_digits: u8,
  group_size: u8,
  separator: Mark,
  fill: Mark,
  is_left_aligned: Bool,
  seed: u64,
  shift: Shift,
  size: u8,
) {
  style = plain.Style { min_digits, group_size, separator, fill, is_left_aligned }
  expect_plain_field(style, scattered(seed, shift), size)
  expect_plain_fields(style, scattered(seed, shift))
}

// This doesn't use the plain version, in case that shares a mistake with the package.
test "whatever the format, a ticket's digits read back as its number" (
  min_digits: u8,
  groups: Groups?,
  fill: Mark,
  align: Align,
  seed: u64,
  shift: Shift,
) {
  var field = [u8('9'); 512]
  Format(min_digits, groups, fill, align).write(edit field, scattered(seed, shift))
  expect field.filter(byte => byte.is_digit()).to_u64() == scattered(seed, shift)
}

// How a number is written depends on its count of digits, its groups, its width and the size of its
// field, so this tries both sides of each limit on those.
test "every length of number matches the plain version in every size of field" {
  style = plain.Style {
    min_digits: each(1, 8, 12, 14, 22),
    group_size: each(0, 1, 2, 3, 4, 5, 7, 8),
    separator: 255,
    fill: 254,
    is_left_aligned: each(false, true),
  }

  for dropped in 0..20 {
    number = 17_593_713_975_319_753_197 / u64(10).pow(dropped)
    for size in 0..=35 { expect_plain_field(style, number, size) }
  }
}

type Small = u8 where it <= 40

test "the usual formats and fields match the plain version" (
  min_digits: Small,
  group_size: Small,
  separator: Mark,
  fill: Mark,
  is_left_aligned: Bool,
  seed: u64,
  shift: Shift,
  size: Small,
) {
  style = plain.Style { min_digits, group_size, separator, fill, is_left_aligned }
  expect_plain_field(style, scattered(seed, shift), size)
}
