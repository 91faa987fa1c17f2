import ./plain

test count {
  0                          => 1
  9                          => 1
  10                         => 2
  9_999_999_999_999_999_999  => 19
  10_000_000_000_000_000_000 => 20
  18_446_744_073_709_551_615 => 20
}

test "the count is right on either side of every power of ten and of two" {
  for number in plain.edge_numbers() { expect count(number) == plain.decimal(number).size }
}

fn expect_plain_digits(number: u64, size: Size) {
  var text = List<u8>(), rest = number
  for _ in 0..size {
    text.insert(0, '0' + u8(rest % 10))
    rest /= 10
  }

  var run = List.filled(size, u8('?'))
  expect write(edit run, number) == rest
  expect run == text
}

test "the edge numbers are written right in a run of any size" {
  for number in plain.edge_numbers() {
    for size in 0..=24 { expect_plain_digits(number, size) }
  }
}

test "every four digits are written right" {
  for number in 0..10_000 { expect_plain_digits(u64(number), 4) }
}

// A reciprocal that's too coarse goes wrong first just below a large multiple of its divisor.
test "the largest numbers are written right" {
  for below in 0..=10_000 {
    for size in 1..=4 { expect_plain_digits(u64.max_value() - u64(below), size) }
  }
}

fn expect_plain_block(number: u64) {
  var block: u64 = 0, rest = number
  for place in 0..8 {
    block |= (rest % 10) << (56 - place * 8)
    rest /= 10
  }

  split = last_eight(number)
  expect (split.block(), split.rest()) == (block, rest)
}

test "every pair is right in every place of a block" {
  for pair in 0..100 { expect_plain_block(u64(pair) * 1_010_101) }
}

// The reciprocal's error grows with the number, so it would show first in these.
test "the largest twelve-digit numbers make the right block" {
  for below in 1..=10_000 {
    expect_plain_block(u64(10).pow(max_short_count) - u64(below))
  }
}

test "the edge numbers make the right twenty digits" {
  for number in plain.edge_numbers() {
    (low, middle, high) = all_twenty(number)
    values = concat([high.le_bytes(), middle.le_bytes(), low.le_bytes()])
    text = plain.decimal(number)
    expect values.map(value => '0' + value) == List.filled(24 - text.size, u8('0')) + text
  }
}
