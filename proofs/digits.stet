// The lemmas for digits.stet, and the ones about digits and blocks that other modules use too.

part of digits

proof fn splits_join(first: Split, next: Split, count: Int, place: Int) {
  require count >= 0, place >= 0
  require first.is_of(first.number, count, place), next.is_of(first.high, count, place + count)
  claim first.join(next).is_of(first.number, 2 * count, place)

  drops_add_up(first.number, count, count)
  if first.number < short_limit {
    runs_join(first.low, next.low, first.number, count, count, place)
  }
}

// ORing a number's next digits into a block of its last ones gives a block of both.
pub proof fn runs_join(low: u64, high: u64, number: Int, count: Int, more: Int, place: Int) {
  require count >= 0, more >= 0, place >= 0
  require has_digits(low, number, count, place)
  require has_digits(high, drop_digits(number, count), more, place + count)
  claim has_digits(low | high, number, count + more, place)

  or_goes_by_bytes(low, high)
  digits_after_drop(number, count)
}

pub proof fn digits_after_drop(number: Int, dropped: Int) {
  require dropped >= 0
  claim every place in 0..8 {
    digit(drop_digits(number, dropped), place) == digit(number, dropped + place)
  }
}

// Any load for a pair's fraction finds that pair, and no part of another.
proof fn pair_is_spaced(pair: Int) {
  require 0 <= pair < 100
  claim every at in 0..14 {
    spaced_pairs[pair * 128 / 100 * 8 + at]
      == if at == 6 { pair / 10 } else if at == 7 { pair % 10 } else { 0 }
  }
}

pub proof fn or_goes_by_bytes(a: u64, b: u64) {
  claim every place in 0..8 {
    byte_at(a | b, place) == byte_at(a, place) | byte_at(b, place)
  }
}

proof fn drop_eight(number: Int) {
  require number >= 0
  claim drop_digits(number, 8) == number / 100_000_000
  claim every place in 0..8 { digit(number % 100_000_000, place) == digit(number, place) }
}

proof fn drop_four_more(number: Int, times: Int) {
  require number >= 0, times >= 0
  claim drop_digits(number, times + 1) == drop_digits(number, times) / 10
  claim drop_digits(number, times + 2) == drop_digits(number, times) / 100
  claim drop_digits(number, times + 3) == drop_digits(number, times) / 1000
  claim drop_digits(number, times + 4) == drop_digits(number, times) / 10_000
}

pub proof fn drops_add_up(number: Int, first: Int, more: Int) {
  require first >= 0, more >= 0
  claim drop_digits(drop_digits(number, first), more) == drop_digits(number, first + more)
  decreases first

  if first > 0 { drops_add_up(number / 10, first - 1, more) }
}

// A number has only zeros to the left of its own digits.
pub proof fn none_past_count(number: u64) {
  claim every place: Int {
    if place >= count(number) { drop_digits(number, place) == 0 }
  }

  prove every place: Int {
    if place >= count(number) { drop_digits(number, place) == 0 }
  } by {
    if place >= count(number) { drops_add_up(number, count(number), place - count(number)) }
  }
}

// Dividing by ten never makes the smaller of two numbers the larger.
pub proof fn drops_keep_order(smaller: Int, number: Int, times: Int) {
  require 0 <= smaller <= number, times >= 0
  claim drop_digits(smaller, times) <= drop_digits(number, times)
  decreases times

  if times > 0 { drops_keep_order(smaller / 10, number / 10, times - 1) }
}
