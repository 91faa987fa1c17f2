// The lemmas that show `Format.lookalike` misses no number, and the terms that only they use.

part of numbering

// The number that the digits make among the first `size` bytes of a text.
spec fn digits_value(text: [u8], size: Int) -> Int {
  require 0 <= size <= text.size
  claim result >= 0
  decreases size

  if size == 0 { return 0 }
  before = digits_value(text, size - 1)
  if '0' <= text[size - 1] <= '9' { before * 10 + (text[size - 1] - '0') } else { before }
}

// How many of the last `size` bytes of a number's text are digits.
spec fn digits_among(size: Int, groups: Groups?) -> Int {
  require size >= 0

  if groups is some(g) { size - size / (g.size + 1) } else { size }
}

// The next byte to the left is the next digit, or else it's no digit at all.
proof fn next_byte(number: u64, groups: Groups?, after: Int) {
  require after >= 0

  spec byte = text_byte(number, groups, after)
  spec with_it = digits.drop_digits(number, digits_among(after, groups))
  spec without = digits.drop_digits(number, digits_among(after + 1, groups))
  claim with_it == if '0' <= byte <= '9' { without * 10 + (byte - '0') } else { without }

  digits.drops_add_up(number, digits_among(after, groups), 1)
}

// Read from the left, a field gives the number without the digits that are still to come.
proof fn reads_back(format: Format, word: [u8], number: u64, size: Int) {
  require format.passes_for(word, word.size, number), 0 <= size <= word.size

  spec width = format.width(number)
  spec end = if format.align == :left { width } else { word.size }
  spec to_come = max(0, min(end - size, width))
  claim digits_value(word, size) == digits.drop_digits(number, digits_among(to_come, format.groups))

  decreases size

  if size == 0 {
    digits.none_past_count(number)
    prove digits_among(width, format.groups) >= digits.count(number)
  } else {
    reads_back(format, word, number, size - 1)
    next_byte(number, format.groups, to_come)
    prove word[size - 1] == format.field_byte(number, word.size, size - 1)
  }
}

// A number's text has a digit at each end, so it can't reach past the word into the fill.
proof fn size_makes_no_difference(format: Format, word: [u8], size: Int, number: u64) {
  require size >= word.size
  claim format.passes_for(word, size, number) == format.passes_for(word, word.size, number)

  spec width = format.width(number)
  text_ends_in_digits(format, number)
  if format.passes_for(word, size, number) { prove width <= word.size }
}

// So only one number has to be tried, and only in a field of the word's own size.
proof fn lookalikes_have_its_digits(format: Format, word: [u8]) {
  claim every size: Size {
    every number: u64 {
      if size >= word.size {
        format.passes_for(word, size, number)
          == (number == digits_value(word, word.size)
            and format.passes_for(word, word.size, number))
      }
    }
  } by {
    if size >= word.size {
      size_makes_no_difference(format, word, size, number)
      if format.passes_for(word, word.size, number) { reads_back(format, word, number, word.size) }
    }
  }
}
